# Lid Off the Popcorn

This is a toy in which you make popcorn, in a cabin on a snowy night. It's written in Stet and drawn by WebGPU. Each kernel warms by what it touches, and bursts into a lumpy piece that kicks its neighbors and lifts them away from the heat. A low flame dries kernels out, a high one scorches what has popped, and too much corn lifts the lid off and buries the cat. The bowl is laid out as perfect, scorched and stubborn pieces, and a book keeps your best bowls.

## Your first batch

Run `stet run`, and open http://127.0.0.1:8080 in a browser that has WebGPU. The cook is at work until you take over.

1. Press **1** to start a scoop of 140 yellow kernels, and **L** to put the lid on. Leave the flame at 60.
2. Once the corn is popping, press **S** every two or three seconds. That shakes the kernels back down to the heat.
3. When the pops have died away, press **P** to serve. You should get about 130 perfect pieces.

You can also drag the pan, the lid and the burner, tap a jar for its corn, or tap a spilled piece to flick it. **?** lists the keys, and there's a switch for sound.

This cooks and serves a batch in much the same way without a browser, and prints where the corn ended up:

    $ stet eval site/src/cooking.tests 'served(cooked_by_the_book(1))'
    served(cooked_by_the_book(1)) => Tally { pan: 0, bowl: 139, floor: 1 }

## What's proved and what's only tested

`stet prove` checks the proofs, and `stet test` runs the tests, some of which need Chromium.

The proofs cover when a kernel pops, how the counts and the score add up, who's in charge of a batch, and which bowls get into the book. They go by where a piece is counted, and would all hold in a kitchen where nothing got hot. All motion is only tested, and so is how the page passes on keys and taps, and what it shows. The tests play the sound, but nothing checks how it sounds.

A proof says nothing about a call that panics. Indexes and overflow are checked at run time, wherever the compiler hasn't ruled them out.

Below, a rule that's proved is marked **Proved**. The rest are only tested, or describe how the world is built.

## The rules

### The corn

| | Bursts at | Moisture | Scorches above | How fast | Too low a flame | Best flame | Perfect, of 140 cooked steadily |
|-|-|-|-|-|-|-|-|
| Yellow | 160 to 192°C | 8,000 to 16,000 | 200°C | 1 | under 45 | 60 | about 133 |
| Red | 185 to 200°C | 3,000 to 6,000 | 200°C | 1 | under 70 | 85 | about 124, but 85 at flame 60 |
| Purple | 135 to 142°C | 8,000 to 16,000 | 140°C | 10 | under 30 | 40 | about 131, but 106 at flame 85 |

To cook *steadily* is to keep the lid on, shake every two seconds from the first pop, and serve after three seconds with no pop.

- **Proved:** A kernel pops at most once, and exactly when it reaches its bursting heat with moisture left. Until then it leaks whenever it's above boiling, and moisture never comes back.
- **Proved:** Only a popped piece scorches. It darkens just when it's a whole degree or more above its scorching heat, until it's black.
- **Proved:** A touch between two pieces makes no heat and loses none, and never moves heat from the cooler to the hotter.
- There are 60 ticks to a second. In each, a leaking kernel loses 1 of moisture for every 20°C of its heat. A piece darkens by "how fast" for each degree that it's too hot, and is scorched at 4,000.
- About one hull in 25 is cracked, and starts with only 100 to 600 of moisture.
- A flat pile has no holes, so a shaken kernel may slip behind popped pieces, and a strong pop leaps out in front of them.

### New batches and the jars

- **Proved:** Only a new scoop, a kind, a jar or turning Auto on lets you start a batch. No other input itself changes a kernel or where it's counted.
- **Proved:** The scoop is the size and the kind that were asked for. A new size keeps the kind, and a new kind keeps the size.
- A new batch replaces the old one with no warning, and starts with the flame at 60. N and Pop another keep both the kind and the size.
- **Proved:** Once a kernel has popped, no tap replaces the batch unless Auto is on.
- Otherwise a tap on a jar starts a batch of its kind, even during serving. The lid, the pan, the scoop, a piece of corn or the plates' cloth takes the tap if it's drawn over that very point, and steam doesn't.
- A tap that starts nothing does what it would do anywhere else. But while the cook is finishing, a tap on a bare jar takes hold of nothing, even if the lid is near.

### The pan and the burner

- Only the pan, the lid, the scoop, the bowl and the floor stop the corn. None passes through the pan or the bowl.
- Drag the pan to shake or lift it. Until you've carried it a third of its width toward the bowl, it only slides, as far as the bowl's rim, and the lid stays as it was. Beyond that it tips, more the farther you drag.
- While the scoop is pouring, the pan can slide, but waits to rise or tip.
- Drag the burner sideways to move it along its rail, or up and down to set the flame.

### The lid

- Drag the lid by its middle to move it, or by its edge to turn it. It stays as you leave it, unless you drop it on the pan.
- A lid that's held stops the corn, and one that's dragged pushes it. On the pan it has only its weight to stay down with, so a hard toss can bounce corn out from under it.
- It stops nothing while the scoop or the pan is pouring, and won't close until the scoop has gone.
- It stands aside as soon as a pour begins, and moves no corn on its way. Whatever lay on it or in it drops from where it was.
- When it's put on, it passes in front of the corn until it's level and straight above the heap. So wherever it was left, it spills no more than from straight above, though corn that pops meanwhile can leap out.

### Auto and Finish for me

The cook has two jobs. With Auto on, it makes one batch after another, in six ways and with all three kinds. Finish for me, or F, hands it your batch.

- **Proved:** Auto never turns itself on. A new batch starts by itself only when Auto is on and the cook has finished looking at the plates.
- **Proved:** Finish for me hands a batch over just when it's cooking, Auto is off and the world isn't paused. No kernel changes or moves, and a hand lets go of the pan, the lid or the burner.
- A slider that's held then shows the cook's setting, and does nothing until it's let go. A fresh press that moves it, or an arrow key, takes the batch back.
- The cook puts the lid on, once the pan is level, brings the burner to the middle, and sets the kind's best flame. It shakes as soon as anything has popped, and then every two seconds. Given a Regular batch from its start, it has about 134 yellow, 131 red or 132 purple pieces perfect in the pan as it begins to serve.
- **Proved:** The cook begins to serve within 45 seconds of the world's time after the last hand-over. It serves sooner just when the scoop has gone and no kernel in the pan can still pop.
- **Proved:** The cook goes on finishing until it serves, unless you press Finish for me or Serve, start a new batch, or work the pan, the lid or the flame. Any of those stops it, and pressing Finish for me again changes only who's in charge.
- Whatever takes over from Auto also takes a batch back, with the flame and the lid as the cook had them. P does so even while the scoop is pouring, when it serves nothing.
- The button loses its mark as serving begins. Auto stays off, so the plates stay.

### The counts

- **Proved:** Each piece is counted in just one of the pan, the bowl and the floor, and the three counts add up to the scoop. The count of pops is the number of popped kernels.
- **Proved:** A batch keeps the same kernels from tick to tick. Each has one moving piece of its own, which is open just if the kernel has popped.
- A piece is counted by where its middle is, even if it's pinched at a rim. One that's in the air, or on or over the lid, keeps its last place until it lands somewhere else. Kernels in the scoop count toward the pan.
- A heap belongs to the pan or the bowl that it stands in, however tall it is. Where the pan overhangs the bowl, what's above the pan hasn't reached the bowl yet.

### Serving and the plates

- Serve pours more gently than a hand does, and stops a shake that's under way. The picture pulls back in its first second, to show the whole pan. It stays still while a hand pours, so the pan can then leave the top.
- Of 40 Regular batches that are cooked *by the book*, Serve spills no more than 20 pieces in all. That means yellow corn at flame 60, with the lid on and a shake every three seconds, until at least 20 have popped and three seconds pass with no pop. The limit isn't for the cook's batches, and Too much overflows the bowl.
- An empty pan ends the batch, and the bowl is scored once the corn has landed. If the bowl is too full, serving gives up after seven seconds, leaves the rest in the pan, and says so. It waits up to five more for the corn to land.
- **Proved:** Serving always ends, though it waits out a pause. The kitchen then stands still, and the score agrees with the batch until the next one starts.
- **Proved:** The score gives the numbers of perfect, scorched and stubborn pieces in the bowl, which add up to the bowl. Each of those pieces has one seat at the plates, and no other piece has any.
- **Proved:** Any kernel that's served unpopped is stubborn. It's "cracked" if its hull was, else "dried out" if it has no moisture left, else "needed longer". Those three figures add up to the stubborn one.
- **Proved:** A kernel is *wasted* if its hull was sound and it isn't a perfect piece in the bowl. The verdict is Flawless just when none is wasted. One that finds fault names the largest: scorched, stubborn, on the floor or left in the pan.

### Time and pausing

- The world is paused while the help or Best bowls is open.
- **Proved:** In a paused world a tick changes nothing, and nor does any input but a hand that lets go. Pausing and resuming change nothing else, so the cook stays.
- Whatever a hand lets go of then doesn't move until the world goes on.
- A batch's time runs from its start until its plates come, to the nearest tenth of a second. A pause or a hidden tab adds nothing to it.

### The advice

- **Proved:** Each time that the advice looks at the world, it keeps a line that has had less than two seconds of the world's time, and otherwise shows the line for that moment. A new batch, a change of who's in charge, serving, the plates and "Nothing more will pop. Serve it!" don't wait. The advice can't change how a batch cooks.
- It looks after each tick and input, and a changing number of kernels is still the same line. Which line suits a moment is only tested.

### Best bowls

- **Proved:** The open page's book has a best for each kind and size, which is never lost and never gets worse. Fewer wasted is better, and then the shorter time as shown. A full tie keeps the old best.
- **Proved:** A batch is the cook's from when Auto starts it or it's handed over, however soon you take it back. The cook is never in charge of any other.
- **Proved:** Judging a batch changes only the entry for its own kind and size, and only if its plates have come and it isn't the cook's. Its bowl becomes the best just if it beats the old one, which is otherwise given as the best to beat.
- The page judges each batch once, as its plates come, and they say if it was the cook's.
- **Proved:** The page writes over a stored entry only with a bowl that beats what it has just read there.
- The book outlasts a reload, and two tabs don't lose each other's bests. If both save one entry at the same moment, the one with the better bowl puts it back when it hears of the other. If the browser won't store the book, bests last until the page is closed.
- A stored entry counts as empty if it can't be read, has more wasted than its scoop, or took no time at all. Any other is believed, however short its time.

### The page

- The keys needn't do all that a pointer can, but they're enough to cook and serve a batch. Each repeat of a held L is a press, but a held F counts once.
- Only the latest finger on the picture counts. An earlier one lets go of what it held, and so does a touch that's cancelled.
- In any window of at least 320 by 568 or 667 by 360, the advice, the counts, every word at the plates and every control are whole, with no scrolling or overlap. That's tested at 160 sizes, with a mouse and with a touch screen, in one browser's fonts.
- The picture keeps its size when the advice changes. In a small window the buttons are smaller, even on a touch screen. The help and Best bowls may have to scroll, but their Close stays in view.
- The plates stand upright, with the perfect one nearly twice as wide as the others, just when the picture is taller than it's wide.

## The code

It's all in site/src, apart from site/style.css, which ends with the shapes of window.

| Files | What they hold |
|-|-|
| kernel, batch | The proved rules of the corn and its counts, in whole numbers |
| kind | Each kind's numbers, flames and description |
| physics/ | Rigid bodies: pieces made of discs, and vessels made of lines |
| kitchen, pan, lid, flame, scoop, bowl, heat | One tick of cooking |
| world | A batch from scoop to plates, and who's in charge of it |
| moves, hand, auto, finishing | What can be done in the kitchen, and how a hand and the cook do it |
| stage, shelf, cat, puffs | The camera, the jars, the cat, and the steam and smoke |
| tasting, layout | The score, and where its plates stand |
| book, saved_book | The best bowls, and how the browser keeps them |
| draw/ | The shaders, starting from scene. There are no images, as every shape is a formula |
| app, session, results, advice, sound | The page, and the loop that runs its world |
| controls, keyboard, actions | The footer, the keys, and what they both do |
| dialogs, help, best_bowls | The two dialogs, and which is open |

A subject's tests are in the .tests file of its name. Four have no module of their own: jars, serving, pausing and rough_play. The helpers for the world's tests are in cooking.tests, and those for the page's are in looking.tests.

The page uses Stet's look, icons, dialog, tooltips and shortcuts, and data_table for Best bowls. It leaves out toasts, because the advice describes the pan as it is now and shouldn't pile up or time out. The counts aren't a data_table, because they're one line of figures with nothing to sort.
