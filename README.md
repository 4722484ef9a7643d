# Lid Off the Popcorn

A pan of kernels over a flame, in a cabin on a snowy night, written in Stet and drawn by WebGPU. Each kernel warms by what it touches, and bursts at a heat of its own into a lumpy piece that kicks its neighbors and lifts them away from the pan. A low flame dries kernels out, a high one scorches what has popped, and too much corn lifts the lid off and buries the cat. At the end, the bowl is laid out as perfect, scorched and stubborn pieces, and a book keeps your best bowl of each kind and size.

A cook makes one batch after another, in six different ways and with all three kinds of corn, until you take over:

- **Drag the pan** to shake it, which settles the kernels again, or to lift it. Drag it to the bowl to pour. Until you've carried it a third of its width toward the bowl, it only slides, as far as the bowl's rim, and the lid stays as it was. Beyond that it tips, more the farther you drag, so you can pour part of a pan or all of it.
- **Drag the lid** by its middle to move it, or by its edge to turn it. It stays as you leave it, unless you drop it on the pan.
- **Drag the burner** sideways to move it, or up and down to set the flame.
- **Tap a jar** to start a batch of its kind.
- **Tap spilled pieces** to flick them.

If you have to step away, **Finish for me** hands your batch to the cook, who cooks it as its kind should be done, and serves it.

There are buttons and keys too, which `?` lists, and a switch for sound. The world stands still while that help or Best bowls is open, and goes on from just where it stopped.

    stet run      # serves it at http://127.0.0.1:8080
    stet test     # the page's tests need Chromium
    stet prove

## The corn

| | Bursts at | Moisture | Scorches above | How fast | Too low a flame | Perfect, of 140 cooked steadily |
|-|-|-|-|-|-|-|
| Yellow | 160 to 192°C | 8,000 to 16,000 | 200°C | 1 | under 45 | about 133 at flame 60 |
| Red | 185 to 200°C | 3,000 to 6,000 | 200°C | 1 | under 70 | about 124 at flame 85, and 85 at 60 |
| Purple | 135 to 142°C | 8,000 to 16,000 | 140°C | 10 | under 30 | about 131 at flame 40, and 106 at 85 |

There are 60 ticks to a second. In each, a kernel that's above boiling loses 1 of moisture for every 20°C of its heat. A popped piece darkens by "how fast" for each degree that it's too hot, and is scorched at 4,000. About one hull in 25 of any kind is cracked, and starts with 100 to 600 of moisture. To cook *steadily* is to keep the lid on, shake every two seconds from the first pop, and serve after three seconds with no pop. Asked to finish a Regular batch from its start, the cook has about 134 yellow, 131 red or 132 purple pieces perfect in the pan as it begins to serve.

## The rules

- Auto, a kind of corn, a size of scoop and N replace a batch at once, with no warning. A kind keeps the size, and a size, N and Pop another keep the kind.
- A tap on a jar starts a batch of its kind, but only before the first pop or while Auto is on. Whatever is in front of the jar takes the tap.
- Finish for me, or F, hands the batch to the cook just as it stands, and a hand that's holding something lets go. It can't be asked for while Auto is on, while the pan is being served, or at the plates.
- A slider that's held then shows the cook's setting, and does nothing until it's let go. A fresh press that moves it, or an arrow key, takes the batch back.
- The cook then puts the lid on, brings the burner to the middle, and sets the flame to 60 for yellow, 85 for red or 40 for purple. Once anything has popped, it shakes every two seconds.
- It serves as soon as no kernel in the pan can still pop, or 45 seconds after it was asked, but never while the scoop is pouring. Time while the world stands still doesn't count. A batch that's left with the cook always gets served. Auto stays off, so the plates stay.
- The button, F, or anything that takes over from Auto takes the batch back, with the flame and the lid as the cook had them. P does so even while the scoop is pouring, when it serves nothing. Asking again gives a fresh 45 seconds. Neither handing over nor taking back changes a kernel.
- Wherever the lid was left, it goes on without sweeping the pan, and spills no more than it does from straight above. A lid that's dragged pushes corn.
- Each line of advice stays for at least two seconds of the world's time, and then gives way at once to what's true by then. A changing number of kernels is still the same line. These don't wait: a new batch, a change of who's in charge, serving, the plates, and "Nothing more will pop. Serve it!"
- In any window of at least 320 by 568 or 667 by 360, the advice, the counts, every word at the plates and every control are whole, with no scrolling or overlap. The picture keeps its size when the advice changes.
- The keys needn't do all that a pointer can, but they're enough to cook and serve a batch. Each repeat of a held L is a press.
- Only the latest finger on the picture counts. An earlier one lets go of what it held.
- There are three places: the pan, the bowl and the floor. The lid has no count of its own.
- A piece is counted by where its middle is, even if it's pinched at a rim.
- A stubborn kernel is "cracked" if its hull was cracked from the start, else "dried out" if it has no moisture left, else "needed longer".
- A kernel is *wasted* if its hull was sound and it isn't a perfect piece in the bowl. A bowl with none wasted is flawless.
- A batch's time runs from its start until its plates come, apart from any time that the world stands still.
- The book keeps the best bowl for each kind and size. Fewer wasted is better, and then the shorter time as shown. A full tie keeps the old best.
- A best always comes from a batch that the player cooked alone, and it counts when its plates come. One that the cook started never counts, even if it's taken over. Nor does one that was handed to the cook, however soon it's taken back. The plates call either the cook's batch.
- The book outlasts a reload, and two tabs don't lose each other's bests. If the browser won't store it, bests last until the page is closed. A stored entry that can't be read counts as empty.

These are **proved**. They go by where a piece is counted. How the corn, the pan and the lid move is only tested, so no proof keeps corn off the floor or gets it into the bowl.

Of a kernel, in kernel.stet and heat.stet:

- A kernel of any kind pops at most once, however it's heated and cooled.
- A kernel pops exactly when it reaches its bursting heat with moisture left. Until then it leaks whenever it's above boiling. Moisture never comes back, so a dry kernel never pops.
- Only a popped piece scorches. It darkens just when it's a whole degree or more above its own scorching heat, until it's black.
- A touch between two pieces makes no heat and loses none, and never moves heat from the cooler to the hotter.

Of the counts, in batch.stet and tasting.stet:

- Each piece is counted in just one of the pan, the bowl and the floor, and the three counts add up to the scoop.
- The count of pops is the number of popped kernels.
- The score's three figures are the numbers of perfect, scorched and stubborn pieces that are counted in the bowl, and they add up to the bowl. Each of those pieces has one seat at the tasting, and no other piece has any.
- The three reasons are the numbers of stubborn kernels in the bowl that have each, and they add up to the stubborn figure.
- The wasted figure is the number of sound kernels that aren't perfect pieces in the bowl, and the verdict is Flawless just when it's 0.
- A verdict that finds fault names the largest one: scorched, stubborn, on the floor or left in the pan.

Of the whole world, in kitchen.stet and world.stet:

- The scoop is the size and the kind that were asked for. A new size keeps the kind, and a new kind keeps the size. Each kernel keeps one moving piece of its own, which is open just if the kernel has popped.
- While the world is paused, a tick changes nothing at all, and nor does any input but a hand that lets go. Pausing and resuming change nothing else, so the cook stays.
- Each tick of cooking or serving that isn't paused keeps the same kernels, and leaves a popped one popped. It pops just the whole ones that have reached their bursting heat with moisture left.
- No input itself changes a kernel or where it's counted, unless it starts a new batch. Only a new scoop, a kind, a jar or turning Auto on does that.
- A new batch starts by itself only when Auto is on and the cook has finished looking at the plates. Auto never turns itself on.
- Once a kernel has popped, no tap replaces the batch unless Auto is on.
- A batch is the cook's from when Auto starts it or it's handed over, until it's replaced. The cook is never in charge of any other.
- Finish for me hands a batch over just when it's cooking, Auto is off and the world isn't paused. That starts a fresh 45 seconds, which nothing else does. Pressing it again changes only who's in charge.
- At the moment of handing over, no kernel changes or moves, and a hand lets go of the pan, the lid or the burner. That a held slider lets go too is only tested.
- The cook goes on finishing until it serves, unless you press Finish for me or Serve, start a new batch, or work the pan, the lid or the flame. Any of those stops it.
- A batch that's left with the cook begins to be served within 45 seconds of the world's time. It's served sooner just when the scoop has gone and the pan has no kernel that can still pop.
- Serving always ends, even if the pan never empties, though it waits out a pause. The kitchen then stands still, and the score agrees with the batch until the next one starts.

Of the advice, in advice.stet:

- Each time that it looks at the world, it keeps a line that has had less than two seconds, unless one that doesn't wait is due. Otherwise it shows the line for that moment. Paused time doesn't count. Which line suits a moment is only tested, and so is that the page has it look after each tick and input.
- It can only read the world, so it never changes how a batch cooks.

Of the book, in book.stet and saved_book.stet:

- A best in the open page's book is never lost, and never gets worse.
- Judging a batch changes no entry but that of its own kind and size, and that only if its plates have come and it isn't the cook's batch. Its bowl then becomes the best just if it beats the old one, and otherwise the old one is given as the best to beat.
- The page writes over a stored entry only when it has a bowl that beats what it has just read there. That the right bowl does get stored, under the right key, and is read back is only tested. The book can't tell whether someone typed a stored best in.

The proofs don't cover how the page passes on keys and taps or shows the results, and they say nothing about a call that panics. Indexes and overflow are **checked at run time**, wherever the compiler hasn't ruled them out.

These are **only tested**:

- That a piece is counted in the place where it lies. There are examples for the air, the scoop, the lid, a tilted pan and a full bowl, and random rough play with each size of scoop.
- Which pieces touch, that each touch passes on heat and how much, and where the air is warm. The proofs would all hold in a kitchen where nothing got hot.
- How fast a kernel leaks or a piece scorches, and how many hulls are cracked.
- That each kind's kernels get its numbers, how it turns out at each flame, and the advice for it.
- What the cook does with the lid, the burner and the shaking as it finishes a batch, and how well that turns out.
- Where the jars are, and what's in front of them.
- That a batch's time is right, and that the page judges each batch once, as its plates come.
- That the book outlasts a reload, several tabs, refused storage and nonsense.
- All motion: piling, kicking, leaping, sifting, pouring and the lid, and that no corn passes through the pan or the bowl.
- That a drag within a third of the pan's width never tips it, that the lid moves no corn as it makes way, and how little is spilled by Serve or by putting the lid on.
- That the buttons and keys of the help and Best bowls pause and resume the world, and that letting go behind the help moves nothing until it's closed.
- That the corn has landed before it's scored.
- That each seat is on its own grade's plate, and which batches are ready for movie night.
- The cook, the cat, the controls, the picture and the page's text, and that they fit 160 sizes of window, with a mouse and with a touch screen, in one browser's fonts.

The tests play the sound, but nothing checks how it sounds.

## Where the brief was silent

- A piece in the air counts toward the last place where it touched something, and kernels that are still in the scoop count toward the pan.
- The lid isn't a place. A piece that's on it, or over it, keeps the place that it had until it lands somewhere else, whatever the lid is held over.
- A heap belongs to the pan or the bowl that it stands in, however tall it is. Where the pan overhangs the bowl, what's above the pan hasn't reached the bowl yet.
- Any kernel that's served unpopped is stubborn, even if it could still have popped. One with a cracked hull dries out almost at once. If it does pop first, it's graded like any other piece, but is never wasted.
- A jar goes by what's drawn. The lid, the pan, the scoop, a piece of corn or the tasting's cloth takes the tap if it's over that very point, and steam doesn't. A tap that starts nothing does what it would do anywhere else, except that while the cook is finishing, a tap on a bare jar takes hold of nothing, even if the lid is near.
- The cook's first shake comes with the first pop, or at once if something has already popped. A pan that's handed over in mid-pour gets its lid when it's level again.
- Finishing ends as serving begins, so the button loses its mark then. Holding F down counts as one press.
- A batch that's served before its first pop can still be replaced by a jar, until its plates come.
- A new batch of any kind starts with the flame at 60, which the advice says is too low for red.
- A time is rounded to the nearest tenth. It's the world's own time, so a hidden tab adds nothing to it.
- A stored entry that no batch could have earned, with more wasted than its scoop or no time at all, counts as unreadable. Any other is believed, however short its time, if that's above zero.
- If two tabs save the same entry at the same moment, the one with the better bowl puts it back when it hears of the other.
- The picture pulls back in the first second of Serve, to show the whole pan. It stays still while a hand pours, so a pan that's tipped by hand can leave the top.
- The plates stand upright, with the perfect one nearly twice as wide as the others, when the picture is taller than it's wide, and only then.
- In a small window the buttons are smaller, even on a touch screen, to leave the picture room. The help and Best bowls may have to scroll, but their Close stays in view.
- The world is flat, so a pile has no holes in it. To make up for that, a shaken kernel may slip behind popped pieces, and a strong pop leaps out in front of them.
- Only the pan, the lid, the scoop, the bowl and the floor stop the corn. The lid stops nothing while the scoop or the pan is pouring. It won't close until the scoop has gone.
- A lid that's held still stops the corn, even when the pan is slid into it. One that's on the pan has only its weight to stay down with, so a hard toss up and down can bounce corn out from under it.
- The lid stands aside as soon as a pour begins, and moves no corn on its way, wherever it was left. Whatever lay on it or in it drops from where it was.
- A lid that's put on passes in front of the corn in the same way, until it's level and straight above the heap. Corn that pops in that moment can still leap out.
- While the scoop is pouring, the pan can slide along the stove, but waits to rise or tip.
- Serve pours more gently than a hand does, and stops a shake that's under way. Of 40 regular batches that are cooked by the book, it spills no more than 20 pieces in all. That limit isn't for the cook's batches. Too much overflows the bowl.
- A hand that's holding something when the help opens can't move it until the help is closed, but it can let go.
- An empty pan ends the batch, and the bowl is scored once the corn has landed. If the bowl is too full to take everything, serving gives up after seven seconds, leaves the rest in the pan, and says so. It waits up to five more for the corn to land.

## The code

It's all in site/src.

| | |
|-|-|
| kernel, kind, batch | The proved rules, in whole numbers |
| physics/ | Rigid bodies: pieces made of discs, and vessels made of lines |
| kitchen | One tick of cooking, with pan, lid, flame, scoop, bowl and heat |
| world | A batch from scoop to tasting, and who's in charge: the hand or the cook, who both make moves |
| tasting, layout | The score, and where its plates stand |
| book, saved_book | The best bowls, and how the browser keeps them |
| draw/ | The shaders, starting from scene. There are no images, as every shape is a formula |
| app, session, controls, results, best_bowls, advice, sound | The page |

The page uses Stet's look, icons, dialog, tooltips and shortcuts, and data_table for Best bowls. It leaves out toasts, because the advice describes the pan as it is now and shouldn't pile up or time out. The counts aren't a data_table, because they're one line of figures with nothing to sort.
