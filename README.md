# Lid Off the Popcorn

A pan of kernels over a flame, in a cabin on a snowy night, written in Stet and drawn by WebGPU. Each kernel warms by what it touches, and bursts at a heat of its own into a lumpy piece that kicks its neighbors and lifts them away from the pan. A low flame dries kernels out, a high one scorches what has popped, and too much corn lifts the lid off and buries the cat. At the end, the bowl is laid out as perfect, scorched and stubborn pieces.

A cook makes one batch after another, in six different ways, until you take over:

- **Drag the pan** to shake it, which settles the kernels again, or to lift it. Drag it to the bowl to pour. Until you've carried it a third of its width toward the bowl, it only slides, as far as the bowl's rim, and the lid stays as it was. Beyond that it tips, more the farther you drag, so you can pour part of a pan or all of it.
- **Drag the lid** by its middle to move it, or by its edge to turn it. It stays as you leave it, unless you drop it on the pan.
- **Drag the burner** sideways to move it, or up and down to set the flame.
- **Tap spilled pieces** to flick them.

There are buttons and keys too, which `?` lists, and a switch for sound. The world stands still while that help is open, and goes on from just where it stopped.

    stet run      # serves it at http://127.0.0.1:8080
    stet test     # the page's tests need Chromium
    stet prove

## The rules

- Auto, a kind of corn, a size of scoop and N replace a batch at once, with no warning. A kind keeps the size, and a size, N and Pop another keep the kind.
- A tap on a jar starts a batch of its kind, but only before the first pop or while the cook is in charge. Whatever is in front of the jar takes the tap.
- The keys needn't do all that a pointer can, but they're enough to cook and serve a batch.
- There are three places: the pan, the bowl and the floor. The lid has no count of its own.
- A piece is counted by where its middle is, even if it's pinched at a rim.
- A stubborn kernel is "cracked" if its hull was cracked from the start, else "dried out" if it has no moisture left, else "needed longer".
- A kernel is *wasted* if its hull was sound and it isn't a perfect piece in the bowl. A bowl with none wasted is flawless.
- A batch's time runs from its start until its plates come, apart from any time that the world stands still.
- The book keeps the best bowl for each kind and size. Fewer wasted is better, and then the shorter time as shown. A full tie keeps the old best.
- A batch counts when its plates come, and only if the player started it. One that the cook started never counts, even if it's taken over.
- The book outlasts a reload, and two tabs don't lose each other's bests. If the browser won't store it, bests last until the page is closed. A stored entry that can't be read counts as empty.

These are **proved**. Each type's own module is the only one that can write the fields that they're about.

Of a kernel, in kernel.stet and heat.stet:

- A kernel pops at most once, however it's heated and cooled.
- A kernel pops exactly when it reaches its bursting heat with moisture left. Until then it leaks whenever it's above boiling. Moisture never comes back, so a dry kernel never pops.
- Only a popped piece scorches. It darkens just when it's at 201°C or more, until it's black.
- A touch between two pieces makes no heat and loses none, and never moves heat from the cooler to the hotter.

Of the counts, in batch.stet and tasting.stet:

- Each piece is counted in just one of the pan, the bowl and the floor, and the three counts add up to the scoop.
- The count of pops is the number of popped kernels.
- The score's three figures are the numbers of perfect, scorched and stubborn pieces that are counted in the bowl, and they add up to the bowl. Each of those pieces has one seat at the tasting, and no other piece has any.
- A verdict that finds fault names the largest one: scorched, stubborn, on the floor or left in the pan.

Of the whole world, in kitchen.stet and world.stet:

- The scoop is the size that was asked for. Each kernel keeps one moving piece of its own, which is open just if the kernel has popped.
- While the world is paused for the help, a tick changes nothing at all, and nor does any input but a hand that lets go. Pausing and resuming change nothing else, so the cook stays.
- Any other tick of cooking or serving keeps the same kernels, and leaves a popped one popped. It pops just the whole ones that have reached their bursting heat with moisture left.
- No input changes a kernel or where it's counted, except to start a new batch, as a new scoop or asking the cook back does. A tick starts one only when the cook has finished with a tasting.
- Serving always ends, even if the pan never empties, though it waits for the help. The kitchen then stands still, and the score agrees with the batch until the next one starts.

The proofs stop at the `World` that the page holds, and they say nothing about a call that panics. Indexes and overflow are **checked at run time**, wherever the compiler hasn't ruled them out.

These are **only tested**:

- That a piece is counted in the place where it lies. There are examples for the air, the scoop, the lid, a tilted pan and a full bowl, and random rough play with each size of scoop.
- Which pieces touch, that each touch passes on heat and how much, and where the air is warm. The proofs would all hold in a kitchen where nothing got hot.
- How fast a kernel leaks or a piece scorches, and how many hulls are cracked.
- All motion: piling, kicking, leaping, sifting, pouring and the lid, and that no corn passes through the pan or the bowl.
- That a drag within a third of the pan's width never tips it, that the lid moves no corn as it makes way, and how little Serve spills.
- That the help's button and keys pause and resume the world, and that letting go behind the help moves nothing until it's closed.
- That the corn has landed before it's scored.
- That each seat is on its own grade's plate, and which batches earn praise.
- The cook, the cat, the controls, the picture and the page's text.

The tests play the sound, but nothing checks how it sounds.

## Where the brief was silent

- A piece in the air counts toward the last place where it touched something, and kernels that are still in the scoop count toward the pan.
- The lid isn't a place. A piece that's on it, or over it, keeps the place that it had until it lands somewhere else, whatever the lid is held over.
- A heap belongs to the pan or the bowl that it stands in, however tall it is. Where the pan overhangs the bowl, what's above the pan hasn't reached the bowl yet.
- Any kernel that's served unpopped is stubborn, even if it could still have popped. About one in 25 has a cracked hull, and dries out almost at once.
- The world is flat, so a pile has no holes in it. To make up for that, a shaken kernel may slip behind popped pieces, and a strong pop leaps out in front of them.
- Only the pan, the lid, the scoop, the bowl and the floor stop the corn. The lid stops nothing while the scoop or the pan is pouring. It won't close until the scoop has gone.
- A lid that's held still stops the corn, even when the pan is slid into it. One that's on the pan has only its weight to stay down with, so a hard toss up and down can bounce corn out from under it.
- The lid stands aside as soon as a pour begins, and moves no corn on its way, wherever it was left. Whatever lay on it or in it drops from where it was.
- While the scoop is pouring, the pan can slide along the stove, but waits to rise or tip.
- Serve pours more gently than a hand does, and stops a shake that's under way. Of 40 regular batches that are cooked by the book, it spills no more than 20 pieces in all. Too much overflows the bowl.
- A hand that's holding something when the help opens can't move it until the help is closed, but it can let go.
- An empty pan ends the batch, and the bowl is scored once the corn has landed. If the bowl is too full to take everything, serving gives up after seven seconds, leaves the rest in the pan, and says so. It waits up to five more for the corn to land.

## The code

It's all in site/src.

| | |
|-|-|
| kernel, batch | The proved rules, in whole numbers |
| physics/ | Rigid bodies: pieces made of discs, and vessels made of lines |
| kitchen | One tick of cooking, with pan, lid, flame, scoop, bowl and heat |
| world | A batch from scoop to tasting, and who's in charge: the hand or the cook, who both make moves |
| draw/ | The shaders, starting from scene. There are no images, as every shape is a formula |
| app, session, controls, results, advice, sound | The page |

The page uses Stet's look, icons, dialog, tooltips and shortcuts. It leaves out toasts, because the advice describes the pan as it is now and shouldn't pile up or time out, and data_table, because the counts are one line of figures with nothing to sort.
