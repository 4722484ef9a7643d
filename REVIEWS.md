# Reviews

The bugs of the first two reviews have been fixed, and the owner has settled their questions. README.md says what holds now.

## 2027-01-08, at b144ba1 (Finish for me)

Counts are pan/bowl/floor.

**Tried on the world:** the cook with each kind and size, and 40 Regular batches of each kind as far as the plates; F with the lid in many places and at many angles, with the pan lifted, and in mid-pour; F after 90 spells of random rough play; and Serve on 240 fresh batches by the book. **On the page:** the same lid drag, F with a slider held, pressing things twice, keys behind Best bowls, jars and a hidden tab while the cook finishes, a second tab, a reload, a damaged entry, and windows from 320 to 960 pixels wide. `stet prove` passes. I saw no panic and no proved rule broken, and every batch that was left with the cook got served.

### Bugs, worst first

**1. The cook's lid sweeps a good batch onto the floor.**

- Input: press N and L, and shake every two seconds from the first pop until about 110 have popped. Lift the lid clear, leave it level and as low as it goes over the bowl, and press F.
- Right: the cook puts the lid on and the corn stays in the pan. The ticket hands the batch over "just as it stands", so that stepping away doesn't spoil it. The owner has already called it a fault (749f9b4) that a lid left in this very spot cost corn at Serve.
- Seen on the page: 140/0/0 became 123/0/17 within three seconds, and the verdict was "The floor ate well". With the lid left high on the left, it ended at 0/138/2.
- Seen on the world, with seeds 0 to 9 and the lid taken off at 100 pops: the floor gained 8 to 26 pieces in the 2.5 seconds after F. The ten batches ended with 198 on the floor, against 10 when they were handed over with the lid still on. A lid left upside down over the bowl cost about 30. Lid on, or L, sweeps the pan too (6 to 18).

**2. A hand that's holding a slider doesn't let go for F, and takes the batch straight back.**

- Input: press 2 and wait four seconds. Press the mouse on the Flame slider at about 20, and press F without letting go. Move the mouse one pixel, and let go.
- Right: the cook goes on at flame 85. The ticket and README.md say that a hand that's holding something lets go, and in case 7 moving that pointer doesn't take the batch back.
- Seen: F marked the button and set 85. That one pixel unmarked it and set the flame to 20. A minute later nothing had popped and nobody had served. The Lid angle slider does the same, and turned the lid from 0 to -107.

**3. Words are cut off at ordinary tablet and phone sizes.**

- Input: open the page at 768 by 1024 or 720 by 900. Or finish a batch on a phone that's on its side, at 667 by 375 or 740 by 360.
- Right: the advice, the verdict and the reasons can be read. README.md lists it as tested that the page's text fits the window.
- Seen: at 768 wide, the first and last lines of the opening advice are clipped. At 720, only "off. Drag the pan, the lid or" is whole. It fits at 667 and at 790.
- Seen at the plates: at 667 by 375, the verdict and the stubborn kernels' reasons are hidden. At 740 by 360, half of each is. At 320 by 568, the verdict is hidden and the counts run off both sides.

### For the owner to decide

- **Should a batch that's handed over and taken straight back still lose its place in the book?** A double click on Finish for me, before the scoop has even poured, does that, and nothing shows it until the plates. README.md means it to. Best bowls still says just "Only a batch that you started counts."
- **Should the cook's serving spill as little as a player's?** From when it began to serve, 40 Regular batches lost 33 yellow, 46 red or 26 purple pieces to the floor, and 9 from one batch. The limit for 40 batches by the book is 20, and six fresh sets of those lost 1 to 10. Red averages 131 perfect in the pan, but 127 on the plate.
- **Should P take the batch back while Serve is disabled?** Press N, F and then P while the scoop is pouring. The cook stops finishing, and nothing is served.
- **Should a stored best that nobody could reach be thrown out?** An entry of 0 wasted in 0.1 seconds is shown as the best, though the scoop alone takes 3.4. It can't be beaten, and the page has no way to clear it. It takes edited or damaged storage.

## 2027-01-08, at 9ba4279 (a second look, away from Finish for me)

**I found no new bug.** The code hasn't changed since the review above, so its three bugs and four questions are still open. I didn't try them again.

**Tried on the world:** pouring by hand, fast, slowly and in part; Serve with the pan lifted or slid aside; taking the lid off a cooked heap, turning it and putting it back; taps on the heap; working the pan and the lid under the scoop; every kind and size cooked steadily; the advice at 14 flames; README.md's table on fresh seeds; and all of Auto's recipes. In 120 spells of rough play with a cooked Regular or Too much, no corn went through the pan, the bowl or the floor. At the plates it had all landed, and what lay below the stove's top was counted where it lay.

**On the page:** two fingers, a cancelled touch, a drag that ends off the picture, a held key, sliders across N, P and the help, a tap outside a dialog, double clicks and taps on Close and Pop another, storage that's full and then isn't, a full book on a phone, six minutes of Auto with sound, and the plates in 11 windows from 375 to 2560 pixels wide. I saw no panic and no proved rule broken.

One false alarm: the help's Close lies over buttons that replace the batch, and two separate test clicks there do replace it. A double click or tap doesn't, because Stet drops its second half.

### For the owner to decide

- **Should the advice warn of yellow at flame 40?** Cooked steadily there until nothing more could pop, ten Regular batches had 44 to 66 kernels dry out, and 56 on average. The advice never said that the flame was too low, and told the player to shake. README.md puts "too low" at under 40. At their own limits, red lost 18 and purple 26 on average.
- **Should the advice stay up long enough to be read?** Cook purple steadily at its own flame of 40, and it flickers between "Listen to them go!" and "It's scorching! Shake the pan, or turn the flame down." In ten batches the warning came up 112 times, and 97 of those lasted under half a second. Only 1 to 4 pieces of a batch scorched.
- **Should the plates stand upright on a shorter phone too?** At 390 by 664, 375 by 635 and 430 by 740, they're in a row, 108 to 124 pixels across, with bare cloth above and below. That's what d58ad56 asked to mend, though its case names only 390 by 800, where the perfect plate is 224. It follows README.md's rule, since the picture there is a little wider than it's tall.
- **Should a second finger take the pan out of the first?** Hold the pan with one finger, and touch the burner or the bare wall with another. The pan goes back to the stove, even in mid-pour, and the first finger does nothing until it's lifted. So nobody can shake and set the flame on the picture at once. A comment in app.stet means it to, but README.md and the help don't say so.
- **Should holding L count as one press, as holding F does?** Each repeat of the key sends the lid on or off again, so where it ends up is luck. It cost no corn in four batches.
