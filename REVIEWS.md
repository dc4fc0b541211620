# Reviews

## 2027-01-08, after the Divide button
Two small bugs. Neither is in Divide, and I found no panic, no lost food and no lost pool.

### Bugs
**1. A quick stir can carry racers through their own ring without making them Home.**
- *Input:* Use a 640 by 420 window, and a Great spring that has run for 30 seconds. Pause, choose Race and Jade, and tap pixel (360, 205), where the water is 53.9 °C. Choose Stir, and drag from there to (260, 205), moving 12 pixels on each frame.
- *Right answer:* Both teams show Home 100. The racers were carried from cooler water, across Jade's ring (68 to 74 °C), into hotter. README.md says of a racer, "It's Home however it got there, so stirring it through good water counts, even in a pause."
- *What it did:* Both teams show Home 0 and Out 100, and Follow finds a racer in water of 91.5 °C. The same drag at 10 or 2 pixels a frame gives Home 100. Azure, tapped at (355, 205) and flicked to (260, 205) in one frame, stays Out too, at 94.2 °C.
- *How often:* In the rules alone, with three species and 40 starting spots, 24 of 182 quick crossings were missed, and none of 214 slow ones.

**2. On an upright tablet, the Zoom in button covers part of the Race tool.**
- *Input:* Open the page on a touch screen of 768 by 1024.
- *Right answer:* Nothing covers the tools, as README.md says of windows from 320 by 500.
- *What it did:* Zoom in lies over the last 12 pixels of Race, and clips its label. At 761 wide it's 15 pixels. They're clear of each other from 800 wide, or with a mouse.

### For the owner to decide
- **Should the notebook say that Memory is off?** With the switch off, it told me "No better than a moment ago" while a Jade cell, which likes 71 °C, went from 37.6 to 40.1 °C. It said so on all 278 ticks of one journey at which the water had in fact got better. That's what the cell feels, but a student may read it as a fact. A racer without memory gets "It has no memory, so it can't tell better from worse."
- **Should a race that has been meddled with be listed as any other?** Divide halves a racer's food. After I divided each racer With memory down to 1 crumb, Lemon from 40.6 °C ended 12 to 28 against memory, where an untouched race ended 95 to 27. One stir lists a race as 100 to 100. README.md allows both, and nothing in the list marks them.
- **Should Another always bring a new cell?** Outside a race, five presses in a pause gave only cells 19515 and 19796, in turn. Six more, half a second apart with the pool running, brought back one of the last two cells four times.
- **Is the notebook too large on a phone on its side?** On a touch screen of 568 by 320 it hides the end of the hint, leaving "Tap any swimmer to".

### What I tried
- **Divide, on the page:** a swimmer down to 1 crumb with Enter, a settled cell, a racer, in a pause, and while the GPU was lost. The food, the count of swimmers and the pictures of the sister and the flag were right.
- **Random play, in the rules:** 7,500 presses, drags, cancels and other requests over all five springs, with 1,366 divisions. Each division kept the food whole and came just when the button was enabled. The teams added up to 100, and the notebook's cell matched the real one.
- **Long and large:** ten minutes of each spring, which stays under 19,000 cells. A map that's dug out whole, with five vents, comes close to 32,000 and then settles at about 29,000.
- **Keys and windows:** shortcuts and Escape with the guide or the spring's menu open, the guide opened in the middle of a stroke, and 31 sizes of touch screen with a race and with a notebook.
- **The claims:** I planted five slips in a copy, and all the claims were still proved. They refused a fourth source, let sinter bury a cell in bad water, dropped a stroke's path once it was no longer held, reversed the Memory switch, and swapped Out and Starved on the panel. The program has none of them, and README.md now says that those parts are only tested.

Nothing was tried on a real phone or a real GPU.
