# Reviews

## 2027-01-08, a second look
Five bugs, of which the first can spoil a pool. I found no panic and no lost food. The code hasn't changed since the review below, so its two bugs still stand.

Unless it says otherwise, each input starts from a fresh Great spring in a window of 1280 by 840, and places are in pixels.

### Bugs
**1. While a finger draws, a nudge of the mouse drags its stroke across the pool.**
- *Input:* On a laptop with a touch screen, choose Rock, and leave the mouse at (300, 410). Put a finger at (800, 410), wait half a second, and slide it down by 40. Move the mouse by one pixel, with no button down, and lift the finger.
- *Right answer:* A short wall where the finger went. Nothing was pressed anywhere else.
- *What it did:* It built a wall 500 pixels long, from the finger to the mouse, and plugged the great vent. There's no Undo. A pen that only hovers does the same. Without the nudge, the vent stays.

**2. Another gets stuck on a few racers once one team is mostly Home.**
- *Input:* Run the spring for 30 seconds, and race Lemon from (800, 450). Pause 45 seconds into the race, choose Follow, and press Another again and again.
- *Right answer:* Every racer that's Out comes up. README.md says that Follow and Another "take a team's racers in turn, however each is doing".
- *What it did:* With 2 Out With memory and 46 Without, 40 picks went round the same four cells. In another race, with 1 and 67 Out, 24 picks gave the same two. At 25 seconds, it reached 14 of the 87 Without memory.

**3. A channel can be drawn open while it's still shut.**
- *Input:* Drag Rock from (820, 150) to (820, 760). Tap Dig at (755, 450), and at (872, 450).
- *Right answer:* Either the picture shows the wall that's left, or cells can pass. README.md says that the picture has water and shore "where they belong".
- *What it did:* It drew a gap of open water, about 45 pixels wide, and no cell crossed it in a minute. With the second tap at (862, 450), there were 1,622 crossings. In the shut gap the thermometer shows nothing, and a tap with Race at (815, 455) gets "Start a race in the water."

**4. The keys stop moving the view once a button has been pressed.**
- *Input:* Click Stir, and press `+`, `-`, `0` or the right arrow.
- *Right answer:* The view moves, as it did before the click. README.md says, "The keys choose a tool, move the view and follow a wanderer or a racer."
- *What it did:* Nothing, though the letters still choose tools. `+` is just as dead after a click on Pause, Memory or Zoom in, and at every control that Tab stops on. The keys come back after a click on the pool, which uses the tool there. Also, `?` lists none of these keys, though README.md says that it "lists the keys".

**5. In Fast forward, the followed cell swims under a phone's notebook.**
- *Input:* On a touch screen of 320 by 500, choose Fast forward and then Follow. Watch a few cells that head up the screen.
- *Right answer:* The cell stays in sight. README.md says that at this size the panels "don't cover the followed cell".
- *What it did:* The cell goes behind the notebook for a moment. With the rules and the view run alone, and the cell centered at first, that happened in 7 of 20 journeys, by up to 21 pixels. At the usual speed it happened in none.

### For the owner to decide
- **Should a long hold close a vent?** The hint says "hold to widen it", which is true only of a new one. I held the great vent for three seconds, and it closed when I let go. README.md says that a *tap* closes one.
- **Should the second half of a double click reach the pool?** With Rock chosen, a double click on "Keep it" keeps the pool, and then drops an island in the middle of it. With Vent, a double click on Moat in the menu opens a vent in the new spring.
- **Should tools work while the GPU is lost?** I drew a U with Rock, around the great vent, while the page said that it needs WebGPU. When the GPU came back, the U had become a straight wall between its ends, which plugged the vent.
- **Should a held key repeat?** Holding P or M flips Pause or Memory at each repeat, so where it ends is chance.
- **Should Follow prefer a racer to a dimmed swimmer?** Ten seconds into a race, I tapped a fifth of a tile from the middle of each racer, which is within its mark when zoomed out. Of 163 taps, 21 picked a bystander.
- **Should the thermometer stay in the window?** It sits on top of the brush's circle. With Dig at 1280 by 720, three presses of `+` put it above the window, with the pointer in the middle.

### What I tried
I drove the built page in Chromium itself, with its own mouse, touch, pen and key events. I repeated bugs 1, 2 and 4 in a test's tab. The counts of crossings, journeys and taps are from the rules alone. These were all right:

- **Menus and dialogs:** A click on the pool that dismisses the spring's menu or the guide uses no tool. Shortcuts do nothing behind "Throw away your pool?" or the menu of species.
- **Divide:** 13 crumbs went to 7, 4, 2 and 1, with one more swimmer each time. Escape still worked once the button was disabled.
- **Fingers:** A late second finger that lands on a panel and slides over the pool leaves the stroke alone. A phone with three pixels to the point draws the cell, its trail and its sister properly.
- **Time and memory:** With drawing off, flicks across the whole window with Stir, Seed, Dig and Rock took at most 55 ms a frame. Four minutes of Fast forward left the JavaScript heap at about 9 MB throughout.

Touch and pen were emulated, and the GPU was Chromium's software one.

## 2027-01-08, after the Divide button
Two small bugs. Neither is in Divide, and I found no panic, no lost food and no lost pool.

### Bugs
**1. A quick stir can carry racers through their own ring without making them Home.**
- *Input:* Use a 640 by 420 window, and a Great spring that has run for 30 seconds. Pause, choose Race and Jade, and tap pixel (360, 205), where the water is 53.9 °C. Choose Stir, and drag from there to (260, 205), moving 12 pixels on each frame.
- *Right answer:* Both teams show Home 100. The racers were carried from cooler water, across Jade's ring (68 to 74 °C), into hotter. README.md says of a racer, "It's Home however it got there, so stirring it through good water counts, even in a pause."
- *What it did:* Both teams show Home 0 and Out 100, and Follow finds a racer in water of 91.5 °C. The same drag at 10 or 2 pixels a frame gives Home 100. Azure, tapped at (355, 205) and flicked to (260, 205) in one frame, stays Out too, at 94.2 °C.
- *How often:* In the rules alone, with three species and 40 starting spots, 24 of 182 quick crossings were missed, and none of 214 slow ones.

**2. On an upright tablet, the Zoom in button covers part of the Race tool.**
- *Input:* Open the page on a touch screen of 768 by 1024.
- *Right answer:* Nothing covers the tools, as README.md says of windows from 320 by 500.
- *What it did:* Zoom in lies over the last 12 pixels of Race, and clips its label. At 761 wide it's 15 pixels. They're clear of each other from 800 wide, or with a mouse.

### For the owner to decide
- **Should the notebook say that Memory is off?** With the switch off, it told me "No better than a moment ago" while a Jade cell, which likes 71 °C, went from 37.6 to 40.1 °C. It said so on all 278 ticks of one journey at which the water had in fact got better. That's what the cell feels, but a student may read it as a fact. A racer without memory gets "It has no memory, so it can't tell better from worse."
- **Should a race that has been meddled with be listed as any other?** Divide halves a racer's food. After I divided each racer With memory down to 1 crumb, Lemon from 40.6 °C ended 12 to 28 against memory, where an untouched race ended 95 to 27. One stir lists a race as 100 to 100. README.md allows both, and nothing in the list marks them.
- **Should Another always bring a new cell?** Outside a race, five presses in a pause gave only cells 19515 and 19796, in turn. Six more, half a second apart with the pool running, brought back one of the last two cells four times.
- **Is the notebook too large on a phone on its side?** On a touch screen of 568 by 320 it hides the end of the hint, leaving "Tap any swimmer to".

### What I tried
- **Divide, on the page:** a swimmer down to 1 crumb with Enter, a settled cell, a racer, in a pause, and while the GPU was lost. The food, the count of swimmers and the pictures of the sister and the flag were right.
- **Random play, in the rules:** 7,500 presses, drags, cancels and other requests over all five springs, with 1,366 divisions. Each division kept the food whole and came just when the button was enabled. The teams added up to 100, and the notebook's cell matched the real one.
- **Long and large:** ten minutes of each spring, which stays under 19,000 cells. A map that's dug out whole, with five vents, comes close to 32,000 and then settles at about 29,000.
- **Keys and windows:** shortcuts and Escape with the guide or the spring's menu open, the guide opened in the middle of a stroke, and 31 sizes of touch screen with a race and with a notebook.
- **The claims:** I planted five slips in a copy, and all the claims were still proved. They refused a fourth source, let sinter bury a cell in bad water, dropped a stroke's path once it was no longer held, reversed the Memory switch, and swapped Out and Starved on the panel. The program has none of them, and README.md now says that those parts are only tested.

Nothing was tried on a real phone or a real GPU.
