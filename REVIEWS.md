# Reviews

The bugs in these two reviews have since been fixed, and README.md has the owner's answers to their questions.

## 2027-01-08, at f651dcd

Three bugs, all in what's shown. I found no lost data, panic or wrong result. Places are in pixels, with y running up. "Plank" is one block, 3 wide, at (0, 0) in layer 0, with its door at (480, 0).

### Bugs, worst first

1. **In a player's figure, a ramp that blocks can be black, and look the same in both readings.**
   - Input: build Plank, and give its start Across 2 and Up 1, which is (350, 160). Add one cube at (40, 140) in layer -1. The workshop says "No flaws." Play, and hold left.
   - Right: the cube's ramp from (200, 140) to (264, 188) crosses the runner's rail in front, so it's red, and blue after a flip. README.md says "What blocks is painted red and on top", and the help says the same. Color is how a player tells what will block.
   - Seen: the runner stops at (238.67, 160) and gets "Flip!", but that ramp is black, like the rail that they're on. After a flip it's still black. The nearest red beam ahead is 39 pixels away.
2. **On a phone that's held sideways, half of the eight start with the runner under the direction pad.**
   - Input: on a touch screen of 844 by 390, or 640 by 360, choose figure 2, 3, 5 or 7.
   - Right: the player can see the runner as the figure begins, as they can at 390 by 800.
   - Seen: the runner is behind the pad, and shows only as a faint gray shape. In figure 7 at 844 by 390, that's beside the right arrow, where a thumb goes, and the pad covers the start of the hint too.
3. **On a narrow phone, Show me takes the runner into the heading.**
   - Input: on a touch screen of 360 by 640, or 320 by 568, press Show me in figure 4 and watch at about 4.8 s. Figure 8 does it too, at about 7.7 s.
   - Right: README.md says that "the camera keeps the runner clear of the heading".
   - Seen: at 360 by 640 the heading comes down 193 pixels while it says "Move to take over", and the runner's body is at 161 to 176. At 320 by 568 they're drawn among the toolbar's buttons. They can still be made out, and it lasts under a second.

### For the owner to decide

- **Finishing after a takeover saves nothing,** as README.md says. I opened a link, took over a tenth of a second into Show me and ran the rest, and the figure stayed "Not finished". So a player who's helped past one jump gets no credit for the figure. Should it count as finished, without a time?
- **A direction that's held while Show me is clicked ends it** at the key's next repeat, as README.md says. That attempt then saves nothing either, if Show me got one tick in.
- **A red post just past a rail's end stops the runner with no "Flip!"** Give Plank's start Across 2 and Back 1 and its door Up 1, and add a cube at (550, -20) in layer -3. Flip to pass the post at x = 480, flip back, and hold right. The runner stays at (544, 48), in a running pose. The stop is right, but nothing prompts the flip.
- **A name that's typed but not entered is lost** on a reload, or when a link opens in that tab, though the panel says "Kept in this browser." Enter, or a click elsewhere, keeps it.
- **Are screens under 344 pixels wide supported?** At 320, half of the help button is off the screen in the eight.

### What I tried

I read all of the code and its claims, and drove the built page in Chromium by key, mouse and touch. These all held:

- **Taking over,** by Flip, Jump or a direction, at 40 random moments in the eight. No line, runner, camera, clock or spark count moved, and two flips restored the drawing. Also after the help, and in a link's 14,400-tick run.
- **Links:** 60 cubes with a flip on nearly every tick (opened in 0.5 s, and shown at 60 frames a second), billions of flips, blocks at opposite limits, a run of one tick, names with emoji, a newline or a NUL, text added at the end, the same link twice, and Back and Forward.
- **The workshop:** 120 quick moves and 120 Undos, alone and with a second tab open, which brought the record back. Also empty, fractional and huge numbers, a number left unentered while another part is picked, Caps Lock, the keys after a button has gone, and storage that refuses a save.
- **About 5,000 random keys, clicks and drags,** with keys pressed in mid-drag.

Not tried: real phones, other browsers, screen readers, and how it sounds.

## 2027-01-08, a second review, at f00224f

Three more bugs. The first changes a figure that the player only meant to look at, and the others are in what's shown. I found no panic or wrong result. The code is the same as in the review above, so its bugs are still open.

### Bugs, worst first

1. **In the workshop, a tap right on a spark, the runner or the door can move another part there, which takes away the run and the record.**
   - Input: on a touch screen of 390 by 800, copy figure 1, finish it with all three sparks, and press Edit. Tap the door, and then tap the very middle of the spark at (430, 72).
   - Right: the spark is selected, and nothing changes. README.md says "A click or a tap selects a part", and the tap is on the spark, about 15 screen pixels from the middle of the nearest gold dot.
   - Seen: the door jumps from (1204, 108) to (384, 48), the figure has a flaw, and its run and its record are gone. After a reload, Undo can't bring them back.
   - It's the usual result on that screen. With the start or the door selected, 7 of 8 taps on another part moved it, in fresh copies of figures 1 and 7. A mouse can do it too: at 1280 by 720, in a copy of figure 7 with the door selected, a click on the runner moves the door to (0, 0).
2. **The reveal can cut off part of the route, and can't be zoomed out to show it.**
   - Input: at 1280 by 720, build one cube at (0, 0). Give its start Up 1 and Back 1, and its door Across 1, Up 1 and Back 1. Play, jump on the spot, land, and hold right.
   - Right: the jump is in the picture. README.md says "The reveal draws the whole route".
   - Seen: the route runs off the top of the window, by 5 to 42 pixels, through the whole of the scaffold's sway. The wheel doesn't zoom out. With the block 2 or 3 wide, it's cut off for part of the sway.
   - In the eight it's slight. At 390 by 800, Show me's route in figure 5 swings 13 pixels past the right edge.
3. **A post that blocks can be black in both readings too,** like the ramp in the first review's bug 1. README.md names only ramps.
   - Input: build Plank, and give its door Back 1. Add one cube at (486, -100) in layer 0. The workshop says "No flaws." Play, and hold right.
   - Right: the cube's post at x = 486 crosses the runner's ramp in front, so it's red, and blue after a flip. The help says that red beams are the ones that block.
   - Seen: the runner stops at (480, 0) and gets "Flip!", but the post is black. A flip lets them by, and it's still black.

### For the owner to decide

- **Should Shift+X make a block narrower on an Arabic or a Thai keyboard?** X widens it, but Shift+X does nothing. In Thai that key types ")", which README.md leaves out. In Arabic it types the vowel mark sukun, which README.md seems to include. Russian, Greek and Hindi work, and the panel has a button for it.

### What I tried

I read all of the code and its claims, and drove the built page in Chromium by key, mouse and touch. These all held:

- **Random play in nine random figures of three blocks,** in which no flip moved a line, the runner or the camera, and two flips restored the red beams. Four of them ended in a run. Each one's link, in a fresh browser, gave a Show me with the same time, distances, leaps, sparks, flips and falls.
- **A workshop tab that was frozen, or left and reached again by Back,** while another tab changed the figure and made a run. It caught up, and a new name kept the record.
- **Opening a link and finishing it with storage full or blocked.** It plays, and the page says that it couldn't save.
- **Keys where they shouldn't edit the figure:** in the list of parts, the help, the question before a deletion and "All figures" after one. Also the wheel over a number, and the game's keys after a bad link's OK.
- **The reveal of all eight through a whole sway,** at 1280 by 720 and 390 by 800, apart from bug 2. Also the results on four phone screens, upright and sideways, and the system's dark mode.
- **Over 20 minutes on the clock in one attempt,** on a block that's 60 deep, with no slowdown.

Not tried: real phones, other browsers, screen readers, and how it sounds.
