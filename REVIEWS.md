# Reviews

## 2027-01-08, at f651dcd

Three bugs, all in what's shown. I found no lost data, panic or wrong result. Places are in pixels, with y running up. "Plank" is one block, 3 wide, at (0, 0) in layer 0, with its door at (480, 0).

### Bugs, worst first

1. **In a player's figure, a ramp that blocks can be black, and look the same in both readings.**
   - Input: build Plank, and give its start Across 2 and Up 1, which is (350, 160). Add one cube at (40, 140) in layer -1. The workshop says "No flaws." Play, and hold left.
   - Right: the cube's ramp from (200, 140) to (264, 188) crosses the runner's rail in front, so it's red, and blue after a flip. README.md says "What blocks is painted red and on top", and the help says the same. Color is how a player tells what will block.
   - Seen: the runner stops at (238.67, 160) and gets "Flip!", but that ramp is black, like the rail that they're on. After a flip it's still black. The nearest red beam ahead is 39 pixels away.
2. **On a phone that's held sideways, half of the eight start with the runner under the direction pad.**
   - Input: on a touch screen of 844 by 390, or 640 by 360, choose figure 2, 3, 5 or 7.
   - Right: the player can see the runner as the figure begins, as they can at 390 by 800.
   - Seen: the runner is behind the pad, and shows only as a faint gray shape. In figure 7 at 844 by 390, that's beside the right arrow, where a thumb goes, and the pad covers the start of the hint too.
3. **On a narrow phone, Show me takes the runner into the heading.**
   - Input: on a touch screen of 360 by 640, or 320 by 568, press Show me in figure 4 and watch at about 4.8 s. Figure 8 does it too, at about 7.7 s.
   - Right: README.md says that "the camera keeps the runner clear of the heading".
   - Seen: at 360 by 640 the heading comes down 193 pixels while it says "Move to take over", and the runner's body is at 161 to 176. At 320 by 568 they're drawn among the toolbar's buttons. They can still be made out, and it lasts under a second.

### For the owner to decide

- **Finishing after a takeover saves nothing,** as README.md says. I opened a link, took over a tenth of a second into Show me and ran the rest, and the figure stayed "Not finished". So a player who's helped past one jump gets no credit for the figure. Should it count as finished, without a time?
- **A direction that's held while Show me is clicked ends it** at the key's next repeat, as README.md says. That attempt then saves nothing either, if Show me got one tick in.
- **A red post just past a rail's end stops the runner with no "Flip!"** Give Plank's start Across 2 and Back 1 and its door Up 1, and add a cube at (550, -20) in layer -3. Flip to pass the post at x = 480, flip back, and hold right. The runner stays at (544, 48), in a running pose. The stop is right, but nothing prompts the flip.
- **A name that's typed but not entered is lost** on a reload, or when a link opens in that tab, though the panel says "Kept in this browser." Enter, or a click elsewhere, keeps it.
- **Are screens under 344 pixels wide supported?** At 320, half of the help button is off the screen in the eight.

### What I tried

I read all of the code and its claims, and drove the built page in Chromium by key, mouse and touch. These all held:

- **Taking over,** by Flip, Jump or a direction, at 40 random moments in the eight. No line, runner, camera, clock or spark count moved, and two flips restored the drawing. Also after the help, and in a link's 14,400-tick run.
- **Links:** 60 cubes with a flip on nearly every tick (opened in 0.5 s, and shown at 60 frames a second), billions of flips, blocks at opposite limits, a run of one tick, names with emoji, a newline or a NUL, text added at the end, the same link twice, and Back and Forward.
- **The workshop:** 120 quick moves and 120 Undos, alone and with a second tab open, which brought the record back. Also empty, fractional and huge numbers, a number left unentered while another part is picked, Caps Lock, the keys after a button has gone, and storage that refuses a save.
- **About 5,000 random keys, clicks and drags,** with keys pressed in mid-drag.

Not tried: real phones, other browsers, screen readers, and how it sounds.
