# Reviews

The four bugs below have since been fixed, and so has the held tune that changed. README.md says what holds today.

## 2027-01-08, of b4b9543

Three bugs, each seen in the built page in Chromium. All are in tabs and Undo, which aren't proved. A cell is (column, row). The cave is a Nook with the steady drip, and a stone is size 4.

### Bugs, worst first

**1. A tab that wakes from being frozen wipes out stalagmites that grew in another tab.** A browser may freeze a silent tab that's in the background. Here it was frozen and woken by DevTools' `Page.setWebLifecycleState`.

- Input:
  1. In tab A, set a stone at (0, 5), and pause. Freeze the tab.
  2. Open tab B, and let it run for 7 s, so that it has saved once. Set a stone at (0, 2), and wait 55 s. Its count is 70, of which 66 are saved. Close B.
  3. Wake A, and point at (0, 1). Press Play, wait 6 s, and reload.
- Right answer: A shows a count of 66, and goes on from there. README.md says that open tabs share the cave and its stalagmites, and nobody touched this one.
- What it did: A showed the new stone bare, and then saved it that way. After the reload its count was 6. There was no warning, and nothing to undo.
- The floor is lost too. Set A's stone at (0, 6). After B's 7 s, have B open and keep a link with a stone at (0, 2), a count of 130, and 800 drops on the floor in column 0. After step 3, the floor's four rows were one row of 34 drops, and the stone's count was 6. With A not frozen, or without the first 7 s, both were kept.

**2. Undoing "Keep this cave" doesn't bring back your own stalagmite, if the kept cave's has crumbled in the same cell.** Two caves share cells whenever a friend sends back their version of yours.

- Input:
  1. Open and keep `/?cave=2acaddd0130000000000000000000000000000000000000000000000`. Your cave is now a stone at (0, 3), held at a count of 130 with "Let it grow" off.
  2. Open and keep `/?cave=2acaddd1222000000000000000000000000000000000000000000000`, which is the same stone at 222, and growing.
  3. Wait 10 s, in which it crumbles. Press Undo, and point at (0, 2).
- Right answer: 130, as it is if Undo is pressed after 1 s. README.md says that Undo mends any stalagmite that a change broke. Yours was held at a whole row, and never crumbled.
- What it did: the switch went back off, with the count at 4. So the stage that was being kept is lost, and the stone rings 0.2 s later. Redo and Undo again, and a reload, left it at 4.

**3. Picking up a piece and putting it back empties another tab's Undo.**

- Input: in tab A, set stones at (-2, 1), (2, 1) and (0, 3), and remove the last. In tab B, drag the stone at (-2, 1) to (-1, 1) and back, and only then let go. Return to A.
- Right answer: A can still undo the removal. README.md gives Undo 200 changes, until another tab has built something. B built nothing, and has nothing to undo itself. Chiseling empty air in B, or choosing the mineral that's already chosen, leaves A's Undo alone.
- What it did: Undo was disabled in A, so the stone couldn't be got back.

### For the owner to decide

Each was seen, and may be as you want it.

- **A pared cup can spill.** One marked 5 that held 4 was pared: Held in cups went from 4 to 0, and Undo didn't refill it. The ticket says that it keeps its water. This is the open question in README.md.
- **Stalagmites aren't saved while the cave is paused.** Paused at a count of 120, the save still had 116 after 12 s. So closing the page then loses up to five seconds of growth, which here is a stage. README.md says that they're saved every five seconds.
- **Shrinking the cavern snaps the floor's stalagmites without a word.** In a Cathedral with a stone at (0, 6), going down to the Nook and back cut the one under it from 800 drops to 29. Undo mends it, but making the cavern larger doesn't.
- **Start over switches growth on, and Undo keeps what grew.** A cave held with "Let it grow" off, started over and undone 30 s later, came back with a new stalagmite on its floor.
- **On a phone, touching a stalagmite to read its count destroys it** if a piece is in hand, as one is at first. The count shows while the finger is down, with a warning, and lifting it sets the piece there. Undo mends it.
- **A save that's cut short opens as an empty cave, with no message.** You've settled this. Its text was kept under `layout.unread`, but the page has no way to get it back.

### What else was tried, and held

- The proved rules, on the built page, against a model written for this review. 40 random caves ran for 61,776 ticks, with 1,600 taps, parings, removals, moves, resizes and uses of the switch. The tally, the notes shown, the pieces and every count agreed after each.
- 17 odd links, among them empty, cut short, badly escaped, with impossible counts and 9,000 letters long. Leaving or keeping a visit that had been changed. Going Back to the page after another tab had built.
- Two full Cathedrals of 165 pieces, pared while they ran at the fastest leak. They kept time.
- The ticket's case 5, shortcuts with nothing focused, the sleep timer to its end, a phone's screen by touch, and a short window.

The sound wasn't listened to or measured, and no other browser was tried.

## 2027-01-08, a second review, of a0d9da4

This one looked where the first didn't: at the sound, the keyboard, long runs, and a browser that refuses things. It found one small bug, in the built page in Chromium. The code hasn't changed, so the three above are still open.

### Bug

**4. If the browser won't copy a link, the message that shows it runs off the screen, and takes its cross with it.**

- Input: refuse the page the clipboard, as DevTools' `Browser.setPermission` does. In any cave, even an empty one, press "Copy a link to this cave".
- Right answer: the whole link shows, and the message can be closed. It's there so that the link can be copied by hand, and it never times out.
- What it did: the link ran out of its box and past the window's right edge, and the page didn't scroll sideways. For an empty cave, the cross was at x = 1376 in a window 1280 wide, and at 550 on a phone's screen of 390. A click, Escape and swipes left the message where it was, over the tally or a phone's buttons. A triple click does select the unseen text, and Tab reaches the unseen cross, but no way was found to close it by mouse or touch.

### For the owner to decide

Each was seen, and may be as you want it.

- **A tune that's being held can change when its cave is kept or reloaded,** while the page says "The tune is holding still". Which way each two-way ledge leans is lost. README.md says that only of a link.
  1. Open `/?cave=2acabeadecfeedbhech0000000000000000000000000000000000000000000000000000000000000`, where growth is off. Pause as soon as "Drops so far" is 3, set a two-way ledge at (-1, 2), and press Play. It rings A5 C5 E5 E5, over and over.
  2. Keep the cave. It now rings A5 E5 E5 C5. The same cave, built at home in that way, changed likewise at a reload.
- **Carrying a piece by keyboard breaks the stalagmites on the pieces that it passes over.** In `/?cave=2acabcbcdddddedd0000130140150000000000000000000000000000000000000000000000`, three stones are held at 130, 140 and 150. Dragging the fourth along row 2, over all three, kept their counts. Carrying it back with Shift and the left arrow set all three to 0, without the warning that a piece would snap one off. Each step is a change, so it took four Undos to mend them all.

### What else was tried, and held

- The sound, measured in real time where the page's tests render it offline. At full volume nothing clipped, and the highest peak was 0.86. That was in the four examples, a column of eight cups, a Start over that spilled about 110 drops, and 60 quick changes of cavern.
- The beat was exact for 25 s in each example. With the processor slowed four times, the Rain Cathedral's slipped once in 20 s, and lost no drop.
- A hidden tab kept time, at volumes 70 and 10. Its five-minute sleep timer faded it out and paused it on time.
- Two hours of the Rain Cathedral, in silence on a fast clock. The tally added up, and the page's heap stayed under 6 MB.
- Opening a link in the same tab, keeping it or building at home, and then going Back. Going Back with the page no longer cached didn't work the switch or the volume.
- Letting go of a drag outside the cave, two mouse buttons at once, shortcuts under the help and the menu, and storage that's refused, which gets a warning.
- Eleven window sizes from 320 by 568 up, with a Nook and a Cathedral. No cell or control was covered. Every control has a name in the accessibility tree.

Nobody listened to the sound. No real phone, screen reader or other browser was tried.
