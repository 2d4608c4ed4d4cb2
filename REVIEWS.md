# Reviews

## 2027-01-06, at 66cebea

I found one minor bug, and no wrong picture, overlap or exceeded allowance in ordinary use.

Tried, from a separate project that adds the package:
- README.md's three programs, and its counts of what `stet add` reports. They're right.
- 6,000 random sessions on the simulated panel, with 13,782 wakings from packed bytes, restarts,
  undone changes, spoiled updates, lost orders and answers, endless sleeps and pauses, and the
  edges of the temperatures. An idle panel always showed the last picture, no pixel passed the
  allowance, and a last cleaning left no ghost on any pixel.
- Changes and cleanings built from a known few rectangles, around tiles that are in their way.
- Sides of 65,535, a panel of 16,000 by 16,000, 5,000 slots, and checkerboards of tiles that aren't
  quiet. The slowest plan took 0.5 s, for a checkerboard at 3744 by 2816.
- A slow link, and the gaps that README.md and NOTES.md name.

### Bug

**1. One tile in the way gets changes cut into more rectangles than there are slots, where fewer
would do.** The picture ends up right, but late and in pieces.
- Input: a white panel of 160 by 160, with 4 slots, at 20 °C, whose first flash has finished. Submit
  the tile at (112, 96) in black, plan, and leave that running. Then submit three more areas in
  black, and plan: 48x48 at (0, 80), 96x16 at (64, 32) and 64x16 at (64, 128).
- Right answer: at most four rectangles. NOTES.md says "at most as many rectangles as there are
  slots, unless it takes more to get around running updates". It takes no more here: none of the
  three areas touches the running tile, and they'd all fit in the three free slots.
- What it did: six. The plan is three scraps: 32x16 at (128, 32), 16x16 at (112, 128) and 16x16 at
  (112, 32). The first and third lie side by side in one bar, with the same waveform. The other 15
  of the 19 tiles wait for a later plan, which has 48x48 at (0, 80), 48x16 at (64, 32) and 48x16 at
  (64, 128).
- Cleaning breaks its matching rule in NOTES.md too. Draw and finish the three areas, report 2 s,
  draw and finish the one tile, and set a pause of 2 s and a threshold of 3. The same six rectangles
  flash in two rounds, where three in one round would do. At 800 by 600, with 4 slots, four random
  due rectangles and one tile that isn't quiet, 332 of 3,000 cases took five to seven flashes.

### For the owner to decide

I saw each of these. They follow from rules that look deliberate, but could hurt a user.
1. **A slow link flashes the whole panel again and again.** With a `Panel.start` that loads at
   2 Mbit/s, 1872 by 1404 takes 5.3 s, and the port allows 5. The panel draws the picture and answers
   `started`, but `drive` fails with `not_started`, and the next call sends the same flash. Five
   calls gave five flashes, and the planner was never idle. At 2.4 Mbit/s it's one flash. A caller
   can't change the limit, and has to do without `drive`. Should a late `started` count?
2. **A restart with fewer slots drives overlapping areas.** On a panel of 4 slots, with an update
   still running in slot 1, make `Planner(page, 1)` and `drive` it. It sends its flash at once, and
   the simulated panel panics. NOTES.md only promises to wait for the planner's own slots.
3. **A small change after waking can still flash the whole panel,** which is what waking was meant
   to avoid. At 800 by 600, a border one pixel wide does so with 4 slots, and two pixels in opposite
   corners do with 1. Ten thin lines, 64 pixels apart, flash 800 by 592 with 16 slots free.
4. **Waking with a smaller allowance hides old ghosts.** Flip a tile ten times, for 30 points. Wake
   with `Allowance { quick_updates: 5, ghost: 10 }`, and clean at a threshold of 12. `wear` says 10
   points, nothing is ever cleaned, and the white tile stays at a brightness of 225 out of 255.
5. **`is_idle()` isn't as cheap as other polling.** On an idle planner it takes 4 µs at 1872 by 1408,
   and 19 µs at twice those sides. README.md's loops call it on every pass, while its 10 ns, and
   NOTES.md's "look at no tile", hold only if it doesn't count as polling.

## 2027-01-06, at 3a7dd9f

I found one more bug, which causes needless flashes. The picture still ends up right.

Tried, from a separate project, where the review above didn't look:
- 36,000 random plans with nothing running, against a separate model of NOTES.md's rule for cutting
  and README.md's table. Every waveform was right, and the only cuts that were missed are the bug's.
- Two minutes each of typing, handwriting, full-screen noise and page turns beside a blinking
  cursor, with 1 to 16 slots, and cleaning on and off. No change waited over 1.3 s to start.
- 7,747 calls of `drive` on a panel that really waits, with deadlines that made 1,370 of them fail,
  and now and then the planner's own frame submitted. The picture and the allowance always held.
- The demo, and the benchmark at 1 by 1, with a side of 65,535, and with bad arguments.

### Bug

**1. A worn tile that doesn't change gets the changes around it flashed, up to the whole panel,
where a cut would draw them quickly.** NOTES.md says "Changes share a rectangle unless cutting it in
two saves an eighth of its area times its drive time, and a few tiles more."
- Input: wake with a white picture of 800 by 600, with 4 slots, at 20 °C. Draw and finish 384x600 at
  (0, 0) in black, and then 384x600 at (416, 0). Each is a flash, so both columns now have no wear.
  Submit the white picture, and plan.
- Right answer: two `animation`s, one for each column, done in 120 ms. That cut saves 86% of the
  area times the drive time, and all four slots are free. It's what the planner does if it's given
  one column, plans, and is then given the other.
- What it did: one flash of all 800 by 600, which takes 800 ms.
- It happens without waking too. On a white panel of 800 by 600, with 4 slots, whose first flash has
  finished, draw and finish the tile at (400, 288) 16 times, at levels 7 and 8 in turn. Then submit
  a picture that's black but for that tile, which stays at 8. One cut, at x = 400, would save 42%,
  but the whole panel flashes, even with 16 slots. If that tile turns black too, the plan is three
  `animation`s and a flash of just 16 by 304.
- With slots to spare, 586 of 18,000 random plans by woken planners missed a cut that the rule asks
  for. None of the 18,000 by planners made the old way did.

### For the owner to decide

I saw both. They follow from rules that look deliberate.
1. **One slot whose status can't be read freezes the whole panel.** With 4 slots, start an update in
   slot 0, and have `Panel.status(0)` answer `failed` from then on. Change a distant tile. In 6,000
   calls `drive` started nothing, though three slots were free. It drew the tile once slot 0
   answered again. Should it use the other slots before it reports the failure?
2. **With one or two slots, a small animation keeps the whole page from being cleaned.** Set a pause
   of 2 s and a threshold of 3, draw 400x400 in black, and then change one distant tile every 50 ms.
   After 60 s the square still has its ghosts, even with the second slot free all along. With three
   slots it's cleaned.
