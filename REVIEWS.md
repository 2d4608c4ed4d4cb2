# Reviews

## 2027-01-06, at 66cebea

I found one minor bug, and no wrong picture, overlap or exceeded allowance in ordinary use.

Tried, from a separate project that adds the package:
- README.md's three programs, and its counts of what `stet add` reports. They're right.
- 6,000 random sessions on the simulated panel, with 13,782 wakings from packed bytes, restarts,
  undone changes, spoiled updates, lost orders and answers, endless sleeps and pauses, and the
  edges of the temperatures. An idle panel always showed the last picture, no pixel passed the
  allowance, and a last cleaning left no ghost on any pixel.
- Changes and cleanings built from a known few rectangles, around tiles that are in their way.
- Sides of 65,535, a panel of 16,000 by 16,000, 5,000 slots, and checkerboards of tiles that aren't
  quiet. The slowest plan took 0.5 s, for a checkerboard at 3744 by 2816.
- A slow link, and the gaps that README.md and NOTES.md name.

### Bug

**1. One tile in the way gets changes cut into more rectangles than there are slots, where fewer
would do.** The picture ends up right, but late and in pieces.
- Input: a white panel of 160 by 160, with 4 slots, at 20 °C, whose first flash has finished. Submit
  the tile at (112, 96) in black, plan, and leave that running. Then submit three more areas in
  black, and plan: 48x48 at (0, 80), 96x16 at (64, 32) and 64x16 at (64, 128).
- Right answer: at most four rectangles. NOTES.md says "at most as many rectangles as there are
  slots, unless it takes more to get around running updates". It takes no more here: none of the
  three areas touches the running tile, and they'd all fit in the three free slots.
- What it did: six. The plan is three scraps: 32x16 at (128, 32), 16x16 at (112, 128) and 16x16 at
  (112, 32). The first and third lie side by side in one bar, with the same waveform. The other 15
  of the 19 tiles wait for a later plan, which has 48x48 at (0, 80), 48x16 at (64, 32) and 48x16 at
  (64, 128).
- Cleaning breaks its matching rule in NOTES.md too. Draw and finish the three areas, report 2 s,
  draw and finish the one tile, and set a pause of 2 s and a threshold of 3. The same six rectangles
  flash in two rounds, where three in one round would do. At 800 by 600, with 4 slots, four random
  due rectangles and one tile that isn't quiet, 332 of 3,000 cases took five to seven flashes.

### For the owner to decide

I saw each of these. They follow from rules that look deliberate, but could hurt a user.
1. **A slow link flashes the whole panel again and again.** With a `Panel.start` that loads at
   2 Mbit/s, 1872 by 1404 takes 5.3 s, and the port allows 5. The panel draws the picture and answers
   `started`, but `drive` fails with `not_started`, and the next call sends the same flash. Five
   calls gave five flashes, and the planner was never idle. At 2.4 Mbit/s it's one flash. A caller
   can't change the limit, and has to do without `drive`. Should a late `started` count?
2. **A restart with fewer slots drives overlapping areas.** On a panel of 4 slots, with an update
   still running in slot 1, make `Planner(page, 1)` and `drive` it. It sends its flash at once, and
   the simulated panel panics. NOTES.md only promises to wait for the planner's own slots.
3. **A small change after waking can still flash the whole panel,** which is what waking was meant
   to avoid. At 800 by 600, a border one pixel wide does so with 4 slots, and two pixels in opposite
   corners do with 1. Ten thin lines, 64 pixels apart, flash 800 by 592 with 16 slots free.
4. **Waking with a smaller allowance hides old ghosts.** Flip a tile ten times, for 30 points. Wake
   with `Allowance { quick_updates: 5, ghost: 10 }`, and clean at a threshold of 12. `wear` says 10
   points, nothing is ever cleaned, and the white tile stays at a brightness of 225 out of 255.
5. **`is_idle()` isn't as cheap as other polling.** On an idle planner it takes 4 µs at 1872 by 1408,
   and 19 µs at twice those sides. README.md's loops call it on every pass, while its 10 ns, and
   NOTES.md's "look at no tile", hold only if it doesn't count as polling.
