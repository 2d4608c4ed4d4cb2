# Notes

## Open questions
None.

## Rules that must always hold
1. Once the panel is idle, it shows exactly the last picture that I submitted, however slow the link, and whichever calls were cut short. After waking, that holds if I gave the true picture.
2. Overlapping areas are never driven at the same time, and a slot runs one update at a time.
3. No tile gets more than its allowance of quick updates without a cleaning flash, however often I wake.
4. No area gets a drive sequence that can't draw its gray levels, or that it's too cold for.
5. Every change gets its turn, however busy the rest of the screen is, and the panel goes idle once I stop submitting.
6. Cleaning never touches a tile that isn't quiet, and never takes a slot that a waiting change could use.
7. With cleaning on, if I stop submitting and let time pass, every tile ends below the threshold, and then nothing flashes again.
8. Waking, and submitting the picture that the panel already shows, starts no update.
9. A slot whose status can't be read keeps its area to itself and, once the planner has begun drawing, holds up no change that another slot could draw.
10. In a plan that leaves a slot free, no rectangle of changes starts whole if cutting it in two would really save an eighth of its area times its drive time, and a few tiles more. Area is in whole tiles, drive time is the figure in README.md's table, and the few tiles are four, at 120 ms.

## Other rules that a user would notice
- A picture's sides are 1 to 65,535 pixels, and needn't be whole tiles. Rectangles are whole tiles, cut off at the panel's edge.
- A change that's replaced before its update starts is never shown. One that's undone by then doesn't restart its tile's pause, or cost the tile its turn to be cleaned.
- A running update is never interrupted. That goes for a cleaning too, even if cleaning is then turned off.
- A requested flash waits its turn like any other change. A tile that's changed again while it waits keeps its place.
- Wear counts from an update's start. A worn tile isn't flashed until an update covers it, a flash is requested or a cleaning takes it in. Its whole rectangle then flashes.
- A due tile that changes before its cleaning starts gets its usual waveform.
- Where the number of slots limits the number of rectangles, of changes or of cleanings, busy slots count too.
- After an unconfirmed start, the rest of that plan isn't sent. The flash that mends a spoiled, unconfirmed or unsent update is a requested one, even if the update was a cleaning. So it may take the last free slot, and doesn't hold up the next round.
- A slot that reports a spoiled update from before waking counts as at rest, and nothing is redrawn for it.
- From its first plan on, `drive` asks only about the slots that it's using. It waits for a busy one for as long as the panel says busy.
- `drive` draws nothing without a temperature, but no temperature is refused. Keeping a panel within its rated range is up to the caller.
- The waveforms' figures are modeled on common 16-gray panels, and weren't measured on one.
- Reported time counts in full, however long it is.
- While nothing is new or due, reporting time and polling look at no tile. Asking whether the planner is idle never does.
