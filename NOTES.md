# Notes

## Open questions
- Is the flash that redraws a spoiled or unconfirmed cleaning a cleaning too? Here it's a requested flash, as after any update. So it may take the last free slot, and it doesn't hold up the next round.
- Does a change that's undone before it starts make a tile "quiet longest" afresh? Here it doesn't. Like the pause, that's measured from the end of the tile's last update.

## Rules that must always hold
1. Once the panel is idle, it shows exactly the last picture that I submitted.
2. Overlapping areas are never driven at the same time, and a slot runs one update at a time.
3. No tile gets more than its allowance of quick updates without a cleaning flash.
4. No area gets a drive sequence that can't draw its gray levels, or that it's too cold for.
5. Every change gets its turn, however busy the rest of the screen is, and the panel goes idle once I stop submitting.
6. Cleaning never touches a tile that isn't quiet, and never takes a slot that a waiting change could use.
7. With cleaning on, if I stop submitting and let time pass, every tile ends below the threshold, and then nothing flashes again.

## Other rules that a user would notice
- The first picture is drawn with a flash of the whole panel, since nobody knows what it showed before. `drive` first waits until the panel reports each of the planner's slots at rest, in case the program has just restarted.
- A picture's sides are 1 to 65,535 pixels, and needn't be whole tiles. Rectangles are whole tiles, cut off at the panel's edge.
- A change that's replaced before its update starts is never shown. A running update is never interrupted.
- A quick update counts against every tile that it covers, even one that doesn't change.
- A worn tile isn't flashed until an update covers it, a flash is requested or a cleaning takes it in. Its whole rectangle then flashes.
- Changes share a rectangle unless cutting it in two saves an eighth of its area times its drive time, and a few tiles more. So changes scattered all over the panel become one update.
- Changes are merged into at most as many rectangles as there are slots, unless it takes more to get around running updates. The one that has waited longest starts first.
- A requested flash waits its turn like any other change. A tile that's changed again while it waits keeps its place.
- If an update is spoiled or its start isn't confirmed, its area is drawn again with a flash. After an unconfirmed start, so are those of the updates that were to start after it.
- No temperature is refused. Keeping a panel within its rated range is up to the caller.
- `drive` draws nothing without a temperature, and waits for a busy slot for as long as the panel says busy.
- The waveforms' figures are modeled on common 16-gray panels, and weren't measured on one.
- Cleaning is off in a new planner. Its pause (zero or more) and threshold (one ghost point or more) can be set, changed or turned off at any moment.
- Time is what the caller reports, however much that is. It counts whether cleaning is on or off.
- A tile is quiet if nothing is running on it or waiting for it, and the pause has passed since the planner learned that its last update had ended. With cleaning on, a quiet tile is due if its ghost points are at or above the threshold.
- Due tiles are merged as changes are, into at most as many rectangles as there are slots, unless it takes more to get around tiles that aren't quiet. A rectangle may take in quiet tiles that aren't due.
- Cleaning uses the slots that changes and requested flashes leave, and never the last free one, unless the planner has only one. So with two slots, it waits until both are free.
- While a cleaning from an earlier plan is running, no other starts. Otherwise a plan starts as many as it may, beginning with the rectangle whose due tile has been quiet longest.
- A due tile that changes before its cleaning starts gets its usual waveform. A cleaning that has started is like any update, even if cleaning is then turned off.
- The planner isn't idle while a tile is due or being cleaned. The time until the next cleaning is zero if a tile is due, and none if cleaning is off or no tile will be. It leaves out tiles with something running or waiting.
- While nothing is new or due, reporting time and polling look at no tile, and don't read the thermometer.
- An area's wear is the most quick updates and the most ghost points of any tile that it touches. An update counts from its start.
