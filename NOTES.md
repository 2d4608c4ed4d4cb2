# Notes

## Open questions
None.

## Rules that must always hold
1. Once the panel is idle, it shows exactly the last picture that I submitted, however slow the link, and whichever calls were cut short. After waking, that holds if I gave the true picture.
2. Overlapping areas are never driven at the same time, and a slot runs one update at a time.
3. No tile gets more than its allowance of quick updates without a cleaning flash, however often I wake.
4. No area gets a drive sequence that can't draw its gray levels, or that it's too cold for.
5. Every change gets its turn, however busy the rest of the screen is, and the panel goes idle once I stop submitting.
6. Cleaning never touches a tile that isn't quiet, and never takes a slot that a waiting change could use.
7. With cleaning on, if I stop submitting and let time pass, every tile ends below the threshold, and then nothing flashes again.
8. Waking, and submitting the picture that the panel already shows, starts no update.
9. A slot whose status can't be read keeps its area to itself and, once the planner has begun drawing, holds up no change that another slot could draw.
10. In a plan that leaves a slot free, no rectangle of changes starts whole if cutting it in two would really save an eighth of its area times its drive time, and a few tiles more.

## Other rules that a user would notice
- A planner that's made from a first picture draws it with a flash of the whole panel, since nobody knows what it showed before.
- A planner that's woken takes the caller's word for what the panel shows, even if a slot reports a spoiled update. It starts idle, and that picture is its frame and the last one submitted.
- Wear isn't saved with the picture. A woken planner counts each tile as having used up its allowance, of both quick updates and ghost points, and reports that as its wear. So the first update that covers a tile is a flash. If cleaning is turned on, with a threshold that's within the allowance, a tile that hasn't been flashed since is due a pause after waking.
- With either kind of planner, `drive` first waits until the panel reports each of the planner's slots at rest, in case the program has just restarted. From its first plan on, it asks only about the slots that it's using.
- A picture's sides are 1 to 65,535 pixels, and needn't be whole tiles. Rectangles are whole tiles, cut off at the panel's edge.
- A change that's replaced before its update starts is never shown. A running update is never interrupted.
- A quick update counts against every tile that it covers, even one that doesn't change.
- A worn tile isn't flashed until an update covers it, a flash is requested or a cleaning takes it in. Its whole rectangle then flashes.
- Changes share a rectangle unless a cut saves as much as rule 10 says, so changes scattered all over the panel become one update. The cut that saves most is made first. Area is in whole tiles, and drive time is README.md's figure for the waveform that a rectangle would get, counting the unchanged tiles that it covers. The few tiles are four, at 120 ms.
- Changes are merged into at most as many rectangles as there are slots, unless getting around running updates leaves more. The one that has waited longest starts first.
- An area is a group of changed tiles that could start, joined along their sides. If the boxes around the areas overlap neither each other nor a running update, and are no more than the slots, busy ones included, no area is split to get around running updates. Cuts that save time are still made. The same goes for due tiles, around tiles that aren't quiet. For other shapes there may be more rectangles than the fewest possible.
- A requested flash waits its turn like any other change. A tile that's changed again while it waits keeps its place.
- If an update is spoiled or its start isn't confirmed, its area is drawn again with a flash. After an unconfirmed start, so are those of the updates that were to start after it. That's a requested flash even if the update was a cleaning, so it may take the last free slot, and doesn't hold up the next round.
- No temperature is refused. Keeping a panel within its rated range is up to the caller.
- `drive` draws nothing without a temperature, and waits for a busy slot for as long as the panel says busy.
- The waveforms' figures are modeled on common 16-gray panels, and weren't measured on one.
- Cleaning is off in a new or woken planner. Its pause (zero or more) and threshold (one ghost point or more) can be set, changed or turned off at any moment.
- Time is what the caller reports, however much that is. It counts whether cleaning is on or off.
- A tile is quiet if nothing is running on it or waiting for it, and the pause has passed since the planner learned that its last update had ended. With cleaning on, a quiet tile is due if its ghost points are at or above the threshold.
- Due tiles are merged as changes are, into at most as many rectangles as there are slots, unless getting around tiles that aren't quiet leaves more. A rectangle may take in quiet tiles that aren't due.
- Cleaning uses the slots that changes and requested flashes leave, and never the last free one, unless the planner has only one. So with two slots, it waits until both are free.
- While a cleaning from an earlier plan is running, no other starts. Otherwise a plan starts as many as it may, beginning with the rectangle whose due tile has been quiet longest. Like the pause, that's measured from the end of the tile's last update, so a change that's undone before it starts doesn't count.
- A due tile that changes before its cleaning starts gets its usual waveform. A cleaning that has started is like any update, even if cleaning is then turned off.
- The planner isn't idle while a tile is due or being cleaned. The time until the next cleaning is zero if a tile is due, and none if cleaning is off or no tile will be. It leaves out tiles with something running or waiting.
- While nothing is new or due, reporting time and polling look at no tile, and don't read the thermometer. Asking whether the planner is idle never looks at a tile.
- An area's wear is the most quick updates and the most ghost points of any tile that it touches. An update counts from its start.
