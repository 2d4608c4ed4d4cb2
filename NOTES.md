# Notes

## Open questions
- Does a quick update count against a tile that lies inside its rectangle but doesn't change? SPEC.md doesn't say. It counts here, so that the allowance holds on either reading.
- SPEC.md names no panel. The drive sequences, their times, their ghosting and the temperature bands are modeled on common 16-gray panels, and weren't measured on one.
- Should a panel whose thermometer has failed still be drawn? Here `drive` fails and draws nothing until it gets a temperature. It could flash instead, which works at any temperature, but the caller would have to hear of the fault another way.
- Should a slot that stays busy be given up? Here its area waits for as long as the panel says busy, and a new planner draws nothing meanwhile. A time limit would let it carry on, but could drive an area twice at once.

## Rules that must always hold
1. Once the panel is idle, it shows exactly the last picture that I submitted.
2. Overlapping areas are never driven at the same time, and a slot runs one update at a time.
3. No tile gets more than its allowance of quick updates without a cleaning flash.
4. No area gets a drive sequence that can't draw its gray levels, or that it's too cold for.
5. Every change gets its turn, however busy the rest of the screen is, and the panel goes idle once I stop submitting.

## Other rules that a user would notice
- The first picture is drawn with a flash of the whole panel, since nobody knows what it showed before. `drive` first waits until the panel reports each of the planner's slots at rest, in case the program has just restarted.
- A picture's sides are 1 to 65,535 pixels, and needn't be whole tiles. Rectangles are whole tiles, cut off at the panel's edge.
- A change that's replaced before its update starts is never shown. A running update is never interrupted.
- A worn tile isn't flashed until an update covers it or a flash is requested. Its whole rectangle then flashes.
- Changes share a rectangle unless cutting it in two saves an eighth of its area times its drive time, and a few tiles more. So changes scattered all over the panel become one update.
- Changes are merged into at most as many rectangles as there are slots, unless it takes more to get around running updates. The one that has waited longest starts first.
- A requested flash waits its turn like any other change. A tile that's changed again while it waits keeps its place.
- If an update is spoiled or its start isn't confirmed, its area is drawn again with a flash. After an unconfirmed start, so are those of the updates that were to start after it.
- No temperature is refused. Keeping a panel within its rated range is up to the caller.
