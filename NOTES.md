# Notes

## Open questions
- Does a quick update count against a tile that lies inside its rectangle but doesn't change? SPEC.md doesn't say. It counts here, so that the allowance holds on either reading.
- SPEC.md names no panel. The drive sequences, their times, their ghosting and the temperature bands are modeled on common 16-gray panels, and weren't measured on one.

## Rules that must always hold
1. Once the panel is idle, it shows exactly the last picture that I submitted.
2. Overlapping areas are never driven at the same time, and a slot runs one update at a time.
3. No tile gets more than its allowance of quick updates without a cleaning flash.
4. No area gets a drive sequence that can't draw its gray levels, or that it's too cold for.
5. Every change gets its turn, however busy the rest of the screen is, and the panel goes idle once I stop submitting.
