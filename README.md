# epaper

A refresh planner for electronic paper. Submit a picture whenever you like. The planner compares it
with the panel a word at a time, merges the changes into a few rectangles, and runs them side by side
in the panel's update slots. It tracks the ghosts that quick updates leave in each 16 by 16 tile, and
flashes a tile that can't take another.

## Using it

Add the package with `stet add DIR local/epaper`, where DIR is this folder.

```stet
import local/epaper { Panel, Picture, Planner, Rect, black }
import local/epaper/simulator { SimulatedPanel }

fn main() {
  var page = Picture(800, 600)
  var planner = Planner(page, 4)  // The panel has four slots.
  var panel = SimulatedPanel(800, 600, 4)

  page.fill(Rect { x: 40, y: 40, width: 200, height: 30 }, black)
  planner.submit(page)
  while not planner.is_idle() {
    with Panel = edit panel { epaper.drive(edit planner) }
    panel.advance(10ms)
  }

  Console.print("shown: {panel.shown() == page}")
}
```

Pictures have 16 levels, from 0 for black to 15 for white. Draw with `set` and `fill`, or read a
four-bit frame buffer with `Picture.from_packed`. `planner.request_flash(area)` cleans an area early.

For real hardware, provide the three operations of the `Panel` port in epaper.stet.
`frame.packed(update.area)` gives the bytes to send. Or do without the port: start each update that
`planner.plan(celsius)` returns, with pixels from `planner.frame`, and call `planner.finish(slot)`
when it ends.

The demo draws ghosts building up and being cleaned:

    stet build demo/main.stet -o tmp/demo && tmp/demo

## How a waveform is chosen

A rectangle gets the first drive sequence that suits its changing pixels and the temperature, and
that all its tiles can afford.

| Waveform | Changes it can make | Needs | Time | Ghost points |
|-|-|-|-|-|
| `animation` | between black and white | 15 °C | 120 ms | 3 |
| `mono` | to black or white | 5 °C | 260 ms | 2 |
| `four_grays` | to 0, 5, 10 or 15 | 5 °C | 300 ms | 2 |
| `all_grays` | any | 5 °C | 450 ms | 1 |
| `flash` | any | | 800 ms | cleans |

Times and ghosts are twice these below 15 °C, and three times below 5 °C. Between flashes a tile may
have 16 quick updates and 32 ghost points, unless you give `Planner` a third argument, such as
`Allowance { quick_updates: 5, ghost: 10 }`.

## Speed

    stet build bench/main.stet -o tmp/bench && tmp/bench

At 1872 by 1404 on one server core, submitting a picture takes about 0.1 ms, or 0.25 ms if every
tile changes. Planning takes 0.01 ms for a dot, and 0.5 ms for every tile.

## What's proved, checked and tested

Proved:
- An idle planner's frame, which is its record of the panel, is exactly the last picture submitted.
- A picture is refused only if it's the wrong size, and then nothing changes.
- No tile's recorded quick updates or ghost points ever exceed the allowance.

Checked on every update: its slot is free, and it overlaps no running update. A mistake there would
panic before it reached the panel.

Only tested, mostly in random sessions with faults against the simulated panel:
- The planner's records match the panel: its pixels, and the quick updates that really covered them.
- Each rectangle's waveform suits its gray levels and the temperature.
- Merging covers every change and avoids busy areas.
- Every change gets its turn, and the panel goes idle.
- Drawing and packing pictures.
