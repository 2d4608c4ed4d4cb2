# epaper

A refresh planner for electronic paper. Submit a picture whenever you like. The planner compares it
with the panel a word at a time, merges the changes into a few rectangles, and runs them side by side
in the panel's update slots. It tracks the ghosts that quick updates leave in each 16 by 16 tile, and
flashes a tile that can't take another.

## Using it

Add the package with `stet add DIR local/epaper`, where DIR is this folder.

```stet
import local/epaper { Panel, Picture, Planner, Rect, black }
import local/epaper/simulator { SimulatedPanel }

fn main() {
  var page = Picture(800, 600)
  var planner = Planner(page, 4)  // The panel has four slots.
  var panel = SimulatedPanel(800, 600, 4)

  page.fill(Rect { x: 40, y: 40, width: 200, height: 30 }, black)
  planner.submit(page)
  while not planner.is_idle() {
    with Panel = edit panel { epaper.drive(edit planner) }
    panel.advance(10ms)
  }

  Console.print("shown: {panel.shown() == page}")
}
```

Pictures have 16 levels, from 0 for black to 15 for white. Draw with `set` and `fill`, or read a
four-bit frame buffer with `Picture.from_packed`. `planner.request_flash(area)` cleans an area early.

For real hardware, provide the three operations of the `Panel` port in epaper.stet.
`frame.packed(update.area)` gives the bytes to send. Or do without the port: start each update that
`planner.plan(celsius)` returns, with pixels from `planner.frame`, and call `planner.finish(slot)`
when it ends. After a restart, let the panel finish what it was doing before the first `plan`, as
`drive` does.

The demo draws ghosts building up and being cleaned:

    stet build demo/main.stet -o tmp/demo && tmp/demo

## How a waveform is chosen

A rectangle gets the first drive sequence that suits its changing pixels and the temperature, and
that all its tiles can afford.

| Waveform | Changes it can make | Needs | Time | Ghost points |
|-|-|-|-|-|
| `animation` | between black and white | 15 °C | 120 ms | 3 |
| `mono` | to black or white | 5 °C | 260 ms | 2 |
| `four_grays` | to 0, 5, 10 or 15 | 5 °C | 300 ms | 2 |
| `all_grays` | any | 5 °C | 450 ms | 1 |
| `flash` | any | | 800 ms | cleans |

Times and ghosts are twice these below 15 °C, and three times below 5 °C. Between flashes a tile may
have 16 quick updates and 32 ghost points, unless you give `Planner` a third argument, such as
`Allowance { quick_updates: 5, ghost: 10 }`.

## Speed

    stet build bench/main.stet -o tmp/bench && tmp/bench

At 1872 by 1404 on one server core, submitting a picture takes about 0.1 ms, or 0.25 ms if every
tile changes. Planning takes 0.01 ms for a dot, and 0.5 ms for every tile.

## What's proved, checked and tested

Proved of the planner, for any size, number of slots and order of calls:
- **The picture.** An idle planner's frame is exactly the last picture submitted, and a picture is
  refused only if it's the wrong size. The frame changes only inside the updates that `plan`
  returns, where it takes the wanted levels. A tile's first update is a flash, and so is its next
  after a `request_flash`.
- **No overlap.** Each update takes a free slot, and shares no pixel with another that's starting or
  running. Only `finish` frees a slot.
- **The allowance.** Each quick update adds one to the count of every tile that it covers, and adds
  its ghost points to those that it changes. Only a flash clears either, and neither ever exceeds
  the allowance.
- **The waveform.** It can take each of its pixels from the frame's old level to the new one, and it
  isn't too cold for it. Any quicker one is ruled out by a tile of the rectangle: by its levels, its
  wear, the cold, or a flash that it's due. A tile is due a flash only at first, or after a
  `request_flash`.
- **Taking turns.** `plan` leaves no slot free while a change could start. Each update draws a
  change that has waited at least as long as any that's passed over, and a newer request goes behind
  them all. If nothing is running, one round of updates draws all that's left.
- **No crash or hang.** `plan` never panics, and every loop ends. No index, sum or inner check can
  fail in the planner, the pictures or `drive`, apart from a count of requests that lasts for 2^63
  calls.

Proved of `drive`, whatever the panel answers:
- It plans for the temperature that was just read, and sends those updates once each, in order, with
  the frame's pixels. It fails only if the panel gives a bad answer.
- With a new planner, it starts nothing until the panel has said that every slot is at rest.
- It gives up a slot only when the panel says that the update is over. An area whose update was
  spoiled, unconfirmed or never sent is marked for a flash. It asks for no flash unless an update
  has gone wrong.

Proved of pictures, at any size:
- A new picture is all one level. `set` and `fill` give just those pixels the level, as `get` reads
  it.
- `packed` gives exactly the area's levels, and `from_packed` reads exactly the buffer's. A buffer is
  refused only if it's the wrong size.

Where the proofs stop:
- They're about what the panel is told. They take it that the panel draws what it confirms, and
  reports its slots truly. Without `drive`, it's up to you to start each update and call `finish`.
- Each is about one call. That a change is drawn in the end also needs updates to end, and someone
  to keep calling. That's tested in whole sessions.
- Running out of memory isn't covered.

Checked at run time, with a panic if you get it wrong: a pixel or an area that you pass is inside
the picture, an area isn't empty, a level is 0 to 15, and a slot that you `finish` is running.

Only tested:
- That the simulated panel ends up showing the picture, in random sessions with faults and restarts.
- The table's times and ghost points. A separate ledger judges waveforms and wear, in sessions with
  up to 128 slots and 65,535 pixels on a side.
- Where changes are cut apart to save time.
- That pictures which look the same are equal, whatever their size.
- The simulated panel itself. It panics on purpose if an update breaks its rules, or if it's asked
  about a slot that it doesn't have.

`stet add` reports two calls of `panic`, eight unproved guards and one loop. Two of the guards are on
the count of requests, and the rest and the panics are in the simulated panel. The loop is proved to
end, which `stet prove deps` confirms. Your first `stet prove` or release takes about 20 seconds,
since it repeats some of the package's proofs.
