# epaper

This package decides how to update an electronic paper display, or *panel*. You give it a new
picture whenever you like, and it works out which rectangles to redraw, when, and how.

A panel has two ways to redraw a rectangle. A *quick update* is fast, but leaves a faint trace of
the old picture, which is called a *ghost*. A *flash* blinks the rectangle and takes most of a
second, but wipes its ghosts away. The planner keeps track of the ghosts in each *tile* of 16 by 16
pixels. It uses quick updates while it can, and flashes a tile that has had its allowance of them.

A panel can also run a few updates at once, as long as they don't overlap. Each one takes up one of
the panel's *slots* until it ends. The planner merges your changes into a few rectangles, and runs
them side by side in those slots.

## A first program

Run these commands in the folder that holds this one, which is called `epaper` here. They make a
program, and add the package to it. Adding it takes about a minute.

    stet new hello tool empty
    cd hello
    stet add ../epaper local/epaper

Replace src/main.stet with this. It draws a black bar on a simulated panel, so it needs no hardware.

```stet
import local/epaper { Panel, Picture, Planner, Rect, black }
import local/epaper/simulator { SimulatedPanel }

fn main() {
  var page = Picture(800, 600)
  var planner = Planner(page, 4)  // The panel has four slots.
  var panel = SimulatedPanel(800, 600, 4)

  page.fill(Rect { x: 40, y: 40, width: 200, height: 30 }, black)
  planner.submit(page)
  while not planner.is_idle() {
    with Panel = edit panel { epaper.drive(edit planner) }
    panel.advance(10ms)
  }

  Console.print("shown: {panel.shown() == page}")
}
```

Then run it with `stet run`. It prints:

    shown: true

`submit` only records the picture. Each call of `drive` collects the updates that have ended and
starts those that can, so keep calling it until the planner is *idle*, which means that it has
nothing left to do. A new planner flashes the whole panel first, since nobody knows what it shows.

Pictures have 16 levels, from 0 for black to 15 for white. Draw with `set` and `fill`, or read a
four-bit frame buffer with `Picture.from_packed`. `planner.request_flash(area)` cleans an area early.

To see ghosts building up and being cleaned, run the demo from this folder:

    stet build demo/main.stet -o tmp/demo && tmp/demo

## Driving a real panel

For real hardware, provide the three operations of the `Panel` port in epaper.stet.
The planner's *frame* is the picture that the panel will show once its running updates end, and
`frame.packed(update.area)` gives the bytes to send.

You can also do without the port. Start each update that `planner.plan(celsius)` returns, with
pixels from `planner.frame`, and call `planner.finish(slot)` when it ends. After a restart or on
waking, let the panel finish what it was doing before you `plan`, as `drive` does.

`drive` gives each update 5 minutes to load and start, and the temperature and each slot's status 5
seconds. A start that's cut short, by that limit or by your own deadline, is unconfirmed even if the
panel then answers `started`. The call fails with `not_started`, and a later one flashes the area.

A slot whose status can't be read counts as still running, and keeps its area. `drive` collects the
other slots, starts what it can, and then fails with `no_status`, even if something else has failed
since. So keep calling it. A canceled call stops at once, and a new or woken planner starts nothing
until all its slots are known to be at rest.

**A status that hangs costs each call 5 seconds, so a call with a shorter deadline starts nothing.**

## Powering down between updates

The panel keeps its picture without power. `Planner.wake` makes an idle planner from that picture,
so that only the tiles which then change are drawn. It takes slots and an allowance as `Planner`
does. This clock keeps nothing but packed bytes from one minute to the next:

```stet
import local/epaper { Panel, Picture, Planner, Rect, black }
import local/epaper/simulator { SimulatedPanel }

fn main() {
  var panel = SimulatedPanel(800, 600, 4)
  var saved: List<u8>? = none  // On a device, this is in storage that outlasts the power.

  for minute in 1..=3 {
    var page = Picture(800, 600)
    page.fill(Rect { x: 40, y: 40, width: 10 * minute, height: 30 }, black)

    // Erase the bytes before drawing, so that a power cut can't leave stale ones behind.
    var planner = match saved.take() {
      some(bytes) => Planner.wake(Picture.from_packed(800, 600, bytes), 4)
      none => Planner(page, 4)
    }

    planner.submit(page)
    while not planner.is_idle() {
      with Panel = edit panel { epaper.drive(edit planner) }
      panel.advance(10ms)
    }

    // The planner is idle, so it's safe to save its frame and power down.
    saved = planner.frame.packed(page.bounds())
    Console.print("minute {minute} shown: {panel.shown() == page}")
  }
}
```

- **Save the frame only while `is_idle()` is true.** Until then it may have pixels that the panel
  hasn't drawn yet, or has failed to draw.
- **The bytes are good only until the next update starts,** even a cleaning. Erase them before that,
  and write new ones so that a power cut leaves all of them or none.
- The planner takes your word for what the panel shows, and won't mend a tile that you were wrong
  about. If the bytes are missing or in doubt, use `Planner(page, slots)`, which flashes everything.
- The picture doesn't tell how worn its tiles are, so each counts as having used up its allowance,
  and `wear` says so. The first update that covers a tile after waking is therefore a flash, of just
  that update's rectangle. After that the tile gets quick updates as usual.
- Cleaning starts off. If you turn it on, with a threshold that's within the allowance, every tile
  that hasn't been flashed since waking is cleaned after the pause. So leave it off if you wake
  often.

## Cleaning during pauses

A *cleaning* is a flash that wipes ghosts away while the page is being read, so that fewer flashes
interrupt it later. Ghosts are measured in *ghost points*, which the next section gives for each
kind of update. Turn cleaning on, and tell the planner how much time passes, since it reads no
clock. This loop sleeps between cleanings:

```stet
import local/epaper { Cleaning, Panel, Picture, Planner, black, white }
import local/epaper/simulator { SimulatedPanel }

fn main() {
  var page = Picture(800, 600)
  var planner = Planner(page, 4)
  var panel = SimulatedPanel(800, 600, 4)
  planner.set_cleaning(Cleaning { pause: 2s, threshold: 3 })

  for level in [white, black, white] {
    page.fill(page.bounds(), level)
    planner.submit(page)
    loop {
      with Panel = edit panel { epaper.drive(edit planner) }

      // Poll while there's work, and then sleep until the next cleaning, if there will be one.
      nap = if planner.is_idle() { planner.next_cleaning() else break } else { 10ms }

      // A device would sleep here, wake early for input, and report the time that really passed.
      panel.advance(nap)
      planner.report_time(nap)
    }
  }

  Console.print("ghost points: {planner.wear(page.bounds()).ghost}")
}
```

- A tile is *quiet* if nothing is running on it or waiting for it, and `pause` has passed since the
  planner learned that its last update had ended. So report time before you `drive` or `finish`.
- A quiet tile is *due* if it has `threshold` ghost points or more. Due tiles are merged into
  rectangles of quiet tiles, and flashed. The planner isn't idle until that's done.
- Changes go first, and cleaning leaves the last free slot for them, unless there's only one slot.
  It goes in rounds: no cleaning starts while one from an earlier plan is running. Otherwise a plan
  starts as many as it may, beginning with the rectangle whose due tile has been quiet longest.
- **With one or two slots, a constant animation can hold off cleaning,** however small it is.
- `next_cleaning()` is the time until a tile is due. It's zero if one is, and none if cleaning is
  off or no tile will be. It leaves out tiles with something running or waiting.
- `set_cleaning` can change the setting at any moment, and `set_cleaning(none)` turns it off, as it
  is in a new planner. Time counts either way.
- `wear(area)` gives the most `quick_updates` and the most `ghost` points of any tile that the area
  touches.

## How a waveform is chosen

A *waveform* is the drive sequence that an update uses. All but `flash` are quick updates. A
rectangle of changes gets the first one in this table that suits its changing pixels and the
temperature, and that all its tiles can afford.

| Waveform | Changes it can make | Needs | Time | Ghost points |
|-|-|-|-|-|
| `animation` | between black and white | 15 °C | 120 ms | 3 |
| `mono` | to black or white | 5 °C | 260 ms | 2 |
| `four_grays` | to 0, 5, 10 or 15 | 5 °C | 300 ms | 2 |
| `all_grays` | any | 5 °C | 450 ms | 1 |
| `flash` | any | | 800 ms | cleans |

Times and ghosts are twice these below 15 °C, and three times below 5 °C. A quick update counts
against every tile that it covers, and adds ghost points to those that it changes. Together, these
two counts are a tile's *wear*.

Between flashes a tile may have 16 quick updates and 32 ghost points. To change that *allowance*,
give `Planner` a third argument, such as `Allowance { quick_updates: 5, ghost: 10 }`.

## How rectangles are chosen

Changes share a rectangle unless cutting it in two saves an eighth of its area times its drive time,
and a few tiles more. That goes by the waveform that each rectangle would really get, counting the
unchanged tiles that it covers. The cuts that save most are made first, until there are as many
rectangles as slots. The rectangle with the change that has waited longest starts first.

Call a set of changed tiles that could start, joined along their sides, a *cluster*. If the boxes
around the clusters overlap neither each other nor a running update, and are no more than the slots,
no cluster is split to get around running updates. Cuts that save time are still made. The same goes
for due tiles, around tiles that aren't quiet.

- **Other shapes may get more rectangles than the fewest possible,** and more than there are slots,
  if something is in their way. Those that don't fit wait for a later plan.
- **Changes that no single cut helps share one rectangle, even if it flashes.** So after waking, a
  thin border flashes everything inside it.

## Speed

    stet build bench/main.stet -o tmp/bench && tmp/bench

At 1872 by 1404 on one server core, submitting a picture takes about 0.1 ms, or 0.25 ms if every
tile changes. Planning takes 0.01 ms for a dot, and 0.5 ms for every tile.

Reporting time and polling take about 10 ns while nothing is new or due, and `is_idle()` is always
that quick. Planning a round of cleanings takes 0.4 ms for a whole page, and 3 ms around 30 tiles
that aren't quiet. A checkerboard of 5,000 such tiles takes 70 ms.

## What's proved, and what's only tested

The proofs are about what the planner tells the panel, for any size, number of slots and order of
calls. That the panel really ends up showing the picture is only tested, on the simulated panel.

| Topic | Proved | Only tested |
|-|-|-|
| The picture | An idle planner's frame is exactly the last picture submitted. | The panel ends up showing it, despite faults, restarts and waking. |
| Overlap | Updates that run together never share a slot or a pixel. | |
| Wear | Each update is counted in the wear of its tiles, and that never exceeds the allowance. | The panel's own tiles stay within it from one waking to the next. |
| Waveforms | Each can draw its pixels at that temperature. A change gets the quickest that its rectangle can take. | The times and ghost points are those in the table. |
| Rectangles | The frame changes only inside the updates that `plan` returns. | They're small and few, no worthwhile cut is missed while a slot is free, and clusters stay whole. |
| Taking turns | A plan leaves no slot free while a change could start, and each rectangle of changes has one that has waited at least as long as any that's passed over. | Every change is drawn in the end. |
| Cleaning | It flashes only quiet tiles, starts only when no change can, and leaves a slot free unless there's just one. | Every due ghost is cleaned in the end, and the cleanings in one plan come in order. |
| Sleeping | `next_cleaning` and `wear` are exact, by the planner's records. With cleaning on, an idle planner with no next cleaning has every tile below the threshold. | Polling an idle planner is about as quick on a large panel as on a small one. |
| Waking | The same picture starts nothing. The first plan for another draws all that differs, with flashes only. | Pauses count from waking, until a tile's first update. |
| Pictures | `set`, `fill`, `get`, `packed` and `from_packed` are exact. A picture or a buffer is refused only if it's the wrong size. | Pictures that look the same are equal. |

These are proved of `drive`, whatever the panel answers:
- It sends the updates that were planned for the temperature it just read, in order and at most
  once, with the frame's pixels.
- It gives up a slot only when the panel says that its update is over. An update that was spoiled,
  unconfirmed or never sent has its area marked for a flash, and `drive` asks for no other flash.
- With a new or woken planner, it starts nothing until the panel has said that each slot is at rest.
- It carries on past a running slot whose status can't be read, and fails with `no_status` exactly
  when a status was missing. It fails only for a bad or late answer, or if your task is canceled.
- After a plan, it doesn't read the thermometer again until something is new or a cleaning could
  start.

Its time limits, and that a canceled call stops at once, are only tested. So is the simulated panel,
which panics on purpose if an update breaks its rules, or if it's asked about a slot that it lacks.
The tests use up to 128 slots, and up to 65,535 pixels on a side.

### Panics

It's proved that `plan` never panics, and that every loop ends. No index, sum or inner check can
fail in the planner, the pictures or `drive`, apart from the count of requests and the sum of
reported time, which last for 2^63 calls or more. Running out of memory isn't covered.

Your own arguments are checked on every call, which panics if one is wrong:
- A pixel or an area has to be inside the picture, an area can't be empty, and a level is 0 to 15.
- A slot that you `finish` has to be running.
- A pause or a reported time can't be negative, and a threshold has to be 1 or more.

`stet add` reports two calls of `panic`, ten unproved guards and two loops. Three of the guards are
on the count of requests and the sum of time, one is on the count of waiting tiles, and the rest and
the panics are in the simulated panel. The count of tiles is proved to fit, and the loops to end,
which `stet prove deps` confirms. Your first `stet prove` or release can take a minute, since it
repeats some of the package's proofs.

### Where the proofs stop

- They take it that the panel draws what it confirms, and reports its slots truly. Without `drive`,
  it's up to you to start each update and call `finish`.
- They take it that the picture which you wake with is what the panel shows.
- They're about one planner. If you restart with fewer slots, an update that's still running in one
  of the others can be overlapped. If you wake with a smaller allowance, a tile may be more worn
  than `wear` says, and cleaning may miss it.
- They don't say that a change is drawn in the end, or a ghost cleaned. That needs you to keep
  calling and reporting time, and the panel to confirm and end its updates. An area that always
  takes over 5 minutes to load is flashed again and again by `drive`.

## Working on the package

`stet prove` proves the claims, and `stet test --scripts` runs the tests. The claims stand beside
the code, and say more than the summary above.

| To read about | Start with |
|-|-|
| `drive`, and the public names | epaper.stet |
| Each tile's records, and starting updates | src/planner.stet |
| Cleaning | src/cleaning.stet |
| Why polling looks at no tile | src/polling.stet |
| Choosing rectangles | src/merge.stet |
| The terms that the claims use | src/planner_rules.stet and src/cleaning_rules.stet |
| The tests' shared helpers | src/samples.tests, src/by_hand.tests, tests/driving.tests and tests/audit.tests |
