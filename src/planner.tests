import ./by_hand { paint, run_round, settled }
import ./picture { black, white }
import ./samples { rect }

fn Planner.toggle(edit self, x: Int, y: Int) {
  paint(edit self, [rect(x, y, 1, 1)], white - @wanted.get(x, y))
}

fn Planner.planned_areas(edit self) -> List<Rect> { @plan(20).map(update => update.area) }

test "the whole panel is flashed first, even if the picture is replaced before that" {
  var planner = Planner(Picture(200, 100), 4)
  if each(false, true) { planner.toggle(0, 0) }
  expect not planner.is_idle()
  expect planner.plan(20) == [Update { slot: 0, area: rect(0, 0, 200, 100), waveform: :flash }]
  expect not planner.is_idle()
  planner.finish(0)
  expect planner.is_idle()
}

test "a change that's undone before it starts drives nothing" {
  var planner = settled(200, 100)
  planner.toggle(5, 5)
  planner.toggle(5, 5)
  expect planner.is_idle()
  expect planner.plan(20) == []
}

test "a picture of another size is refused" {
  var planner = settled(200, 100)
  expect planner.submit(each(Picture(199, 100, black), Picture(200, 101, black))) fails WrongSize {
    ..,
  }

  expect planner.is_idle()
}

test "distant changes run at once, each with its own waveform" {
  var planner = settled(200, 100)
  paint(edit planner, [rect(3, 3, 20, 5)])
  paint(edit planner, [rect(199, 99, 1, 1)], 7)
  expect planner.plan(20) == [
    Update { slot: 0, area: rect(0, 0, 32, 16), waveform: :animation },
    Update { slot: 1, area: rect(192, 96, 8, 4), waveform: :all_grays },
  ]
}

test "a busy area waits and keeps its pixels, while a free one goes ahead" {
  var planner = settled(200, 100)
  planner.toggle(0, 0)
  expect planner.planned_areas() == [rect(0, 0, 16, 16)]
  paint(edit planner, [rect(0, 0, 32, 16)], 5)
  expect planner.planned_areas() == [rect(16, 0, 16, 16)]
  expect planner.frame.get(0, 0) == black
  planner.finish(0)
  expect planner.planned_areas() == [rect(0, 0, 16, 16)]
}

test "with one slot, all the changes share a rectangle" {
  var planner = settled(200, 100, slots: 1)
  planner.toggle(0, 0)
  planner.toggle(199, 99)
  expect planner.planned_areas() == [rect(0, 0, 200, 100)]
}

test "the change that has waited longest gets the free slot, even if it's redrawn" {
  var planner = settled(200, 100, slots: 2)
  planner.toggle(0, 99)
  _ = planner.plan(20)
  planner.toggle(192, 0)
  planner.toggle(0, 0)
  planner.toggle(193, 0)
  expect planner.planned_areas() == [rect(192, 0, 8, 16)]
  planner.finish(0)
  expect planner.planned_areas() == [rect(0, 0, 16, 16)]
}

test "a requested flash goes behind older changes, and ahead of newer ones" {
  var planner = settled(200, 100, slots: 2)
  planner.toggle(0, 99)
  _ = planner.plan(20)
  planner.toggle(192, 0)
  planner.request_flash(rect(0, 0, 1, 1))
  expect planner.planned_areas() == [rect(192, 0, 8, 16)]
  planner.finish(1)
  planner.toggle(192, 0)
  expect planner.planned_areas() == [rect(0, 0, 16, 16)]
}

fn blinks(allowance: Allowance, celsius: Int) -> List<Waveform> {
  var planner = settled(200, 100, allowance: allowance), used = List<Waveform>()
  for _ in 0..4 {
    planner.toggle(0, 0)
    used.append(run_round(edit planner, celsius).map(update => update.waveform))
  }

  used
}

test blinks {
  Allowance { quick_updates: 2 }, 20 => [:animation, :animation, :flash, :animation]
  Allowance { ghost: 5 }, 20         => [:animation, :mono, :flash, :animation]
  Allowance { quick_updates: 0 }, 20 => [:flash, :flash, :flash, :flash]
  Allowance { ghost: 10 }, 10        => [:mono, :mono, :all_grays, :flash]
}

test "a worn tile is cut away from the fresh changes beside it, and flashes alone" {
  var planner =
    settled(200, 100, allowance: each(Allowance { quick_updates: 1 }, Allowance { ghost: 3 }))
  planner.toggle(0, 0)
  run_round(edit planner)
  paint(edit planner, [rect(0, 1, 64, 1)])
  expect planner.plan(20) == [
    Update { slot: 0, area: rect(0, 0, 16, 16), waveform: :flash },
    Update { slot: 1, area: rect(16, 0, 48, 16), waveform: :animation },
  ]
}

fn areas_for_photo_and_text(celsius: Int) -> List<Rect> {
  var planner = settled(200, 100)
  paint(edit planner, [rect(0, 0, 16, 1)], 7)
  paint(edit planner, [rect(16, 0, 48, 1)])
  planner.plan(celsius).map(update => update.area)
}

// In the cold both need a flash, so a cut would save nothing.
test areas_for_photo_and_text {
  20 => [rect(0, 0, 16, 16), rect(16, 0, 48, 16)]
  0  => [rect(0, 0, 64, 16)]
}

// Draws one tile, and then its two neighbors in a rectangle that covers it.
fn across_worn_tile(allowance: Allowance) -> List<Waveform> {
  var planner = settled(200, 100, 1, allowance)
  planner.toggle(16, 0)
  run_round(edit planner)
  planner.toggle(0, 0)
  planner.toggle(32, 0)
  run_round(edit planner).map(update => update.waveform)
}

test across_worn_tile {
  Allowance { quick_updates: 1 } => [:flash]
  Allowance { ghost: 3 }         => [:animation]
}

test "a requested flash waits for the update under it, and survives a new picture" {
  var planner = settled(200, 100)
  planner.toggle(0, 0)
  _ = planner.plan(20)
  planner.request_flash(rect(5, 5, 1, 1))
  expect planner.plan(20) == []
  planner.toggle(1, 1)
  planner.finish(0)
  expect planner.plan(20) == [Update { slot: 0, area: rect(0, 0, 16, 16), waveform: :flash }]
}

test "an area's wear is the worst of each kind among the tiles that it touches" {
  var planner = settled(200, 100)
  planner.toggle(0, 0)
  run_round(edit planner)
  for gray in [7, 8] {
    paint(edit planner, [rect(16, 0, 1, 1)], gray)
    run_round(edit planner)
  }

  expect planner.wear(rect(15, 15, 1, 1)) == Wear { quick_updates: 1, ghost: 3 }
  expect planner.wear(rect(16, 0, 184, 100)) == Wear { quick_updates: 2, ghost: 2 }
  expect planner.wear(rect(15, 15, 2, 1)) == Wear { quick_updates: 2, ghost: 3 }
  expect planner.wear(rect(0, 16, 200, 84)) == Wear {}
}

test "wear counts an update from its start, and not while it waits" {
  var planner = settled(200, 100)
  corner = rect(199, 99, 1, 1)
  planner.toggle(199, 99)
  expect planner.wear(corner) == Wear {}
  _ = planner.plan(20)
  planner.request_flash(corner)
  expect planner.wear(corner) == Wear { quick_updates: 1, ghost: 3 }
  planner.finish(0)
  _ = planner.plan(20)
  expect planner.wear(corner) == Wear {}
}
