// Waking from the picture that the panel already shows, as a caller sees it.
import ../epaper {
  Allowance, Cleaning, Panel, Picture, Planner, Rect, Update, Wear, WrongSize, black, white,
}
import ../simulator { SimulatedPanel }
import ../src/by_hand { run_round }
import ../src/samples { a, b, page_with, rect, whole }
import ./driving { drive_once, settle, white_panel }

fn woken() -> Planner { Planner.wake(page_with([]), 4) }

test "a woken planner is idle, and stays so when it's given the same picture" {
  var page = page_with([a])
  page.fill(b, 5)
  var planner = Planner.wake(page, 4)
  expect planner.is_idle() and planner.frame == page and planner.wanted == page
  expect planner.cleaning is none and planner.slot_count() == 4
  expect planner.plan(20) == []
  planner.submit(page)
  expect planner.is_idle()
  expect planner.plan(20) == []
}

test "only the tiles that differ are drawn, each with a flash since its wear is unknown" {
  var planner = woken()
  planner.submit(page_with([a, b]))
  expect run_round(edit planner, each(2, 20)) == [
    Update { slot: 0, area: a, waveform: :flash },
    Update { slot: 1, area: b, waveform: :flash },
  ]

  expect planner.is_idle()
}

test "a change that's undone before it starts drives nothing" {
  var planner = woken()
  planner.submit(page_with([a]))
  planner.submit(page_with([]))
  expect planner.is_idle()
  expect planner.plan(20) == []
}

test "a planner that has been polled for long still sees a change, and that it's undone" {
  var page = Picture(1872, 1404), planner = Planner.wake(page, 4)
  for _ in 0..100_000 {
    planner.report_time(1ms)
    expect planner.is_idle()
  }

  for level in [black, white] {
    page.fill(a, level)
    planner.submit(page)
    expect planner.is_idle() == (level == white)
  }
}

test "a requested flash covers just its area, which can then be drawn quickly" {
  var planner = woken()
  planner.request_flash(a)
  expect run_round(edit planner) == [Update { slot: 0, area: a, waveform: :flash }]
  planner.submit(page_with([a]))
  expect planner.plan(20) == [Update { slot: 0, area: a, waveform: :animation }]
  expect planner.wear(a) == Wear { quick_updates: 1, ghost: 3 }
}

test "a picture of another size is refused" {
  var planner = woken()
  expect planner.submit(Picture(161, 160)) fails WrongSize { panel_width: 160, panel_height: 160 }
  expect planner.is_idle()
}

test "a planner that's made the old way still flashes the whole panel" {
  var planner = Planner(page_with([]), 4)
  expect not planner.is_idle()
  expect planner.plan(20) == [Update { slot: 0, area: whole, waveform: :flash }]
}

test "a program carries on from its packed frame" {
  var page = Picture(100, 50, 9), planner = Planner(page, 4), panel = SimulatedPanel(100, 50, 4)
  settle(edit planner, edit panel)
  saved = planner.frame.packed(page.bounds())

  planner = Planner.wake(Picture.from_packed(100, 50, saved), 4)
  page.set(99, 49, black)
  planner.submit(page)
  expect settle(edit planner, edit panel).map(update => update.area) == [rect(96, 48, 4, 2)]
  expect panel.shown() == page
}

test "polling a woken planner leaves the panel alone while nothing is new" {
  var planner = woken(), panel = SimulatedPanel(160, 160, 4)
  planner.submit(page_with([]))
  drive_once(edit planner, edit panel)
  expect Panel.status.calls.size + Panel.temperature.calls.size + Panel.start.calls.size == 0
}

test "a woken planner waits for an update that the one before it left running" {
  var planner = Planner(page_with([]), 4), panel = SimulatedPanel(160, 160, 4)
  drive_once(edit planner, edit panel)

  planner = Planner.wake(planner.frame, 4)
  drive_once(edit planner, edit panel)
  planner.submit(page_with([a]))
  expect settle(edit planner, edit panel).map(update => update.area) == [whole, a]
}

test "a woken planner redraws nothing for an update that was spoiled before it woke" {
  var (planner, panel) = white_panel()
  panel.begin(Update { slot: 2, area: b, waveform: :flash }, planner.frame)
  panel.spoil(2)

  planner = woken()
  planner.submit(page_with([b]))
  expect settle(edit planner, edit panel) == [Update { slot: 0, area: b, waveform: :flash }]
  expect Panel.status(2) returned :spoiled
}

test "a woken planner doesn't wait for its own updates" {
  var planner = woken(), panel = SimulatedPanel(160, 160, 4)
  for page in [page_with([a]), page_with([a, b])] {
    planner.submit(page)
    drive_once(edit planner, edit panel)
  }

  expect panel.running().map(update => update.area) == [a, b]
}

test "a tile that's woken for every change stays within its allowance" {
  allowance = Allowance { quick_updates: 2 }
  var planner = Planner(Picture(16, 16), 4, allowance), panel = SimulatedPanel(16, 16, 4)
  settle(edit planner, edit panel)
  changes_per_waking = each(1..5)
  for change in 0..12 {
    if change % changes_per_waking == 0 { planner = Planner.wake(panel.shown(), 4, allowance) }
    planner.submit(Picture(16, 16, white - planner.wanted.get(0, 0)))
    settle(edit planner, edit panel)
  }

  expect panel.most_quick_updates == min(changes_per_waking - 1, 2)
}

test "a rectangle flashes if it takes in a tile that hasn't been flashed since waking" {
  ends = [a, rect(32, 0, 16, 16)]
  var planner = Planner.wake(page_with([]), 1)
  for area in ends {
    planner.request_flash(area)
    run_round(edit planner)
  }

  planner.submit(page_with(ends))
  expect planner.plan(20) == [Update { slot: 0, area: rect(0, 0, 48, 16), waveform: :flash }]
}

test "cleaning takes away whatever ghosts were there before waking, once" {
  var planner = Planner.wake(page_with([]), 4, Allowance { quick_updates: 5, ghost: 10 })
  expect planner.wear(b) == Wear { quick_updates: 5, ghost: 10 }
  planner.set_cleaning(Cleaning { pause: 2s, threshold: each(1, 10) })
  expect planner.is_idle() and planner.next_cleaning() == 2s
  planner.report_time(2s)
  expect run_round(edit planner) == [Update { slot: 0, area: whole, waveform: :flash }]
  expect planner.is_idle() and planner.next_cleaning() is none
}

test "a threshold above the allowance cleans nothing after waking, until it's lowered" {
  var planner = Planner.wake(page_with([]), 4, Allowance { quick_updates: 5, ghost: 10 })
  planner.set_cleaning(Cleaning { pause: 2s, threshold: 11 })
  planner.report_time(1h)
  expect planner.plan(20) == []
  expect planner.is_idle() and planner.next_cleaning() is none
  planner.set_cleaning(Cleaning { pause: 2s, threshold: 10 })
  expect not planner.is_idle()
  expect planner.plan(20) == [Update { slot: 0, area: whole, waveform: :flash }]
}
