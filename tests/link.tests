// Driving a panel over a link that's slow, as a caller sees it.
import random
import sim
import tasks
import ../epaper { Panel, Picture, Planner, Rect, Update, drive }
import ../simulator { SimulatedPanel }
import ../src/samples { random_area, whole }

const first_flash = Update { slot: 0, area: whole, waveform: :flash }

// It takes this long to load each update, and starts it even if that wait is interrupted.
type SlowLink { panel: SimulatedPanel, loading: Duration }

SlowLink is Panel {
  fn temperature(self) -> Panel.temperature { :celsius(@panel.celsius) }

  fn status(self, slot: Size) -> Panel.status {
    if @panel.running().any(update => update.slot == slot) { :busy } else { :free }
  }

  fn start(edit self, update: Update, frame: Picture) -> Panel.start {
    _ = tasks.sleep(@loading)
    @panel.begin(update, frame)
    :started
  }
}

fn drive_within(deadline: Duration, edit planner: Planner, edit link: SlowLink) {
  with Panel = edit link { tasks.limit_waits(deadline, () => drive(edit planner)) }
}

// Drives the panel until the planner is idle, and returns the updates that it completed.
fn settle(edit planner: Planner, edit link: SlowLink) -> ignorable List<Update> {
  var completed = List<Update>()
  for _ in 0..5 {
    with Panel = edit link { drive(edit planner) }
    completed.append(link.panel.advance(1s))
  }

  expect planner.is_idle() and link.panel.shown() == planner.wanted
  completed
}

test "a first picture that takes 6 seconds to load is flashed once" {
  var planner = Planner(Picture(160, 160), 4)
  var link = SlowLink { panel: SimulatedPanel(160, 160, 4), loading: 6s }
  expect settle(edit planner, edit link) == [first_flash]
}

test "a start that the caller's deadline cuts short is unconfirmed, whatever the panel answers" {
  var planner = Planner(Picture(160, 160), 4)
  var link = SlowLink { panel: SimulatedPanel(160, 160, 4), loading: 6s }
  expect drive_within(1s, edit planner, edit link) fails :not_started
  expect Panel.start returned :cut_short(:started)
  expect settle(edit planner, edit link) == [first_flash, first_flash]
}

test "a call fails just if a load is cut short, and an idle panel shows the picture" (seed: u32) {
  sim.set_max_delay(0ms)
  var rng = random.new(seed), page = Picture(40, 20), planner = Planner(page, 1)
  var link = SlowLink { panel: SimulatedPanel(40, 20, 1), loading: 0s }
  for _ in 0..20 {
    if rng.chance(0.4) {
      page.fill(random_area(edit rng, page.bounds()), rng.below(16))
    }

    planner.submit(page)

    // The odd milliseconds keep a load from ending at the very moment that it's cut short.
    link.loading = [rng.below(400) * 1s + 1ms, 5m - 1ms, 5m + 1ms][rng.below(3)]
    deadline = if rng.chance(0.3) { (1 + rng.below(400)) * 1s } else { 1h }
    starts = Panel.start.calls.size
    var has_failed = false
    drive_within(deadline, edit planner, edit link) catch :not_started { has_failed = true }
    expect has_failed == (Panel.start.calls.size > starts and link.loading > min(deadline, 5m))

    link.panel.advance(rng.below(2000) * 1ms)
    if planner.is_idle() {
      expect link.panel.running() == [] and link.panel.shown() == page
    }
  }

  link.loading = 5m - 1ms
  settle(edit planner, edit link)
}

// It takes this long to answer each kind of question.
type SlowAnswers { for_temperature: Duration = 0s, for_status: Duration = 0s }

SlowAnswers is Panel {
  forward start

  fn temperature(self) -> Panel.temperature {
    _ = tasks.sleep(@for_temperature)
    Panel.temperature()
  }

  fn status(self, slot: Size) -> Panel.status {
    _ = tasks.sleep(@for_status)
    Panel.status(slot)
  }
}

fn SlowAnswers.drive_once(self) {
  var planner = Planner(Picture(16, 16), 4), panel = SimulatedPanel(16, 16, 4)
  with Panel = edit panel {
    with Panel = self { drive(edit planner) }
  }
}

test "the temperature and each slot's status have 5 seconds" {
  sim.set_max_delay(0ms)
  SlowAnswers { for_temperature: 4999ms, for_status: 4999ms }.drive_once()
  expect SlowAnswers { for_temperature: 5001ms }.drive_once() fails :no_temperature
  expect SlowAnswers { for_status: 5001ms }.drive_once() fails :no_status
}
