// Driving a panel over a link that's slow, as a caller sees it.
import random
import sim
import tasks
import ../epaper { Panel, Picture, Planner, Update, drive }
import ../simulator { SimulatedPanel }
import ../src/samples { random_area, whole }
import ./driving { Link, drive_once, settle }

const first_flash = Update { slot: 0, area: whole, waveform: :flash }

test "a first picture that takes 6 seconds to load is flashed once" {
  var planner = Planner(Picture(160, 160), 4), panel = SimulatedPanel(160, 160, 4)
  expect settle(edit planner, edit panel, :loads_in(6s)) == [first_flash]
}

// It keeps the answer that a start got from the link. `Panel.start.calls` has only the panel's own.
type Witness { answer: Panel.start? = none }

Witness is Panel {
  forward temperature, status

  fn start(edit self, update: Update, frame: Picture) -> Panel.start {
    answer = Panel.start(update, frame)
    @answer = answer
    answer
  }
}

test "a start that the caller's deadline cuts short is unconfirmed, whatever the panel answers" {
  var planner = Planner(Picture(160, 160), 4), panel = SimulatedPanel(160, 160, 4)
  var witness = Witness {}
  with Panel = edit panel {
    with Panel = Link.loads_in(6s) {
      with Panel = edit witness {
        expect tasks.limit_waits(1s, () => drive(edit planner)) fails :not_started
      }
    }
  }

  expect witness.answer == :cut_short(:started)
  expect settle(edit planner, edit panel, :loads_in(6s)) == [first_flash, first_flash]
}

test "a call fails just if a load is cut short, and an idle panel shows the picture" (seed: u32) {
  sim.set_max_delay(0ms)
  var rng = random.new(seed), page = Picture(40, 20), planner = Planner(page, 1)
  var panel = SimulatedPanel(40, 20, 1)
  for _ in 0..20 {
    if rng.chance(0.4) {
      page.fill(random_area(edit rng, page.bounds()), rng.below(16))
    }

    planner.submit(page)

    // The odd milliseconds keep a load from ending at the very moment that it's cut short.
    loading = [rng.below(400) * 1s + 1ms, 5m - 1ms, 5m + 1ms][rng.below(3)]
    deadline = if rng.chance(0.3) { (1 + rng.below(400)) * 1s } else { 1h }
    starts = Panel.start.calls.size
    var has_failed = false
    link = Link.loads_in(loading)
    tasks.limit_waits(
      deadline,
      () => drive_once(edit planner, edit panel, link),
    ) catch :not_started {
      has_failed = true
    }

    expect has_failed == (Panel.start.calls.size > starts and loading > min(deadline, 5m))

    panel.advance(rng.below(2000) * 1ms)
    if planner.is_idle() { expect panel.running() == [] and panel.shown() == page }
  }

  settle(edit planner, edit panel, :loads_in(5m - 1ms))
}

// It takes this long to answer each kind of question.
type SlowAnswers { for_temperature: Duration = 0s, for_status: Duration = 0s }

SlowAnswers is Panel {
  forward start

  fn temperature(self) -> Panel.temperature {
    _ = tasks.sleep(@for_temperature)
    Panel.temperature()
  }

  fn status(self, slot: Size) -> Panel.status {
    _ = tasks.sleep(@for_status)
    Panel.status(slot)
  }
}

fn SlowAnswers.drive_new_planner(self) {
  var planner = Planner(Picture(16, 16), 4), panel = SimulatedPanel(16, 16, 4)
  with Panel = edit panel {
    with Panel = self { drive(edit planner) }
  }
}

test "the temperature and each slot's status have 5 seconds" {
  sim.set_max_delay(0ms)
  SlowAnswers { for_temperature: 4999ms, for_status: 4999ms }.drive_new_planner()
  expect SlowAnswers { for_temperature: 5001ms }.drive_new_planner() fails :no_temperature
  expect SlowAnswers { for_status: 5001ms }.drive_new_planner() fails :no_status
}
