// Driving a panel over a link that's slow, as a caller sees it.
import tasks
import ../epaper { Panel, Picture, Planner, Rect, Update, drive }
import ../simulator { SimulatedPanel }

const whole = Rect { x: 0, y: 0, width: 160, height: 160 }
const first_flash = Update { slot: 0, area: whole, waveform: :flash }

// It takes this long to load each update, and starts it even if that wait is interrupted.
type SlowLink { loading: Duration }

SlowLink is Panel {
  forward temperature, status

  fn start(self, update: Update, frame: Picture) -> Panel.start {
    _ = tasks.sleep(@loading)
    Panel.start(update, frame)
  }
}

fn SlowLink.drive(self, edit planner: Planner, edit panel: SimulatedPanel) {
  with Panel = edit panel {
    with Panel = self { drive(edit planner) }
  }
}

// Drives the panel until the planner is idle, and returns the updates that it completed.
fn SlowLink.settle(self, edit planner: Planner, edit panel: SimulatedPanel) -> List<Update> {
  var completed = List<Update>()
  for _ in 0..5 {
    @drive(edit planner, edit panel)
    completed.append(panel.advance(1s))
  }

  expect planner.is_idle() and panel.shown() == planner.wanted
  completed
}

test "a first picture that takes 6 seconds to load is flashed once" {
  var planner = Planner(Picture(160, 160), 4), panel = SimulatedPanel(160, 160, 4)
  expect SlowLink { loading: 6s }.settle(edit planner, edit panel) == [first_flash]
}

test "a start that the caller's deadline cuts short is unconfirmed, whatever the panel answers" {
  var planner = Planner(Picture(160, 160), 4), panel = SimulatedPanel(160, 160, 4)
  link = SlowLink { loading: 6s }
  expect tasks.limit_waits(1s, () => link.drive(edit planner, edit panel)) fails :not_started
  expect link.settle(edit planner, edit panel) == [first_flash, first_flash]
}
