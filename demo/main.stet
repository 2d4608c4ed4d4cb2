// A square slides along a simulated panel, and a gray ramp appears below it on the way. This prints
// each update, then the trail of ghosts, and then the panel after a cleaning flash.
import epaper { Allowance, Panel, Picture, Planner, Rect, black, white }
import epaper/simulator { SimulatedPanel }

const width = 256
const height = 80
const tick = 20ms

type Device { planner: Planner, panel: SimulatedPanel, now: Duration = 0s }

// With real hardware, this would provide its own Panel, and sleep in place of `advance`.
fn Device.step(edit self) {
  with Panel = edit @panel { epaper.drive(edit @planner) }
  @now += tick
  for update in @panel.advance(tick) {
    area = update.area
    when = @now.float_seconds().to_fixed(2)
    name = update.waveform.name.pad_end(10)
    Console.print(
      "{when}s  slot {update.slot}  {name} {area.width}x{area.height} at {area.x},{area.y}"
    )
  }
}

fn Device.settle(edit self) {
  while not @planner.is_idle() { @step() }
}

table shade(brightness: u8) -> Str {
  0..=50    => "@"
  51..=100  => "#"
  101..=150 => "+"
  151..=200 => "="
  201..=240 => "-"
  241..=254 => "."
  255       => " "
}

fn print_panel(title: Str, panel: SimulatedPanel) {
  Console.print("\n{title}")
  for y in 0..height by 8 {
    var line = ""
    for x in 0..width by 4 { line.add(shade(panel.brightness(x, y))) }
    Console.print("|{line}|")
  }
}

fn main() {
  var page = Picture(width, height)
  var device = Device {
    planner: Planner(page, 4, Allowance { quick_updates: 8 }),
    panel: SimulatedPanel(width, height, 4),
  }

  device.settle()
  for position in 0..8 {
    page.fill(Rect { x: 0, y: 0, width, height: 32 }, white)
    page.fill(Rect { x: 8 + 32 * position, y: 8, width: 16, height: 16 }, black)
    if position == 2 {
      for level in 0..16 {
        page.fill(Rect { x: 16 * level, y: 48, width: 16, height: 24 }, level)
      }
    }

    // There's no need to wait for the last picture before submitting the next.
    device.planner.submit(page)
    for _ in 0..8 { device.step() }
  }

  device.settle()
  print_panel("Quick updates leave ghosts:", device.panel)

  device.planner.request_flash(page.bounds())
  device.settle()
  print_panel("A flash cleans them:", device.panel)
}
