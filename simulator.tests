import random
import ./epaper { black, white }
import ./src/samples { random_area, rect }

fn left_half(waveform: Waveform) -> Update { Update { slot: 0, area: rect(0, 0, 4, 4), waveform } }

fn SimulatedPanel.draw_left(edit self, waveform: Waveform, level: Level) {
  @begin(left_half(waveform), Picture(8, 4, level))
  @advance(10s)
}

test "separate areas change at once, each in its own time" {
  var panel = SimulatedPanel(8, 4, 2)
  right = Update { slot: 1, area: rect(4, 0, 4, 4), waveform: :flash }
  panel.begin(left_half(:mono), Picture(8, 4))
  panel.begin(right, Picture(8, 4))
  expect panel.advance(259ms) == []
  expect panel.advance(1ms) == [left_half(:mono)]
  expect panel.shown().get(3, 0) == white and panel.shown().get(4, 0) == 7
  expect panel.advance(540ms) == [right]
  expect panel.shown() == Picture(8, 4)
}

test "a cold panel is slower" {
  var panel = SimulatedPanel(8, 4, 1)
  panel.celsius = 0
  panel.begin(left_half(:flash), Picture(8, 4))
  expect panel.advance(2399ms) == []
  expect panel.advance(1ms) == [left_half(:flash)]
}

test "quick updates leave a growing ghost, and a flash cleans it" {
  var panel = SimulatedPanel(8, 4, 1)
  panel.draw_left(:flash, white)
  for brightness in [249, 243] {
    panel.draw_left(:animation, black)
    panel.draw_left(:animation, white)
    expect panel.brightness(0, 0) == brightness
  }

  panel.draw_left(:flash, white)
  expect panel.brightness(0, 0) == 255
  panel.draw_left(:mono, black)
  expect panel.most_quick_updates == 4
}

test "a busy slot, a busy area and an area off the panel are refused" {
  var panel = SimulatedPanel(8, 4, 2)
  panel.begin(left_half(:flash), Picture(8, 4))
  (slot, x, broken) = each(
    (0, 4, Violation.slot_unavailable),
    (2, 4, :slot_unavailable),
    (1, 3, :overlap),
    (1, 5, :out_of_bounds),
  )
  update = Update { slot, area: rect(x, 0, 4, 4), waveform: :flash }
  expect panel.violation(update, Picture(8, 4)) == broken
}

fn verdict(waveform: Waveform, from: Level, to: Level, celsius: Int) -> Violation? {
  var panel = SimulatedPanel(8, 4, 1)
  panel.draw_left(:flash, from)
  panel.celsius = celsius
  panel.violation(left_half(waveform), Picture(8, 4, to))
}

test verdict {
  :animation, 0, 15, 15 => none
  :animation, 7, 7, 15  => none
  :animation, 0, 15, 14 => :too_cold
  :animation, 5, 15, 20 => :wrong_levels
  :mono, 0, 5, 20       => :wrong_levels
  :four_grays, 0, 6, 20 => :wrong_levels
  :all_grays, 0, 6, 4   => :too_cold
  :flash, 0, 6, 4       => none
}

test "a spoiled update frees its slot and leaves its area murky" {
  var panel = SimulatedPanel(8, 4, 1)
  panel.draw_left(:flash, white)
  panel.begin(left_half(:mono), Picture(8, 4, black))
  expect panel.spoil(0) == left_half(:mono)
  expect panel.running() == [] and panel.shown().get(0, 0) == 7
}

test "a quick update counts even if it's spoiled, and a spoiled flash cleans nothing" {
  var panel = SimulatedPanel(8, 4, 1)
  panel.draw_left(:flash, white)
  for waveform in [Waveform.mono, :flash, :mono] {
    panel.begin(left_half(waveform), Picture(8, 4, black))
    panel.spoil(0)
  }

  expect panel.most_quick_updates == 2
}

test "the count of quick updates is exact, however each update ends" (seed: u32) {
  var rng = random.new(seed), panel = SimulatedPanel(6, 3, 1)
  var counts = List.filled(6 * 3, 0), most = 0
  for _ in 0..20 {
    picture = Picture(6, 3, rng.below(16))
    area = random_area(edit rng, picture.bounds())
    is_quick = rng.chance(0.7)
    is_spoiled = rng.chance(0.3)
    panel.begin(
      Update { slot: 0, area, waveform: if is_quick { :all_grays } else { :flash } },
      picture,
    )
    if is_spoiled { panel.spoil(0) }
    panel.advance(1s)

    for i in 0..counts.size {
      if not area.has(i % 6, i / 6) { continue }
      if is_quick { counts[i] += 1 } else if not is_spoiled { counts[i] = 0 }
      most = max(most, counts[i])
    }

    expect panel.most_quick_updates == most
  }
}
