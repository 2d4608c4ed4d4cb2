// Helpers for tests that call `plan` and `finish` themselves, with no panel.
import ./geometry { Rect }
import ./picture { Picture, black }
import ./planner { Cleaning, Planner }
import ./slots { Update }
import ./waveform { Allowance }

// An idle planner whose panel is white.
pub fn settled(
  width: Int = 160,
  height: Int = 160,
  slots: Int = 4,
  allowance: Allowance = Allowance {},
  cleaning: Cleaning? = none,
) -> Planner {
  var planner = Planner(Picture(width, height), slots, allowance)
  planner.set_cleaning(cleaning)
  run_round(edit planner)
  planner
}

// Submits the last picture again, with these areas filled.
pub fn paint(edit planner: Planner, areas: [Rect], level: Int = black) {
  var picture = copy planner.wanted
  for area in areas { picture.fill(area, level) }
  planner.submit(picture)
}

// Plans, and finishes each update that starts.
pub fn run_round(edit planner: Planner, celsius: Int = 20) -> ignorable List<Update> {
  updates = planner.plan(celsius)
  for update in updates { planner.finish(update.slot) }
  updates
}
