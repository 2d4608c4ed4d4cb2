// How changes and cleanings are cut into rectangles, as a caller sees it.
import ../epaper { Cleaning, Picture, Planner, Rect, Update, Waveform, black }
import ../src/samples { rect }

// An idle planner whose panel is white.
fn settled(width: Int, height: Int, slots: Int = 4) -> Planner {
  var planner = Planner(Picture(width, height), slots)
  run_round(edit planner)
  planner
}

fn submit(edit planner: Planner, areas: [Rect], level: Int = black) {
  var picture = copy planner.wanted
  for area in areas { picture.fill(area, level) }
  planner.submit(picture)
}

fn run_round(edit planner: Planner) -> ignorable List<Update> {
  updates = planner.plan(20)
  for update in updates { planner.finish(update.slot) }
  updates
}

fn expect_one_each(updates: [Update], waveform: Waveform, areas: [Rect]) {
  expect updates.map(update => update.area).sorted_by(area => (area.y, area.x))
    == areas.sorted_by(area => (area.y, area.x))
  expect updates.all(update => update.waveform == waveform)
}

test "two fresh columns aren't flashed for the worn gutter between them" {
  columns = [rect(0, 0, 384, 600), rect(416, 0, 384, 600)]
  var planner = Planner.wake(Picture(800, 600), 4)
  for column in columns {
    submit(edit planner, [column])
    expect_one_each(run_round(edit planner), :flash, [column])
  }

  planner.submit(Picture(800, 600))
  expect_one_each(planner.plan(20), :animation, columns)
}

test "a page is drawn quickly around a worn tile that doesn't change" {
  worn = rect(400, 288, 16, 16)
  var planner = settled(800, 600, each(4, 16))
  for turn in 0..16 {
    submit(edit planner, [worn], 7 + turn % 2)
    run_round(edit planner)
  }

  var page = Picture(800, 600, black)
  page.fill(worn, 8)
  planner.submit(page)
  updates = planner.plan(20)
  expect updates.size == 4 and planner.frame == page
  expect updates.all(update => update.waveform is :animation and not update.area.overlaps(worn))
}

const in_the_way = rect(112, 96, 16, 16)
const three_areas = [rect(0, 80, 48, 48), rect(64, 32, 96, 16), rect(64, 128, 64, 16)]

test "areas that a running tile doesn't touch are drawn whole" {
  var planner = settled(160, 160)
  submit(edit planner, [in_the_way])
  _ = planner.plan(20)
  submit(edit planner, three_areas)
  expect_one_each(planner.plan(20), :animation, three_areas)
}

test "areas that a fresh tile doesn't touch are cleaned whole, in one round" {
  var planner = settled(160, 160)
  submit(edit planner, three_areas)
  run_round(edit planner)
  planner.report_time(2s)
  submit(edit planner, [in_the_way])
  run_round(edit planner)
  planner.set_cleaning(Cleaning { pause: 2s, threshold: 3 })
  expect_one_each(run_round(edit planner), :flash, three_areas)
  expect planner.is_idle() and planner.next_cleaning() == 2s
}
