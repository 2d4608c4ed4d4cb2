// How changes and cleanings are cut into rectangles, as a caller sees it.
import random { Rng }
import ../epaper {
  Allowance, Cleaning, Picture, Planner, Rect, Update, Waveform, Wear, black, white,
}
import ../src/by_hand { paint, run_round, settled }
import ../src/samples { a, c, random_area, random_celsius, rect, whole }
import ./audit { Audit }

fn expect_one_each(updates: [Update], waveform: Waveform, areas: [Rect]) {
  expect updates.map(update => update.area).sorted_by(area => (area.y, area.x))
    == areas.sorted_by(area => (area.y, area.x))
  expect updates.all(update => update.waveform == waveform)
}

test "two fresh columns aren't flashed for the worn gutter between them" {
  columns = [rect(0, 0, 384, 600), rect(416, 0, 384, 600)]
  var planner = Planner.wake(Picture(800, 600), 4)
  for column in columns {
    paint(edit planner, [column])
    expect_one_each(run_round(edit planner), :flash, [column])
  }

  planner.submit(Picture(800, 600))
  expect_one_each(planner.plan(20), :animation, columns)
}

test "a page is drawn quickly around a worn tile that doesn't change" {
  worn = rect(400, 288, 16, 16)
  var planner = settled(800, 600, each(4, 16))
  for turn in 0..16 {
    paint(edit planner, [worn], 7 + turn % 2)
    run_round(edit planner)
  }

  var page = Picture(800, 600, black)
  page.fill(worn, 8)
  planner.submit(page)
  updates = planner.plan(20)
  expect updates.size == 4 and planner.frame == page
  expect updates.all(update => update.waveform is :animation and not update.area.overlaps(worn))
}

// The smallest rectangle around these tiles.
fn box_around(tiles: [Rect]) -> Rect? {
  x = try tiles.map(tile => tile.x).min()
  y = try tiles.map(tile => tile.y).min()
  right = try tiles.map(tile => tile.right()).max()
  bottom = try tiles.map(tile => tile.bottom()).max()
  rect(x, y, right - x, bottom - y)
}

// An area's tiles, times the table's milliseconds for the waveform that it would get.
fn Audit.cost(self, area: Rect, celsius: Int) -> Int {
  waveform = @ledger.quickest(area, @page, celsius)
  area.width.ceil_div(16) * area.height.ceil_div(16) * waveform.base_time.ms()
}

// The most that's saved by drawing an area's changes as two rectangles, found by trying every line.
fn Audit.best_saving(self, area: Rect, celsius: Int) -> Int {
  var changed = List<Rect>(), best = 0
  for i, account in @ledger.accounts {
    if @waiting_since[i] is not none and account.area.overlaps(area) { changed.push(account.area) }
  }

  var first_sides = List<Rect>()
  for width in 16..area.width by 16 { first_sides.push(Rect { ..area, width }) }
  for height in 16..area.height by 16 { first_sides.push(Rect { ..area, height }) }

  uncut = @cost(area, celsius)
  for side in first_sides {
    first = box_around(changed.filter(tile => tile.overlaps(side))) else continue
    second = box_around(changed.filter(tile => not tile.overlaps(side))) else continue
    best = max(best, uncut - @cost(first, celsius) - @cost(second, celsius))
  }

  best
}

test "a plan that leaves a slot free misses no cut that would really save enough" (seed: u32) {
  set_time_limit(120s)
  var rng = random.new(seed)
  allowance = Allowance { quick_updates: u16(1 + rng.below(4)), ghost: u16(3 + rng.below(16)) }
  var audit = Audit(40 + rng.below(140), 1 + rng.below(130), 2 + rng.below(10), allowance)
  if rng.chance(0.5) { audit.wake() }
  celsius = random_celsius(edit rng)

  // The same few areas are drawn again and again, so that fresh tiles lie beside worn ones.
  areas = List.filled_by(6, _ => random_area(edit rng, audit.page.bounds()))
  for _ in 0..20 {
    for _ in 0..=rng.below(3) {
      level = if rng.chance(0.8) { 15 * rng.below(2) } else { rng.below(16) }
      audit.draw(areas[rng.below(areas.size)], level)
    }

    before = copy audit
    updates = audit.plan(celsius)
    if audit.running.has(none) {
      for update in updates {
        expect before.best_saving(update.area, celsius)
          < before.cost(update.area, celsius) / 8 + 480
      }
    }

    for slot in 0..audit.running.size {
      if rng.chance(0.7) { audit.finish(slot) }
    }
  }
}

const in_the_way = rect(112, 96, 16, 16)
const three_areas = [rect(0, 80, 48, 48), rect(64, 32, 96, 16), rect(64, 128, 64, 16)]

test "areas that a running tile doesn't touch are drawn whole" {
  var planner = settled()
  paint(edit planner, [in_the_way])
  _ = planner.plan(20)
  paint(edit planner, three_areas)
  expect_one_each(planner.plan(20), :animation, three_areas)
}

test "areas that a fresh tile doesn't touch are cleaned whole, in one round" {
  var planner = settled()
  paint(edit planner, three_areas)
  run_round(edit planner)
  planner.report_time(2s)
  paint(edit planner, [in_the_way])
  run_round(edit planner)
  planner.set_cleaning(Cleaning { pause: 2s, threshold: 3 })
  expect_one_each(run_round(edit planner), :flash, three_areas)
  expect planner.is_idle() and planner.next_cleaning() == 2s
}

fn is_inside(inner: Rect, outer: Rect) -> Bool {
  outer.has(inner.x, inner.y) and outer.has(inner.right() - 1, inner.bottom() - 1)
}

// Whether the two overlap, or the second lies along the right or the bottom side of the first.
fn runs_into(first: Rect, second: Rect) -> Bool {
  Rect { ..first, width: first.width + 1 }.overlaps(second)
    or Rect { ..first, height: first.height + 1 }.overlaps(second)
}

// Up to `count` solid areas on a panel of 160 by 160, none of which covers the tile.
fn random_areas(edit rng: Rng, count: Int, tile: Rect) -> List<Rect> {
  var areas = List<Rect>()
  for _ in 0..100 {
    (x, y) = (rng.below(10), rng.below(10))
    area = rect(16 * x, 16 * y, 16 + 16 * rng.below(10 - x), 16 + 16 * rng.below(10 - y))
    if areas.any(other => runs_into(area, other) or runs_into(other, area)) { continue }
    if areas.size < count and not area.overlaps(tile) { areas.push(area) }
  }

  areas
}

fn lies_among(tile: Rect, areas: [Rect]) -> Bool {
  areas.any(area => area.x <= tile.x)
    and areas.any(area => area.y <= tile.y)
    and areas.any(area => area.right() > tile.x)
    and areas.any(area => area.bottom() > tile.y)
}

// Each area is a rectangle of one level, so drawing it in pieces would save nothing.
test "solid areas around a tile in the way are drawn and cleaned whole" (seed: u32) {
  var rng = random.new(seed)
  slots = 2 + rng.below(7)
  tile = rect(32 + 16 * rng.below(6), 32 + 16 * rng.below(6), 16, 16)
  areas = random_areas(edit rng, slots - rng.below(2), tile)
  if not lies_among(tile, areas) { return }

  var planner = settled(slots: slots)
  is_cleaning = each(false, true)
  if is_cleaning {
    paint(edit planner, areas)
    run_round(edit planner)
    planner.report_time(2s)
  }

  paint(edit planner, [tile])
  _ = planner.plan(20)
  if is_cleaning {
    planner.finish(0)
    planner.set_cleaning(Cleaning { pause: 2s, threshold: 3 })
  } else {
    paint(edit planner, areas)
  }

  updates = planner.plan(20)
  for area in areas {
    is_whole = updates.any(update => is_inside(area, update.area))
    is_waiting = not updates.any(update => update.area.overlaps(area))
    expect is_whole or (is_waiting and areas.size == slots)
  }
}

test "after waking, a thin border flashes everything inside it" {
  var planner = Planner.wake(Picture(160, 160), 4)
  edges = [rect(0, 0, 160, 1), rect(0, 159, 160, 1), rect(0, 0, 1, 160), rect(159, 0, 1, 160)]
  paint(edit planner, edges)
  expect_one_each(planner.plan(20), :flash, [whole])
}

test "a tile with no ghost points to spare is covered by a quick update, if it doesn't change" {
  var planner = settled()
  for turn in 0..11 {
    paint(edit planner, [c], if turn % 2 == 0 { black } else { white })
    run_round(edit planner)
  }

  expect planner.wear(c) == Wear { quick_updates: 11, ghost: 32 }
  paint(edit planner, [whole])
  expect_one_each(planner.plan(20), :animation, [whole])
  expect planner.wear(c) == Wear { quick_updates: 12, ghost: 32 }
  expect planner.wear(a) == Wear { quick_updates: 1, ghost: 3 }
}
