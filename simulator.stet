// A simulated panel, for trying a program without hardware.
//
// It works a pixel at a time and shares none of the planner's decisions, so that it can judge them.

pub module

import ./epaper { Climate, Length, Level, Panel, Picture, Rect, SlotCount, Update, Waveform }

// What a pixel shows at power-on, or after its update was cut short.
const murky: u8 = 7

// `trace` is the ghost: how far the pixel looks from its level, in 255ths of black to white.
data Pixel { level: u8 = murky, trace: i8 = 0, quick_updates: u32 = 0 }

data Job { update: Update, levels: List<u8>, climate: Climate, time_left: Duration }

pub type SimulatedPanel {
  pub readonly width: Length,
  pub readonly height: Length,
  pub celsius: Int = 20,
  // The most quick updates that have ever covered one pixel between two flashes.
  pub readonly most_quick_updates: Int = 0,
  pixels: List<Pixel>,
  slots: List<Job?>,
  spoiled_slots: Set<Int> = Set(),
}

// The ways that an update can break the panel's rules.
pub type Violation = slot_unavailable | out_of_bounds | overlap | too_cold | wrong_levels

pub fn SimulatedPanel.new(width: Length, height: Length, slots: SlotCount) -> SimulatedPanel {
  SimulatedPanel {
    width,
    height,
    pixels: List.filled(width * height, Pixel {}),
    slots: List.filled(slots, none),
  }
}

pub SimulatedPanel is Panel {
  fn temperature(self) -> Panel.temperature { :celsius(@celsius) }

  fn start(edit self, update: Update, frame: Picture) -> Panel.start {
    @begin(update, frame)
    :started
  }

  fn status(self, slot: Size) -> Panel.status {
    job = @slots.get(slot)
      else panic("the panel has no such slot: give the planner as many as it has")
    if job is not none { return :busy }
    if @spoiled_slots.has(slot) { :spoiled } else { :free }
  }
}

// The rule that starting this update would break, if any.
pub fn SimulatedPanel.violation(self, update: Update, picture: Picture) -> Violation? {
  Update { slot, area, waveform } = update
  if slot >= @slots.size or @slots[slot] is not none { return :slot_unavailable }
  if picture.width != @width or picture.height != @height or not picture.contains(area) {
    return :out_of_bounds
  }

  if @running().any(other => other.area.overlaps(area)) { return :overlap }
  if (waveform is not :flash and @celsius < 5) or (waveform is :animation and @celsius < 15) {
    return :too_cold
  }

  for y in area.y..area.bottom() {
    for x in area.x..area.right() {
      if not can_drive(waveform, @pixel(x, y).level, picture.get(x, y)) { return :wrong_levels }
    }
  }

  none
}

// Starts driving an area toward that part of the picture. It panics if that breaks a rule.
pub fn SimulatedPanel.begin(edit self, update: Update, picture: Picture) {
  if @violation(update, picture) is some(broken) { panic("the panel refused an update: {broken}") }

  var levels = List<u8>()
  each_point(update.area, (x, y) => levels.push(u8(picture.get(x, y))))
  if update.waveform is not :flash { @count_quick_update(update.area) }
  climate = Climate.at(@celsius)
  _ = @spoiled_slots.swap_remove(update.slot)
  @slots[update.slot] = Job { update, levels, climate, time_left: update.waveform.time(climate) }
}

// Lets time pass, and returns the updates that finished.
pub fn SimulatedPanel.advance(edit self, elapsed: Duration) -> ignorable List<Update> {
  require elapsed >= 0s

  var finished = List<Update>()
  for slot in 0..@slots.size {
    var job = @slots[slot].take() else continue
    job.time_left -= elapsed
    if job.time_left > 0s {
      @slots[slot] = job
    } else {
      @land(job)
      finished.push(job.update)
    }
  }

  finished
}

// Cuts a slot's update short, as a dip in the power would, and returns it. Its area is left murky.
pub fn SimulatedPanel.spoil(edit self, slot: Size) -> ignorable Update? {
  require slot < @slots.size

  job = try @slots[slot].take()
  each_point(job.update.area, (x, y) => { @pixel(x, y).level = murky })
  @spoiled_slots.add(slot)
  job.update
}

pub fn SimulatedPanel.running(self) -> List<Update> { @slots.filter_map(job => job?.update) }

// The level of each pixel. An area keeps its old levels until its update finishes. One that has
// never been drawn, or was spoiled, is at level 7.
pub fn SimulatedPanel.shown(self) -> Picture {
  var picture = Picture(@width, @height)
  each_point(picture.bounds(), (x, y) => picture.set(x, y, @pixel(x, y).level))
  picture
}

// How a pixel looks with its ghost, from 0 for black to 255 for white.
pub fn SimulatedPanel.brightness(self, x: Int, y: Int) -> u8 {
  require 0 <= x < @width, 0 <= y < @height

  pixel = @pixel(x, y)
  u8((17 * Int(pixel.level) + pixel.trace).clamp(0, 255))
}

fn SimulatedPanel.pixel(self, x: Int, y: Int) -> edit Pixel { @pixels[y * @width + x] }

// A quick update counts from its start, since it wears the ink even if it's cut short.
fn SimulatedPanel.count_quick_update(edit self, area: Rect) {
  each_point(area, (x, y) => {
    @pixel(x, y).quick_updates += 1
    @most_quick_updates = max(@most_quick_updates, Int(@pixel(x, y).quick_updates))
  })
}

fn SimulatedPanel.land(edit self, job: Job) {
  area = job.update.area
  for i, level in job.levels {
    edit pixel = @pixel(area.x + i % area.width, area.y + i / area.width)
    pixel.drive(level, job.update.waveform, job.climate)
  }
}

fn Pixel.drive(edit self, level: u8, waveform: Waveform, climate: Climate) {
  if waveform is :flash {
    self = Pixel { level }
    return
  }

  if level == @level { return }

  // The ink stops a little shorter each time, by at most half of black to white.
  shortfall = min(Int(@trace).abs() + Int(waveform.ghost) * climate.sluggishness, 127)
  @trace = i8(if level > @level { -shortfall } else { shortfall })
  @level = level
}

fn can_drive(waveform: Waveform, from: Level, to: Level) -> Bool {
  from == to or match waveform {
    :animation => from % 15 == 0 and to % 15 == 0
    :mono => to % 15 == 0
    :four_grays => to % 5 == 0
    :all_grays | :flash => true
  }
}

fn each_point(area: Rect, visit: fn(Int, Int)) {
  for y in area.y..area.bottom() {
    for x in area.x..area.right() { visit(x, y) }
  }
}
