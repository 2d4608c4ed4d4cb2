// Keeps track of each tile, and decides which updates to start. It has no clock and does no I/O.

part cleaning, cleaning_rules, planner_rules, polling, proofs/cleaning, proofs/planner

import ./change { Change, change_between, harder }
import ./coalesce { coalesce }
import ./demand { Demand }
import ./geometry { Block, Length, Rect, avoids, tile_size }
import ./merge { Need, Region, are_apart }
import ./picture { Picture, level_in, locating }
import ./slots { Purpose, RunningUpdate, SlotCount, Slots, Update }
import ./tally { Tally }
import ./waveform { Allowance, Climate, Waveform, Wear, choose }

// `change` takes the tile from the frame to the wanted picture, and has been waiting since request
// number `first_request`. By default a tile needs a flash, because nobody knows what it shows.
data TileState {
  change: Change = :reset,
  is_busy: Bool = false,
  wear: Wear = Wear {},
  first_request: Int = 0,
}

pub type Planner {
  // The last picture that was submitted.
  pub readonly wanted: Picture,
  // What the panel will show once the running updates finish. Take an update's pixels from here:
  // they stay the same while it runs, whatever is submitted.
  pub readonly frame: Picture,
  pub readonly allowance: Allowance,
  // The setting for cleaning during pauses, or none while that's off.
  pub readonly cleaning: Cleaning? = none,
  states: List<TileState>,
  // When each tile's last update ended. It's apart from `states`, which is read far more often.
  ended_at: List<Time>,
  slots: Slots,
  requests: Int = 0,
  now: Time = 0,
  shortcuts: Shortcuts,
  // Whether it has had anything to plan since it was made or woken.
  has_begun: Bool = false,
}
  claim @frame.width == @wanted.width and @frame.height == @wanted.height
  claim @frame.tiles.size == @states.size and @wanted.tiles.size == @states.size
  // No change is ever forgotten.
  claim every i, state in @states {
    if state.change is :unchanged { @frame.tiles[i] == @wanted.tiles[i] }
  }
  claim every i, state in @states {
    state.change is :reset or state.change == change_between(@frame.tiles[i], @wanted.tiles[i])
  }
  // A tile is busy exactly while a slot is driving it.
  claim every held in @slots.running {
    if held is some(busy) { @frame.is_whole_tiles(busy.area) }
  }
  claim every i, state in @states { state.is_busy == @slots.drive_tile(i, @frame.columns()) }
  claim every state in @states { state.wear.is_within(@allowance) }
  claim @has_begun or @slots.are_all_free()
  // No change loses its place in line.
  claim @requests >= 0 and every state in @states { state.first_request <= @requests }
  claim every pub method { @keeps_the_line(old self) }
  claim @slots.running.size >= 1
  claim @ended_at.size == @states.size and every time in @ended_at { time <= @now }
  // The shortcuts overlook no change and no cleaning, and are up to date whenever they're polled.
  claim @shortcuts.waiting_count == @states.count(state => state.change is not :unchanged)
  claim @shortcuts.has_news or @is_saturated()
  claim if @shortcuts.earliest_end is :known(time) {
    is_earliest_end(time, @states, @ended_at, @cleaning)
  }
  claim every pub method {
    if (old self).is_ready_for_polling() { @is_ready_for_polling() }
  }
  // Each kind of record is changed by only the methods that are named here.
  claim every pub method { @allowance == old @allowance }
  claim every pub method except [submit] { @wanted == old @wanted }
  claim every pub method except [plan] { @has_same_ink(old self) }
  claim every pub method except [plan, finish] { @slots.running == old @slots.running }
  claim every pub method except [finish] { @ended_at == old @ended_at }
  claim every pub method except [set_cleaning] { @cleaning == old @cleaning }
  claim every pub method except [report_time] { @now == old @now }
  claim every pub method except [request_flash] { @needs_no_new_flash(old self) }
  claim every pub method except [plan] { @has_begun == old @has_begun }

pub data WrongSize { panel_width: Length, panel_height: Length }

WrongSize is Shown {
  fn text(self) -> Text {
    "the picture isn't {@panel_width} by {@panel_height}, as the panel is"
  }
}

// A planner for a panel of the same size as `first`, which it draws with a flash. If you call
// `plan` yourself, first wait for any updates that an earlier planner left running.
pub fn Planner.new(
  take first: Picture,
  slots: SlotCount,
  allowance: Allowance = Allowance {},
) -> Planner {
  claim result.wanted == old first and result.allowance == allowance
  claim every state in result.states { state.change is :reset }
  claim result.slots.running.size == slots and result.slots.are_all_free()
  claim result.slot_count() == slots and result.needs_panel_at_rest()
  claim result.cleaning is none and result.is_ready_for_polling()

  states = List.filled(first.tiles.size, TileState {})
  ended_at = List<Time>.filled(first.tiles.size, 0)
  Planner {
    wanted: first,
    frame: first,
    allowance,
    shortcuts: Shortcuts { waiting_count: states.size, has_news: true },
    states,
    ended_at,
    slots: Slots(slots),
  }
}

// An idle planner for a panel that already shows this picture. If in doubt of that, use `new`.
// The picture doesn't tell what its tiles have been through, so each counts as having used up its
// allowance, and the first update that covers it is a flash. As with `new`, if you call `plan`
// yourself, first wait for any updates that an earlier planner left running.
pub fn Planner.wake(
  take shown: Picture,
  slots: SlotCount,
  allowance: Allowance = Allowance {},
) -> Planner {
  claim result.frame == old shown and result.wanted == old shown and result.allowance == allowance
  claim result.slot_count() == slots and result.cleaning is none and result.is_ready_for_polling()
  claim result.is_idle() and not result.may_have_updates() and result.needs_panel_at_rest()

  // Whatever wear a tile had within the allowance, waking forgives none of it.
  claim every state in result.states {
    every earlier: Wear {
      if earlier.is_within(allowance) {
        earlier.quick_updates <= state.wear.quick_updates and earlier.ghost <= state.wear.ghost
      }
    }
  }

  wear = Wear { quick_updates: allowance.quick_updates, ghost: allowance.ghost }
  states = List.filled(shown.tiles.size, TileState { change: :unchanged, wear })
  shortcuts = Shortcuts { waiting_count: 0, has_news: false }
  Planner { ..Planner(shown, slots, allowance), states, shortcuts }
}

// Makes this the picture to show. Parts of earlier ones that haven't been started are skipped.
pub fn Planner.submit(edit self, picture: Picture) fails WrongSize {
  claim fails == (picture.width != old @wanted.width or picture.height != old @wanted.height)
  claim if succeeds { @wanted == picture } else { identical(self, old self) }
  claim identical(@frame, old @frame)

  if picture.width != @wanted.width or picture.height != @wanted.height {
    fail WrongSize { panel_width: @wanted.width, panel_height: @wanted.height }
  }

  @requests += 1
  for i, tile in picture.tiles {
    if tile == @wanted.tiles[i] { continue }
    @wanted.tiles[i] = tile
    before = @states[i].change
    @states[i].request(change_between(@frame.tiles[i], tile), @requests)
    @shortcuts.note_request(before, @states[i].change)
  }

  // This may have undone the last change.
  @refresh_shortcuts()
}

// Asks for a cleaning flash of every tile that the area touches. Also call this when an update
// fails, along with `finish`, since nobody knows what its area shows.
pub fn Planner.request_flash(edit self, area: Rect) {
  require @frame.contains(area)
  claim every i, state in @states {
    if Block.covering(area).has_tile(i, @frame.columns()) {
      state.change is :reset
    } else {
      state == (old @states)[i]
    }
  }

  @requests += 1
  covered = @frame.tile_indexes(Block.covering(area))
  for done, i in covered {
    invariant every k, was in old @states {
      first_request = if was.change is :unchanged { @requests } else { was.first_request }
      @states[k]
        == if covered[..done].has(k) {
          TileState { ..was, change: :reset, first_request }
        } else {
          was
        }
    }

    @shortcuts.note_request(@states[i].change, :reset)
    @states[i].request(:reset, @requests)
  }
}

// Returns the updates to start now, given the panel's temperature: first changes, then cleanings.
// They count as running from here on, so start them all, and call `finish` as each one ends.
pub fn Planner.plan(edit self, celsius: Int) -> List<Update> {
  // The records follow the updates exactly: in the slots, in each tile and in each pixel.
  claim @took_slots(old self, result)
  claim @recorded(old self, result, Climate.at(celsius))
  claim every y in 0..@frame.height {
    every x in 0..@frame.width { @drew_pixel(old self, result, celsius, x, y) }
  }

  // No change is drawn more slowly than it has to be, so nothing flashes without a reason. No slot
  // is wasted, and the longest wait goes first.
  claim @is_saturated() and every update in result {
    @slots.is_cleaning(update.slot)
      or ((old self).has_no_quicker(update, celsius) and @had_its_turn(old self, update))
  }

  // A cleaning is for a due tile, touches only quiet ones, and takes no slot that a change could
  // use.
  claim every update in result {
    if @slots.is_cleaning(update.slot) {
      (old self).flashes_quiet_tiles(update)
        and @cleaned_in_turn(old self, update)
        and @had_room_to_clean(old self)
    }
  }

  // Cleanings come last, and a round has as many as it may.
  claim every k in 1..result.size {
    if @slots.is_cleaning(result[k - 1].slot) { @slots.is_cleaning(result[k].slot) }
  }

  claim (old self).is_in_a_round() or not @slots.have_one_to_spare() or @has_nothing_due()
  claim not @could_clean() and not @may_have_updates()

  // A page that's drawn and clean is left alone, however much time has passed.
  claim if (old self).is_drawn_and_clean() { result.size == 0 }

  // Once it has started an update, it never waits for the panel to rest again.
  claim if result.size > 0 or old @has_begun { not @needs_panel_at_rest() }

  // If nothing was running, one round of updates draws all that's left.
  claim if (old self).slots.are_all_free() {
    every state in @states { state.change is :unchanged }
  }

  claim never panics
  claim terminates

  if not @may_have_updates() { return [] }

  @has_begun = true
  spec before = self
  changes = @start_changes(celsius)
  spec between = self
  cleanings = @start_cleanings(Climate.at(celsius))
  proof joining_batches(before, between, self, changes, cleanings, Climate.at(celsius))
  proof drawing_pixels(before, self, changes + cleanings, celsius)
  proof leaving_tiles_alone(before, between, changes, Climate.at(celsius))
  proof leaving_tiles_alone(between, self, cleanings, Climate.at(celsius))
  proof keeping_a_round(before, between, changes)
  prove every update in changes { not @slots.is_cleaning(update.slot) }
  prove every update in changes { @had_its_turn(before, update) }
  prove if cleanings.size > 0 { @had_room_to_clean(before) }
  proof leaving_a_clean_page(before, between, self, changes, cleanings, Climate.at(celsius))
  @shortcuts.note_plan()
  @refresh_shortcuts()
  changes + cleanings
}

fn Planner.start_changes(edit self, celsius: Int) -> List<Update> {
  proved require @has_begun
  claim @took_slots(old self, result) and @recorded(old self, result, Climate.at(celsius))
  claim every update in result { (old self).has_no_quicker(update, celsius) }
  claim @is_saturated() and every update in result { @had_its_turn(old self, update) }
  claim if (old self).slots.are_all_free() {
    every state in @states { state.change is :unchanged }
  }

  claim @has_same_clock(old self) and every update in result { not @slots.is_cleaning(update.slot) }
  claim never panics
  claim terminates

  climate = Climate.at(celsius)
  var updates = List<Update>()
  regions = @waiting_regions(climate)
  for done, region in regions {
    invariant every k in done..regions.size { @can_start(regions[k].block) }
    invariant @took_slots(old self, updates) and @recorded(old self, updates, climate)
    invariant every update in updates { (old self).is_quickest(update, climate) }
    invariant updates.size == done
      and every update in updates { not @slots.is_cleaning(update.slot) }
    invariant @slots.free_count() == (old self).slots.free_count() - done

    slot = @slots.first_free() else break
    updates.push(@start(slot, region.block, :change, climate))
  }

  proof taking_turns(old self, self, regions, updates, climate)
  prove every update in updates { (old self).has_no_quicker(update, celsius) } by {
    ruling_out_quicker(old self, update, celsius)
  }

  updates
}

// Records that a slot's update has been drawn.
pub fn Planner.finish(edit self, slot: Size) {
  require @running_area(slot) is not none
  claim @slots.running == (old @slots.running).with_item_at(slot, none)

  // The pause starts again for just the tiles that the update covered.
  claim (old @slots.running)[slot] is some(ended) and every i, was in old @ended_at {
    @ended_at[i]
      == if Block.covering(ended.area).has_tile(i, @frame.columns()) { @now } else { was }
  }

  area = @slots.release(slot)
  covered = @frame.tile_indexes(Block.covering(area))
  for done, i in covered {
    invariant every k, was in old @states {
      @states[k] == if covered[..done].has(k) { TileState { ..was, is_busy: false } } else { was }
    }

    @states[i].is_busy = false
  }

  for done, i in covered {
    invariant every k, was in old @ended_at {
      @ended_at[k] == if covered[..done].has(k) { @now } else { was }
    }

    @ended_at[i] = @now
  }

  @shortcuts.note_finish()
  @refresh_shortcuts()
}

pub fn Planner.slot_count(self) -> Size { @slots.running.size }

pub fn Planner.running_area(self, slot: Size) -> Rect? {
  claim if slot < @slots.running.size {
    result == @slots.running[slot]?.area
  } else {
    result is none
  }

  held = try @slots.running.get(slot)
  held?.area
}

// The most quick updates and the most ghost points of any tile that the area touches, which may be
// two different tiles. An update counts from its start.
pub fn Planner.wear(self, area: Rect) -> Wear {
  require @frame.contains(area)
  claim @is_worst_wear(result, Block.covering(area))

  var worst = Wear {}
  covered = @frame.tile_indexes(Block.covering(area))
  for done, i in covered {
    invariant every k in covered[..done] { worst.worst(@states[k].wear) == worst }
    invariant worst.quick_updates == 0
      or any k in covered[..done] { @states[k].wear.quick_updates == worst.quick_updates }
    invariant worst.ghost == 0 or any k in covered[..done] { @states[k].wear.ghost == worst.ghost }

    worst = worst.worst(@states[i].wear)
  }

  prove Block.covering(area).has_tile(covered[0], @frame.columns())
  worst
}

// Whether the panel may still be running an earlier planner's updates, as it may after a restart.
pub fn Planner.needs_panel_at_rest(self) -> Bool {
  claim @has_begun or result

  // A planner never waits for updates of its own.
  claim if result { @slots.are_all_free() }

  not @has_begun
}

// The rectangles that could start now. The longest wait comes first, so that an animation can't
// keep a slot to itself.
fn Planner.waiting_regions(self, climate: Climate) -> List<Region<Demand>> {
  claim are_apart(result) and every region in result { @can_start(region.block) }
  claim @is_line_of(result)
  claim if @slots.are_all_free() { result.size <= @slots.running.size }

  var tiles = @ready_tiles()
  if tiles.is_empty() { return [] }
  spec ready = tiles

  // A region knows only the tiles that change. The others matter just if they're spent.
  spent = @spent_tiles(merge.box_around(tiles).block)

  // The limit counts busy slots too. Squeezing distant changes into the last free slot would wear
  // and block everything between them, to save a short wait.
  regions = merge.merge(edit tiles, @slots.blocks(), @slots.running.size, region => {
    if spent.count(region.block) > 0 { return Waveform.flash.base_time }
    choose(region.need.change, region.need.wear, climate, @allowance).base_time
  })

  proof lining_up(self, ready, regions)
  regions.sorted_by(region => region.need.first_request)
}

// The tiles in the box that have no quick update left, so that any rectangle over one flashes. Busy
// ones are left out, since no rectangle will cover them.
fn Planner.spent_tiles(self, box: Block) -> Tally {
  proved require @frame.has_block(box)

  Tally(@states, @frame.columns(), box, state => {
    not state.is_busy and state.wear.quick_updates >= @allowance.quick_updates
  })
}

// The tiles that have a change waiting, and aren't being driven.
fn Planner.ready_tiles(self) -> List<Region<Demand>> {
  claim every tile in result { tile.block.is_one_tile() and @can_start(tile.block) }
  claim every tile in result { @is_waiting_in(tile) }
  claim every i, state in @states {
    if state.is_ready() { @has_place_in(i, result) }
  }

  var tiles = List<Region<Demand>>()
  for i, state in @states {
    if not state.is_ready() { continue }
    need = Demand { change: state.change, wear: state.wear, first_request: state.first_request }
    tiles.push(Region { block: @frame.block_at(i), need })
  }

  tiles
}

fn Planner.start(
  edit self,
  slot: Size,
  block: Block,
  purpose: Purpose,
  climate: Climate,
) -> Update {
  proved require slot < @slots.running.size, @slots.running[slot] is none, @can_start(block)
  proved require @has_begun
  claim result.slot == slot and Block.covering(result.area) == block
  claim @slots.running
    == (old @slots.running).with_item_at(slot, RunningUpdate { area: result.area, purpose })
  claim @recorded(old self, [result], climate) and @frame.is_whole_tiles(result.area)
  claim if purpose is :cleaning {
    result.waveform is :flash
  } else {
    (old self).is_quickest(result, climate)
  }

  claim never panics

  covered = @frame.tile_indexes(block)
  waveform: Waveform = if purpose is :cleaning { :flash } else { @waveform_for(covered, climate) }
  update = Update { slot, area: @frame.area_of(block), waveform }
  prove every i in covered { update.covers_tile(i, @frame.columns()) }

  // allow(slow-guard): It's one pass over the slots for each update.
  @slots.occupy(update, purpose)
  var drawn = 0
  for done, i in covered {
    invariant @shortcuts.waiting_count - drawn
      == @states.count(tile => tile.change is not :unchanged)
    invariant every k in done..covered.size { @states[covered[k]] == (old @states)[covered[k]] }
    invariant every k, state in @states {
      if covered[..done].has(k) {
        state.is_busy
          and state.change is :unchanged
          and @frame.tiles[k] == @wanted.tiles[k]
          and state.wear.follows(
            (old @states)[k].wear,
            waveform,
            (old @frame.tiles)[k] != @wanted.tiles[k],
            climate,
          )
      } else {
        state == (old @states)[k] and @frame.tiles[k] == (old @frame.tiles)[k]
      }
    }

    TileState { change, wear, .. } = @states[i]
    if change is not :unchanged {
      @frame.tiles[i] = @wanted.tiles[i]
      drawn += 1
    }

    worn = wear.after(waveform, change, climate)
    @states[i] = TileState { change: :unchanged, is_busy: true, wear: worn }
  }

  @shortcuts.note_start(drawn)
  update
}

// The quickest waveform that every one of these tiles can take, whether or not it changes.
fn Planner.waveform_for(self, covered: [Size], climate: Climate) -> Waveform {
  claim every i in covered {
    @states[i].wear_at_stake().can_afford(result, climate, @allowance)
  }

  claim every i in covered { result.can_make(@states[i].change, climate) }
  claim every other: Waveform {
    if covered.size > 0 and other.base_time < result.base_time {
      any i in covered { not @states[i].can_take(other, climate, @allowance) }
    }
  }

  var hardest = Change.unchanged, worst = Wear {}
  for done, i in covered {
    invariant every j in covered[..done] {
      j < @states.size
        and worst.worst(@states[j].wear_at_stake()) == worst
        and not @states[j].change.is_harder_than(hardest)
    }

    invariant hardest is :unchanged or any j in covered[..done] { @states[j].change == hardest }
    invariant worst.quick_updates == 0
      or any j in covered[..done] { @states[j].wear.quick_updates == worst.quick_updates }
    invariant worst.ghost == 0
      or any j in covered[..done] { @states[j].wear_at_stake().ghost == worst.ghost }

    hardest = harder(hardest, @states[i].change)
    worst = worst.worst(@states[i].wear_at_stake())
  }

  choose(hardest, worst, climate, @allowance)
}

fn TileState.is_ready(self) -> Bool { @change is not :unchanged and not @is_busy }

// A tile that's already waiting keeps its place in line, and one that needs a flash still does.
inline fn TileState.request(edit self, change: Change, number: Int) {
  if @change is :unchanged { @first_request = number }
  if @change is not :reset { @change = change }
}

// A tile that doesn't change gains no ghost, so its ghost is no reason to flash.
fn TileState.wear_at_stake(self) -> Wear {
  if @change is :unchanged { Wear { ..@wear, ghost: 0 } } else { @wear }
}
