// Keeps track of each tile, and decides which updates to start. It has no clock and does no I/O.

part proofs/planner

import ./change { Change, change_between, harder }
import ./geometry { Block, Length, Rect }
import ./merge { Region, are_apart }
import ./picture { Picture, locating }
import ./slots { SlotCount, Slots, Update }
import ./waveform { Allowance, Climate, Waveform, Wear, choose }

// `change` takes the tile from the frame to the wanted picture, and has been waiting since request
// number `since`. A tile starts out needing a flash, because nobody knows what it shows.
data TileState {
  change: Change = :reset,
  is_busy: Bool = false,
  wear: Wear = Wear {},
  since: Int = 0,
}

pub type Planner {
  // The last picture that was submitted.
  pub readonly wanted: Picture,
  // What the panel will show once the running updates finish. Take an update's pixels from here:
  // they stay the same while it runs, whatever is submitted.
  pub readonly frame: Picture,
  pub readonly allowance: Allowance,
  states: List<TileState>,
  slots: Slots,
  requests: Int = 0,
  // Whether anything has happened since the last plan, so that idle polling costs nothing.
  has_news: Bool = true,
}
  claim @frame.width == @wanted.width and @frame.height == @wanted.height
  claim @frame.tiles.size == @states.size and @wanted.tiles.size == @states.size
  // No change is ever forgotten.
  claim every i, state in @states {
    if state.change is :unchanged { @frame.tiles[i] == @wanted.tiles[i] }
  }
  claim every i, state in @states {
    state.change is :reset or state.change == change_between(@frame.tiles[i], @wanted.tiles[i])
  }
  claim every area in @slots.areas {
    if area is some(running) { @frame.is_whole_tiles(running) }
  }
  claim every i, state in @states { state.is_busy == @slots.drive_tile(i, @frame.columns()) }
  claim every state in @states { state.wear.is_within(@allowance) }
  claim @requests >= 0 and every state in @states { state.since <= @requests }
  claim @slots.areas.size >= 1
  claim @has_news or @is_saturated()
  claim every pub method { @keeps_the_line(old self) }
  claim every pub method { @allowance == old @allowance }
  claim every pub method except [submit] { @wanted == old @wanted }
  // Only the updates that `plan` returns can change the frame, a tile's wear or its need of a
  // flash.
  claim every pub method except [plan] { @has_same_ink(old self) }
  claim every pub method except [plan, finish] { @slots.areas == old @slots.areas }

pub data WrongSize { panel_width: Length, panel_height: Length }

WrongSize is Shown {
  fn text(self) -> Text {
    "the picture isn't {@panel_width} by {@panel_height}, as the panel is"
  }
}

// A planner for a panel of the same size as `first`, which it draws with a flash.
pub fn Planner.new(
  take first: Picture,
  slots: SlotCount,
  allowance: Allowance = Allowance {},
) -> Planner {
  claim result.wanted == old first and result.allowance == allowance
  claim every state in result.states { state.change is :reset }
  claim result.slots.areas.size == slots and result.slots.are_all_free()

  states = List.filled(first.tiles.size, TileState {})
  Planner { wanted: first, frame: first, allowance, states, slots: Slots(slots) }
}

// Makes this the picture to show. Parts of earlier ones that haven't been started are skipped.
pub fn Planner.submit(edit self, picture: Picture) fails WrongSize {
  claim fails == (picture.width != old @wanted.width or picture.height != old @wanted.height)
  claim if succeeds { @wanted == picture } else { identical(self, old self) }
  claim identical(@frame, old @frame)

  if picture.width != @wanted.width or picture.height != @wanted.height {
    fail WrongSize { panel_width: @wanted.width, panel_height: @wanted.height }
  }

  @requests += 1
  for i, tile in picture.tiles {
    if tile == @wanted.tiles[i] { continue }
    @wanted.tiles[i] = tile
    @states[i].request(change_between(@frame.tiles[i], tile), @requests)
    @has_news = true
  }
}

// Asks for a cleaning flash of every tile that the area touches. Also call this when an update
// fails, along with `finish`, since nobody knows what its area shows.
pub fn Planner.request_flash(edit self, area: Rect) {
  require @frame.contains(area)
  claim every i, state in @states {
    if Block.covering(area).has_tile(i, @frame.columns()) {
      state.change is :reset
    } else {
      state == (old @states)[i]
    }
  }

  @requests += 1
  covered = @frame.tile_indexes(Block.covering(area))
  for done, i in covered {
    invariant every k, state in @states {
      state.since <= @requests
        and state.is_busy == (old @states)[k].is_busy
        and state.since
          == if covered[..done].has(k) and (old @states)[k].change is :unchanged {
            @requests
          } else {
            (old @states)[k].since
          }
    }

    invariant every k, state in @states {
      if covered[..done].has(k) { state.change is :reset } else { state == (old @states)[k] }
    }

    @states[i].request(:reset, @requests)
  }

  @has_news = true
}

// Returns the updates to start now, given the panel's temperature. They count as running from here
// on, so start them all, and call `finish` as each one ends.
pub fn Planner.plan(edit self, celsius: Int) -> List<Update> {
  claim @took_slots(old self, result)
  claim @recorded(old self, result, Climate.at(celsius))
  claim every y in 0..@frame.height {
    every x in 0..@frame.width { @drew_pixel(old self, result, celsius, x, y) }
  } by {
    drawing_pixels(old self, self, result, celsius)
  }

  claim @is_saturated() and every update in result { @had_its_turn(old self, update) }

  // So the panel is idle one round after the updates that were running have ended.
  claim if (old self).slots.are_all_free() {
    every state in @states { state.change is :unchanged }
  }

  claim never panics
  claim terminates

  if not @may_have_updates() { return [] }

  climate = Climate.at(celsius)
  var updates = List<Update>()
  regions = @waiting_regions(climate)
  for done, region in regions {
    invariant every k in done..regions.size { @can_start(regions[k].block) }
    invariant @took_slots(old self, updates) and @recorded(old self, updates, climate)

    invariant @has_news and updates.size == done
    invariant @slots.free_count() == (old self).slots.free_count() - done

    slot = @slots.first_free() else break
    updates.push(@start(slot, region.block, climate))
  }

  proof taking_turns(old self, self, regions, updates, climate)
  @has_news = false
  updates
}

// Records that a slot's update has been drawn.
pub fn Planner.finish(edit self, slot: Size) {
  require @running_area(slot) is not none
  claim @slots.areas == (old @slots.areas).with_item_at(slot, none)

  area = @slots.release(slot)
  covered = @frame.tile_indexes(Block.covering(area))
  for done, i in covered {
    invariant every k, state in @states {
      state
        == if covered[..done].has(k) {
          TileState { ..(old @states)[k], is_busy: false }
        } else {
          (old @states)[k]
        }
    }

    @states[i].is_busy = false
  }

  @has_news = true
}

pub fn Planner.slot_count(self) -> Size { @slots.areas.size }

pub fn Planner.running_area(self, slot: Size) -> Rect? { try @slots.areas.get(slot) }

// If this is false, `plan` would return nothing, so there's no need to read the temperature.
pub fn Planner.may_have_updates(self) -> Bool {
  claim result or @is_saturated()

  @has_news and @slots.first_free() is not none
}

// Whether nothing is running and nothing is left to draw.
pub fn Planner.is_idle(self) -> Bool {
  claim if result {
    @frame == @wanted and every area in @slots.areas { area is none }
  }

  claim result
    == (@slots.are_all_free()
      and @frame == @wanted
      and every state in @states { state.change is not :reset })

  @slots.are_all_free() and @states.all(state => state.change is :unchanged)
}

// Whether every tile that the area touches will get a flash before anything else.
pub spec fn Planner.will_flash(self, area: Rect) -> Bool {
  every i, state in @states {
    if Block.covering(area).has_tile(i, @frame.columns()) { state.change is :reset }
  }
}

// The updates have taken slots that were free, one each, and the other slots are as they were. None
// of them shares a pixel with another, or with one that was running.
spec fn Planner.took_slots(self, before: Planner, updates: [Update]) -> Bool {
  @slots.areas.size == before.slots.areas.size
    and (every update in updates {
      update.slot < @slots.areas.size
        and before.slots.areas[update.slot] is none
        and @slots.areas[update.slot] == update.area
        and every area in before.slots.areas {
          if area is some(busy) { not busy.overlaps(update.area) }
        }
    })
    and (every i, first in updates {
      every j, second in updates {
        i == j or (first.slot != second.slot and not first.area.overlaps(second.area))
      }
    })
    and every slot, area in @slots.areas {
      area == before.slots.areas[slot] or any update in updates { update.slot == slot }
    }
}

// Each tile under one of the updates has been drawn and charged for it, and the rest are untouched.
spec fn Planner.recorded(self, before: Planner, updates: [Update], climate: Climate) -> Bool {
  spec columns = @frame.columns()

  @wanted == before.wanted
    and @allowance == before.allowance
    and (every update in updates {
      every i in 0..@states.size {
        if update.covers_tile(i, columns) { @drew_tile(before, i, update.waveform, climate) }
      }
    })
    and every i in 0..@states.size {
      (any update in updates { update.covers_tile(i, columns) })
        or (@states[i] == before.states[i] and @frame.tiles[i] == before.frame.tiles[i])
    }
}

spec fn Planner.drew_tile(
  self,
  before: Planner,
  i: Int,
  waveform: Waveform,
  climate: Climate,
) -> Bool {
  require 0 <= i < @states.size, before.states.size == @states.size

  is_changed = before.frame.tiles[i] != @wanted.tiles[i]
  @frame.tiles[i] == @wanted.tiles[i]
    and @states[i].change is :unchanged
    and @states[i].wear.follows(before.states[i].wear, waveform, is_changed, climate)
    and waveform.can_make(before.states[i].change, climate)
}

// A pixel inside an update now has its wanted level, by a waveform that can take it there at this
// temperature. Any other pixel is as it was.
spec fn Planner.drew_pixel(
  self,
  before: Planner,
  updates: [Update],
  celsius: Int,
  x: Int,
  y: Int,
) -> Bool {
  require @wanted == before.wanted, 0 <= x < @frame.width, 0 <= y < @frame.height

  from = before.frame.level_at(x, y)
  to = @frame.level_at(x, y)
  (to == from or any update in updates { update.area.has(x, y) }) and every update in updates {
    if update.area.has(x, y) {
      to == @wanted.level_at(x, y)
        and update.waveform.can_draw(from, to)
        and update.waveform.works_at(celsius)
    }
  }
}

// There's no free slot, or else nothing that one could draw.
pub spec fn Planner.is_saturated(self) -> Bool {
  (every area in @slots.areas { area is not none })
    or every state in @states { not state.is_ready() }
}

// The update draws a change that has waited at least as long as any that's still left out.
spec fn Planner.had_its_turn(self, before: Planner, update: Update) -> Bool {
  any i, drawn in before.states {
    drawn.is_ready() and update.covers_tile(i, @frame.columns()) and every left in @states {
      if left.is_ready() { drawn.since <= left.since }
    }
  }
}

// A tile that's still waiting keeps its place, and one that begins to wait goes behind all others.
spec fn Planner.keeps_the_line(self, before: Planner) -> Bool {
  @states.size == before.states.size and every i, state in @states {
    state.change is :unchanged
      or if before.states[i].change is :unchanged {
        state.since > before.requests
      } else {
        state.since == before.states[i].since
      }
  }
}

spec fn Planner.has_same_ink(self, before: Planner) -> Bool {
  @frame == before.frame and every i, state in before.states {
    @states[i].wear == state.wear and (state.change is not :reset or @states[i].change is :reset)
  }
}

// The rectangles that could start now. The longest wait comes first, so that an animation can't
// keep a slot to itself.
fn Planner.waiting_regions(self, climate: Climate) -> List<Region> {
  claim are_apart(result) and every region in result { @can_start(region.block) }
  claim @is_line_of(result)
  claim if @slots.are_all_free() { result.size <= @slots.areas.size }

  var tiles = @ready_tiles()
  spec ready = tiles

  // The limit counts busy slots too. Squeezing distant changes into the last free slot would wear
  // and block everything between them, to save a short wait.
  regions = merge.merge(edit tiles, @slots.blocks(), @slots.areas.size, region => {
    choose(region.change, region.wear, climate, @allowance).base_time
  })

  proof lining_up(self, ready, regions)
  regions.sorted_by(region => region.since)
}

// The tiles that have a change waiting, and aren't being driven.
fn Planner.ready_tiles(self) -> List<Region> {
  claim every tile in result { tile.block.is_one_tile() and @can_start(tile.block) }

  claim every tile in result { @is_waiting_in(tile) }
  claim every i, state in @states {
    if state.is_ready() { @has_place_in(i, result) }
  }

  var tiles = List<Region>()
  for i, state in @states {
    if not state.is_ready() { continue }
    block = @frame.block_at(i)
    tiles.push(Region { block, change: state.change, wear: state.wear, since: state.since })
  }

  tiles
}

spec fn Planner.can_start(self, block: Block) -> Bool {
  @frame.has_block(block) and @slots.are_clear_of(block)
}

fn Planner.start(edit self, slot: Size, block: Block, climate: Climate) -> Update {
  proved require slot < @slots.areas.size, @slots.areas[slot] is none, @can_start(block)
  claim result.slot == slot and Block.covering(result.area) == block
  proved require @has_news
  claim @slots.areas == (old @slots.areas).with_item_at(slot, result.area)
  claim @recorded(old self, [result], climate) and @frame.is_whole_tiles(result.area)
  claim never panics

  covered = @frame.tile_indexes(block)
  waveform = @waveform_for(covered, climate)
  update = Update { slot, area: @frame.area_of(block), waveform }

  // allow(slow-guard): It's one pass over the slots for each update.
  @slots.occupy(update)
  for done, i in covered {
    invariant every k in done..covered.size { @states[covered[k]] == (old @states)[covered[k]] }
    invariant every k, state in @states {
      if covered[..done].has(k) {
        state.is_busy
          and state.change is :unchanged
          and @frame.tiles[k] == @wanted.tiles[k]
          and state.wear.follows(
            (old @states)[k].wear,
            waveform,
            (old @frame.tiles)[k] != @wanted.tiles[k],
            climate,
          )
      } else {
        state == (old @states)[k] and @frame.tiles[k] == (old @frame.tiles)[k]
      }
    }

    TileState { change, wear, .. } = @states[i]
    if change is not :unchanged { @frame.tiles[i] = @wanted.tiles[i] }
    worn = wear.after(waveform, change, climate)
    @states[i] = TileState { change: :unchanged, is_busy: true, wear: worn }
  }

  update
}

// Merging only saw the tiles that change. This also looks at the others that an update covers.
fn Planner.waveform_for(self, covered: [Size], climate: Climate) -> Waveform {
  claim every i in covered {
    @states[i].wear_at_stake().can_afford(result, climate, @allowance)
  }

  claim every i in covered { result.can_make(@states[i].change, climate) }

  var hardest = Change.unchanged, worst = Wear {}
  for done, i in covered {
    invariant every j in covered[..done] {
      j < @states.size
        and worst.worst(@states[j].wear_at_stake()) == worst
        and not @states[j].change.is_harder_than(hardest)
    }

    hardest = harder(hardest, @states[i].change)
    worst = worst.worst(@states[i].wear_at_stake())
  }

  choose(hardest, worst, climate, @allowance)
}

fn TileState.is_ready(self) -> Bool { @change is not :unchanged and not @is_busy }

// A tile that's already waiting keeps its place in line, and one that needs a flash still does.
fn TileState.request(edit self, change: Change, number: Int) {
  if @change is :unchanged { @since = number }
  if @change is not :reset { @change = change }
}

// A tile that doesn't change gains no ghost, so its ghost is no reason to flash.
fn TileState.wear_at_stake(self) -> Wear {
  if @change is :unchanged { Wear { ..@wear, ghost: 0 } } else { @wear }
}
