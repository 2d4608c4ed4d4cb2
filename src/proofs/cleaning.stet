// Why a round of cleanings keeps its rules, and leaves those of the changes before it intact.

part of planner

// The block lies in the picture, and all its tiles are quiet.
spec fn Planner.is_quiet_block(self, block: Block) -> Bool {
  @can_start(block) and every i in 0..@states.size {
    if block.has_tile(i, @frame.columns()) { @counts_as_quiet(i) }
  }
}

// A due tile in the patch has been left alone for just as long as the patch says.
spec fn Planner.is_due_in(self, patch: Patch) -> Bool {
  any i in 0..@states.size {
    @counts_as_due(i)
      and patch.block.has_tile(i, @frame.columns())
      and @ended_at[i] == patch.need.ended_at
  }
}

// One of the patches has this tile, and has waited at least as long.
spec fn Planner.has_patch_in(self, i: Int, patches: [Patch]) -> Bool {
  require 0 <= i < @states.size

  any patch in patches {
    patch.block.has_tile(i, @frame.columns()) and patch.need.ended_at <= @ended_at[i]
  }
}

spec fn Planner.is_round_of(self, patches: [Patch]) -> Bool {
  (every patch in patches { @is_quiet_block(patch.block) and @is_due_in(patch) })
    and (every j, first in patches {
      every k, second in patches {
        (j == k or not first.block.overlaps(second.block))
          and (j > k or first.need.ended_at <= second.need.ended_at)
      }
    })
    and every i in 0..@states.size {
      if @counts_as_due(i) { @has_patch_in(i, patches) }
    }
}

proof fn dating_patches(planner: Planner, tiles: [Patch], patches: [Patch]) {
  require every tile in tiles { planner.is_due_in(tile) }
  require every i in 0..planner.states.size {
    if planner.counts_as_due(i) { planner.has_patch_in(i, tiles) }
  }

  require every patch in patches { patch.is_made_of(tiles) }
  require every tile in tiles {
    any patch in patches { patch.covers(tile) }
  }

  claim every patch in patches { planner.is_due_in(patch) }
  claim every i in 0..planner.states.size {
    if planner.counts_as_due(i) { planner.has_patch_in(i, patches) }
  }
}

// If a running update overlapped the block, the corner of their overlap would be a busy tile.
proof fn clearing_the_slots(planner: Planner, block: Block) {
  spec columns = planner.frame.columns()

  require planner.frame.has_block(block)
  require every i, state in planner.states { not (state.is_busy and block.has_tile(i, columns)) }

  claim planner.slots.are_clear_of(block)

  prove every held in planner.slots.running {
    if held is some(busy) { not Block.covering(busy.area).overlaps(block) }
  } by {
    if held is some(busy) and Block.covering(busy.area).overlaps(block) {
      running = Block.covering(busy.area)
      corner = max(running.top, block.top) * columns + max(running.left, block.left)
      prove running.has_tile(corner, columns) and block.has_tile(corner, columns)
    }
  }
}

// The updates are the first of the patches.
proof fn cleaning_in_turn(
  before: Planner,
  after: Planner,
  patches: [Patch],
  updates: [Update],
  climate: Climate,
) {
  require before.is_round_of(patches), updates.size <= patches.size, after.has_same_clock(before)
  require after.took_slots(before, updates), after.recorded(before, updates, climate)
  require every k, update in updates { Block.covering(update.area) == patches[k].block }
  claim every update in updates { after.cleaned_in_turn(before, update) }
  claim if updates.size == patches.size { after.has_nothing_due() }

  leaving_tiles_alone(before, after, updates, climate)

  // A tile that's still due is in a patch that didn't start, which stands behind all that did.
  prove every i in 0..after.states.size {
    if after.counts_as_due(i) {
      before.counts_as_due(i)
        and every k in 0..updates.size { patches[k].need.ended_at <= after.ended_at[i] }
    }
  }
}

// A tile that isn't busy after some updates have started is under none of them.
proof fn leaving_tiles_alone(before: Planner, after: Planner, updates: [Update], climate: Climate) {
  require after.took_slots(before, updates), after.recorded(before, updates, climate)
  claim every i, state in after.states {
    state.is_busy
      or (state == before.states[i]
        and every update in updates { not update.covers_tile(i, after.frame.columns()) })
  }
}

// Starting changes neither begins a round of cleanings nor ends one.
proof fn keeping_a_round(before: Planner, after: Planner, changes: [Update]) {
  require after.took_slots(before, changes)
  require every update in changes { not after.slots.is_cleaning(update.slot) }
  claim after.is_in_a_round() == before.is_in_a_round()
}

// Two batches of updates, one after the other, are recorded as one.
proof fn joining_batches(
  before: Planner,
  between: Planner,
  after: Planner,
  first: [Update],
  second: [Update],
  climate: Climate,
) {
  require between.took_slots(before, first), between.recorded(before, first, climate)
  require after.took_slots(between, second), after.recorded(between, second, climate)
  claim after.took_slots(before, first + second)
  claim after.recorded(before, first + second, climate)
}

// A first change would need a tile that's waiting, and a first cleaning one that's due.
proof fn leaving_a_clean_page(
  before: Planner,
  between: Planner,
  after: Planner,
  changes: [Update],
  cleanings: [Update],
  climate: Climate,
) {
  require between.has_same_clock(before), between.recorded(before, changes, climate)
  require every update in changes { between.had_its_turn(before, update) }
  require every update in cleanings { after.cleaned_in_turn(between, update) }
  claim if before.is_drawn_and_clean() { changes.size == 0 and cleanings.size == 0 }
}
