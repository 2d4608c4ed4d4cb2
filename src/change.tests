import ./picture { Level, Picture }

fn plain_change(before: Level, after: Level) -> Change {
  match (before, after) {
    _ if before == after => :unchanged
    (0 | 15, 0 | 15) => :mono_to_mono
    (_, 0 | 15) => :to_mono
    (_, 5 | 10) => :to_four_grays
    else => :to_any_gray
  }
}

test "every pair of levels is classified, anywhere in a word and on any background" {
  background = each(0..16)
  for x in 0..16 {
    var before = Picture(16, 16, background), after = Picture(16, 16, background)
    for pair in 0..256 {
      before.set(x, 15 - x, pair / 16)
      after.set(x, 15 - x, pair % 16)
      expect change_between(before.tiles[0], after.tiles[0]) == plain_change(pair / 16, pair % 16)
    }
  }
}

test "a tile is as hard as its hardest pixel" (pixels: List<(u8, Level, Level)>) {
  var before = Picture(16, 16), after = Picture(16, 16)
  for (at, old_level, new_level) in pixels {
    before.set(at % 16, at / 16, old_level)
    after.set(at % 16, at / 16, new_level)
  }

  changes =
    List.filled_by(256, i => plain_change(before.get(i % 16, i / 16), after.get(i % 16, i / 16)))
  expect change_between(before.tiles[0], after.tiles[0]) == changes.max_by(change => Int(change))
}
