import random { Rng }

fn random_tile(edit rng: Rng) -> Block { Block.of_tile(rng.below(9), rng.below(9)) }

fn random_block(edit rng: Rng) -> Block { random_tile(edit rng).join(random_tile(edit rng)) }

test "a count is of the marked tiles that are in both the block and the box" (seed: u32) {
  var rng = random.new(seed), marked = List<Block>()
  for _ in 0..rng.below(100) { marked.push_unique(random_tile(edit rng)) }

  box = random_block(edit rng)
  tiles = List.filled_by(81, i => Block.of_tile(i % 9, i / 9))
  tally = Tally(tiles, 9, box, tile => marked.has(tile))
  for _ in 0..20 {
    block = random_block(edit rng)
    expect tally.count(block) == marked.count(tile => tile.overlaps(box) and tile.overlaps(block))
  }
}
