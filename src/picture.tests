import random
import ./samples { Side, random_area }

test "drawing agrees with a plain list of pixels" (width: Side, height: Side, seed: u32) {
  var rng = random.new(seed)
  var picture = Picture(width, height), plain = List.filled(width * height, 15)
  for _ in 0..4 {
    area = random_area(edit rng, picture.bounds())
    level = rng.below(16)
    picture.fill(area, level)
    for i in 0..plain.size {
      if area.has(i % width, i / width) { plain[i] = level }
    }

    picture.set(area.x, area.y, 15 - level)
    plain[area.y * width + area.x] = 15 - level
  }

  for i, level in plain { expect picture.get(i % width, i / width) == level }
}

test "pictures that look the same are equal" (width: Side, height: Side, level: Level) {
  var picture = Picture(width, height)
  for i in 0..width * height { picture.set(i % width, i / width, level) }
  expect picture == Picture(width, height, level)
}

test "packed bytes have the left pixel in the high half, and padding is ignored" {
  picture = Picture.from_packed(3, 2, [0x12, 0x3f, 0x45, 0x6f])
  expect picture.get(0, 0) == 1 and picture.get(1, 0) == 2 and picture.get(2, 1) == 6
  expect picture.packed(picture.bounds()) == [0x12, 0x30, 0x45, 0x60]
}

test "a buffer of the wrong size is refused" {
  actual = each(0, 3, 5)
  expect Picture.from_packed(3, 2, List.filled(actual, u8(0))) fails WrongByteCount {
    expected: 4,
    ..,
  }
}

fn plain_level(bytes: [u8], width: Int, x: Int, y: Int) -> Level {
  byte = Int(bytes[y * width.ceil_div(2) + x / 2])
  if x % 2 == 0 { byte / 16 } else { byte % 16 }
}

test "packing and unpacking agree with a pixel at a time" (width: Side, height: Side, seed: u32) {
  var rng = random.new(seed), drawn = Picture(width, height)
  bytes = rng.bytes(width.ceil_div(2) * height)
  for y in 0..height {
    for x in 0..width { drawn.set(x, y, plain_level(bytes, width, x, y)) }
  }

  expect Picture.from_packed(width, height, bytes) == drawn

  area = random_area(edit rng, drawn.bounds())
  part = drawn.packed(area)
  expect part.size == area.width.ceil_div(2) * area.height
  for y in 0..area.height {
    for x in 0..area.width.round_up(2) {
      expected = if x < area.width { drawn.get(area.x + x, area.y + y) } else { 0 }
      expect plain_level(part, area.width, x, y) == expected
    }
  }
}

test "a buffer survives the round trip on a real panel, and on the longest ones" {
  (width, height) = each((1872, 1404), (65_534, 3), (2, 65_535))
  var rng = random.new(1)
  bytes = rng.bytes(width / 2 * height)
  picture = Picture.from_packed(width, height, bytes)
  expect picture.get(width - 1, height - 1) == plain_level(bytes, width, width - 1, height - 1)
  expect picture.packed(picture.bounds()) == bytes
}
