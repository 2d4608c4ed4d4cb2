import random
import ./samples { Side, random_area }

test "drawing agrees with a plain list of pixels" (width: Side, height: Side, seed: u32) {
  var rng = random.new(seed)
  var picture = Picture(width, height), plain = List.filled(width * height, 15)
  for _ in 0..4 {
    area = random_area(edit rng, picture.bounds())
    level = rng.below(16)
    picture.fill(area, level)
    for i in 0..plain.size {
      if area.has(i % width, i / width) { plain[i] = level }
    }

    picture.set(area.x, area.y, 15 - level)
    plain[area.y * width + area.x] = 15 - level
  }

  for i, level in plain { expect picture.get(i % width, i / width) == level }
}

test "pictures that look the same are equal" (width: Side, height: Side, level: Level) {
  var picture = Picture(width, height)
  for i in 0..width * height { picture.set(i % width, i / width, level) }
  expect picture == Picture(width, height, level)
}
