import random
import /tests/helpers { summary }
import /tests/pictures

test "the demo finds the flaws that its sample was given" {
  mask = Mask.from_pixels(400, 400, sample.pompom(400, 400, seed: 1))
  found = summary(mask.flaws(smaller_than: 5))

  expect found == [(:speck, 4, 63, 63), (:speck, 1, 360, 370), (:pinhole, 3, 200, 200)]
}

test "the demo mends those flaws even in haze, and spares a hair's tip" {
  haze = Mask.filled(400, 400, u8(each(0, 1, 2)))
  mask = Mask.from_pixels(400, 400, sample.pompom(400, 400, seed: 1)).combine(haze, :union)
  cleaned = clean(mask)
  mended = summary(cleaned.flaws)

  expect mended == [(:speck, 4, 63, 63), (:speck, 1, 360, 370), (:pinhole, 3, 200, 200)]
  expect cleaned.mask.flaws(flaw_size, cutoffs).map(tip => (tip.area, tip.strength)) == [(3, 30)]
}

fn drawn(lines: [Str]) -> Mask {
  pixels = lines.join("").bytes.map(mark => if mark == '#' { u8(255) } else { u8(0) })
  Mask.from_pixels(lines[0].size, lines.size, pixels)
}

test "erasing a speck spares a hair that reaches into its bounds" {
  mask = drawn([
    "#..#####",
    ".#......",
    "..#.....",
    "...#....",
  ])

  expect mask.clean(5, 5, cutoffs, least_strength).mask.bounds()
    == cutout.Rect { x: 3, y: 0, width: 5, height: 1 }
}

test "erasing removes the specks, and leaves every larger area whole" (seed: u32) {
  var rng = random.new(seed)
  dust = pictures.any_dust(edit rng)
  mask = Mask.from_pixels(dust.width, dust.height, dust.pixels)
  smaller_than = rng.below(60)

  expect mask.clean(smaller_than, 0).mask.specks(Int.max_value())
    == mask.specks(Int.max_value()).filter(piece => piece.area >= smaller_than)
}
