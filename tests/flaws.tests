import cutout { Flaw, Mask, Rect }
import random
import ./cases
import ./converting { pack }
import ./helpers { summary }
import ./pictures
import ./plain { Picture }

fn areas(flaws: [Flaw]) -> List<Int> { flaws.map(flaw => flaw.area) }

test "the flaws are those that flooding the picture finds" (seed: u32) {
  var rng = random.new(seed)
  picture = pictures.any_picture(edit rng)
  smaller_than = if rng.chance(0.5) { Int.max_value() } else { rng.below(40) }

  expect pack(picture).flaws(smaller_than) == picture.flaws(smaller_than)
}

test "each size finds the flaws in dust, whichever way they're looked for" (seed: u32) {
  var rng = random.new(seed)
  picture = pictures.any_dust(edit rng)
  mask = pack(picture)
  all = picture.flaws(smaller_than: 35)

  for smaller_than in [Int.min_value(), 1, 2, 3, 9, 25, 31, 32, 33, 35] {
    expect mask.flaws(smaller_than) == all.filter(flaw => flaw.area < smaller_than)
  }
}

test "a thin line is measured to its end, in any direction and across any tile's edge" {
  (kind, background) = each((cutout.FlawKind.speck, 0), (cutout.FlawKind.pinhole, 255))
  (across, down) = each((1, 0), (1, 1), (0, 1), (-1, 1))
  start = each(33, 63, 64, 94, 95)
  length = each(31, 32)
  var picture = Picture.filled(130, 130, u8(background))
  for step in 0..length {
    picture.paint(start + across * step, start + down * step, 1, 1, 9)
  }

  found = summary(pack(picture).flaws(smaller_than: 32))
  expect found == if length < 32 { [(kind, length, start, start)] } else { [] }
}

test "a uniform tile in the corner can be a speck" {
  var picture = Picture.filled(69, 68, 0)
  picture.paint(64, 64, 5, 4, u8(each(7, 255)))
  expect areas(pack(picture).flaws(smaller_than: 21)) == [20]
}

test "a flaw where four tiles meet is measured whole, and has to be below the size" {
  (kind, background) = each((cutout.FlawKind.speck, 0), (cutout.FlawKind.pinhole, 255))
  var picture = Picture.filled(128, 128, u8(background))
  opacity = each(1, 254, 255 - background)
  picture.paint(62, 62, 4, 4, u8(opacity))
  mask = pack(picture)

  bounds = Rect { x: 62, y: 62, width: 4, height: 4 }
  strength = u8((opacity - background).abs())
  expect mask.flaws(smaller_than: 17) == [Flaw { kind, area: 16, x: 62, y: 62, bounds, strength }]
  expect mask.flaws(smaller_than: 16).is_empty()
}

test "a pixel that touches a solid tile, even at a corner, isn't a speck" {
  var picture = Picture.filled(192, 192, 0)
  picture.paint(64, 64, 64, 64, 255)
  for (x, y) in [(63, 63), (128, 63), (63, 128), (128, 128), (63, 90), (90, 128)] {
    picture.paint(x, y, 1, 1, 40)
  }

  expect pack(picture).specks(smaller_than: 4102).is_empty()
  expect areas(pack(picture).specks(smaller_than: 4103)) == [4102]
}

test "uniform tiles that meet at a corner are one area" {
  var picture = Picture.filled(128, 128, 0)
  picture.paint(64, 0, 64, 64, 255)
  picture.paint(0, 64, 64, 64, 7)
  expect areas(pack(picture).specks(smaller_than: 10_000)) == [8192]
}

test "the end of a row doesn't touch the start of the next" {
  width = each(64, 65, 128)
  var picture = Picture.filled(width, 2, 0)
  picture.paint(width - 1, 0, 1, 1, 255)
  picture.paint(0, 1, 1, 1, 255)
  expect areas(pack(picture).specks(smaller_than: 2)) == [1, 1]
}

test "a gap is a pinhole only if it doesn't reach the border" {
  var picture = Picture.filled(70, 70, 255)
  for (x, y) in [(0, 9), (9, 0), (69, 9), (9, 69), (1, 1), (68, 68)] {
    picture.paint(x, y, 1, 1, 0)
  }

  expect pack(picture).pinholes(smaller_than: 5).map(flaw => (flaw.x, flaw.y)) == [(1, 1), (68, 68)]
}

test "an area counts only the pixels inside the mask" {
  expect areas(Mask.filled(65, 3, 255).flaws(smaller_than: 196)) == [195]
  expect Mask.filled(0, cutout.max_side, 255).flaws(smaller_than: 9).is_empty()
}

test "trimming a mask changes none of its flaws' sizes" (seed: u32) {
  var rng = random.new(seed)
  mask = pack(pictures.any_picture(edit rng))
  if mask.trim() is some(trimmed) {
    expect areas(trimmed.mask.flaws(smaller_than: 50)) == areas(mask.flaws(smaller_than: 50))
  }
}

test "a speck's strength isn't that of a hair in its bounds" {
  bounds = Rect { x: 0, y: 0, width: 4, height: 4 }
  expect pack(cases.hair_through_speck()).flaws(smaller_than: 5)
    == [Flaw { kind: :speck, area: 4, x: 0, y: 0, bounds, strength: 90 }]
}

test "a large flaw's strongest pixel is found, whether or not it's in a row that's sampled" {
  (kind, ground) = each((cutout.FlawKind.speck, u8(0)), (cutout.FlawKind.pinhole, u8(255)))
  strength = u8(each(254, 255))
  var picture = Picture.filled(300, 300, ground)
  picture.paint(1, 1, 298, 298, ground ^ 9)
  picture.paint(200, each(1, 256, 257, 298), 1, 1, ground ^ strength)
  flaws = pack(picture).flaws(Int.max_value()).filter(flaw => flaw.kind == kind)

  expect flaws.map(flaw => (flaw.area, flaw.strength)) == [(298 * 298, strength)]
}
