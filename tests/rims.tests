import cutout { Cleaned, Cutoffs, Flaw, Mask, Rect }
import random
import ./cases { product }
import ./comparing
import ./converting { pack }
import ./helpers { expect_holds, line }
import ./plain { Picture }

fn clean_for_hair(picture: Picture, speck_size: Int = 25, pinhole_size: Int = 25) -> Cleaned {
  pack(picture).clean(speck_size, pinhole_size, Cutoffs(2, 253), least_strength: 64)
}

test "a speck's rim goes with it, so the product is trimmed on center" {
  var picture = product()
  picture.paint(190, 10, 1, 1, 255)
  picture.paint(191, 10, 1, 1, 2)
  cleaned = clean_for_hair(picture)

  expect cleaned.mask.trim()?.rect == Rect { x: 50, y: 60, width: 40, height: 20 }
  expect cleaned.mask.trim_to_shape(1, 1)?.rect == Rect { x: 50, y: 50, width: 40, height: 40 }
  expect_holds(cleaned.mask, product())
  expect cleaned.flaws == [line(190, 10, 1, 255)]
  expect cleaned.rims == [line(191, 10, 1, 2)]
  expect pack(picture).clean(25, 25, least_strength: 64)
    == Cleaned { mask: pack(product()), flaws: [line(190, 10, 2, 255)], rims: [] }
}

test "a rim may touch at just a corner, and cross a tile's edge" {
  var picture = product()
  picture.paint(119, 10, 1, 1, 255)
  picture.paint(120, 11, 24, 1, 1)
  cleaned = clean_for_hair(picture)

  expect cleaned.rims == [line(120, 11, 24, 1)]
  expect_holds(cleaned.mask, product())
}

test "haze that's too large, too strong or too far away is no rim" {
  (length, last, speck_x) = each((25, 1, 119), (24, 3, 119), (24, 1, 118))
  var picture = product()
  picture.paint(120, 11, length, 1, 1)
  picture.paint(119 + length, 11, 1, 1, u8(last))
  mask = pack(picture)
  picture.paint(speck_x, 10, 1, 1, 255)

  expect clean_for_hair(picture) == Cleaned { mask, flaws: [line(speck_x, 10, 1, 255)], rims: [] }
}

test "a rim between two specks is reported once" {
  var picture = product()
  picture.paint(10, 10, 5, 1, 2)
  for x in [11, 13] { picture.paint(x, 10, 1, 1, 255) }
  cleaned = clean_for_hair(picture)

  expect cleaned.flaws == [line(11, 10, 1, 255), line(13, 10, 1, 255)]
  expect cleaned.rims == [line(10, 10, 1, 2), line(12, 10, 1, 2), line(14, 10, 1, 2)]
  expect clean_for_hair(picture, speck_size: 1)
    == Cleaned { mask: pack(picture), flaws: [], rims: [] }
}

// Returns the product, and a 3 by 3 of haze with this opacity in its middle.
fn with_halo(middle: u8) -> Picture {
  var picture = product()
  picture.paint(127, 63, 3, 3, 2)
  picture.paint(128, 64, 1, 1, middle)
  picture
}

test "a rim may go all around its speck, where four tiles meet" {
  cleaned = clean_for_hair(with_halo(64))
  bounds = Rect { x: 127, y: 63, width: 3, height: 3 }

  expect cleaned.flaws == [line(128, 64, 1, 64)]
  expect cleaned.rims == [Flaw { kind: :speck, area: 8, x: 127, y: 63, bounds, strength: 2 }]
  expect cleaned.mask.bounds() == Rect { x: 50, y: 60, width: 40, height: 20 }
}

test "haze around a speck stays if it's as large as the speck size" {
  cleaned = clean_for_hair(with_halo(64), speck_size: 8)

  expect cleaned.flaws == [line(128, 64, 1, 64)]
  expect cleaned.rims.is_empty()
  expect cleaned.mask.bounds() == Rect { x: 50, y: 60, width: 80, height: 20 }
}

test "a speck that's too weak to erase keeps the haze around it" {
  expect clean_for_hair(with_halo(63)) == Cleaned { mask: pack(with_halo(63)), flaws: [], rims: [] }
}

test "a rim in a hole is erased before the hole is filled" {
  var picture = Picture.filled(10, 9, 255)
  picture.paint(2, 2, 6, 5, 0)
  picture.paint(4, 4, 1, 1, 255)
  picture.paint(5, 4, 1, 1, 2)
  bounds = Rect { x: 2, y: 2, width: 6, height: 5 }
  hole = Flaw { kind: :pinhole, area: 30, x: 2, y: 2, bounds, strength: 255 }

  expect clean_for_hair(picture, pinhole_size: 31) == Cleaned {
    mask: Mask.filled(10, 9, 255),
    flaws: [line(4, 4, 1, 255), hole],
    rims: [line(5, 4, 1, 2)],
  }
}

test "just the rims that the plain version finds are erased" (seed: u32) {
  var rng = random.new(seed)
  comparing.compare_rims(edit rng)
}
