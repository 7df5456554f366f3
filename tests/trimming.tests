import cutout { Mask, Rect }
import random
import ./converting { pack }
import ./helpers { expect_holds }
import ./pictures
import ./plain { Picture }

test "a crop has the rectangle's pixels, and wastes no storage" (seed: u32) {
  var rng = random.new(seed)
  picture = pictures.any_picture(edit rng)
  rect = pictures.any_rect_in(edit rng, picture)

  expect_holds(pack(picture).crop(rect), picture.crop(rect.x, rect.y, rect.width, rect.height))
}

test "a trim keeps everything that shows, and nothing more" (seed: u32) {
  var rng = random.new(seed)
  picture = pictures.any_picture(edit rng)
  trimmed = pack(picture).trim()

  expect trimmed?.rect == picture.bounds()
  if trimmed is some(cutout.Trimmed { rect, mask }) {
    expect_holds(mask, picture.crop(rect.x, rect.y, rect.width, rect.height))
    expect mask.to_pixels().count(opacity => opacity > 0)
      == picture.pixels.count(opacity => opacity > 0)
  }
}

test "the faintest pixel survives a trim, on either side of a tile's edge" {
  x = each(0, 63, 64, 69)
  y = each(0, 63, 64, 69)
  var picture = Picture.filled(70, 70, 0)
  picture.paint(x, y, 1, 1, 1)

  expect pack(picture).trim()
    == cutout.Trimmed { rect: Rect { x, y, width: 1, height: 1 }, mask: Mask.filled(1, 1, 1) }
}

test "a crop across four uniform tiles notices the one that differs" {
  var picture = Picture.filled(128, 128, 255)
  picture.paint(each(0, 64), each(0, 64), 64, 64, 254)

  expect_holds(
    pack(picture).crop(Rect { x: 1, y: 1, width: 64, height: 64 }),
    picture.crop(1, 1, 64, 64),
  )
}

test "noise is cropped exactly from any place in a tile" {
  var rng = random.new(1)
  soft_below = each(0, 40, 128)
  pixels = rng.bytes(150 * 140).map(byte => if byte < soft_below { byte } else { byte % 2 * 255 })
  picture = Picture { width: 150, height: 140, pixels }
  rect = Rect { x: each(0, 1, 37, 63), y: each(0, 1, 63), width: each(1, 64, 70), height: 66 }

  expect_holds(pack(picture).crop(rect), picture.crop(rect.x, rect.y, rect.width, rect.height))
}

test "a crop that leaves out a tile's only detail is uniform" {
  var picture = Picture.filled(64, 64, 255)
  picture.paint(63, 63, 1, 1, 0)
  (width, height) = each((63, 64), (64, 63))

  expect pack(picture).crop(Rect { x: 0, y: 0, width, height }) == Mask.filled(width, height, 255)
}

test "a clear or empty mask has nothing to trim to" {
  expect Mask.filled(100, 100, 0).trim() is none
  expect Mask.filled(0, 100, 255).trim() is none
}

test "a crop outside the mask is refused" {
  rect = Rect { x: 1, y: 0, width: each(10, -1, Int.max_value()), height: 1 }
  expect Mask.filled(10, 10, 0).crop(rect) fails :outside_mask(_)
}
