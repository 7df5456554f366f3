import cutout { Error, Mask, Rect, TileId }
import random
import ./converting { pack }
import ./helpers { expect_no_waste, line }
import ./pictures
import ./plain { Picture }

test "every pixel comes back, and only mixed tiles have per-pixel data" (seed: u32) {
  var rng = random.new(seed)
  picture = pictures.any_picture(edit rng)
  mask = pack(picture)

  expect picture.pixels.map(opacity => some(opacity))
    == List.filled_by(picture.pixels.size, at => mask.opacity_at(at % mask.width, at / mask.width))
  expect_no_waste(mask, picture)
}

test "a picture of one opacity has no per-pixel data" (opacity: u8) {
  mask = pack(Picture.filled(130, 70, opacity))
  expect mask == Mask.filled(130, 70, opacity)
  expect mask.usage() == cutout.Usage { uniform_tiles: 6, mixed_tiles: 0, pixel_bytes: 0 }
}

test "one faint pixel is noticed in any row or column of a tile" {
  for k in 0..75 {
    var picture = Picture.filled(75, 75, 0)
    picture.paint(74 - k, k, 1, 1, 1)
    expect pack(picture).opacity_at(74 - k, k) == 1
  }
}

test "a mask may have no pixels" {
  (width, height) = each((0, 0), (0, cutout.max_side), (cutout.max_side, 0))
  expect Mask.from_pixels(width, height, []) == Mask.filled(width, height, 255)
}

test "a mask with no width has rows of tiles, but no tile" {
  mask = Mask.filled(0, 130, 0)

  expect (mask.columns(), mask.rows()) == (0, 3)
  expect mask.usage() == cutout.Usage { uniform_tiles: 0, mixed_tiles: 0, pixel_bytes: 0 }
  expect mask.tile_rect(TileId { column: 0, row: 0 }) fails :no_such_tile(_)
  expect mask.to_bytes().size == 17
  expect mask != Mask.filled(0, 129, 0)
}

test "a wrong size is refused" {
  expect Mask.from_pixels(2, 2, [0, 0, 0]) fails :wrong_pixel_count(4, 3)
  expect Mask.from_pixels(1, 2, [0, 0, 0]) fails :wrong_pixel_count(2, 3)
  expect Mask.from_pixels(-1, -1, [0]) fails :bad_size(-1, -1)
  expect Mask.from_pixels(1 << 32, 1 << 32, []) fails :bad_size(_, _)
  expect Mask.filled(0, cutout.max_side + 1, 0) fails :bad_size(_, _)
}

test "a pixel outside the mask has no opacity, even if it's inside a tile" {
  (x, y) = each((-1, 0), (0, -1), (3, 0), (0, 2))
  expect Mask.filled(3, 2, 255).opacity_at(x, y) is none
}

test "a refusal says what was wrong" {
  rect = Rect { x: 64, y: 0, width: 2, height: 1 }
  id = TileId { column: 2, row: 0 }
  speck = line(5, 2, 1, 9)

  expect "{Error.wrong_pixel_count(4, 3)}" == "4 pixels are needed, but 3 were given"
  expect "{Error.bad_size(-1, 2)}" == "a mask can't be -1 by 2 pixels"
  expect "{Error.outside_mask(rect)}" == "2 by 1 pixels at 64, 0 aren't inside the mask"
  expect "{Error.no_such_tile(id)}" == "the mask has no tile in column 2 of row 0"
  expect "{Error.too_large(2, 3)}" == "the saved mask is 2 by 3, which is over max_pixels"
  expect "{Error.bad_cutoffs(9, 8)}" == "the clear cutoff, 9, isn't below the solid one, 8"
  expect "{Error.no_such_flaw(speck)}"
    == "the speck at 5, 2 isn't one of the mask's flaws at these cutoffs"
  expect "{Error.no_room_for_shape(4, 5)}"
    == "the mask has no room for a 4:5 frame that holds every pixel that shows"
}
