import cutout { Mask, Rect, TileId }
import random
import ./converting { pack }
import ./helpers { expect_holds }
import ./pictures
import ./plain { Picture }

test "the whole mask, or any rectangle, expands to the pixels that were packed" (seed: u32) {
  var rng = random.new(seed)
  picture = pictures.any_picture(edit rng)
  mask = pack(picture)
  expect_holds(mask, picture)

  rect = pictures.any_rect_in(edit rng, picture)
  expected = picture.crop(rect.x, rect.y, rect.width, rect.height).pixels
  expect mask.expand(rect) == expected

  var used_buffer = List.filled(expected.size, u8(99))
  mask.expand_into(rect, edit used_buffer)
  expect used_buffer == expected
}

test "the mixed tiles expand to the picture's tiles that aren't uniform" (seed: u32) {
  var rng = random.new(seed)
  picture = pictures.any_picture(edit rng)
  mask = pack(picture)

  expect mask.expand_tiles(mask.mixed_tiles()).map(patch => patch.pixels)
    == picture.tiles().filter(tile => not tile.is_uniform()).map(tile => tile.pixels)
}

test "chosen tiles come in the order asked, and those at the edge are smaller" {
  var picture = Picture.filled(66, 65, 255)
  picture.paint(65, 64, 1, 1, 9)

  expect pack(picture).expand_tiles([TileId { column: 1, row: 1 }, TileId { column: 0, row: 1 }])
    == [
      cutout.Patch { rect: Rect { x: 64, y: 64, width: 2, height: 1 }, pixels: [255, 9] },
      cutout.Patch {
        rect: Rect { x: 0, y: 64, width: 64, height: 1 },
        pixels: List.filled(64, 255),
      },
    ]
}

fn tiles_at(places: [(Int, Int)]) -> List<TileId> {
  places.map(((column, row)) => TileId { column, row })
}

test "any number of tiles may be chosen, even twice, and the first wrong one is named" {
  mask = Mask.filled(65, 64, 9)

  expect mask.expand_tiles(tiles_at([(1, 0), (0, 0), (1, 0)])).map(patch => patch.pixels.size)
    == [64, 4096, 64]
  expect mask.expand_tiles([]).is_empty()
  expect mask.expand_tiles(tiles_at([(0, 0), (2, 0), (0, 1)])) fails :no_such_tile(TileId {
    column: 2,
    row: 0,
  })
}

test "a tile outside the mask is refused" {
  (column, row) = each((-1, 0), (0, -1), (2, 0), (0, 1), (Int.max_value(), 0))
  expect Mask.filled(65, 64, 0).expand_tiles([TileId { column, row }]) fails :no_such_tile(_)
}

test "a rectangle is expanded only if it's inside the mask" (rect: Rect) {
  mask = Mask.filled(70, 9, 3)
  is_inside = [rect.x, rect.y, rect.width, rect.height].all(n => 0 <= n <= 70)
    and rect.x + rect.width <= 70
    and rect.y + rect.height <= 9

  if is_inside {
    expect mask.expand(rect) == List.filled(rect.width * rect.height, u8(3))
  } else {
    expect mask.expand(rect) fails :outside_mask(_)
  }
}

test "a buffer of the wrong size is refused" {
  mask = Mask.filled(2, 2, 255)
  var buffer = List.filled(each(3, 5), u8(0))
  expect mask.expand_into(mask.rect(), edit buffer) fails :wrong_pixel_count(4, _)
}

test "a wrong rectangle is refused before a wrong buffer, which is left alone" {
  rect = Rect { x: 64, y: 0, width: 2, height: 1 }
  var buffer: List<u8> = [7, 7, 7]

  expect Mask.filled(65, 64, 9).expand_into(rect, edit buffer) fails :outside_mask(named)
    and named == rect
  expect buffer == [7, 7, 7]
}
