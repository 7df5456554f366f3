import cutout { Mask, Rect, Trimmed }
import random
import ./cases { product }
import ./comparing
import ./converting { pack }
import ./helpers { expect_holds }
import ./pictures
import ./plain { Picture }

fn rect_of(x: Int, y: Int, width: Int, height: Int) -> Rect { Rect { x, y, width, height } }

// Expects that frame, with the picture's pixels in it.
fn expect_frame(picture: Picture, across: Int, down: Int, margin: Int, frame: Rect) {
  trimmed = pack(picture).trim_to_shape(across, down, margin) else panic("the picture isn't blank")
  expect trimmed.rect == frame
  expect_holds(trimmed.mask, picture.crop(frame.x, frame.y, frame.width, frame.height))
}

test "a square is centered on the product, and has no margin by default" {
  picture = product()
  expect_frame(picture, 1, 1, 0, rect_of(50, 50, 40, 40))
  expect_frame(picture, 1, 1, 5, rect_of(45, 45, 50, 50))
  expect pack(picture).trim_to_shape(1, 1)?.mask.bounds() == rect_of(0, 10, 40, 20)
}

test "the product's own shape gives what the plain trim does" {
  mask = pack(product())
  expect mask.trim_to_shape(2, 1) == mask.trim()
  expect mask.trim_to_shape(2, 1)?.mask.usage().mixed_tiles == 0
}

test "a shape is taken in lowest terms, and an odd pixel goes to the right or the bottom" {
  picture = product(50, 60, 41, 20, opacity: 128)
  (across, down) = each((4, 5), (8, 10))
  expect_frame(picture, across, down, 0, rect_of(49, 43, 44, 55))
  expect pack(picture).trim_to_shape(across, down)?.mask.bounds() == rect_of(1, 17, 41, 20)
  expect_frame(picture, down, across, 0, rect_of(48, 52, 45, 36))
}

test "a frame near a corner slides inside" {
  expect_frame(product(190, 2, 10, 30), 1, 1, 4, rect_of(162, 0, 38, 38))
}

test "more margin than there's room for gives the largest frame" {
  (picture, margin) = (product(), each(100, Int.max_value()))
  expect_frame(picture, 1, 1, margin, rect_of(5, 0, 130, 130))
  expect_frame(picture, 16, 9, margin, rect_of(0, 16, 192, 108))
}

test "a loose thread is part of the product" {
  var picture = product()
  picture.paint(120, 70, 1, 1, 1)
  expect_frame(picture, 1, 1, 0, rect_of(50, 35, 71, 71))
}

test "a bad shape or margin is refused, whatever the mask" {
  mask = each(pack(product()), Mask.filled(200, 130, 0), Mask.filled(0, 5, 0))
  expect mask.trim_to_shape(0, 1) fails :bad_shape(0, 1)
  expect mask.trim_to_shape(4, -5) fails :bad_shape(4, -5)
  expect mask.trim_to_shape(Int.min_value(), Int.min_value()) fails :bad_shape(_, _)
  expect mask.trim_to_shape(1, 1, margin: -1) fails :bad_margin(-1)
}

test "a bad shape is refused before a bad margin" {
  expect Mask.filled(65, 64, 9).trim_to_shape(0, 1, margin: -1) fails :bad_shape(0, 1)
}

test "no number is too large, but a shape's smallest frame has to fit" {
  (picture, large) = (product(), each(1000, Int.max_value()))
  expect_frame(picture, large, large, 0, rect_of(50, 50, 40, 40))
  expect pack(picture).trim_to_shape(201, 1) fails :no_room_for_shape(201, 1)
  expect pack(picture).trim_to_shape(large - 1, large, large) fails :no_room_for_shape(_, _)
}

test "a clear or empty mask gives none, even for a shape that it has no room for" {
  mask = each(Mask.filled(200, 130, 0), Mask.filled(0, 5, 255))
  expect mask.trim_to_shape(each(1, 201), 1) is none
}

test "a large picture of that shape is given whole" {
  mask = Mask.filled(30_000, 20_000, 255)
  expect mask.trim_to_shape(3, 2, margin: 10)
    == Trimmed { rect: rect_of(0, 0, 30_000, 20_000), mask }
}

test "a frame that would cut off even the faintest pixel is refused" {
  margin = each(0, 1, Int.max_value())
  var wide = product(30, 60, 130, 20), tall = product(50, 10, 20, 108)
  expect_frame(wide, 1, 1, margin, rect_of(30, 0, 130, 130))
  expect_frame(tall, 16, 9, margin, rect_of(0, 10, 192, 108))

  wide.paint(160, 70, 1, 1, 1)
  tall.paint(60, 9, 1, 1, 1)
  expect pack(wide).trim_to_shape(1, 1, margin) fails :no_room_for_shape(1, 1)
  expect pack(tall).trim_to_shape(16, 9, margin) fails :no_room_for_shape(16, 9)
}

test "a trim to any shape agrees with the plain version" (seed: u32) {
  var rng = random.new(seed)
  picture = pictures.any_product(edit rng)
  comparing.compare_shapes(edit rng, picture)
}
