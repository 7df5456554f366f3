// Lemmas about where each expanded pixel goes.

part of cutout

proof fn order_is_by_rows(mask: Mask, rect: Rect, pixels: [u8]) {
  require rect.width > 0, pixels.size == rect.width * rect.height
  require every at in 0..pixels.size { pixels[at] == mask.pixel_in_order(rect, at) }
  claim mask.has_pixels(rect, pixels)
}

// `some_rows` is whole rows of `rect`, which start with its pixel number `start`.
proof fn rows_are_in_order(mask: Mask, rect: Rect, some_rows: Rect, start: Int, pixels: [u8]) {
  require rect.width > 0,
    some_rows.x == rect.x,
    some_rows.width == rect.width,
    some_rows.y >= rect.y
  require start == (some_rows.y - rect.y) * rect.width, mask.has_pixels(some_rows, pixels)
  claim every at in 0..pixels.size { pixels[at] == mask.pixel_in_order(rect, start + at) }
}

// Only one list is a rectangle's pixels.
pub proof fn pixels_are_unique(mask: Mask, rect: Rect, a: [u8], b: [u8]) {
  require mask.contains(rect), mask.has_pixels(rect, a), mask.has_pixels(rect, b)
  claim a == b

  if rect.width > 0 { rows_are_in_order(mask, rect, rect, 0, a) }
}

// Expanding the window of a tile that starts at `left` writes its own pixels, and no others.
proof fn tile_is_written(
  mask: Mask,
  rect: Rect,
  left: Int,
  bytes: [u8],
  window: Window,
  before: [u8],
  after: [u8],
  is_zeroed: Bool,
) {
  spec skipped = left - rect.x
  spec end = left + window.right - window.left

  require mask.has_in_one_band(rect), mask.has_written(rect, before, left, is_zeroed)
  require 0 <= skipped <= before.size, end <= rect.x + rect.width
  require window.left == left % tile_size, window.top == rect.y % tile_size
  require identical(
    mask.bands[rect.y / tile_size].content(left / tile_size),
    :mixed(parts.parts_at(bytes)),
  )
  require after.size == before.size, after[..skipped] == before[..skipped]
  require tiles.has_expanded(
    bytes,
    window,
    before[skipped..],
    after[skipped..],
    rect.width,
    rect.height,
  )

  claim mask.has_written(rect, after, end, is_zeroed)

  prove every y in 0..rect.height {
    every x in 0..rect.width {
      cell(after, rect.width, x, y)
        == if left <= rect.x + x < end {
          some(mask.pixel(rect.x + x, rect.y + y))
        } else {
          cell(before, rect.width, x, y)
        }
    }
  } by {
    // Counting from the window, a pixel to its left is at the end of the row above.
    (across, down) = if x < skipped { (x - skipped + rect.width, y - 1) } else { (x - skipped, y) }
    if down >= 0 {
      prove cell(after, rect.width, x, y) == cell(after[skipped..], rect.width, across, down)
    }
  }
}
