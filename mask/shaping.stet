// Trims a mask to a frame of a set shape, with a margin around what shows.

part of cutout

// Trims to the smallest frame of the shape `across`:`down` that has room for `margin` pixels on
// each side of what shows, or else to the largest that fits in the mask. Returns none if the whole
// mask is clear. It fails if even the largest would cut off a pixel that shows.
pub fn Mask.trim_to_shape(self, across: Int, down: Int, margin: Int = 0) -> Trimmed? fails Error {
  if across < 1 or down < 1 { fail :bad_shape(across, down) }
  if margin < 0 { fail :bad_margin(margin) }

  bounds = try @bounds()
  divisor = across.gcd(down)
  shape = Ratio { across: across / divisor, down: down / divisor }
  scale = @scale_around(bounds, shape, margin) else fail :no_room_for_shape(across, down)
  (width, height) = (scale * shape.across, scale * shape.down)
  rect = Rect {
    x: centered_start(bounds.x, bounds.width, width, @width),
    y: centered_start(bounds.y, bounds.height, height, @height),
    width,
    height,
  }

  Trimmed { rect, mask: @cut(rect) }
}

// A shape in lowest terms, which is also the size of its smallest frame.
data Ratio { across: Int, down: Int } where across >= 1 and down >= 1

// Returns which multiple of the shape the frame is, or none if none that fits can hold `bounds`.
fn Mask.scale_around(self, bounds: Rect, shape: Ratio, margin: Int) -> Int? {
  largest = min(@width / shape.across, @height / shape.down)
  spare = min(largest * shape.across - bounds.width, largest * shape.down - bounds.height)
  if spare < 0 { return none }

  // This halves the spare room, since doubling the caller's margin could overflow.
  if margin > spare / 2 { return largest }

  (width, height) = (bounds.width + 2 * margin, bounds.height + 2 * margin)
  max(width.ceil_div(shape.across), height.ceil_div(shape.down))
}

// Returns where a frame starts along one side of the mask, once it's centered on the `shown` pixels
// from `start` and then slid inside.
fn centered_start(start: Int, shown: Int, length: Int, side: Side) -> Int {
  (start - (length - shown) / 2).clamp(0, side - length)
}
