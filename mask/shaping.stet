// Trims a mask to a frame of a set shape, with a margin around what shows.

part of cutout

// Trims to the smallest frame of the shape `across`:`down` that has room for `margin` pixels on
// each side of what shows, or else to the largest that fits in the mask. Returns none if the whole
// mask is clear. It fails if even the largest would cut off a pixel that shows.
pub fn Mask.trim_to_shape(self, across: Int, down: Int, margin: Int = 0) -> Trimmed? fails Error {
  claim never panics
  claim terminates
  claim if min(across, down) < 1 or margin < 0 {
    fails
  } else if @bounds() is some(bounds) {
    (unit_width, unit_height) = (across / across.gcd(down), down / across.gcd(down))
    succeeds == @has_room_for(bounds, unit_width, unit_height)
      and if succeeds {
        result is some(Trimmed { rect, .. })
          and @has_frame_size(rect, bounds, unit_width, unit_height, margin)
          and is_centered(rect.x, rect.width, bounds.x, bounds.width, @width)
          and is_centered(rect.y, rect.height, bounds.y, bounds.height, @height)
      }
  } else {
    succeeds and result is none
  }

  claim if succeeds and result is some(Trimmed { rect, mask }) {
    @contains(rect) and @has_part(rect, mask) and rect.width * down == rect.height * across
  }

  // However little room there is, no pixel that shows is lost or changed.
  claim if succeeds { @is_kept_by(result) }

  if across < 1 or down < 1 { fail :bad_shape(across, down) }
  if margin < 0 { fail :bad_margin(margin) }

  bounds = try @bounds()
  divisor = across.gcd(down)
  shape = Ratio { across: across / divisor, down: down / divisor }
  scale = @scale_around(bounds, shape, margin) else fail :no_room_for_shape(across, down)
  (width, height) = (scale * shape.across, scale * shape.down)
  rect = Rect {
    x: centered_start(bounds.x, bounds.width, width, @width),
    y: centered_start(bounds.y, bounds.height, height, @height),
    width,
    height,
  }

  Trimmed { rect, mask: @cut(rect) }
}

// Says that some multiple of the unit's size fits in the mask, and could hold `bounds`.
pub spec fn Mask.has_room_for(self, bounds: Rect, unit_width: Int, unit_height: Int) -> Bool {
  any scale in 1..=@width {
    bounds.width <= scale * unit_width <= @width and bounds.height <= scale * unit_height <= @height
  }
}

// Says that `rect` is a multiple of the unit's size. No smaller one has the margin around `bounds`,
// and either this one does or no larger one fits in the mask.
pub spec fn Mask.has_frame_size(
  self,
  rect: Rect,
  bounds: Rect,
  unit_width: Int,
  unit_height: Int,
  margin: Int,
) -> Bool {
  require unit_width > 0

  Rect { width, height, .. } = rect
  (wanted_width, wanted_height) = (bounds.width + 2 * margin, bounds.height + 2 * margin)
  is_multiple = width % unit_width == 0 and height == width / unit_width * unit_height
  smaller_lacks_margin = width - unit_width < wanted_width or height - unit_height < wanted_height
  has_margin = width >= wanted_width and height >= wanted_height
  is_largest = width + unit_width > @width or height + unit_height > @height
  is_multiple and smaller_lacks_margin and (has_margin or is_largest)
}

// Says that along one side of the mask, a frame has as many spare pixels after those that show as
// before them, or one more, unless an edge of the mask keeps it from moving that way.
pub spec fn is_centered(start: Int, length: Int, shown_start: Int, shown: Int, side: Int) -> Bool {
  (before, after) = (shown_start - start, start + length - (shown_start + shown))
  (after <= before + 1 or start == 0) and (before <= after or start + length == side)
}

// A shape in lowest terms, which is also the size of its smallest frame.
data Ratio { across: Int, down: Int } where across >= 1 and down >= 1

// Returns which multiple of the shape the frame is, or none if none that fits can hold `bounds`.
fn Mask.scale_around(self, bounds: Rect, shape: Ratio, margin: Int) -> Int? {
  proved require @contains(bounds), min(bounds.width, bounds.height) > 0, margin >= 0
  claim never panics
  claim (result is not none) == @has_room_for(bounds, shape.across, shape.down)
  claim if result is some(scale) {
    (width, height) = (scale * shape.across, scale * shape.down)
    bounds.width <= width <= @width
      and bounds.height <= height <= @height
      and @has_frame_size(
        Rect { x: 0, y: 0, width, height },
        bounds,
        shape.across,
        shape.down,
        margin,
      )
  }

  largest = min(@width / shape.across, @height / shape.down)
  spare = min(largest * shape.across - bounds.width, largest * shape.down - bounds.height)
  proof largest_frame_decides(self, bounds, shape, largest)
  if spare < 0 { return none }

  // This halves the spare room, since doubling the caller's margin could overflow.
  if margin > spare / 2 { return largest }

  (width, height) = (bounds.width + 2 * margin, bounds.height + 2 * margin)
  max(width.ceil_div(shape.across), height.ceil_div(shape.down))
}

// Returns where a frame starts along one side of the mask, once it's centered on the `shown` pixels
// from `start` and then slid inside.
fn centered_start(start: Int, shown: Int, length: Int, side: Side) -> Int {
  (start - (length - shown) / 2).clamp(0, side - length)
}

// If any frame of the shape fits in the mask and can hold `bounds`, the largest that fits can.
proof fn largest_frame_decides(mask: Mask, bounds: Rect, shape: Ratio, largest: Int) {
  require min(bounds.width, bounds.height) > 0
  require largest == min(mask.width / shape.across, mask.height / shape.down)
  claim mask.has_room_for(bounds, shape.across, shape.down)
    == (bounds.width <= largest * shape.across and bounds.height <= largest * shape.down)

  prove 0 <= largest <= mask.width
}
