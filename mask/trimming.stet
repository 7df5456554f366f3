// Cuts a mask down to a rectangle, or to the part of it that shows.

part of cutout

// A mask without its clear margin, and the rectangle of the original that it covers.
pub data Trimmed { rect: Rect, mask: Mask }

// Cuts off the fully clear rows and columns on each side. Returns none if the whole mask is clear.
pub fn Mask.trim(self) -> Trimmed? {
  rect = try @bounds()
  Trimmed { rect, mask: @cut(rect) }
}

// Returns the smallest rectangle that holds every pixel that isn't clear, if there is one.
pub fn Mask.bounds(self) -> Rect? {
  spans = parallel.filled_by(@bands.size, row => @shown_span(row))
  top_row = try spans.find_where(span => span is not none)
  bottom_row = try spans.find_last_where(span => span is not none)

  var left: Int = @width, top: Int = @height, right = 0, bottom = 0
  for span in spans {
    (start, end) = span else continue
    (left, right) = (min(left, start), max(right, end))
  }

  for column in 0..@columns() {
    if @tile_bounds(column, top_row) is some(window) {
      top = min(top, top_row * tile_size + window.top)
    }

    if @tile_bounds(column, bottom_row) is some(window) {
      bottom = max(bottom, bottom_row * tile_size + window.bottom)
    }
  }

  Rect { x: left, y: top, width: right - left, height: bottom - top }
}

// Returns where a band's pixels that aren't clear start and end, from the left, if it has any.
fn Mask.shown_span(self, row: Int) -> (Int, Int)? {
  band = @bands[row]
  var first = 0, last = @columns() - 1
  while first < last and band.tile(first) is :uniform(0) { first += 1 }
  while first < last and band.tile(last) is :uniform(0) { last -= 1 }

  left = (try @tile_bounds(first, row)).left
  right = (try @tile_bounds(last, row)).right
  (first * tile_size + left, last * tile_size + right)
}

fn Mask.tile_bounds(self, column: Int, row: Int) -> Window? {
  @tile(column, row).bounds(@extent(column, row))
}

// Says that `part` is a rectangle of this mask, pixel for pixel.
pub spec fn Mask.has_part(self, rect: Rect, part: Mask) -> Bool {
  part.width == rect.width and part.height == rect.height and every y in 0..rect.height {
    every x in 0..rect.width { part.pixel(x, y) == @pixel(rect.x + x, rect.y + y) }
  }
}

// Returns the part of the mask that's in a rectangle.
pub fn Mask.crop(self, rect: Rect) -> Mask fails Error {
  claim never panics
  claim succeeds == @contains(rect)
  claim if succeeds { @has_part(rect, result) }

  @check_inside(rect)
  @cut(rect)
}

fn Mask.cut(self, rect: Rect) -> Mask {
  proved require @contains(rect)
  claim never panics
  claim @has_part(rect, result)

  if rect == @rect() { return self }

  frame = Frame { width: rect.width, height: rect.height }
  cut_bands = parallel.filled_by(frame.band_count(), row => {
    @cut_band(rect.x, rect.y + row * tile_size, frame.width, frame.extent(0, row).height)
  })

  prove every y in 0..rect.height {
    every x in 0..rect.width {
      cut_bands[y / tile_size].pixel(x, y % tile_size) == @pixel(rect.x + x, rect.y + y)
    }
  }

  Mask { width: frame.width, height: frame.height, bands: cut_bands }
}

// Returns a band of this size, whose first pixel is the mask's at `left` and `top`.
fn Mask.cut_band(self, left: Int, top: Int, width: Side, height: tiles.Side) -> Frozen<Band> {
  proved require width > 0, @contains(Rect { x: left, y: top, width, height })
  claim never panics
  claim result.is_sound(width, height)
  claim every y in 0..height {
    every x in 0..width { result.pixel(x, y) == @pixel(left + x, top + y) }
  }

  columns = width.ceil_div(tile_size)
  var band = Builder(columns)
  for column in 0..columns {
    invariant band.columns() == column
    invariant every done in 0..column {
      @swatch(left + done * tile_size, top, bands.extent_at(done, width, height))
        .is_held_by(band.content(done))
    }

    @cut_tile(left + column * tile_size, top, bands.extent_at(column, width, height), edit band)
  }

  prove every y in 0..height {
    every x in 0..width {
      band.content(x / tile_size).pixel(x % tile_size, y) == @pixel(left + x, top + y)
    }
  }

  band.finish()
}

spec fn Mask.swatch(self, left: Int, top: Int, extent: Extent) -> Swatch {
  opaque

  claim result.extent == extent
  claim every y in 0..tile_size {
    every x in 0..tile_size { result.pixel(x, y) == @pixel(left + x, top + y) }
  }

  Swatch.of(extent, (x, y) => @pixel(left + x, top + y))
}

// Adds the tile whose first pixel is at `left` and `top` to another mask's band.
inline fn Mask.cut_tile(self, left: Int, top: Int, extent: Extent, edit band: Builder) {
  spec swatch = @swatch(left, top, extent)
  proved require @contains(Rect { x: left, y: top, width: extent.width, height: extent.height })
  claim never panics
  claim band.has_added(old band, swatch)

  quarters = @quarters(left, top, extent)
  (column, row) = (left / tile_size, top / tile_size)
  (x, y) = (left % tile_size, top % tile_size)
  if quarters.uniform_opacity() is some(opacity) {
    band.add_uniform(opacity)
  } else if x == 0 and y == 0 and extent == @extent(column, row) {
    prove swatch.is_held_by(@bands[row].content(column))
    band.add_copies(@bands[row], column, column + 1)
  } else if quarters.can_splice() {
    splices.splice(quarters, x, y, extent, proof_only(swatch), edit band)
  } else {
    @repack(left, top, extent, edit band)
  }
}

inline fn Mask.quarters(self, left: Int, top: Int, extent: Extent) -> Quarters {
  proved require @contains(Rect { x: left, y: top, width: extent.width, height: extent.height })
  claim never panics
  claim result.are_readable()
  claim result.show(@swatch(left, top, extent), left % tile_size, top % tile_size)

  upper = @bands[top / tile_size]
  lower = @bands[(top + extent.height - 1) / tile_size]
  (first, last) = (left / tile_size, (left + extent.width - 1) / tile_size)
  Quarters {
    upper_left: upper.tile(first),
    upper_right: upper.tile(last),
    lower_left: lower.tile(first),
    lower_right: lower.tile(last),
  }
}

// Does what `cut_tile` does, by way of a byte for each pixel.
fn Mask.repack(self, left: Int, top: Int, extent: Extent, edit band: Builder) {
  proved require @contains(Rect { x: left, y: top, width: extent.width, height: extent.height })
  claim never panics
  claim band.has_added(old band, @swatch(left, top, extent))

  var pixels = [u8(0); tiles.scratch_size]
  rect = Rect { x: left, y: top, width: extent.width, height: extent.height }
  @write_pixels(rect, edit pixels[..rect.width * rect.height], is_zeroed: true)
  prove every y in 0..rect.height {
    every x in 0..rect.width { cell(pixels, rect.width, x, y) == @pixel(left + x, top + y) }
  } by {
    prove cell(pixels[..rect.width * rect.height], rect.width, x, y) == @pixel(left + x, top + y)
  }

  band.add_pixels(pixels, extent.width, extent)
}
