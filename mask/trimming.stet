// Cuts a mask down to a rectangle, or to the part of it that shows.

part of cutout

// A trimmed mask, and the rectangle of the original that it covers.
pub data Trimmed { rect: Rect, mask: Mask }

// Cuts off the fully clear rows and columns on each side. Returns none if the whole mask is clear.
pub fn Mask.trim(self) -> Trimmed? {
  claim never panics
  claim terminates
  claim @has_bounds(result?.rect)
  claim if result is some(trimmed) { @has_part(trimmed.rect, trimmed.mask) }

  // No pixel that shows is lost or changed, however faint it is.
  claim @is_kept_by(result)

  rect = try @bounds()
  Trimmed { rect, mask: @cut(rect) }
}

// Says that `trimmed` has every pixel that shows, with its opacity and in its place.
pub spec fn Mask.is_kept_by(self, trimmed: Trimmed?) -> Bool {
  every y in 0..@height {
    every x in 0..@width {
      if @pixel(x, y) != 0 {
        trimmed is some(Trimmed { rect, mask })
          and 0 <= x - rect.x < mask.width
          and 0 <= y - rect.y < mask.height
          and mask.pixel(x - rect.x, y - rect.y) == @pixel(x, y)
      }
    }
  }
}

// Says that `bounds` holds every pixel that shows, and that each of its sides touches one.
pub spec fn Mask.has_bounds(self, bounds: Rect?) -> Bool {
  Rect { x: left, y: top, width, height } = (bounds else Rect { x: 0, y: 0, width: 0, height: 0 })
  loses_nothing = every y in 0..@height {
    every x in 0..@width {
      if @pixel(x, y) != 0 { left <= x < left + width and top <= y < top + height }
    }
  }

  loses_nothing
    and if bounds is some(rect) {
      @contains(rect)
        and @shows_in_column(left)
        and @shows_in_column(left + width - 1)
        and @shows_in_row(top)
        and @shows_in_row(top + height - 1)
    }
}

pub spec fn Mask.shows_in_column(self, x: Int) -> Bool {
  0 <= x < @width and any y in 0..@height { @pixel(x, y) != 0 }
}

pub spec fn Mask.shows_in_row(self, y: Int) -> Bool {
  0 <= y < @height and any x in 0..@width { @pixel(x, y) != 0 }
}

// Some columns or some rows of pixels, from `start` up to `end`.
data Span { start: Int, end: Int }

// Returns the smallest rectangle that holds every pixel that isn't clear, if there is one.
pub fn Mask.bounds(self) -> Rect? {
  claim never panics
  claim terminates
  claim @has_bounds(result)

  spans = parallel.filled_by(@bands.size, row => @shown_columns(row))
  prove every row, span in spans { @has_shown_columns(row, span) }
  prove every y in 0..@height {
    every x in 0..@width {
      if @pixel(x, y) != 0 {
        spans[y / tile_size] is some(span) and span.start <= x < span.end
      }
    }
  }

  top_row = try spans.find_where(span => span is not none)
  bottom_row = try spans.find_last_where(span => span is not none)

  var left: Int = @width, right = 0
  for row, span in spans {
    invariant every above in 0..row {
      if spans[above] is some(seen) { left <= seen.start and seen.end <= right }
    }

    invariant left == @width or @shows_in_column(left)
    invariant right == 0 or @shows_in_column(right - 1)

    Span { start, end } = span else continue
    (left, right) = (min(left, start), max(right, end))
  }

  (top, bottom) = (@shown_rows(top_row).start, @shown_rows(bottom_row).end)
  prove every y in 0..@height {
    every x in 0..@width {
      if @pixel(x, y) != 0 { left <= x < right and top <= y < bottom }
    }
  }

  Rect { x: left, y: top, width: right - left, height: bottom - top }
}

spec fn Mask.shows_in_band(self, row: Int) -> Bool {
  any y in row * tile_size..@band_end(row) { @shows_in_row(y) }
}

spec fn Mask.has_shown_columns(self, row: Int, span: Span?) -> Bool {
  Span { start, end } = (span else Span { start: 0, end: 0 })
  loses_nothing = every y in row * tile_size..@band_end(row) {
    every x in 0..@width {
      if @pixel(x, y) != 0 { start <= x < end }
    }
  }

  loses_nothing
    and (span is none
      or (start < end
        and @shows_in_band(row)
        and @shows_in_column(start)
        and @shows_in_column(end - 1)))
}

// Returns where a band's pixels that aren't clear start and end, from the left, if it has any.
fn Mask.shown_columns(self, row: Int) -> Span? {
  proved require 0 <= row < @bands.size
  claim never panics
  claim @has_shown_columns(row, result)

  band = @bands[row]
  var first = 0, last = @columns() - 1
  while first < last and band.tile(first) is :uniform(0) { first += 1 }

  while first < last and band.tile(last) is :uniform(0) {
    invariant first <= last < @columns()

    last -= 1
  }

  prove every y in row * tile_size..@band_end(row) {
    every x in 0..@width {
      if @pixel(x, y) != 0 { first <= x / tile_size <= last }
    }
  }

  left = try @tile_bounds(first, row)
  right = try @tile_bounds(last, row)
  Span { start: left.x, end: right.x + right.width }
}

// Returns where they start and end from the top of the mask, in a band that has some.
fn Mask.shown_rows(self, row: Int) -> Span {
  proved require 0 <= row < @bands.size, @shows_in_band(row)
  claim never panics
  claim row * tile_size <= result.start < result.end <= @band_end(row)
  claim @shows_in_row(result.start) and @shows_in_row(result.end - 1)
  claim every y in row * tile_size..@band_end(row) {
    every x in 0..@width {
      if @pixel(x, y) != 0 { result.start <= y < result.end }
    }
  }

  var start: Int = @height, end = 0
  for column in 0..@columns() {
    invariant start == @height or (@shows_in_row(start) and start >= row * tile_size)
    invariant end == 0 or (@shows_in_row(end - 1) and end <= @band_end(row))
    invariant every y in row * tile_size..@band_end(row) {
      every x in 0..min(column * tile_size, @width) {
        if @pixel(x, y) != 0 { start <= y < end }
      }
    }

    shown = @tile_bounds(column, row) else continue
    (start, end) = (min(start, shown.y), max(end, shown.y + shown.height))
  }

  Span { start, end }
}

// Returns the bounds of just one tile's pixels.
fn Mask.tile_bounds(self, column: Int, row: Int) -> Rect? {
  spec right = min((column + 1) * tile_size, @width)
  proved require @tiling().has_tile(column, row)
  claim never panics
  claim (result is none) == identical(@bands[row].content(column), :uniform(0))
  claim every y in row * tile_size..@band_end(row) {
    every x in column * tile_size..right {
      if @pixel(x, y) != 0 {
        result is some(rect)
          and rect.x <= x < rect.x + rect.width
          and rect.y <= y < rect.y + rect.height
      }
    }
  }

  claim if result is some(Rect { x, y, width, height }) {
    column * tile_size <= x < x + width <= right
      and row * tile_size <= y < y + height <= @band_end(row)
      and @shows_in_column(x)
      and @shows_in_column(x + width - 1)
      and @shows_in_row(y)
      and @shows_in_row(y + height - 1)
  }

  proof tile_has_its_pixels(self, column, row)
  window = try @tile(column, row).bounds(@extent(column, row))
  Rect {
    x: column * tile_size + window.left,
    y: row * tile_size + window.top,
    width: window.right - window.left,
    height: window.bottom - window.top,
  }
}

// Says that `part` is a rectangle of this mask, pixel for pixel.
pub spec fn Mask.has_part(self, rect: Rect, part: Mask) -> Bool {
  part.width == rect.width and part.height == rect.height and every y in 0..rect.height {
    every x in 0..rect.width { part.pixel(x, y) == @pixel(rect.x + x, rect.y + y) }
  }
}

// Returns the part of the mask that's in a rectangle.
pub fn Mask.crop(self, rect: Rect) -> Mask fails Error {
  claim never panics
  claim terminates
  claim succeeds == @contains(rect)
  claim if succeeds { @has_part(rect, result) }

  @check_inside(rect)
  @cut(rect)
}

fn Mask.cut(self, rect: Rect) -> Mask {
  proved require @contains(rect)
  claim never panics
  claim @has_part(rect, result)

  if rect == @rect() { return self }

  tiling = Tiling { width: rect.width, height: rect.height }
  cut_bands = parallel.filled_by(tiling.band_count(), row => {
    @cut_band(rect.x, rect.y + row * tile_size, tiling.width, tiling.height_at(row))
  })

  prove every y in 0..rect.height {
    every x in 0..rect.width {
      cut_bands[y / tile_size].pixel(x, y % tile_size) == @pixel(rect.x + x, rect.y + y)
    }
  }

  Mask { width: tiling.width, height: tiling.height, bands: cut_bands }
}

// Returns a band of this size, whose first pixel is the mask's at `left` and `top`.
fn Mask.cut_band(self, left: Int, top: Int, width: Side, height: tiles.Side) -> Frozen<Band> {
  proved require width > 0, @contains(Rect { x: left, y: top, width, height })
  claim never panics
  claim result.is_sound(width, height)
  claim every y in 0..height {
    every x in 0..width { result.pixel(x, y) == @pixel(left + x, top + y) }
  }

  columns = width.ceil_div(tile_size)
  var band = Builder(columns)
  for column in 0..columns {
    invariant band.columns() == column
    invariant every done in 0..column {
      @swatch(left + done * tile_size, top, bands.extent_at(done, width, height))
        .is_held_by(band.content(done))
    }

    @cut_tile(left + column * tile_size, top, bands.extent_at(column, width, height), edit band)
  }

  band.finish()
}

spec fn Mask.swatch(self, left: Int, top: Int, extent: Extent) -> Swatch {
  opaque

  claim result.extent == extent
  claim every y in 0..tile_size {
    every x in 0..tile_size { result.pixel(x, y) == @pixel(left + x, top + y) }
  }

  Swatch.of(extent, (x, y) => @pixel(left + x, top + y))
}

// Adds the tile whose first pixel is at `left` and `top` to another mask's band.
inline fn Mask.cut_tile(self, left: Int, top: Int, extent: Extent, edit band: Builder) {
  spec swatch = @swatch(left, top, extent)
  proved require @contains(Rect { x: left, y: top, width: extent.width, height: extent.height })
  claim never panics
  claim band.has_added(old band, swatch)

  quarters = @quarters(left, top, extent)
  (column, row) = (left / tile_size, top / tile_size)
  (x, y) = (left % tile_size, top % tile_size)
  if quarters.uniform_opacity() is some(opacity) {
    band.add_uniform(opacity)
  } else if x == 0 and y == 0 and extent == @extent(column, row) {
    band.add_copies(@bands[row], column, column + 1)
  } else if quarters.can_splice() {
    splices.splice(quarters, x, y, extent, proof_only(swatch), edit band)
  } else {
    @repack(left, top, extent, edit band)
  }
}

inline fn Mask.quarters(self, left: Int, top: Int, extent: Extent) -> Quarters {
  proved require @contains(Rect { x: left, y: top, width: extent.width, height: extent.height })
  claim never panics
  claim result.are_readable()
  claim result.show(@swatch(left, top, extent), left % tile_size, top % tile_size)

  upper = @bands[top / tile_size]
  lower = @bands[(top + extent.height - 1) / tile_size]
  (first, last) = (left / tile_size, (left + extent.width - 1) / tile_size)
  Quarters {
    upper_left: upper.tile(first),
    upper_right: upper.tile(last),
    lower_left: lower.tile(first),
    lower_right: lower.tile(last),
  }
}

// Does what `cut_tile` does, by way of a byte for each pixel.
fn Mask.repack(self, left: Int, top: Int, extent: Extent, edit band: Builder) {
  proved require @contains(Rect { x: left, y: top, width: extent.width, height: extent.height })
  claim never panics
  claim band.has_added(old band, @swatch(left, top, extent))

  var pixels = [u8(0); tiles.scratch_size]
  rect = Rect { x: left, y: top, width: extent.width, height: extent.height }
  @write_pixels(rect, edit pixels[..rect.width * rect.height], is_zeroed: true)
  prove every y in 0..rect.height {
    every x in 0..rect.width { cell(pixels, rect.width, x, y) == @pixel(left + x, top + y) }
  }

  band.add_pixels(pixels, extent.width, extent)
}
