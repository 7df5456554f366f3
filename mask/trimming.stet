// Cuts a mask down to a rectangle, or to the part of it that shows.

part of cutout

// A mask without its clear margin, and the rectangle of the original that it covers.
pub data Trimmed { rect: Rect, mask: Mask }

// Cuts off the fully clear rows and columns on each side. Returns none if the whole mask is clear.
pub fn Mask.trim(self) -> Trimmed? {
  rect = try @bounds()
  Trimmed { rect, mask: @cut(rect) }
}

// Returns the smallest rectangle that holds every pixel that isn't clear, if there is one.
pub fn Mask.bounds(self) -> Rect? {
  spans = parallel.filled_by(@bands.size, row => @shown_span(row))
  top_row = try spans.find_where(span => span is not none)
  bottom_row = try spans.find_last_where(span => span is not none)

  var left: Int = @width, top: Int = @height, right = 0, bottom = 0
  for span in spans {
    (start, end) = span else continue
    (left, right) = (min(left, start), max(right, end))
  }

  for column in 0..@columns() {
    if @tile_bounds(column, top_row) is some(window) {
      top = min(top, top_row * tile_size + window.top)
    }

    if @tile_bounds(column, bottom_row) is some(window) {
      bottom = max(bottom, bottom_row * tile_size + window.bottom)
    }
  }

  Rect { x: left, y: top, width: right - left, height: bottom - top }
}

// Returns where a band's pixels that aren't clear start and end, from the left, if it has any.
fn Mask.shown_span(self, row: Int) -> (Int, Int)? {
  band = @bands[row]
  var first = 0, last = @columns() - 1
  while first < last and band.tile(first) is :uniform(0) { first += 1 }
  while first < last and band.tile(last) is :uniform(0) { last -= 1 }

  left = (try @tile_bounds(first, row)).left
  right = (try @tile_bounds(last, row)).right
  (first * tile_size + left, last * tile_size + right)
}

fn Mask.tile_bounds(self, column: Int, row: Int) -> Window? {
  @tile(column, row).bounds(@extent(column, row))
}

// Returns the part of the mask that's in a rectangle.
pub fn Mask.crop(self, rect: Rect) -> Mask fails Error {
  @check_inside(rect)
  @cut(rect)
}

// Crops to a rectangle that's known to be inside the mask.
fn Mask.cut(self, rect: Rect) -> Mask {
  if rect == @rect() { return self }

  mask = Mask { width: rect.width, height: rect.height, bands: [] }
  (x, y) = (rect.x % tile_size, rect.y % tile_size)
  mask.with_bands(row => {
    top = rect.y + row * tile_size
    upper = @bands[top / tile_size]
    lower = @bands[(top + mask.extent(0, row).height - 1) / tile_size]

    var band = Builder(mask.columns())
    for column in 0..mask.columns() {
      extent = mask.extent(column, row)
      left = rect.x + column * tile_size
      (first, last) = (left / tile_size, (left + extent.width - 1) / tile_size)
      quarters = Quarters {
        upper_left: upper.tile(first),
        upper_right: upper.tile(last),
        lower_left: lower.tile(first),
        lower_right: lower.tile(last),
      }

      if quarters.uniform_opacity() is some(opacity) {
        band.add_uniform(opacity)
      } else if x == 0 and y == 0 and extent == @extent(first, top / tile_size) {
        band.add_copies(upper, first, first + 1)
      } else if quarters.can_splice() {
        splices.splice(quarters, x, y, extent, @swatch_at(left, top, extent), edit band)
      } else {
        @repack(left, top, extent, edit band)
      }
    }

    band.finish()
  })
}

fn Mask.swatch_at(self, _left: Int, _top: Int, _extent: Extent) -> ProofOnly<Swatch> {
  proof_only(Swatch.of(_extent, (x, y) => @pixel(_left + x, _top + y)))
}

// Adds the tile whose top left pixel is at `x` and `y` to another mask's band.
fn Mask.repack(self, x: Int, y: Int, extent: Extent, edit band: Builder) {
  var pixels = [u8(0); tiles.scratch_size]
  rect = Rect { x, y, width: extent.width, height: extent.height }
  @write_pixels(rect, edit pixels[..rect.width * rect.height], is_zeroed: true)
  band.add_pixels(pixels, extent.width, extent)
}
