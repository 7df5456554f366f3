// Cuts a mask down to a rectangle, or to the part of it that shows.

part of cutout

// A mask without its clear margin, and the rectangle of the original that it covers.
pub data Trimmed { rect: Rect, mask: Mask }

// Cuts off the fully clear rows and columns on each side. Returns none if the whole mask is clear.
pub fn Mask.trim(self) -> Trimmed? {
  rect = try @bounds()
  Trimmed { rect, mask: @cut(rect) }
}

// Returns the smallest rectangle that holds every pixel that isn't clear, if there is one.
pub fn Mask.bounds(self) -> Rect? {
  if @bands.is_empty() { return none }

  var left: Int = @width, top: Int = @height, right = 0, bottom = 0
  for row in 0..@rows() {
    for column in 0..@columns() {
      window = @tile(column, row).bounds(@extent(column, row)) else continue
      left = min(left, column * tile_size + window.left)
      top = min(top, row * tile_size + window.top)
      right = max(right, column * tile_size + window.right)
      bottom = max(bottom, row * tile_size + window.bottom)
    }
  }

  if left < right {
    Rect { x: left, y: top, width: right - left, height: bottom - top }
  } else {
    none
  }
}

// Returns the part of the mask that's in a rectangle.
pub fn Mask.crop(self, rect: Rect) -> Mask fails Error {
  @check_inside(rect)
  @cut(rect)
}

// Crops to a rectangle that's known to be inside the mask.
fn Mask.cut(self, rect: Rect) -> Mask {
  mask = Mask { width: rect.width, height: rect.height, bands: [] }
  mask.with_bands(row => {
    var band = Builder(mask.columns()), scratch = [u8(0); tile_size * tile_size]
    for column in 0..mask.columns() {
      extent = mask.extent(column, row)
      source = Rect {
        x: rect.x + column * tile_size,
        y: rect.y + row * tile_size,
        width: extent.width,
        height: extent.height,
      }

      if @ready_tile(source) is some(tile) {
        band.add_copy(tile)
      } else {
        @write_pixels(source, edit scratch[..source.width * source.height], is_zeroed: false)
        band.add_pixels(scratch, extent.width, extent)
      }
    }

    band.finish()
  })
}

// Returns the tile for a rectangle of up to a tile's size, if it doesn't have to be repacked.
fn Mask.ready_tile(self, rect: Rect) -> Tile? {
  column = rect.x / tile_size
  row = rect.y / tile_size
  first = @tile(column, row)
  if first is :uniform(opacity) {
    last_column = (rect.x + rect.width - 1) / tile_size
    last_row = (rect.y + rect.height - 1) / tile_size
    is_flat = @tile(last_column, row).uniform_opacity() == opacity
      and @tile(column, last_row).uniform_opacity() == opacity
      and @tile(last_column, last_row).uniform_opacity() == opacity
    return if is_flat { first } else { none }
  }

  Extent { width, height } = @extent(column, row)
  if rect == Rect { x: column * tile_size, y: row * tile_size, width, height } {
    first
  } else {
    none
  }
}
