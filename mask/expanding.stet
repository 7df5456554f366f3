// Turns a mask, or chosen parts of it, back into a byte for each pixel.

part of cutout

// Returns every pixel's opacity.
pub fn Mask.to_pixels(self) -> List<u8> { @new_pixels(@rect()) }

// Returns the opacities in a rectangle. Only the tiles that it touches are read.
pub fn Mask.expand(self, rect: Rect) -> List<u8> fails Error {
  @check_inside(rect)
  @new_pixels(rect)
}

// Does what `expand` does, in a buffer of just the right size. Reusing a large one is much faster.
pub fn Mask.expand_into(self, rect: Rect, edit pixels: [u8]) fails Error {
  claim if fails { pixels == old pixels }

  @check_inside(rect)
  needed = rect.width * rect.height
  if pixels.size != needed { fail :wrong_pixel_count(needed, pixels.size) }
  @write_pixels(rect, edit pixels, is_zeroed: false)
}

// An expanded tile: where it is in the mask, and its opacities.
pub data Patch { rect: Rect, pixels: List<u8> }

// Expands the chosen tiles, in the order given.
pub fn Mask.expand_tiles(self, ids: [TileId]) -> List<Patch> fails Error {
  rects = ids.map(id => @tile_rect(id))
  parallel.map(rects, rect => Patch { rect, pixels: @new_pixels(rect) })
}

// Returns the rectangle that a tile covers.
pub fn Mask.tile_rect(self, id: TileId) -> Rect fails Error {
  if not (0 <= id.column < @columns() and 0 <= id.row < @rows()) { fail :no_such_tile(id) }
  Extent { width, height } = @extent(id.column, id.row)
  Rect { x: id.column * tile_size, y: id.row * tile_size, width, height }
}

// Lists the tiles that have more than one opacity, in reading order.
pub fn Mask.mixed_tiles(self) -> List<TileId> {
  var ids = List<TileId>()
  for row, band in @bands {
    for column in 0..@columns() {
      if band.tile(column) is :mixed(_) { ids.push(TileId { column, row }) }
    }
  }

  ids
}

fn Mask.new_pixels(self, rect: Rect) -> List<u8> {
  var pixels = List.filled(rect.width * rect.height, u8(0))
  @write_pixels(rect, edit pixels, is_zeroed: true)
  pixels
}

// Writes the pixels of a rectangle that's inside the mask. If the buffer is zeroed, clear tiles are
// skipped, which also spares a new buffer's memory from being touched.
fn Mask.write_pixels(self, rect: Rect, edit pixels: [u8], is_zeroed: Bool) {
  proved require @contains(rect), pixels.size == rect.width * rect.height
  proved require if is_zeroed {
    every at in 0..pixels.size { pixels[at] == 0 }
  }

  claim never panics
  claim @has_pixels(rect, pixels)

  if rect.width == 0 or rect.height == 0 { return }

  pixels.parallel_chunks(tile_size * rect.width, (start, edit chunk) => {
    // Unless the rectangle starts at the top of a band, each chunk is in two.
    y = rect.y + start / rect.width
    height = chunk.size / rect.width
    upper = Rect { ..rect, y, height: min(height, tile_size - y % tile_size) }
    @write_band(upper, edit chunk[..upper.height * rect.width], is_zeroed)
    if upper.height < height {
      lower = Rect { ..rect, y: y + upper.height, height: height - upper.height }
      @write_band(lower, edit chunk[upper.height * rect.width..], is_zeroed)
    }
  })
}

// Does the same for a rectangle that's within one band.
fn Mask.write_band(self, rect: Rect, edit pixels: [u8], is_zeroed: Bool) {
  band = @bands[rect.y / tile_size]
  right = rect.x + rect.width
  top = rect.y % tile_size

  var x = rect.x
  while x < right {
    column = x / tile_size
    tile_x = column * tile_size
    var end = min(tile_x + tile_size, right)
    match band.tile(column) {
      :uniform(opacity) => {
        // Neighbors of the same opacity are filled together, in long lines.
        while end < right and band.tile(end / tile_size).uniform_opacity() == opacity {
          end = min(end + tile_size, right)
        }

        if opacity != 0 or not is_zeroed {
          for at in 0..pixels.size by rect.width {
            pixels[at + x - rect.x..at + end - rect.x].fill(opacity)
          }
        }
      }
      :mixed(bytes) => {
        window = Window { left: x - tile_x, top, right: end - tile_x, bottom: top + rect.height }
        tiles.expand(bytes, window, edit pixels[x - rect.x..], rect.width)
      }
    }

    x = end
  }
}
