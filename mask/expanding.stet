// Turns a mask, or chosen parts of it, back into a byte for each pixel.

part of cutout

// Returns every pixel's opacity.
pub fn Mask.to_pixels(self) -> List<u8> { @new_pixels(@rect()) }

// Returns the opacities in a rectangle. Only the tiles that it touches are read.
pub fn Mask.expand(self, rect: Rect) -> List<u8> fails Error {
  @check_inside(rect)
  @new_pixels(rect)
}

// Does what `expand` does, in a buffer of just the right size. Reusing a large one is much faster.
pub fn Mask.expand_into(self, rect: Rect, edit pixels: [u8]) fails Error {
  claim if fails { pixels == old pixels }

  @check_inside(rect)
  needed = rect.width * rect.height
  if pixels.size != needed { fail :wrong_pixel_count(needed, pixels.size) }
  @write_pixels(rect, edit pixels, is_zeroed: false)
}

// An expanded tile: where it is in the mask, and its opacities.
pub data Patch { rect: Rect, pixels: List<u8> }

// Expands the chosen tiles, in the order given.
pub fn Mask.expand_tiles(self, ids: [TileId]) -> List<Patch> fails Error {
  ids.map(id => {
    rect = @tile_rect(id)
    Patch { rect, pixels: @new_pixels(rect) }
  })
}

// Returns the rectangle that a tile covers.
pub fn Mask.tile_rect(self, id: TileId) -> Rect fails Error {
  if not (0 <= id.column < @columns() and 0 <= id.row < @rows()) { fail :no_such_tile(id) }
  Extent { width, height } = @extent(id.column, id.row)
  Rect { x: id.column * tile_size, y: id.row * tile_size, width, height }
}

// Lists the tiles that have more than one opacity, in reading order.
pub fn Mask.mixed_tiles(self) -> List<TileId> {
  var ids = List<TileId>()
  for row, band in @bands {
    for column in 0..@columns() {
      if band.tile(column) is :mixed(_) { ids.push(TileId { column, row }) }
    }
  }

  ids
}

fn Mask.new_pixels(self, rect: Rect) -> List<u8> {
  var pixels = List.filled(rect.width * rect.height, u8(0))
  @write_pixels(rect, edit pixels, is_zeroed: true)
  pixels
}

// Writes the pixels of a rectangle that's inside the mask. If the buffer is zeroed, clear tiles are
// skipped, which also spares a new buffer's memory from being touched.
fn Mask.write_pixels(self, rect: Rect, edit pixels: [u8], is_zeroed: Bool) {
  if rect.width == 0 or rect.height == 0 { return }

  right = rect.x + rect.width
  bottom = rect.y + rect.height
  for row in rect.y / tile_size..bottom.ceil_div(tile_size) {
    tile_y = row * tile_size
    band_top = max(rect.y, tile_y)
    band_bottom = min(bottom, tile_y + tile_size)
    edit band = pixels[(band_top - rect.y) * rect.width..(band_bottom - rect.y) * rect.width]

    var x = rect.x
    while x < right {
      column = x / tile_size
      tile_x = column * tile_size
      var end = min(tile_x + tile_size, right)
      match @tile(column, row) {
        :uniform(opacity) => {
          // Neighbors of the same opacity are filled together, in long lines.
          while end < right and @tile(end / tile_size, row) is :uniform(next) and next == opacity {
            end = min(end + tile_size, right)
          }

          if opacity != 0 or not is_zeroed {
            for at in 0..band.size by rect.width {
              band[at + x - rect.x..at + end - rect.x].fill(opacity)
            }
          }
        }
        :mixed(bytes) => {
          window = Window {
            left: x - tile_x,
            top: band_top - tile_y,
            right: end - tile_x,
            bottom: band_bottom - tile_y,
          }

          tiles.expand(bytes, window, edit band[x - rect.x..], rect.width)
        }
      }

      x = end
    }
  }
}
