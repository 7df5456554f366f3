// Turns a mask, or chosen parts of it, back into a byte for each pixel.

part of cutout

// Returns every pixel's opacity.
pub fn Mask.to_pixels(self) -> List<u8> {
  claim never panics
  claim terminates
  claim @has_pixels(@rect(), result)

  @new_pixels(@rect())
}

// Returns the opacities in a rectangle. Only the tiles that it touches are read.
pub fn Mask.expand(self, rect: Rect) -> List<u8> fails Error {
  claim never panics
  claim terminates
  claim succeeds == @contains(rect)
  claim if succeeds { @has_pixels(rect, result) }

  @check_inside(rect)
  @new_pixels(rect)
}

// Does what `expand` does, in a buffer of just the right size. Reusing a large one is much faster.
pub fn Mask.expand_into(self, rect: Rect, edit pixels: [u8]) fails Error {
  claim never panics
  claim terminates
  claim succeeds == (@contains(rect) and pixels.size == rect.width * rect.height)
  claim if succeeds { @has_pixels(rect, pixels) }
  claim if fails { pixels == old pixels }

  @check_inside(rect)
  needed = rect.width * rect.height
  if pixels.size != needed { fail :wrong_pixel_count(needed, pixels.size) }
  @write_pixels(rect, edit pixels, is_zeroed: false)
}

// An expanded tile: where it is in the mask, and its opacities.
pub data Patch { rect: Rect, pixels: List<u8> }

// Expands the chosen tiles, in the order given.
pub fn Mask.expand_tiles(self, ids: [TileId]) -> List<Patch> fails Error {
  claim never panics
  claim terminates
  claim succeeds == every id in ids { @has_tile(id) }
  claim if succeeds {
    result.size == ids.size and every at, patch in result {
      patch.rect == @tile_rect(ids[at]) and @has_pixels(patch.rect, patch.pixels)
    }
  }

  rects = ids.map(id => @tile_rect(id))
  parallel.filled_by(rects.size, at => Patch { rect: rects[at], pixels: @new_pixels(rects[at]) })
}

// Says that all of a tile's pixels have the same opacity.
pub spec fn Mask.is_uniform_in(self, id: TileId) -> Bool {
  (left, top) = (id.column * tile_size, id.row * tile_size)
  every y in top..min(top + tile_size, @height) {
    every x in left..min(left + tile_size, @width) { @pixel(x, y) == @pixel(left, top) }
  }
}

// The number of bytes that the mask holds for a tile.
pub spec fn Mask.bytes_held_for(self, id: TileId) -> Int {
  require @has_tile(id)

  @bands[id.row].bytes_held_for(id.column)
}

// Says that they're in reading order, so that none is listed twice.
pub spec fn tiles_are_in_order(ids: [TileId]) -> Bool {
  every later in 0..ids.size {
    every earlier in 0..later { ids[earlier].is_before(ids[later]) }
  }
}

// Lists the tiles that have more than one opacity, in reading order.
pub fn Mask.mixed_tiles(self) -> List<TileId> {
  claim never panics
  claim terminates
  claim tiles_are_in_order(result)
  claim every id: TileId { result.has(id) == (@has_tile(id) and not @is_uniform_in(id)) }

  var ids = List<TileId>()
  for row, band in @bands {
    for column in 0..@columns() {
      invariant tiles_are_in_order(ids)
      invariant every id: TileId {
        is_done = id.is_before(TileId { column, row })
        ids.has(id) == (@has_tile(id) and not @is_uniform_in(id) and is_done)
      }

      proof uniform_pixels_make_uniform_tile(self, TileId { column, row })
      if band.tile(column) is :mixed(_) { ids.push(TileId { column, row }) }
    }
  }

  ids
}

fn Mask.new_pixels(self, rect: Rect) -> List<u8> {
  proved require @contains(rect)
  claim never panics
  claim @has_pixels(rect, result)

  var pixels = List.filled(rect.width * rect.height, u8(0))
  @write_pixels(rect, edit pixels, is_zeroed: true)
  pixels
}

// Writes the pixels of a rectangle that's inside the mask. If the buffer is zeroed, clear tiles are
// skipped, which also spares a new buffer's memory from being touched.
fn Mask.write_pixels(self, rect: Rect, edit pixels: [u8], is_zeroed: Bool) {
  proved require @contains(rect), pixels.size == rect.width * rect.height
  proved require is_ready(pixels, is_zeroed)
  claim never panics
  claim @has_pixels(rect, pixels)

  if rect.width == 0 or rect.height == 0 { return }

  pixels.parallel_chunks(tile_size * rect.width, (start, edit chunk) => {
    invariant every at in 0..pixels.size {
      if at < start {
        pixels[at] == @pixel_in_order(rect, at)
      } else {
        pixels[at] == (old pixels)[at]
      }
    }

    @write_chunk(rect, start, edit chunk, is_zeroed)
  })

  proof order_is_by_rows(self, rect, pixels)
}

// Says that a buffer really is zeroed, if it's said to be.
spec fn is_ready(pixels: [u8], is_zeroed: Bool) -> Bool {
  if is_zeroed {
    every at in 0..pixels.size { pixels[at] == 0 }
  }
}

// The pixel that comes after `count` others in a rectangle.
spec fn Mask.pixel_in_order(self, rect: Rect, count: Int) -> u8 {
  opaque

  require rect.width > 0

  @pixel(rect.x + count % rect.width, rect.y + count / rect.width)
}

// Writes up to a band's worth of the rectangle's rows, starting with its pixel number `start`.
fn Mask.write_chunk(self, rect: Rect, start: Int, edit chunk: [u8], is_zeroed: Bool) {
  proved require @contains(rect), rect.width > 0
  proved require 0 <= start < rect.width * rect.height, start % (tile_size * rect.width) == 0
  proved require chunk.size == min(tile_size * rect.width, rect.width * rect.height - start)
  claim never panics
  claim if is_ready(old chunk, is_zeroed) {
    every at in 0..chunk.size { chunk[at] == @pixel_in_order(rect, start + at) }
  }

  proof grids.chunk_is_whole_rows(rect.width, rect.height, start, chunk.size)

  // Unless the rectangle starts at the top of a band, each chunk is in two.
  y = rect.y + start / rect.width
  height = chunk.size / rect.width
  upper = Rect { ..rect, y, height: min(height, tile_size - y % tile_size) }
  upper_size = upper.height * rect.width
  proof grids.rows_are_apart(rect.width, upper.height, height)
  @write_band(upper, edit chunk[..upper_size], is_zeroed)

  if upper.height < height {
    lower = Rect { ..rect, y: y + upper.height, height: height - upper.height }
    @write_band(lower, edit chunk[upper_size..], is_zeroed)
    proof if is_ready(old chunk, is_zeroed) {
      rows_are_in_order(self, rect, lower, start + upper_size, chunk[upper_size..])
    }
  }
}

// Says that `pixels` has the rectangle's pixels to the left of `end`, and if it was zeroed, that it
// still is from there on.
spec fn Mask.has_written(self, rect: Rect, pixels: [u8], end: Int, is_zeroed: Bool) -> Bool {
  pixels.size == rect.width * rect.height and every y in 0..rect.height {
    every x in 0..rect.width {
      if rect.x + x < end {
        cell(pixels, rect.width, x, y) == @pixel(rect.x + x, rect.y + y)
      } else {
        not is_zeroed or cell(pixels, rect.width, x, y) == 0
      }
    }
  }
}

spec fn Mask.has_in_one_band(self, rect: Rect) -> Bool {
  @contains(rect) and rect.width > 0 and 0 < rect.height <= tile_size - rect.y % tile_size
}

// Writes a rectangle that's within one band.
fn Mask.write_band(self, rect: Rect, edit pixels: [u8], is_zeroed: Bool) {
  spec was_ready = is_ready(old pixels, is_zeroed)
  proved require @has_in_one_band(rect), pixels.size == rect.width * rect.height
  claim never panics
  claim if was_ready { @has_pixels(rect, pixels) }

  band = @bands[rect.y / tile_size]
  right = rect.x + rect.width
  top = rect.y % tile_size

  var x = rect.x
  while x < right {
    invariant rect.x <= x <= right
    invariant if was_ready { @has_written(rect, pixels, x, is_zeroed) }

    column = x / tile_size
    tile_x = column * tile_size
    var end = min(tile_x + tile_size, right)
    spec before = pixels
    match band.tile(column) {
      :uniform(opacity) => {
        // Neighbors of the same opacity are filled together, in long lines.
        while end < right and band.tile(end / tile_size).uniform_opacity() == opacity {
          invariant x < end <= right and (end == right or end % tile_size == 0)
          invariant every at in x..end {
            identical(band.content(at / tile_size), :uniform(opacity))
          }

          end = min(end + tile_size, right)
        }

        if opacity != 0 or not is_zeroed {
          fill_columns(edit pixels, rect.width, rect.height, x - rect.x, end - rect.x, opacity)
        }
      }
      :mixed(bytes) => {
        window = Window { left: x - tile_x, top, right: end - tile_x, bottom: top + rect.height }
        tiles.expand(bytes, window, edit pixels[x - rect.x..], rect.width)
        proof if was_ready {
          tile_is_written(self, rect, x, bytes, window, before, pixels, is_zeroed)
        }
      }
    }

    x = end
  }
}

// Fills each row from `left` up to `right`.
inline fn fill_columns(
  edit pixels: [u8],
  width: Int,
  height: Int,
  left: Int,
  right: Int,
  opacity: u8,
) {
  proved require pixels.size == width * height, 0 <= left < right <= width
  claim never panics
  claim every y in 0..height {
    every x in 0..width {
      cell(pixels, width, x, y)
        == if left <= x < right { some(opacity) } else { cell(old pixels, width, x, y) }
    }
  }

  for row in 0..height {
    pixels[row * width + left..row * width + right].fill(opacity)
  }
}
