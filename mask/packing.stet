// Makes a mask from a byte for each pixel.

part of cutout

// Packs `width * height` opacities.
pub fn Mask.from_pixels(width: Int, height: Int, pixels: [u8]) -> Mask fails Error {
  claim never panics
  claim terminates
  claim succeeds
    == (0 <= width <= max_side and 0 <= height <= max_side and pixels.size == width * height)
  claim if succeeds { result.width == width and result.height == height }
  claim if succeeds { result.has_pixels(result.rect(), pixels) }

  tiling = Tiling.checked(width, height)
  if pixels.size != width * height { fail :wrong_pixel_count(width * height, pixels.size) }

  packed = parallel.filled_by(tiling.band_count(), row => tiling.pack_band(row, pixels))
  prove every y in 0..height {
    every x in 0..width {
      cell(pixels, width, x, y) == packed[y / tile_size].pixel(x, y % tile_size)
    }
  }

  Mask { width, height, bands: packed }
}

fn Tiling.pack_band(self, row: Int, pixels: [u8]) -> Frozen<Band> {
  spec top = row * tile_size
  spec height = band_height(@height, row)
  proved require @has_tile(0, row), pixels.size == @width * @height
  claim never panics
  claim result.is_sound(@width, height)
  claim every y in top..top + height {
    every x in 0..@width { cell(pixels, @width, x, y) == result.pixel(x, y - top) }
  }

  pack_rows(pixels[row * tile_size * @width..], @width, @height_at(row))
}

// Packs the rows that `pixels` starts with as a band.
fn pack_rows(pixels: [u8], width: Side, height: tiles.Side) -> Frozen<Band> {
  proved require width > 0, height * width <= pixels.size
  claim never panics
  claim result.is_sound(width, height)
  claim every y in 0..height {
    every x in 0..width { cell(pixels, width, x, y) == result.pixel(x, y) }
  }

  columns = width.ceil_div(tile_size)
  var band = Builder(columns)
  differences = differences_in(pixels[..height * width], width, height)
  for column in 0..columns {
    invariant band.columns() == column
    invariant every done in 0..column { is_packed(band.content(done), pixels, width, height, done) }

    left = column * tile_size
    if column < differences.size and is_flat(differences[column], pixels[left..left + tile_size]) {
      proof flat_tile_is_packed(differences[column], pixels, width, height, column)
      band.add_uniform(pixels[left])
    } else {
      band.add_pixels(pixels[left..], width, bands.extent_at(column, width, height))
      proof swatch_is_packed(band.content(column), pixels, width, height, column)
    }
  }

  band.finish()
}

// Says that a tile is sound, and has one column's share of a band's pixels.
spec fn is_packed(tile: Content, pixels: [u8], width: Int, height: Int, column: Int) -> Bool {
  left = column * tile_size
  tile.is_sound(min(width - left, tile_size), height) and every y in 0..height {
    every x in left..min(width, left + tile_size) {
      cell(pixels, width, x, y) == tile.pixel(x - left, y)
    }
  }
}

// How many bytes ahead the pixels are asked for, since the processor stops guessing at each page.
const read_ahead = 4096

// Says whether a tile has one opacity, given what `differences_in` found for it.
simd fn is_flat(differences: Row, first_row: [u8]) -> Bool {
  require first_row.size == tile_size
  claim if result {
    every k in 0..tile_size { differences[k] == 0 and first_row[k] == first_row[0] }
  }

  first = first_row[0]
  masks.bitmask_x64(k => (differences[k] | (first_row[k] ^ first)) != 0) == 0
}

// For each of a band's full-width tiles, returns the bits in which any row differs from the first.
// Most of packing's time goes on reading the pixels from memory, which is fastest straight through.
simd fn differences_in(pixels: [u8], width: Side, height: tiles.Side) -> List<Row> {
  require width > 0, pixels.size >= width
  proved require pixels.size == height * width
  claim never panics
  claim result.size == width / tile_size
  claim every column, bits in result { marks_differences(bits, pixels, width, height, column) }

  var differences = List.filled(width / tile_size, [u8(0); tile_size])
  first_row = pixels[..width]
  for y in 1..height {
    top = y * width
    row = pixels[top..top + width]
    for column, edit bits in differences {
      invariant every other, marks in differences {
        marks_differences(marks, pixels, width, if other < column { y + 1 } else { y }, other)
      }

      left = column * tile_size
      pixels.prefetch(top + left + read_ahead)
      (here, first) = (row[left..left + tile_size], first_row[left..left + tile_size])
      var sum = [u8(0); tile_size]
      for k in 0..tile_size { sum[k] = bits[k] | (here[k] ^ first[k]) }
      prove every k in 0..tile_size {
        if sum[k] == 0 { bits[k] == 0 and here[k] == first[k] }
      }

      for k in 0..tile_size { bits[k] = sum[k] }
      prove bits == sum
    }
  }

  differences
}

// Says that wherever `bits` has a zero, a tile's first `height` rows all have the same pixel.
spec fn marks_differences(bits: Row, pixels: [u8], width: Int, height: Int, column: Int) -> Bool {
  left = column * tile_size
  every y in 0..height {
    every x in left..left + tile_size {
      if bits[x - left] == 0 { cell(pixels, width, x, y) == pixels.get(x) }
    }
  }
}
