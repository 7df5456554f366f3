// Makes a mask from a byte for each pixel.

part of cutout

// Packs `width * height` opacities.
pub fn Mask.from_pixels(width: Int, height: Int, pixels: [u8]) -> Mask fails Error {
  claim succeeds
    == (0 <= width <= max_side and 0 <= height <= max_side and pixels.size == width * height)
  claim if succeeds { result.width == width and result.height == height }

  mask = Mask.without_tiles(width, height)
  if pixels.size != width * height { fail :wrong_pixel_count(width * height, pixels.size) }

  mask.with_bands(row => {
    mask.pack_band(row, pixels[row * tile_size * width..min((row + 1) * tile_size, height) * width])
  })
}

fn Mask.pack_band(self, row: Int, pixels: [u8]) -> Frozen<Band> {
  var band = Builder(@columns()), varies = List.filled(@width / tile_size, false)
  find_varied_tiles(pixels, @width, edit varies)
  for column in 0..@columns() {
    left = column * tile_size
    if column < varies.size and not varies[column] {
      band.add_uniform(pixels[left])
    } else {
      band.add_pixels(pixels[left..], @width, @extent(column, row))
    }
  }

  band.finish()
}

// The number of rows that `find_varied_tiles` reads side by side.
const rows_per_pass = 8

// Says which of a band's full-width tiles have more than one opacity. Most of packing's time goes
// on reading uniform tiles from memory, which is faster along the rows than a tile at a time.
simd fn find_varied_tiles(band: [u8], width: Side, edit varies: [Bool]) {
  require width > 0, band.size >= width

  varies.fill(false)
  last_row = band.size - width
  for top in 0..band.size by rows_per_pass * width {
    for column in 0..varies.size {
      if varies[column] { continue }

      left = column * tile_size
      first = band[left]
      var differences = [u8(0); 32]
      for step in 0..rows_per_pass {
        // A short band's last row is read again in place of those that it lacks.
        at = min(top + step * width, last_row) + left
        pixels = band[at..at + tile_size]
        for k in 0..32 {
          differences[k] |= (pixels[k] ^ first) | (pixels[32 + k] ^ first)
        }
      }

      varies[column] = masks.bitmask_x32(k => differences[k] != 0) != 0
    }
  }
}
