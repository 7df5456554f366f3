// Makes a mask from a byte for each pixel.

part of cutout

// Packs `width * height` opacities.
pub fn Mask.from_pixels(width: Int, height: Int, pixels: [u8]) -> Mask fails Error {
  claim succeeds
    == (0 <= width <= max_side and 0 <= height <= max_side and pixels.size == width * height)
  claim if succeeds { result.width == width and result.height == height }

  mask = Mask.without_tiles(width, height)
  if pixels.size != width * height { fail :wrong_pixel_count(width * height, pixels.size) }

  mask.with_bands(row => mask.pack_band(row, pixels[row * tile_size * width..]))
}

// Packs the band that `pixels` starts with.
fn Mask.pack_band(self, row: Int, pixels: [u8]) -> Frozen<Band> {
  var band = Builder(@columns())
  differences = differences_in(pixels[..@extent(0, row).height * @width], @width)
  for column in 0..@columns() {
    left = column * tile_size
    if column < differences.size and is_flat(differences[column], pixels[left..left + tile_size]) {
      band.add_uniform(pixels[left])
    } else {
      band.add_pixels(pixels[left..], @width, @extent(column, row))
    }
  }

  band.finish()
}

// How many bytes ahead the pixels are asked for, since the processor stops guessing at each page.
const read_ahead = 4096

// Says whether a tile has one opacity, given what `differences_in` found for it.
simd fn is_flat(differences: Row, first_row: [u8]) -> Bool {
  require first_row.size == tile_size

  first = first_row[0]
  masks.bitmask_x64(k => (differences[k] | (first_row[k] ^ first)) != 0) == 0
}

// For each of a band's full-width tiles, returns the bits in which any row differs from the first.
// Most of packing's time goes on reading the pixels from memory, which is fastest straight through.
simd fn differences_in(pixels: [u8], width: Side) -> List<Row> {
  require width > 0, pixels.size >= width

  var differences = List.filled(width / tile_size, [u8(0); tile_size])
  first_row = pixels[..width]
  for top in width..pixels.size by width {
    row = pixels[top..top + width]
    for column, edit bits in differences {
      left = column * tile_size
      pixels.prefetch(top + left + read_ahead)
      (here, first) = (row[left..left + tile_size], first_row[left..left + tile_size])
      var sum = [u8(0); tile_size]
      for k in 0..tile_size { sum[k] = bits[k] | (here[k] ^ first[k]) }
      for k in 0..tile_size { bits[k] = sum[k] }
    }
  }

  differences
}
