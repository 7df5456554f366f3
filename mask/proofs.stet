// Lemmas that tie a mask's pixels to its tiles.

part of cutout

proof fn flat_tile_is_packed(
  bits: Row,
  pixels: [u8],
  width: Side,
  height: tiles.Side,
  column: Size,
) {
  spec left = column * tile_size

  require left + tile_size <= width <= height * width <= pixels.size
  require marks_differences(bits, pixels[..height * width], width, height, column)
  require is_flat(bits, pixels[left..left + tile_size])

  claim is_packed(:uniform(pixels[left]), pixels, width, height, column)

  prove every y in 0..height {
    every x in left..left + tile_size { cell(pixels, width, x, y) == pixels[left] }
  } by {
    prove bits[x - left] == 0 and pixels[x] == pixels[left]
    prove cell(pixels[..height * width], width, x, y) == pixels[x]
  }
}

proof fn swatch_is_packed(
  tile: Content,
  pixels: [u8],
  width: Side,
  height: tiles.Side,
  column: Size,
) {
  spec left = column * tile_size

  require left < width <= height * width <= pixels.size
  require bands.swatch_at(pixels[left..], width, bands.extent_at(column, width, height))
    .is_held_by(tile)

  claim is_packed(tile, pixels, width, height, column)

  prove every y in 0..height {
    every x in left..min(width, left + tile_size) {
      cell(pixels, width, x, y) == tile.pixel(x - left, y)
    }
  } by {
    grids.rows_are_apart(width, y, height)
    prove cell(pixels, width, x, y) == cell(pixels[left..], width, x - left, y)
  }
}
