// Lemmas that a packed tile has its share of the pixels.

part of cutout

proof fn flat_tile_is_packed(
  bits: Row,
  pixels: [u8],
  width: Side,
  height: tiles.Side,
  column: Size,
) {
  spec left = column * tile_size

  require left + tile_size <= width <= height * width <= pixels.size
  require marks_differences(bits, pixels[..height * width], width, height, column)
  require is_flat(bits, pixels[left..left + tile_size])

  claim is_packed(:uniform(pixels[left]), pixels, width, height, column)
}

proof fn swatch_is_packed(
  tile: Content,
  pixels: [u8],
  width: Side,
  height: tiles.Side,
  column: Size,
) {
  spec left = column * tile_size

  require left < width <= height * width <= pixels.size
  require bands.swatch_at(pixels[left..], width, bands.extent_at(column, width, height))
    .is_held_by(tile)

  claim is_packed(tile, pixels, width, height, column)

  prove every y in 0..height {
    every x in left..min(width, left + tile_size) {
      cell(pixels, width, x, y) == tile.pixel(x - left, y)
    }
  }
}
