// Lemmas that tie a mask's pixels to its tiles.

part of cutout

proof fn tile_has_its_pixels(mask: Mask, column: Int, row: Int) {
  spec (left, top) = (column * tile_size, row * tile_size)

  require mask.tiling().has_tile(column, row)

  claim every y in 0..tile_size {
    every x in 0..tile_size {
      mask.bands[row].content(column).pixel(x, y) == mask.pixel(left + x, top + y)
    }
  }

  claim every y in top..top + tile_size {
    every x in left..left + tile_size {
      mask.pixel(x, y) == mask.bands[row].content(column).pixel(x - left, y - top)
    }
  }
}

pub proof fn uniform_pixels_make_uniform_tile(mask: Mask, id: TileId) {
  require mask.has_tile(id)
  claim mask.is_uniform_in(id) == (mask.bands[id.row].content(id.column) is :uniform(_))

  tile_has_its_pixels(mask, id.column, id.row)
  (tile, extent) = (mask.bands[id.row].content(id.column), mask.extent(id.column, id.row))
  prove tile.is_sound(extent.width, extent.height)
}
