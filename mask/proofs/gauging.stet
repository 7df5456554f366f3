// A lemma that ties a gauge's readings to a tile's pixels.

part of cutout

proof fn tile_has_its_readings(mask: Mask, gauge: Gauge, column: Int, row: Int) {
  spec (left, top) = (column * tile_size, row * tile_size)

  require mask.tiling().has_tile(column, row)

  claim every y in 0..tile_size {
    every x in 0..tile_size {
      gauge.reading(mask.bands[row].content(column).pixel(x, y))
        == mask.reading_at(gauge, point(left + x, top + y))
    }
  }

  claim every p: Point {
    if is_in_tile(p, column, row) {
      mask.reading_at(gauge, p)
        == gauge.reading(mask.bands[row].content(column).pixel(p.x - left, p.y - top))
    }
  }
}
