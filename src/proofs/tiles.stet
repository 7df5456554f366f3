// Lemmas about reading a tile.

part of tiles

proof fn full_row_is_right(bytes: [u8], y: Offset, row: Row) {
  spec values = after_plane(after_plane(bytes))

  require is_readable(bytes), values.size == size * size + padding
  require every x in 0..size { row[x] == values[y * size + x] }

  claim is_row(row, bytes, y)

  prove every x in 0..size { row[x] == parts_at(bytes).pixel(x, y) } by {
    parts.full_tile_is_its_values(parts_at(bytes), x, y)
  }
}

proof fn hard_row_is_right(bytes: [u8], y: Offset, row: Row) {
  require is_readable(bytes), after_plane(after_plane(bytes)).size == padding
  require every x in 0..size {
    row[x] == if has_bit(parts_at(bytes).solid[y], x) { 255 } else { 0 }
  }

  claim is_row(row, bytes, y)
}

proof fn scattered_row_is_right(bytes: [u8], y: Offset, row: Row) {
  spec tile = parts_at(bytes)

  require is_readable(bytes)
  require every x in 0..size {
    if has_bit(tile.soft[y], x) {
      after_plane(after_plane(bytes)).get(parts.value_place(tile.soft, x, y)) == row[x]
    } else {
      row[x] == if has_bit(tile.solid[y], x) { 255 } else { 0 }
    }
  }

  claim is_row(row, bytes, y)
}

proof fn row_is_expanded(
  bytes: [u8],
  window: Window,
  was: [u8],
  before: [u8],
  after: [u8],
  stride: Int,
  y: Offset,
  row: Row,
) {
  spec width = window.right - window.left

  require has_expanded(bytes, window, was, before, stride, y), is_row(row, bytes, window.top + y)
  require width <= stride, y * stride + width <= before.size, after.size == before.size
  require every at in 0..after.size {
    after[at]
      == if 0 <= at - y * stride < width { row[window.left + at - y * stride] } else { before[at] }
  }

  claim has_expanded(bytes, window, was, after, stride, y + 1)
}

proof fn bits_give_bounds(
  tile: Content,
  extent: Extent,
  shown: Plane,
  columns: u64,
  shown_rows: u64,
) {
  require tile is :mixed(_), tile.is_sound(extent.width, extent.height)
  require every y in 0..size {
    every x in 0..size { has_bit(shown[y], x) == (tile.pixel(x, y) != 0) }
  }

  require every x in 0..size {
    has_bit(columns, x) == any y in 0..size { has_bit(shown[y], x) }
  }

  require every y in 0..size { has_bit(shown_rows, y) == (shown[y] != 0) }
  claim columns.trailing_zeros() < columns.bit_width()
  claim shown_rows.trailing_zeros() < shown_rows.bit_width()
  claim has_bounds(tile, extent, Window {
    left: columns.trailing_zeros(),
    top: shown_rows.trailing_zeros(),
    right: columns.bit_width(),
    bottom: shown_rows.bit_width(),
  })

  prove every y in 0..size {
    every x in 0..size {
      if tile.pixel(x, y) != 0 {
        x < extent.width and y < extent.height and has_bit(columns, x) and has_bit(shown_rows, y)
      }
    }
  }

  rows.ends_are_set(columns)
  rows.ends_are_set(shown_rows)
  rows.ends_are_set(shown[shown_rows.trailing_zeros()])
  rows.ends_are_set(shown[shown_rows.bit_width() - 1])
}
