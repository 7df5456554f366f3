// Lemmas about painting.

part of strokes

pub proof fn other_strokes_miss(all: [Stroke], near: [Stroke], p: Point, was: u8, now: u8) {
  require is_painted(near, p, was, now)
  require every stroke: Stroke {
    if stroke.piece.covers(p) { near.has(stroke) == all.has(stroke) }
  }

  claim is_painted(all, p, was, now)
}

proof fn other_strokes_miss_tile(
  all: [Stroke],
  near: [Stroke],
  column: Int,
  row: Int,
  extent: Extent,
  was: Content,
  now: Content,
) {
  require is_painted_tile(near, column, row, extent, was, now)
  require every stroke: Stroke {
    near.has(stroke) == (all.has(stroke) and stroke.meets(:across, column))
  }

  claim is_painted_tile(all, column, row, extent, was, now)
}

proof fn tiles_make_band(
  strokes: [Stroke],
  row: Int,
  width: Size,
  height: tiles.Side,
  was: Band,
  now: Band,
) {
  require now.columns() == width.ceil_div(size)
  require every column in 0..now.columns() {
    is_painted_tile(
      strokes,
      column,
      row,
      bands.extent_at(column, width, height),
      was.content(column),
      now.content(column),
    )
  }

  claim now.is_sound(width, height)
  claim every y in 0..height {
    every x in 0..width {
      is_painted(strokes, point(x, row * size + y), was.pixel(x, y), now.pixel(x, y))
    }
  }
}
