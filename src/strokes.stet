// Paints rectangles onto a band. It unpacks only the tiles that they touch, and one at a time.

part proofs/strokes

import ./bands { Band, Builder }
import ./fields { Point, point }
import ./grids { cell }
import ./parts { Content }
import ./pieces { Piece, any_covers }
import ./tiles { Extent, Tile, Window, size }

// Gives each of a piece's pixels one opacity.
pub data Stroke { piece: Piece, opacity: u8 }

pub spec fn any_paints(strokes: [Stroke], p: Point, opacity: u8) -> Bool {
  any stroke in strokes { stroke.piece.covers(p) and stroke.opacity == opacity }
}

// Says that a pixel has the opacity of a stroke that covers it, or if none does, is as it was.
pub spec fn is_painted(strokes: [Stroke], p: Point, was: u8, now: u8) -> Bool {
  opaque

  claim if result and not any_paints(strokes, p, now) {
    now == was and every opacity: u8 { not any_paints(strokes, p, opacity) }
  }

  any_paints(strokes, p, now)
    or (now == was and every stroke in strokes { not stroke.piece.covers(p) })
}

pub spec fn are_within(strokes: [Stroke], width: Int, height: Int) -> Bool {
  every stroke in strokes { stroke.piece.is_within(width, height) }
}

// Adds a stroke for each piece.
pub fn add(edit strokes: List<Stroke>, pieces: [Piece], opacity: u8) {
  claim every stroke in strokes { (old strokes).has(stroke) or pieces.has(stroke.piece) }
  claim every p: Point {
    every other: u8 {
      any_paints(strokes, p, other)
        == (any_paints(old strokes, p, other) or (other == opacity and any_covers(pieces, p)))
    }
  }

  for piece in pieces { strokes.push(Stroke { piece, opacity }) }
}

pub type Axis = across | down

inline fn Stroke.span(self, axis: Axis) -> (Int, Int) {
  match axis {
    :across => (@piece.left, @piece.right)
    :down => (@piece.top, @piece.bottom)
  }
}

spec fn Stroke.meets(self, axis: Axis, number: Int) -> Bool {
  if axis is :across { @piece.meets_column(number) } else { @piece.meets_row(number) }
}

// Lists the strokes that touch each of `count` columns or rows of tiles.
pub fn group(strokes: [Stroke], axis: Axis, count: Size) -> List<List<Stroke>> {
  proved require every stroke in strokes { stroke.span(axis).1 <= count * size }
  claim never panics
  claim result.size == count
  claim every number in 0..count {
    every stroke: Stroke {
      result[number].has(stroke) == (strokes.has(stroke) and stroke.meets(axis, number))
    }
  }

  var groups = List.filled(count, List<Stroke>())
  for stroke in strokes {
    (start, end) = stroke.span(axis)
    add_to_each(edit groups, start / size, end.ceil_div(size), stroke)
  }

  groups
}

inline fn add_to_each(edit groups: [List<Stroke>], first: Int, end: Int, stroke: Stroke) {
  proved require 0 <= first <= end <= groups.size
  claim never panics
  claim every number in 0..groups.size {
    every other: Stroke {
      groups[number].has(other)
        == ((old groups)[number].has(other) or (other == stroke and first <= number < end))
    }
  }

  for number in first..end { groups[number].push(stroke) }
}

// Paints a band of this size in pixels. With no strokes, it's shared.
pub fn paint_band(
  band: Frozen<Band>,
  strokes: [Stroke],
  row: Int,
  width: Size,
  height: tiles.Side,
) -> Frozen<Band> {
  proved require band.is_sound(width, height)
  proved require every stroke in strokes {
    stroke.piece.meets_row(row) and stroke.piece.right <= width
  }

  claim never panics
  claim result.is_sound(width, height)
  claim every y in 0..height {
    every x in 0..width {
      is_painted(strokes, point(x, row * size + y), band.pixel(x, y), result.pixel(x, y))
    }
  }

  if strokes.is_empty() { return band }

  columns = width.ceil_div(size)
  by_column = group(strokes, :across, columns)
  var painted = Builder(columns)
  for column, in_tile in by_column {
    invariant painted.columns() == column

    // Each tile is as all of the strokes would leave it, though it was only given its own.
    invariant every done in 0..column {
      is_painted_tile(
        strokes,
        done,
        row,
        bands.extent_at(done, width, height),
        band.content(done),
        painted.content(done),
      )
    }

    extent = bands.extent_at(column, width, height)
    if in_tile.is_empty() {
      painted.add_copies(band, column, column + 1)
    } else {
      paint_tile(band.tile(column), in_tile, column, row, extent, edit painted)
    }

    proof other_strokes_miss_tile(
      strokes,
      in_tile,
      column,
      row,
      extent,
      band.content(column),
      painted.content(column),
    )
  }

  finished = painted.finish()
  proof tiles_make_band(strokes, row, width, height, band, finished)
  finished
}

spec fn is_painted_tile(
  strokes: [Stroke],
  column: Int,
  row: Int,
  extent: Extent,
  was: Content,
  now: Content,
) -> Bool {
  opaque

  now.is_sound(extent.width, extent.height) and every y in 0..extent.height {
    every x in 0..extent.width {
      is_painted(
        strokes,
        point(column * size + x, row * size + y),
        was.pixel(x, y),
        now.pixel(x, y),
      )
    }
  }
}

simd fn paint_tile(
  tile: Tile,
  strokes: [Stroke],
  column: Int,
  row: Int,
  extent: Extent,
  edit band: Builder,
) {
  proved require tile.is_readable()
  proved require every stroke in strokes {
    stroke.piece.meets_column(column) and stroke.piece.meets_row(row)
  }

  claim never panics
  claim band.extends(old band, 1)
  claim is_painted_tile(
    strokes,
    column,
    row,
    extent,
    tile.content(),
    band.content((old band).columns()),
  )

  whole = Window { left: 0, top: 0, right: extent.width, bottom: extent.height }
  if strokes is [only] and only.piece.window_in(column, row) == whole {
    band.add_uniform(only.opacity)
    return
  }

  var pixels = [u8(0); tiles.scratch_size]
  tile.write_rows(extent.height, edit pixels)
  for at, stroke in strokes {
    invariant every y in 0..extent.height {
      every x in 0..size {
        is_painted(
          strokes[..at],
          point(column * size + x, row * size + y),
          tile.pixel(x, y),
          cell(pixels, size, x, y) else 0,
        )
      }
    }

    fill_window(edit pixels, stroke.piece.window_in(column, row), stroke.opacity)
  }

  band.add_pixels(pixels, size, extent)
}

inline fn fill_window(edit pixels: [u8], window: Window, opacity: u8) {
  require pixels.size >= size * size
  claim never panics
  claim every y in 0..size {
    every x in 0..size {
      is_inside = window.left <= x < window.right and window.top <= y < window.bottom
      cell(pixels, size, x, y)
        == if is_inside { some(opacity) } else { cell(old pixels, size, x, y) }
    }
  }

  for y in window.top..window.bottom {
    pixels[y * size + window.left..y * size + window.right].fill(opacity)
  }
}
