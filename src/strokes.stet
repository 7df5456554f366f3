// Paints rectangles onto a band. It unpacks only the tiles that they touch, and one at a time.

import ./bands { Band, Builder }
import ./pieces { Piece }
import ./tiles { Extent, Tile, Window, size }

// Gives each of a piece's pixels one opacity.
pub data Stroke { piece: Piece, opacity: u8 }

// Adds a stroke for each piece.
pub fn add(edit strokes: List<Stroke>, pieces: [Piece], opacity: u8) {
  for piece in pieces { strokes.push(Stroke { piece, opacity }) }
}

pub type Axis = across | down

inline fn Stroke.span(self, axis: Axis) -> (Int, Int) {
  match axis {
    :across => (@piece.left, @piece.right)
    :down => (@piece.top, @piece.bottom)
  }
}

// Lists the strokes that touch each of `count` columns or rows of tiles.
pub fn group(strokes: [Stroke], axis: Axis, count: Size) -> List<List<Stroke>> {
  var groups = List.filled(count, List<Stroke>())
  for stroke in strokes {
    (start, end) = stroke.span(axis)
    for number in start / size..end.ceil_div(size) { groups[number].push(stroke) }
  }

  groups
}

// Paints a band of this size in pixels, which each stroke touches. With no strokes, it's shared.
pub fn paint_band(
  band: Frozen<Band>,
  strokes: [Stroke],
  row: Int,
  width: Size,
  height: tiles.Side,
) -> Frozen<Band> {
  if strokes.is_empty() { return band }

  columns = width.ceil_div(size)
  var painted = Builder(columns)
  for column, in_tile in group(strokes, :across, columns) {
    if in_tile.is_empty() {
      painted.add_copies(band, column, column + 1)
    } else {
      extent = bands.extent_at(column, width, height)
      paint_tile(band.tile(column), in_tile, column, row, extent, edit painted)
    }
  }

  painted.finish()
}

simd fn paint_tile(
  tile: Tile,
  strokes: [Stroke],
  column: Int,
  row: Int,
  extent: Extent,
  edit band: Builder,
) {
  whole = Window { left: 0, top: 0, right: extent.width, bottom: extent.height }
  if strokes is [only] and only.piece.window_in(column, row) == whole {
    band.add_uniform(only.opacity)
    return
  }

  var pixels = [u8(0); tiles.scratch_size]
  tile.write_rows(extent.height, edit pixels)
  for stroke in strokes {
    fill_window(edit pixels, stroke.piece.window_in(column, row), stroke.opacity)
  }

  band.add_pixels(pixels, size, extent)
}

inline fn fill_window(edit pixels: [u8], window: Window, opacity: u8) {
  for y in window.top..window.bottom {
    pixels[y * size + window.left..y * size + window.right].fill(opacity)
  }
}
