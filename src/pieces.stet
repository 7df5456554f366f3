// A piece is a rectangle of pixels. A flaw's own pixels are kept as a list of those, which is short
// even if the flaw has wide bounds or covers many uniform tiles.

import ./fields { Point }
import ./tiles { Window, size }

// `right` and `bottom` are just past the piece.
pub data Piece { left: u32, top: u32, right: u32, bottom: u32 } where left < right and top < bottom

pub inline spec fn Piece.covers(self, p: Point) -> Bool {
  @left <= p.x < @right and @top <= p.y < @bottom
}

pub spec fn any_covers(pieces: [Piece], p: Point) -> Bool {
  any piece in pieces { piece.covers(p) }
}

pub inline fn Piece.with_neighbors(self) -> Piece {
  Piece { left: @left - 1, top: @top - 1, right: @right + 1, bottom: @bottom + 1 }
}

// Returns the part of a tile that the piece covers. There has to be some.
pub inline fn Piece.window_in(self, column: Int, row: Int) -> Window {
  (x, y) = (column * size, row * size)
  Window {
    left: max(@left - x, 0),
    top: max(@top - y, 0),
    right: min(@right - x, size),
    bottom: min(@bottom - y, size),
  }
}
