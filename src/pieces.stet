// A piece is a rectangle of pixels. A flaw's own pixels are kept as a list of those, which is short
// even if the flaw has wide bounds or covers many uniform tiles.

import ./fields { Field, Point, point }
import ./rows
import ./tiles { Window, size }

// `right` and `bottom` are just past the piece.
pub data Piece { left: u32, top: u32, right: u32, bottom: u32 } where left < right and top < bottom

pub inline spec fn Piece.first(self) -> Point { point(@left, @top) }

pub inline spec fn Piece.covers(self, p: Point) -> Bool {
  @left <= p.x < @right and @top <= p.y < @bottom
}

pub spec fn any_covers(pieces: [Piece], p: Point) -> Bool {
  any piece in pieces { piece.covers(p) }
}

pub spec fn Piece.is_part_of(self, field: Field) -> Bool {
  @is_within(field.width, field.height) and field.fills(@left, @top, @right, @bottom)
}

// Says that `p` is in the row above the piece, and touches it.
pub inline spec fn Piece.is_under(self, p: Point) -> Bool {
  p.y == @top - 1 and @left - 1 <= p.x <= @right
}

pub inline spec fn Piece.is_within(self, width: Int, height: Int) -> Bool {
  @right <= width and @bottom <= height
}

pub inline spec fn Piece.meets_column(self, column: Int) -> Bool {
  @left < column * size + size and column * size < @right
}

pub inline spec fn Piece.meets_row(self, row: Int) -> Bool {
  @top < row * size + size and row * size < @bottom
}

// Returns the part of a tile that the piece covers.
pub inline fn Piece.window_in(self, column: Int, row: Int) -> Window {
  proved require @meets_column(column), @meets_row(row)
  claim never panics

  (x, y) = (column * size, row * size)
  Window {
    left: max(@left - x, 0),
    top: max(@top - y, 0),
    right: min(@right - x, size),
    bottom: min(@bottom - y, size),
  }
}

// Grows the piece by `reach` all around, as far as a picture of this size goes.
pub inline fn Piece.grown(self, reach: u32, width: Int, height: Int) -> Piece {
  proved require @is_within(width, height), width < 1 << 31, height < 1 << 31
  claim never panics

  Piece {
    left: max(@left, reach) - reach,
    top: max(@top, reach) - reach,
    right: u32(min(Int(@right) + reach, width)),
    bottom: u32(min(Int(@bottom) + reach, height)),
  }
}

// Grows each piece by a pixel all around, as far as a picture of this size goes.
pub fn with_neighbors(pieces: [Piece], width: Int, height: Int) -> List<Piece> {
  proved require width < 1 << 31, height < 1 << 31
  proved require every piece in pieces { piece.is_within(width, height) }
  claim never panics
  claim every piece in result { piece.is_within(width, height) }
  claim every p: Point {
    any_covers(result, p)
      == (0 <= p.x < width
        and 0 <= p.y < height
        and any own: Point { any_covers(pieces, own) and own.touches(p) })
  }

  grown = pieces.map(piece => piece.grown(1, width, height))
  prove every at, piece in pieces {
    every p: Point {
      nearest = point(
        min(max(p.x, piece.left), piece.right - 1),
        min(max(p.y, piece.top), piece.bottom - 1),
      )
      if grown[at].covers(p) { any_covers(pieces, nearest) and nearest.touches(p) }
    }
  }

  grown
}

// Says that a row of bits, whose lowest is at `left` and `y`, has no pixel that a mask couldn't.
pub spec fn is_in_range(bits: u64, left: Int, y: Int) -> Bool {
  every k in 0..size {
    if has_bit(bits, k) { 0 <= left + k < 1 << 31 and 0 <= y < 1 << 31 }
  }
}

// Adds a piece for each run in such a row.
pub inline fn add_runs(edit runs: List<Piece>, bits: u64, left: Int, y: Int) {
  proved require is_in_range(bits, left, y)
  claim never panics
  claim every p: Point {
    any_covers(runs, p) == (any_covers(old runs, p) or (p.y == y and has_bit(bits, p.x - left)))
  }

  var waiting = bits
  while waiting != 0 {
    invariant every k in 0..size {
      if has_bit(waiting, k) { has_bit(bits, k) }
    }

    invariant every p: Point {
      any_covers(runs, p)
        == (any_covers(old runs, p)
          or (p.y == y and has_bit(bits, p.x - left) and not has_bit(waiting, p.x - left)))
    }

    decreases waiting

    (start, end) = rows.take_first_run(edit waiting)
    runs.push(Piece {
      left: u32(left + start),
      top: u32(y),
      right: u32(left + end),
      bottom: u32(y + 1),
    })
  }
}
