// Finds the greatest or the least opacity among some of a mask's pixels.

part of cutout

// What's read at each pixel.
type Gauge =
  | opacity
  | transparency(u8)  // 255 minus the opacity, or 0 if the opacity is below this floor.

inline fn Gauge.reading(self, opacity: u8) -> u8 {
  match self {
    :opacity => opacity
    :transparency(floor) => if opacity >= floor { 255 - opacity } else { 0 }
  }
}

// Returns the greatest reading in the pieces.
simd fn Mask.peak(self, gauge: Gauge, pieces: [Piece]) -> u8 {
  var peak = u8(0)
  for piece in pieces {
    peak = max(peak, @peak_in_piece(gauge, piece))
    if peak == 255 { break }
  }

  peak
}

inline fn Mask.peak_in_piece(self, gauge: Gauge, piece: Piece) -> u8 {
  var peak = u8(0)
  for row in Int(piece.top) / tile_size..Int(piece.bottom).ceil_div(tile_size) {
    for column in Int(piece.left) / tile_size..Int(piece.right).ceil_div(tile_size) {
      peak = max(peak, peak_in_tile(gauge, @tile(column, row), piece.window_in(column, row)))
    }
  }

  peak
}

inline fn peak_in_tile(gauge: Gauge, tile: Tile, window: Window) -> u8 {
  if tile is :uniform(opacity) { return gauge.reading(opacity) }

  var peak = u8(0)
  for y in window.top..window.bottom {
    row = tile.row(y)
    for x in window.left..window.right { peak = max(peak, gauge.reading(row[x])) }
  }

  peak
}
