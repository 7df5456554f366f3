// Finds the greatest or the least opacity among some of a mask's pixels, such as a flaw's strength.

part of cutout

// What's read at each pixel.
type Gauge =
  | opacity
  | transparency(u8)  // 255 minus the opacity, or 0 if the opacity is below this floor.

// What gives the strength of this kind of flaw.
inline fn FlawKind.gauge(self) -> Gauge {
  if self is :speck { :opacity } else { :transparency(0) }
}

inline fn Gauge.reading(self, opacity: u8) -> u8 {
  match self {
    :opacity => opacity
    :transparency(floor) => if opacity >= floor { 255 - opacity } else { 0 }
  }
}

spec fn Mask.reading_at(self, gauge: Gauge, p: Point) -> u8 {
  opaque

  gauge.reading(@pixel(p.x, p.y))
}

inline fn Mask.strength_of(self, sieve: Sieve, blob: Blob) -> u8 {
  spec field = @field(sieve)
  spec first = blob.first()
  proved require @can_judge(sieve, blob), not @is_open_gap(sieve.kind, blob.region())
  claim never panics
  claim @has_strength(sieve.kind, field.area_of(first), result)

  gauge = sieve.kind.gauge()
  prove every p: Point { @reading_at(gauge, p) == @strength_at(sieve.kind, p) }
  proof regions.lone_pixel_is_its_bounds(blob.region(), field)
  match blob.runs() {
    :all(runs) | :sample(runs) => {
      proof regions.runs_are_inside(blob, runs, field)
      @peak(gauge, runs)
    }
    :lone_pixel => {
      (x, y) = (Int(blob.region().first_x), Int(blob.region().top))
      gauge.reading(@tile(x / tile_size, y / tile_size).opacity_at(x % tile_size, y % tile_size))
    }
  }
}

// Returns the greatest reading in the pieces.
simd fn Mask.peak(self, gauge: Gauge, area: [Piece]) -> u8 {
  proved require every piece in area { piece.is_within(@width, @height) }
  claim never panics
  claim every p: Point {
    if any_covers(area, p) { @reading_at(gauge, p) <= result }
  }

  claim result == 0 or any p: Point { any_covers(area, p) and @reading_at(gauge, p) == result }

  var peak = u8(0)
  for piece in area {
    peak = max(peak, @peak_in_piece(gauge, piece))
    if peak == 255 { break }
  }

  peak
}

inline fn Mask.peak_in_piece(self, gauge: Gauge, piece: Piece) -> u8 {
  proved require piece.is_within(@width, @height)
  claim never panics
  claim every p: Point {
    if piece.covers(p) { @reading_at(gauge, p) <= result }
  }

  claim result == 0 or any p: Point { piece.covers(p) and @reading_at(gauge, p) == result }

  var peak = u8(0)
  for row in Int(piece.top) / tile_size..Int(piece.bottom).ceil_div(tile_size) {
    for column in Int(piece.left) / tile_size..Int(piece.right).ceil_div(tile_size) {
      invariant every p: Point {
        is_done =
          p.y < row * tile_size or (p.y < (row + 1) * tile_size and p.x < column * tile_size)
        if piece.covers(p) and is_done { @reading_at(gauge, p) <= peak }
      }

      peak = max(peak, @peak_in_tile(gauge, piece, column, row))
    }
  }

  peak
}

inline fn Mask.peak_in_tile(self, gauge: Gauge, piece: Piece, column: Int, row: Int) -> u8 {
  proved require piece.is_within(@width, @height), piece.meets_column(column), piece.meets_row(row)
  claim never panics
  claim every p: Point {
    if piece.covers(p) and is_in_tile(p, column, row) { @reading_at(gauge, p) <= result }
  }

  claim result == 0 or any p: Point { piece.covers(p) and @reading_at(gauge, p) == result }

  proof tile_has_its_readings(self, gauge, column, row)
  peak_in_window(gauge, @tile(column, row), piece.window_in(column, row))
}

inline fn peak_in_window(gauge: Gauge, tile: Tile, window: Window) -> u8 {
  proved require tile.is_readable()
  claim never panics
  claim is_peak(result, gauge, tile.content(), window, window.bottom)

  if tile is :uniform(opacity) { return gauge.reading(opacity) }

  var peak = u8(0)
  for y in window.top..window.bottom {
    invariant is_peak(peak, gauge, tile.content(), window, y)

    peak = max(peak, peak_in_row(gauge, tile.row(y), window))
  }

  peak
}

// Says that it's the greatest reading in a window's rows above `bottom`.
spec fn is_peak(peak: u8, gauge: Gauge, tile: Content, window: Window, bottom: Int) -> Bool {
  (every y in window.top..bottom {
    every x in window.left..window.right { gauge.reading(tile.pixel(x, y)) <= peak }
  })
    and (peak == 0 or any y in window.top..bottom {
      any x in window.left..window.right { gauge.reading(tile.pixel(x, y)) == peak }
    })
}

inline fn peak_in_row(gauge: Gauge, row: Row, window: Window) -> u8 {
  claim every x in window.left..window.right { gauge.reading(row[x]) <= result }
  claim result == 0 or any x in window.left..window.right { gauge.reading(row[x]) == result }

  var peak = u8(0)
  for x in window.left..window.right { peak = max(peak, gauge.reading(row[x])) }
  peak
}
