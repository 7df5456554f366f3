// Finds one kind of flaw, by whichever search suits the size.

part of cutout

data Query { sieve: Sieve, smaller_than: Int, least_strength: u8, wants_pieces: Bool = false }

// Flaws in reading order, and each one's own pixels if the query wants those.
data Findings { flaws: List<Flaw> = [], pieces: List<List<Piece>> = [] }

spec fn Mask.search(self, sieve: Sieve, limit: Int) -> Search {
  Search { field: @field(sieve), is_for_gaps: sieve.kind is :pinhole, limit }
}

// Dust can make millions of shapes, so each core sifts this many at a time.
const batch_size = 4096

fn Mask.find(self, query: Query) -> Findings {
  claim never panics
  claim flaws_are_in_order(result.flaws)
  claim every flaw: Flaw {
    result.flaws.has(flaw)
      == (@has_flaw(flaw, query.sieve.cutoffs)
        and flaw.kind == query.sieve.kind
        and flaw.is_small_and_strong(query.smaller_than, query.least_strength))
  }

  Query { sieve, smaller_than, .. } = query
  if smaller_than <= 1 { return Findings {} }
  if smaller_than <= floods.max_limit {
    return joined(
      parallel.filled_by(@bands.size, row => @sift(query, @flood_band(sieve, row, smaller_than)))
    )
  }

  shapes = @label_regions(sieve, smaller_than).shapes()
  joined(parallel.filled_by(shapes.size.ceil_div(batch_size), batch => {
    @sift(query, shapes[batch * batch_size..].first_items(batch_size))
  }))
}

fn joined(take batches: List<Findings>) -> Findings {
  var found = Findings {}
  found.flaws.reserve(batches.sum(batch => batch.flaws.size))
  for batch in take batches {
    found.flaws.append(batch.flaws)
    found.pieces.append(batch.pieces)
  }

  found
}

// Keeps the shapes that are flaws, and are strong enough.
simd fn Mask.sift(self, query: Query, shapes: [Shape]) -> Findings {
  var found = Findings {}
  found.flaws.reserve(shapes.size)
  for shape in shapes {
    flaw = @flaw_of(query.sieve.kind, shape) else continue
    if flaw.strength < query.least_strength { continue }

    found.flaws.push(flaw)
    if query.wants_pieces { found.pieces.push(shape.pieces()) }
  }

  found
}

// Returns none for a gap that reaches the border.
inline fn Mask.flaw_of(self, kind: FlawKind, shape: Shape) -> Flaw? {
  Region { area, first_x, left, top, right, bottom } = shape.region
  reaches_border = left == 0 or top == 0 or right == @width or bottom == @height
  if kind is :pinhole and reaches_border { return none }

  bounds = Rect { x: left, y: top, width: right - left, height: bottom - top }
  Flaw { kind, area, x: first_x, y: top, bounds, strength: @strength_of(kind, shape) }
}

inline fn Mask.strength_of(self, kind: FlawKind, shape: Shape) -> u8 {
  gauge: Gauge = if kind is :speck { :opacity } else { :transparency(0) }
  if shape.region.area > 1 { return @peak(gauge, shape.runs) }

  (x, y) = (Int(shape.region.first_x), Int(shape.region.top))
  gauge.reading(@tile(x / tile_size, y / tile_size).opacity_at(x % tile_size, y % tile_size))
}
