// Finds one kind of flaw, by whichever search suits the size.

part of cutout

data Query { sieve: Sieve, smaller_than: Int, least_strength: u8, wants_pieces: Bool = false }

// Flaws in reading order, and each one's own pixels if the query wants those.
data Findings { flaws: List<Flaw> = [], pieces: List<List<Piece>> = [] }

spec fn Mask.search(self, sieve: Sieve, limit: Int) -> Search {
  Search { field: @field(sieve), is_for_gaps: sieve.kind is :pinhole, limit }
}

spec fn Mask.matches(self, query: Query, flaw: Flaw) -> Bool {
  @has_flaw(flaw, query.sieve.cutoffs)
    and flaw.kind == query.sieve.kind
    and flaw.is_small_and_strong(query.smaller_than, query.least_strength)
}

spec fn Findings.has_pieces_in(self, field: Field) -> Bool {
  @pieces.size == @flaws.size
    and every at in 0..@flaws.size { make_up_area(@pieces[at], field, @flaws[at].first()) }
}

// Says that just the matching flaws were found.
spec fn Mask.has_answer(self, query: Query, found: Findings) -> Bool {
  flaws_are_in_order(found.flaws)
    and (not query.wants_pieces or found.has_pieces_in(@field(query.sieve)))
    and every flaw: Flaw { found.flaws.has(flaw) == @matches(query, flaw) }
}

fn Mask.find(self, query: Query) -> Findings {
  claim never panics
  claim @has_answer(query, result)

  if query.smaller_than > floods.max_limit { return @find_by_labeling(query) }
  if query.smaller_than > 1 { return @find_by_flooding(query) }

  Findings {}
}

fn Mask.find_by_flooding(self, query: Query) -> Findings {
  proved require 1 < query.smaller_than <= floods.max_limit
  claim never panics
  claim @has_answer(query, result)

  by_band = parallel.filled_by(@bands.size, row => @find_in_band(query, row))
  prove every flaw: Flaw {
    if @matches(query, flaw) {
      0 <= flaw.y < by_band.size * tile_size and by_band[flaw.y / tile_size].flaws.has(flaw)
    }
  }

  joined(by_band, proof_only(@field(query.sieve)))
}

// Finds the flaws that start in a band.
fn Mask.find_in_band(self, query: Query, row: Int) -> Findings {
  proved require 1 < query.smaller_than <= floods.max_limit, 0 <= row < @bands.size
  claim never panics
  claim flaws_are_in_order(result.flaws)
  claim if query.wants_pieces { result.has_pieces_in(@field(query.sieve)) }
  claim every flaw: Flaw {
    result.flaws.has(flaw) == (@matches(query, flaw) and 0 <= flaw.y - row * tile_size < tile_size)
  }

  @sift(query, @flood_band(query.sieve, row, query.smaller_than))
}

// Dust can make millions of blobs, so each core sifts this many at a time.
const batch_size = 4096

fn Mask.find_by_labeling(self, query: Query) -> Findings {
  claim never panics
  claim @has_answer(query, result)

  blobs = @label_blobs(query)
  prove every flaw: Flaw {
    if @matches(query, flaw) { any_starts_at(blobs, flaw.first()) }
  }

  batches =
    parallel.filled_by(blobs.size.ceil_div(batch_size), number => @sift_batch(query, blobs, number))
  prove every flaw: Flaw {
    every at in 0..blobs.size {
      if @matches(query, flaw) and blobs[at].region.first() == flaw.first() {
        batches[at / batch_size].flaws.has(flaw)
      }
    }
  }

  joined(batches, proof_only(@field(query.sieve)))
}

// A product can have millions of runs, but a sample of them nearly always has a solid pixel, which
// settles its strength. So that's tried first for an area of this size or more.
const large_area = 1 << 16

fn Mask.label_blobs(self, query: Query) -> List<Blob> {
  spec field = @field(query.sieve)
  claim never panics
  claim @can_sift(query, result)
  claim every p: Point {
    if field.area_of(p).starts_at(p) and field.area_of(p).size() < query.smaller_than {
      any_starts_at(result, p)
    }
  }

  Query { sieve, smaller_than: listed, .. } = query
  if listed > large_area and not query.wants_pieces {
    sampled = @label_regions(sieve, Limits { listed, traced: large_area }).blobs()
    if sampled.all(blob => blob.region.area < large_area or @is_settled(sieve, blob)) {
      return sampled
    }
  }

  @label_regions(sieve, Limits { listed, traced: listed }).blobs()
}

// Says whether a sample is enough, because the area is no flaw or is as strong as any can be.
fn Mask.is_settled(self, sieve: Sieve, blob: Blob) -> Bool {
  proved require blob.is_sample_in(@field(sieve))
  claim never panics
  claim if result { @can_judge(sieve, blob) }

  proof regions.sample_is_inside(blob, @field(sieve))
  @is_open_gap(sieve.kind, blob.region) or @peak(sieve.kind.gauge(), blob.runs) == 255
}

spec fn Mask.can_judge(self, sieve: Sieve, blob: Blob) -> Bool {
  opaque

  is_strongest = any p: Point {
    any_covers(blob.runs, p) and @reading_at(sieve.kind.gauge(), p) == 255
  }

  blob.is_area_in(@field(sieve))
    or (blob.is_sample_in(@field(sieve))
      and (@is_open_gap(sieve.kind, blob.region) or is_strongest))
}

spec fn Mask.can_sift(self, query: Query, blobs: [Blob]) -> Bool {
  are_in_reading_order(blobs) and every blob in blobs {
    blob.region.area < query.smaller_than
      and @can_judge(query.sieve, blob)
      and (not query.wants_pieces or blob.is_area_in(@field(query.sieve)))
  }
}

fn Mask.sift_batch(self, query: Query, blobs: [Blob], number: Int) -> Findings {
  proved require @can_sift(query, blobs), 0 <= number * batch_size < blobs.size
  claim never panics
  claim flaws_are_in_order(result.flaws)
  claim if query.wants_pieces { result.has_pieces_in(@field(query.sieve)) }
  claim every flaw: Flaw {
    result.flaws.has(flaw)
      == (@matches(query, flaw) and any at in 0..blobs.size {
        at / batch_size == number and blobs[at].region.first() == flaw.first()
      })
  }

  start = number * batch_size
  @sift(query, blobs[start..min(start + batch_size, blobs.size)])
}

// Joins lists of one kind of flaw, each of which comes after the last in reading order.
fn joined(take batches: List<Findings>, _field: ProofOnly<Field>) -> Findings {
  spec all = old batches
  proved require every batch in batches { flaws_are_in_order(batch.flaws) }
  proved require every later in 0..batches.size {
    every earlier in 0..later { come_before(batches[earlier].flaws, batches[later].flaws) }
  }

  claim never panics
  claim flaws_are_in_order(result.flaws)
  claim every flaw: Flaw {
    result.flaws.has(flaw) == any batch in all { batch.flaws.has(flaw) }
  }

  claim if every batch in all { batch.has_pieces_in(_field) } { result.has_pieces_in(_field) }

  var found = Findings {}
  for at, batch in take batches {
    invariant every later in at..all.size { come_before(found.flaws, all[later].flaws) }

    found.flaws.append(batch.flaws)
    found.pieces.append(batch.pieces)
  }

  found
}

spec fn come_before(earlier: [Flaw], later: [Flaw]) -> Bool {
  every a in earlier {
    every b in later { a.kind == b.kind and a.first().is_before(b.first()) }
  }
}

// Keeps the blobs that are flaws, and are strong enough.
simd fn Mask.sift(self, query: Query, blobs: [Blob]) -> Findings {
  spec field = @field(query.sieve)
  proved require @can_sift(query, blobs)
  claim never panics
  claim flaws_are_in_order(result.flaws)
  claim if query.wants_pieces { result.has_pieces_in(field) }
  claim every flaw: Flaw {
    result.flaws.has(flaw) == (@matches(query, flaw) and any_starts_at(blobs, flaw.first()))
  }

  var found = Findings {}
  found.flaws.reserve(blobs.size)
  for at, blob in blobs {
    invariant every flaw: Flaw {
      found.flaws.has(flaw)
        == (@matches(query, flaw)
          and any done in 0..at { blobs[done].region.first() == flaw.first() })
    }

    flaw = @flaw_of(query.sieve, blob) else continue
    if flaw.strength < query.least_strength { continue }

    found.flaws.push(flaw)
    if query.wants_pieces { found.pieces.push(blob.pieces(proof_only(field))) }
  }

  found
}

inline fn Mask.is_open_gap(self, kind: FlawKind, region: Region) -> Bool {
  Region { left, top, right, bottom, .. } = region
  kind is :pinhole and (left == 0 or top == 0 or right == @width or bottom == @height)
}

// Returns none for a gap that reaches the border.
inline fn Mask.flaw_of(self, sieve: Sieve, blob: Blob) -> Flaw? {
  proved require @can_judge(sieve, blob)
  claim never panics
  claim if result is some(flaw) {
    @has_flaw(flaw, sieve.cutoffs)
      and flaw.kind == sieve.kind
      and flaw.first() == blob.region.first()
  }

  claim every flaw: Flaw {
    if @has_flaw(flaw, sieve.cutoffs)
        and flaw.kind == sieve.kind
        and flaw.first() == blob.region.first() {
      result == flaw
    }
  }

  if @is_open_gap(sieve.kind, blob.region) { return none }

  Region { area, first_x, left, top, right, bottom } = blob.region
  bounds = Rect { x: left, y: top, width: right - left, height: bottom - top }
  Flaw { kind: sieve.kind, area, x: first_x, y: top, bounds, strength: @strength_of(sieve, blob) }
}

inline fn Mask.strength_of(self, sieve: Sieve, blob: Blob) -> u8 {
  spec field = @field(sieve)
  spec first = blob.region.first()
  proved require @can_judge(sieve, blob), not @is_open_gap(sieve.kind, blob.region)
  claim never panics
  claim @has_strength(sieve.kind, field.area_of(first), result)

  gauge = sieve.kind.gauge()
  prove every p: Point { @reading_at(gauge, p) == @strength_at(sieve.kind, p) }
  proof regions.lone_pixel_is_its_bounds(blob.region, field)
  if blob.region.area > 1 {
    proof regions.sample_is_inside(blob, field)
    return @peak(gauge, blob.runs)
  }

  (x, y) = (Int(blob.region.first_x), Int(blob.region.top))
  gauge.reading(@tile(x / tile_size, y / tile_size).opacity_at(x % tile_size, y % tile_size))
}
