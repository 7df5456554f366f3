// Finds one kind of flaw. It chooses the search that suits the size, and has all cores sift what
// that finds.

part of cutout

data Query { sieve: Sieve, smaller_than: Int, least_strength: u8, wants_pieces: Bool = false }

// Flaws in reading order, and each one's own pixels if the query wants those.
data Findings { flaws: List<Flaw> = [], pieces: List<List<Piece>> = [] }

spec fn Mask.matches(self, query: Query, flaw: Flaw) -> Bool {
  @has_flaw(flaw, query.sieve.cutoffs)
    and flaw.kind == query.sieve.kind
    and flaw.is_small_and_strong(query.smaller_than, query.least_strength)
}

spec fn Findings.has_pieces_in(self, field: Field) -> Bool {
  @pieces.size == @flaws.size
    and every at in 0..@flaws.size { make_up_area(@pieces[at], field, @flaws[at].first()) }
}

// Says that just the matching flaws were found.
spec fn Mask.has_answer(self, query: Query, found: Findings) -> Bool {
  flaws_are_in_order(found.flaws)
    and (not query.wants_pieces or found.has_pieces_in(@field(query.sieve)))
    and every flaw: Flaw { found.flaws.has(flaw) == @matches(query, flaw) }
}

fn Mask.find(self, query: Query) -> Findings {
  claim never panics
  claim @has_answer(query, result)

  if query.smaller_than > floods.max_limit { return @find_by_labeling(query) }
  if query.smaller_than > 1 { return @find_by_flooding(query) }

  Findings {}
}

fn Mask.find_by_flooding(self, query: Query) -> Findings {
  proved require 1 < query.smaller_than <= floods.max_limit
  claim never panics
  claim @has_answer(query, result)

  by_band = parallel.filled_by(@bands.size, row => @find_in_band(query, row))
  prove every flaw: Flaw {
    if @matches(query, flaw) {
      0 <= flaw.y < by_band.size * tile_size and by_band[flaw.y / tile_size].flaws.has(flaw)
    }
  }

  joined(by_band, proof_only(@field(query.sieve)))
}

// Finds the flaws that start in a band.
fn Mask.find_in_band(self, query: Query, row: Int) -> Findings {
  proved require 1 < query.smaller_than <= floods.max_limit, 0 <= row < @bands.size
  claim never panics
  claim flaws_are_in_order(result.flaws)
  claim if query.wants_pieces { result.has_pieces_in(@field(query.sieve)) }
  claim every flaw: Flaw {
    result.flaws.has(flaw) == (@matches(query, flaw) and 0 <= flaw.y - row * tile_size < tile_size)
  }

  @sift(query, @flood_band(query.sieve, row, query.smaller_than))
}

// Dust can make millions of blobs, so each core sifts this many at a time.
const batch_size = 4096

fn Mask.find_by_labeling(self, query: Query) -> Findings {
  claim never panics
  claim @has_answer(query, result)

  blobs = @label_blobs(query)
  prove every flaw: Flaw {
    if @matches(query, flaw) { any_starts_at(blobs, flaw.first()) }
  }

  batches =
    parallel.filled_by(blobs.size.ceil_div(batch_size), number => @sift_batch(query, blobs, number))
  prove every flaw: Flaw {
    every at in 0..blobs.size {
      if @matches(query, flaw) and blobs[at].region.first() == flaw.first() {
        batches[at / batch_size].flaws.has(flaw)
      }
    }
  }

  joined(batches, proof_only(@field(query.sieve)))
}

fn Mask.sift_batch(self, query: Query, blobs: [Blob], number: Int) -> Findings {
  proved require @can_sift(query, blobs), 0 <= number * batch_size < blobs.size
  claim never panics
  claim flaws_are_in_order(result.flaws)
  claim if query.wants_pieces { result.has_pieces_in(@field(query.sieve)) }
  claim every flaw: Flaw {
    result.flaws.has(flaw)
      == (@matches(query, flaw) and any at in 0..blobs.size {
        at / batch_size == number and blobs[at].region.first() == flaw.first()
      })
  }

  start = number * batch_size
  @sift(query, blobs[start..min(start + batch_size, blobs.size)])
}

// Joins lists of one kind of flaw, each of which comes after the last in reading order.
fn joined(take batches: List<Findings>, _field: ProofOnly<Field>) -> Findings {
  spec all = old batches
  proved require every batch in batches { flaws_are_in_order(batch.flaws) }
  proved require every later in 0..batches.size {
    every earlier in 0..later { come_before(batches[earlier].flaws, batches[later].flaws) }
  }

  claim never panics
  claim flaws_are_in_order(result.flaws)
  claim every flaw: Flaw {
    result.flaws.has(flaw) == any batch in all { batch.flaws.has(flaw) }
  }

  claim if every batch in all { batch.has_pieces_in(_field) } { result.has_pieces_in(_field) }

  var found = Findings {}
  for at, batch in take batches {
    invariant every later in at..all.size { come_before(found.flaws, all[later].flaws) }

    found.flaws.append(batch.flaws)
    found.pieces.append(batch.pieces)
  }

  found
}

spec fn come_before(earlier: [Flaw], later: [Flaw]) -> Bool {
  every a in earlier {
    every b in later { a.kind == b.kind and a.first().is_before(b.first()) }
  }
}
