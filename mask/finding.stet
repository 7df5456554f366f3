// Finds one kind of flaw. It chooses the search that suits the size, and has all cores sift what
// that finds.

part of cutout

data Query { sieve: Sieve, smaller_than: Int, least_strength: u8 }

spec fn Mask.matches(self, query: Query, flaw: Flaw) -> Bool {
  @has_flaw(flaw, query.sieve.cutoffs)
    and flaw.kind == query.sieve.kind
    and flaw.is_small_and_strong(query.smaller_than, query.least_strength)
}

// Says that just the matching flaws were found.
spec fn Mask.has_answer<T: Findings>(self, query: Query, found: T) -> Bool {
  flaws_are_in_order(found.all())
    and found.is_right_in(@field(query.sieve))
    and every flaw: Flaw { found.all().has(flaw) == @matches(query, flaw) }
}

fn Mask.find<T: Findings>(self, query: Query) -> T {
  claim never panics
  claim @has_answer(query, result)

  if query.smaller_than > floods.max_limit { return @find_by_labeling<T>(query) }
  if query.smaller_than > 1 { return @find_by_flooding<T>(query) }

  T.with_room(0)
}

fn Mask.find_by_flooding<T: Findings>(self, query: Query) -> T {
  proved require 1 < query.smaller_than <= floods.max_limit
  claim never panics
  claim @has_answer(query, result)

  by_band = parallel.filled_by(@bands.size, row => @find_in_band<T>(query, row))
  prove every flaw: Flaw {
    if @matches(query, flaw) {
      0 <= flaw.y < by_band.size * tile_size and by_band[flaw.y / tile_size].all().has(flaw)
    }
  }

  joined(by_band, proof_only(@field(query.sieve)))
}

// Finds the flaws that start in a band.
fn Mask.find_in_band<T: Findings>(self, query: Query, row: Int) -> T {
  proved require 1 < query.smaller_than <= floods.max_limit, 0 <= row < @bands.size
  claim never panics
  claim flaws_are_in_order(result.all())
  claim result.is_right_in(@field(query.sieve))
  claim every flaw: Flaw {
    result.all().has(flaw) == (@matches(query, flaw) and 0 <= flaw.y - row * tile_size < tile_size)
  }

  @sift<T>(query, @flood_band(query.sieve, row, query.smaller_than))
}

// Dust can make millions of blobs, so each core sifts this many at a time.
const batch_size = 4096

fn Mask.find_by_labeling<T: Findings>(self, query: Query) -> T {
  claim never panics
  claim @has_answer(query, result)

  blobs = @label_blobs(query, T.needs_pieces)
  prove every flaw: Flaw {
    if @matches(query, flaw) { any_starts_at(blobs, flaw.first()) }
  }

  batches = parallel.filled_by(
    blobs.size.ceil_div(batch_size),
    number => @sift_batch<T>(query, blobs, number),
  )
  prove every flaw: Flaw {
    every at in 0..blobs.size {
      if @matches(query, flaw) and blobs[at].first() == flaw.first() {
        batches[at / batch_size].all().has(flaw)
      }
    }
  }

  joined(batches, proof_only(@field(query.sieve)))
}

fn Mask.sift_batch<T: Findings>(self, query: Query, blobs: [Blob], number: Int) -> T {
  proved require @can_sift(query, blobs, T.needs_pieces), 0 <= number * batch_size < blobs.size
  claim never panics
  claim flaws_are_in_order(result.all())
  claim result.is_right_in(@field(query.sieve))
  claim every flaw: Flaw {
    result.all().has(flaw)
      == (@matches(query, flaw) and any at in 0..blobs.size {
        at / batch_size == number and blobs[at].first() == flaw.first()
      })
  }

  start = number * batch_size
  @sift<T>(query, blobs[start..min(start + batch_size, blobs.size)])
}

// Joins lists of one kind of flaw, each of which comes after the last in reading order.
fn joined<T: Findings>(take batches: List<T>, _field: ProofOnly<Field>) -> T {
  spec all = old batches
  proved require every batch in batches { flaws_are_in_order(batch.all()) }
  proved require every later in 0..batches.size {
    every earlier in 0..later { come_before(batches[earlier].all(), batches[later].all()) }
  }

  claim never panics
  claim flaws_are_in_order(result.all())
  claim every flaw: Flaw {
    result.all().has(flaw) == any batch in all { batch.all().has(flaw) }
  }

  claim if every batch in all { batch.is_right_in(_field) } { result.is_right_in(_field) }

  var found = T.with_room(0)
  for at, batch in take batches {
    invariant every later in at..all.size { come_before(found.all(), all[later].all()) }

    found.append(batch)
  }

  found
}

spec fn come_before(earlier: [Flaw], later: [Flaw]) -> Bool {
  every a in earlier {
    every b in later { a.kind == b.kind and a.first().is_before(b.first()) }
  }
}
