// Turns the blobs that a search found into flaws, and drops those that aren't wanted.

part of cutout

// Says that a blob has enough runs to show whether it's a flaw, and how strong.
spec fn Mask.can_judge(self, sieve: Sieve, blob: Blob) -> Bool {
  opaque

  blob.is_area_in(@field(sieve))
    and if blob.runs() is :sample(runs) {
      @is_open_gap(sieve.kind, blob.region()) or any p: Point {
        any_covers(runs, p) and @reading_at(sieve.kind.gauge(), p) == 255
      }
    }
}

spec fn Mask.can_sift(self, query: Query, blobs: [Blob], needs_pieces: Bool) -> Bool {
  are_in_reading_order(blobs) and every blob in blobs {
    blob.region().area < query.smaller_than
      and @can_judge(query.sieve, blob)
      and not (needs_pieces and blob.is_sampled)
  }
}

// Keeps the blobs that are flaws, and are strong enough.
simd fn Mask.sift<T: Findings>(self, query: Query, blobs: [Blob]) -> T {
  spec field = @field(query.sieve)
  proved require @can_sift(query, blobs, T.needs_pieces)
  claim never panics
  claim flaws_are_in_order(result.all())
  claim result.is_right_in(field)
  claim every flaw: Flaw {
    result.all().has(flaw) == (@matches(query, flaw) and any_starts_at(blobs, flaw.first()))
  }

  var found = T.with_room(blobs.size)
  for at, blob in blobs {
    invariant every flaw: Flaw {
      found.all().has(flaw)
        == (@matches(query, flaw) and any done in 0..at { blobs[done].first() == flaw.first() })
    }

    flaw = @flaw_of(query.sieve, blob) else continue
    if flaw.strength < query.least_strength { continue }

    found.add(flaw, blob, proof_only(field))
  }

  found
}

inline fn Mask.is_open_gap(self, kind: FlawKind, region: Region) -> Bool {
  Region { left, top, right, bottom, .. } = region
  kind is :pinhole and (left == 0 or top == 0 or right == @width or bottom == @height)
}

// Returns none for a gap that reaches the border.
inline fn Mask.flaw_of(self, sieve: Sieve, blob: Blob) -> Flaw? {
  proved require @can_judge(sieve, blob)
  claim never panics
  claim if result is some(flaw) {
    @has_flaw(flaw, sieve.cutoffs) and flaw.kind == sieve.kind and flaw.first() == blob.first()
  }

  claim every flaw: Flaw {
    if @has_flaw(flaw, sieve.cutoffs) and flaw.kind == sieve.kind and flaw.first() == blob.first() {
      result == flaw
    }
  }

  if @is_open_gap(sieve.kind, blob.region()) { return none }

  Region { area, first_x, left, top, right, bottom } = blob.region()
  bounds = Rect { x: left, y: top, width: right - left, height: bottom - top }
  Flaw { kind: sieve.kind, area, x: first_x, y: top, bounds, strength: @strength_of(sieve, blob) }
}
