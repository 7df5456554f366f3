// Makes a mask of chosen flaws.

part of cutout

// Returns a mask of the same size that's solid on the flaws' own pixels, and clear elsewhere. Each
// has to be just as listing gives it at these cutoffs, or this fails with the first that isn't.
pub fn Mask.select(self, flaws: [Flaw], cutoffs: Cutoffs = default_cutoffs) -> Mask fails Error {
  chosen = Set.of(flaws)
  var confirmed = Set<Flaw>(), marks = List<Stroke>()
  for kind in FlawKind.all {
    smaller_than = @size_above(flaws, kind)
    found = @find(Query {
      sieve: Sieve { kind, cutoffs },
      smaller_than,
      least_strength: 0,
      wants_pieces: true,
    })

    for at, flaw in found.flaws {
      if not chosen.has(flaw) { continue }

      confirmed.add(flaw)
      strokes.add(edit marks, found.pieces[at], 255)
    }
  }

  if flaws.first_where(flaw => not confirmed.has(flaw)) is some(flaw) { fail :no_such_flaw(flaw) }
  Mask.filled(@width, @height, 0).painted(marks)
}

// Returns the least size that would list each flaw of one kind that could fit in the mask.
fn Mask.size_above(self, flaws: [Flaw], kind: FlawKind) -> Int {
  var largest = 0
  for flaw in flaws {
    if flaw.kind == kind and flaw.area <= @width * @height { largest = max(largest, flaw.area) }
  }

  largest + 1
}
