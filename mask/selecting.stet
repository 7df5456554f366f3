// Makes a mask of chosen flaws.

part of cutout

// Returns a mask of the same size that's solid on the flaws' own pixels, and clear elsewhere. Each
// has to be just as listing gives it at these cutoffs, or this fails with the first that isn't.
pub fn Mask.select(self, flaws: [Flaw], cutoffs: Cutoffs = default_cutoffs) -> Mask fails Error {
  claim never panics
  claim terminates
  claim succeeds == every flaw in flaws { @has_flaw(flaw, cutoffs) }
  claim if fails {
    fails :no_such_flaw(named) and flaws.has(named) and not @has_flaw(named, cutoffs)
  }

  claim if succeeds { result.width == @width and result.height == @height }
  claim if succeeds {
    every y in 0..@height {
      every x in 0..@width {
        result.pixel(x, y) == if @is_in_any(flaws, cutoffs, x, y) { 255 } else { 0 }
      }
    }
  }

  // The caller's numbers are never used as places, but only compared with flaws that are found
  // anew.
  var confirmed = Set<Flaw>(), marks = List<Stroke>()
  @confirm(flaws, Sieve { kind: :speck, cutoffs }, edit confirmed, edit marks)
  @confirm(flaws, Sieve { kind: :pinhole, cutoffs }, edit confirmed, edit marks)

  if flaws.first_where(flaw => not confirmed.has(flaw)) is some(flaw) { fail :no_such_flaw(flaw) }

  prove every p: Point {
    every opacity: u8 {
      any_paints(marks, p, opacity) == (opacity == 255 and @is_in_any(flaws, cutoffs, p.x, p.y))
    }
  }

  selection = Mask.filled(@width, @height, 0).painted(marks)

  prove every y in 0..@height {
    every x in 0..@width {
      selection.pixel(x, y) == if any_paints(marks, point(x, y), 255) { 255 } else { 0 }
    }
  }

  selection
}

// Says that the strokes make just these flaws' own pixels solid.
spec fn Mask.has_marked(self, flaws: Set<Flaw>, cutoffs: Cutoffs, marks: [Stroke]) -> Bool {
  strokes.are_within(marks, @width, @height) and every p: Point {
    every opacity: u8 {
      any_paints(marks, p, opacity)
        == (opacity == 255
          and any flaw: Flaw { flaws.has(flaw) and @is_in_flaw(flaw, cutoffs, p.x, p.y) })
    }
  }
}

// Adds those of the flaws that are of one kind and really are the mask's, and strokes for them.
fn Mask.confirm(
  self,
  flaws: [Flaw],
  sieve: Sieve,
  edit confirmed: Set<Flaw>,
  edit marks: List<Stroke>,
) {
  proved require @has_marked(confirmed, sieve.cutoffs, marks)
  claim never panics
  claim @has_marked(confirmed, sieve.cutoffs, marks)
  claim every flaw: Flaw {
    is_added = flaws.has(flaw) and flaw.kind == sieve.kind and @has_flaw(flaw, sieve.cutoffs)
    confirmed.has(flaw) == ((old confirmed).has(flaw) or is_added)
  }

  chosen = Set.of(flaws.filter(flaw => flaw.kind == sieve.kind))
  smaller_than = @size_above(flaws, sieve)
  found = @find<Traced>(Query { sieve, smaller_than, least_strength: 0 })
  for at, flaw in found.flaws {
    invariant @has_marked(confirmed, sieve.cutoffs, marks)
    invariant every other: Flaw {
      confirmed.has(other)
        == ((old confirmed).has(other) or (chosen.has(other) and found.flaws[..at].has(other)))
    }

    if not chosen.has(flaw) { continue }

    proof regions.pieces_are_inside(found.pieces[at], @field(sieve), flaw.first())
    confirmed.add(flaw)
    strokes.add(edit marks, found.pieces[at], 255)
  }
}

// Returns the least size that would list each flaw of one kind that could fit in the mask.
fn Mask.size_above(self, flaws: [Flaw], sieve: Sieve) -> Int {
  claim never panics
  claim every flaw in flaws {
    if flaw.kind == sieve.kind and @has_flaw(flaw, sieve.cutoffs) { flaw.area < result }
  }

  var largest = 0
  for flaw in flaws {
    if flaw.kind == sieve.kind and flaw.area <= @width * @height {
      largest = max(largest, flaw.area)
    }
  }

  largest + 1
}
