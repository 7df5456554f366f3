// Erases the faint rims that are left where specks were erased.

part of cutout

// Says that, once this mask's specks are `erased`, `rim` is a whole area of pixels above 0 that's
// small and faint, and touches a pixel of one of those specks.
spec fn Mask.has_rim(self, erased: Step, smaller_than: Int, cutoffs: Cutoffs, rim: Flaw) -> Bool {
  rim.kind is :speck
    and erased.mask.has_flaw(rim, default_cutoffs)
    and rim.area < smaller_than
    and rim.strength <= cutoffs.clear
    and @touches_speck(erased, cutoffs, rim)
}

spec fn Mask.touches_speck(self, erased: Step, cutoffs: Cutoffs, area: Flaw) -> Bool {
  opaque

  any own: Point {
    any p: Point {
      erased.mask.is_in_flaw(area, default_cutoffs, own.x, own.y)
        and own.touches(p)
        and @is_in_any(erased.flaws, cutoffs, p.x, p.y)
    }
  }
}

// Says that `step` lists just the rims, and that its mask is the `erased` one with their own pixels
// at 0, and every other pixel as it was.
spec fn Mask.has_rim_step(
  self,
  erased: Step,
  smaller_than: Int,
  cutoffs: Cutoffs,
  step: Step,
) -> Bool {
  flaws_are_in_order(step.flaws)
    and (every rim: Flaw {
      step.flaws.has(rim) == @has_rim(erased, smaller_than, cutoffs, rim)
    })
    and erased.mask.has_mended(all_that_shows, step)
}

const all_that_shows = Sieve { kind: :speck, cutoffs: default_cutoffs }

fn Mask.erase_rims(self, erased: Step, smaller_than: Int, cutoffs: Cutoffs) -> Step {
  proved require @has_mended(Sieve { kind: :speck, cutoffs }, erased)
  claim never panics
  claim @has_rim_step(erased, smaller_than, cutoffs, result)

  erased.mask.mend_found(@find_rims(erased, smaller_than, cutoffs), all_that_shows)
}

fn Mask.find_rims(self, erased: Step, smaller_than: Int, cutoffs: Cutoffs) -> Findings {
  spec field = erased.mask.field(all_that_shows)
  proved require @has_mended(Sieve { kind: :speck, cutoffs }, erased)
  claim never panics
  claim flaws_are_in_order(result.flaws) and result.has_pieces_in(field)
  claim every rim: Flaw {
    result.flaws.has(rim) == @has_rim(erased, smaller_than, cutoffs, rim)
  }

  if cutoffs.clear == 0 or erased.flaws.is_empty() {
    proof rims_need_specks_and_haze(self, erased, smaller_than, cutoffs)
    return Findings {}
  }

  small = erased.mask.find(Query {
    sieve: all_that_shows,
    smaller_than,
    least_strength: 0,
    wants_pieces: true,
  })

  var rims = Findings {}
  for at, area in small.flaws {
    invariant flaws_are_in_order(rims.flaws) and rims.has_pieces_in(field)
    invariant come_before(rims.flaws, small.flaws[at..])
    invariant every rim: Flaw {
      rims.flaws.has(rim)
        == (small.flaws[..at].has(rim) and @has_rim(erased, smaller_than, cutoffs, rim))
    }

    if area.strength > cutoffs.clear { continue }

    // All around the area is 0 now, so whatever was above the cutoff there was a speck's.
    proof regions.pieces_are_inside(small.pieces[at], field, area.first())
    near = pieces.with_neighbors(small.pieces[at], @width, @height)
    proof speck_was_above_cutoff(self, erased, cutoffs, area, near)
    if @peak(:opacity, near) <= cutoffs.clear { continue }

    rims.flaws.push(area)
    rims.pieces.push(small.pieces[at])
  }

  rims
}
