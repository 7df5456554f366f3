// Cleans a mask in three steps: it erases the specks, erases their rims, and fills the pinholes.

part of cutout

// A cleaned mask, the flaws that were mended, and the rims that were erased. Each is as its step
// found it, so a pinhole's area counts any speck or rim that was erased from it. A rim is described
// as a speck at the default cutoffs.
pub data Cleaned { mask: Mask, flaws: List<Flaw>, rims: List<Flaw> = [] }

// The mask after one of cleaning's three steps, and the areas that the step mended. Callers only
// meet it in `clean`'s claims.
pub data Step { mask: Mask, flaws: List<Flaw> }

// Says that `step` lists just the flaws of one kind that are small and strong enough, and has
// mended them.
pub spec fn Mask.has_step(
  self,
  kind: FlawKind,
  smaller_than: Int,
  cutoffs: Cutoffs,
  least_strength: u8,
  step: Step,
) -> Bool {
  flaws_are_in_order(step.flaws)
    and (every flaw: Flaw {
      step.flaws.has(flaw)
        == (@has_flaw(flaw, cutoffs)
          and flaw.kind == kind
          and flaw.is_small_and_strong(smaller_than, least_strength))
    })
    and @has_mended(Sieve { kind, cutoffs }, step)
}

// Says that `step` lists some of the flaws of one kind, and that its mask is this one with their
// own pixels mended, and every other pixel as it was.
spec fn Mask.has_mended(self, sieve: Sieve, step: Step) -> Bool {
  (every flaw in step.flaws { flaw.kind == sieve.kind and @has_flaw(flaw, sieve.cutoffs) })
    and step.mask.width == @width
    and step.mask.height == @height
    and every y in 0..@height {
      every x in 0..@width {
        @is_mended(step.flaws, sieve.cutoffs, x, y, step.mask.pixel(x, y))
      }
    }
}

spec fn Mask.is_mended(self, flaws: [Flaw], cutoffs: Cutoffs, x: Int, y: Int, now: u8) -> Bool {
  opaque

  if not @is_in_any(flaws, cutoffs, x, y) { return now == @pixel(x, y) }
  any flaw in flaws {
    @is_in_flaw(flaw, cutoffs, x, y) and @is_mend_for(flaw, cutoffs, now)
  }
}

// Says that this is the opacity that a flaw's own pixels should take.
spec fn Mask.is_mend_for(self, flaw: Flaw, cutoffs: Cutoffs, opacity: u8) -> Bool {
  opaque

  if flaw.kind is :speck { return opacity == 0 }
  (any p: Point { @is_around(flaw, cutoffs, p) and @pixel(p.x, p.y) == opacity })
    and every p: Point {
      if @is_around(flaw, cutoffs, p) { @pixel(p.x, p.y) >= opacity }
    }
}

// Says that a pixel is outside a flaw, and touches it.
spec fn Mask.is_around(self, flaw: Flaw, cutoffs: Cutoffs, p: Point) -> Bool {
  opaque

  not @is_in_flaw(flaw, cutoffs, p.x, p.y)
    and any own: Point { @is_in_flaw(flaw, cutoffs, own.x, own.y) and own.touches(p) }
}

pub spec fn any_bounds_hold(flaws: [Flaw], x: Int, y: Int) -> Bool {
  any flaw in flaws {
    0 <= x - flaw.bounds.x < flaw.bounds.width and 0 <= y - flaw.bounds.y < flaw.bounds.height
  }
}

// Says that no flaw would be listed with these sizes and settings.
pub spec fn Mask.passes_check(
  self,
  speck_size: Int,
  pinhole_size: Int,
  cutoffs: Cutoffs,
  least_strength: u8,
) -> Bool {
  every flaw: Flaw {
    size = if flaw.kind is :speck { speck_size } else { pinhole_size }
    if @has_flaw(flaw, cutoffs) { not flaw.is_small_and_strong(size, least_strength) }
  }
}

// Sets the pixels of each speck that `specks` would list to 0, and then those of their rims. A rim
// is a whole area of pixels above 0 that's left touching such a speck, is below the speck size, and
// has no pixel above the clear cutoff. Then each pinhole that `pinholes` would list in that result
// takes the least opacity among the pixels that touch it from outside.
pub fn Mask.clean(
  self,
  specks_smaller_than: Int,
  pinholes_smaller_than: Int,
  cutoffs: Cutoffs = default_cutoffs,
  least_strength: u8 = 0,
) -> Cleaned {
  claim never panics
  claim terminates
  claim flaws_are_in_order(result.flaws) and flaws_are_in_order(result.rims)
  claim any first: Step {
    any second: Step {
      any third: Step {
        @has_step(:speck, specks_smaller_than, cutoffs, least_strength, first)
          and @has_rim_step(first, specks_smaller_than, cutoffs, second)
          and second.mask.has_step(:pinhole, pinholes_smaller_than, cutoffs, least_strength, third)
          and identical(result.mask, third.mask)
          and result.flaws == first.flaws + third.flaws
          and result.rims == second.flaws
      }
    }
  }

  // Only faint haze is ever erased as a rim.
  claim every rim in result.rims { rim.strength <= cutoffs.clear }
  claim if cutoffs.clear == 0 { result.rims.is_empty() }

  // It keeps its size, and a pixel only changes where a flaw or a rim is reported.
  claim result.mask.width == @width and result.mask.height == @height
  claim every y in 0..@height {
    every x in 0..@width {
      result.mask.pixel(x, y) == @pixel(x, y)
        or any_bounds_hold(result.flaws, x, y)
        or any_bounds_hold(result.rims, x, y)
    }
  }

  // It passes its check, and has nothing to mend if it already did.
  claim result.mask.passes_check(
    specks_smaller_than, pinholes_smaller_than, cutoffs, least_strength,
  )
  claim if @passes_check(specks_smaller_than, pinholes_smaller_than, cutoffs, least_strength) {
    result.flaws.is_empty() and result.rims.is_empty()
  }

  specks = @mend(:speck, specks_smaller_than, cutoffs, least_strength)
  rims = @erase_rims(specks, specks_smaller_than, cutoffs)
  pinholes = rims.mask.mend(:pinhole, pinholes_smaller_than, cutoffs, least_strength)

  proof steps_clean(
    self, specks_smaller_than, pinholes_smaller_than, cutoffs, least_strength, specks, rims,
    pinholes,
  )
  Cleaned { mask: pinholes.mask, flaws: specks.flaws + pinholes.flaws, rims: rims.flaws }
}

// Erases the specks, or fills the pinholes.
fn Mask.mend(
  self,
  kind: FlawKind,
  smaller_than: Int,
  cutoffs: Cutoffs,
  least_strength: u8,
) -> Step {
  claim never panics
  claim @has_step(kind, smaller_than, cutoffs, least_strength, result)

  sieve = Sieve { kind, cutoffs }
  @mend_found(@find<Traced>(Query { sieve, smaller_than, least_strength }), sieve)
}

fn Mask.mend_found(self, take found: Traced, sieve: Sieve) -> Step {
  proved require found.is_right_in(@field(sieve))
  proved require every flaw in found.flaws {
    flaw.kind == sieve.kind and @has_flaw(flaw, sieve.cutoffs)
  }

  claim never panics
  claim result.flaws == (old found).flaws and @has_mended(sieve, result)

  Step { mask: @painted(@strokes_for(found, sieve)), flaws: found.flaws }
}

// Says that the strokes cover just the flaws' own pixels, with the opacities that mend those.
spec fn Mask.has_mends(self, flaws: [Flaw], cutoffs: Cutoffs, marks: [Stroke]) -> Bool {
  (every p: Point {
    every opacity: u8 {
      if any_paints(marks, p, opacity) {
        any flaw in flaws {
          @is_in_flaw(flaw, cutoffs, p.x, p.y) and @is_mend_for(flaw, cutoffs, opacity)
        }
      }
    }
  })
    and every p: Point {
      if @is_in_any(flaws, cutoffs, p.x, p.y) {
        any opacity: u8 { any_paints(marks, p, opacity) }
      }
    }
}

fn Mask.strokes_for(self, found: Traced, sieve: Sieve) -> List<Stroke> {
  proved require found.is_right_in(@field(sieve))
  proved require every flaw in found.flaws {
    flaw.kind == sieve.kind and @has_flaw(flaw, sieve.cutoffs)
  }

  claim never panics
  claim strokes.are_within(result, @width, @height)
    and @has_mends(found.flaws, sieve.cutoffs, result)

  opacities = parallel.filled_by(
    found.flaws.size,
    at => @mend_for(found.flaws[at], found.pieces[at], sieve.cutoffs),
  )
  var marks = List<Stroke>()
  for at, own in found.pieces {
    invariant strokes.are_within(marks, @width, @height)
    invariant @has_mends(found.flaws[..at], sieve.cutoffs, marks)

    proof regions.pieces_are_inside(own, @field(sieve), found.flaws[at].first())

    strokes.add(edit marks, own, opacities[at])
  }

  marks
}

// Returns the opacity that a flaw's own pixels should take.
fn Mask.mend_for(self, flaw: Flaw, own: [Piece], cutoffs: Cutoffs) -> u8 {
  spec field = @field(Sieve { kind: flaw.kind, cutoffs })
  proved require @has_flaw(flaw, cutoffs), make_up_area(own, field, flaw.first())
  claim never panics
  claim @is_mend_for(flaw, cutoffs, result)

  if flaw.kind is :speck { return 0 }

  proof regions.pieces_are_inside(own, field, flaw.first())
  near = pieces.with_neighbors(own, @width, @height)

  // A pinhole's pixels are below the cutoff, and those around it aren't, or they'd be part of it.
  peak = @peak(:transparency(cutoffs.solid), near)
  proof peak_gives_least_around(self, flaw, cutoffs, near, peak)
  255 - peak
}
