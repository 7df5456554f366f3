// Lemmas about any one step of cleaning. A step takes whole areas away from one kind of flaw and
// leaves the other areas alone, so it leaves nothing that it should have mended.

part of cutout

proof fn change_is_in_bounds(mask: Mask, flaws: [Flaw], cutoffs: Cutoffs, x: Int, y: Int, now: u8) {
  require mask.is_mended(flaws, cutoffs, x, y, now),
    every flaw in flaws { mask.has_flaw(flaw, cutoffs) }
  claim now == mask.pixel(x, y) or any_bounds_hold(flaws, x, y)
}

// A pixel that was mended can't be part of that kind of flaw again.
proof fn mended_pixel_is_out(mask: Mask, sieve: Sieve, step: Step, p: Point) {
  spec is_own = mask.is_in_any(step.flaws, sieve.cutoffs, p.x, p.y)
  spec now = step.mask.pixel(p.x, p.y)

  require mask.has_mended(sieve, step)

  claim if mask.field(sieve).covers(p) {
    if is_own { not sieve.includes(now) } else { now == mask.pixel(p.x, p.y) }
  }

  if mask.field(sieve).covers(p) {
    prove every flaw in step.flaws {
      if mask.is_mend_for(flaw, sieve.cutoffs, now) { not sieve.includes(now) }
    } by {
      if flaw.kind is :pinhole { surroundings_are_solid(mask, flaw, sieve.cutoffs) }
    }
  }
}

// So whatever flaws of that kind are left were there before, and weren't mended.
proof fn flaw_was_there(mask: Mask, sieve: Sieve, step: Step, flaw: Flaw) {
  require mask.has_mended(sieve, step),
    flaw.kind == sieve.kind,
    step.mask.has_flaw(flaw, sieve.cutoffs)
  claim mask.has_flaw(flaw, sieve.cutoffs) and not step.flaws.has(flaw)

  (before, after) = (mask.field(sieve), step.mask.field(sieve))
  prove every p: Point {
    after.has(p) == (before.has(p) and not mask.is_in_any(step.flaws, sieve.cutoffs, p.x, p.y))
      and if after.has(p) { step.mask.pixel(p.x, p.y) == mask.pixel(p.x, p.y) }
  } by {
    mended_pixel_is_out(mask, sieve, step, p)
  }

  flaws_are_whole_areas(mask, sieve, step.flaws, after)
  fields.other_areas_stay(before, after, flaw.first())
  same_area_is_same_flaw(step.mask, mask, sieve, flaw)
}

proof fn flaws_are_whole_areas(mask: Mask, sieve: Sieve, flaws: [Flaw], rest: Field) {
  spec field = mask.field(sieve)

  require every flaw in flaws { flaw.kind == sieve.kind }
  require every p: Point {
    rest.has(p) == (field.has(p) and not mask.is_in_any(flaws, sieve.cutoffs, p.x, p.y))
  }

  claim field.is_split_by(rest)

  prove every flaw in flaws {
    every p: Point {
      every q: Point {
        if field.connects(flaw.first(), p) and p.touches(q) and field.has(q) {
          field.connects(flaw.first(), q)
        }
      }
    }
  }
}

proof fn same_area_is_same_flaw(a: Mask, b: Mask, sieve: Sieve, flaw: Flaw) {
  spec (area, other) = (a.field(sieve).area_of(flaw.first()), b.field(sieve).area_of(flaw.first()))

  require a.width == b.width,
    a.height == b.height,
    flaw.kind == sieve.kind,
    a.has_flaw(flaw, sieve.cutoffs)
  require area.size() == other.size(), every p: Point { area.has(p) == other.has(p) }
  require every p: Point {
    if area.has(p) { a.pixel(p.x, p.y) == b.pixel(p.x, p.y) }
  }

  claim b.has_flaw(flaw, sieve.cutoffs)

  prove b.has_strength(flaw.kind, other, flaw.strength)
}

proof fn step_leaves_none(
  mask: Mask,
  kind: FlawKind,
  smaller_than: Int,
  cutoffs: Cutoffs,
  least_strength: u8,
  step: Step,
) {
  require mask.has_step(kind, smaller_than, cutoffs, least_strength, step)
  claim mask.has_mended(Sieve { kind, cutoffs }, step)
  claim every flaw: Flaw {
    if flaw.kind == kind and step.mask.has_flaw(flaw, cutoffs) {
      not flaw.is_small_and_strong(smaller_than, least_strength)
    }
  } by {
    flaw_was_there(mask, Sieve { kind, cutoffs }, step, flaw)
  }
}

// A step that mended nothing leaves just the flaws that there were.
proof fn idle_step_makes_no_flaw(mask: Mask, used: Sieve, step: Step, sieve: Sieve, flaw: Flaw) {
  require mask.has_mended(used, step), step.flaws.size == 0
  require flaw.kind == sieve.kind, step.mask.has_flaw(flaw, sieve.cutoffs)
  claim mask.has_flaw(flaw, sieve.cutoffs)

  flaw_was_there(mask, sieve, step, flaw)
}
