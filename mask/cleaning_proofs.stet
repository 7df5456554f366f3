// Lemmas about cleaning.

part of cutout

// What's around a pinhole is inside the mask, and isn't below the solid cutoff.
proof fn surroundings_are_solid(mask: Mask, hole: Flaw, cutoffs: Cutoffs) {
  require hole.kind is :pinhole, mask.has_flaw(hole, cutoffs)
  claim mask.is_around(hole, cutoffs, point(hole.x, hole.y - 1))
  claim every p: Point {
    if mask.is_around(hole, cutoffs, p) {
      0 <= p.x < mask.width and 0 <= p.y < mask.height and mask.pixel(p.x, p.y) >= cutoffs.solid
    }
  }

  field = mask.field(Sieve { kind: :pinhole, cutoffs })
  prove field.encloses(hole.first()) and field.area_of(hole.first()).starts_at(hole.first())
  prove mask.is_in_flaw(hole, cutoffs, hole.x, hole.y)
  prove not field.area_of(hole.first()).has(point(hole.x, hole.y - 1))
}

proof fn peak_gives_least_around(
  mask: Mask,
  hole: Flaw,
  cutoffs: Cutoffs,
  near: [Piece],
  peak: u8,
) {
  spec gauge = Gauge.transparency(cutoffs.solid)
  spec field = mask.field(Sieve { kind: :pinhole, cutoffs })

  require hole.kind is :pinhole, mask.has_flaw(hole, cutoffs)
  require every p: Point {
    any_covers(near, p)
      == (field.covers(p)
        and any own: Point { field.connects(hole.first(), own) and own.touches(p) })
  }

  require every p: Point {
    if any_covers(near, p) { mask.reading_at(gauge, p) <= peak }
  }

  require peak == 0 or any p: Point { any_covers(near, p) and mask.reading_at(gauge, p) == peak }

  claim mask.is_mend_for(hole, cutoffs, 255 - peak)

  surroundings_are_solid(mask, hole, cutoffs)
  prove every p: Point {
    if mask.is_around(hole, cutoffs, p) {
      any_covers(near, p) and mask.reading_at(gauge, p) == 255 - mask.pixel(p.x, p.y)
    }
  }
}

proof fn change_is_in_bounds(mask: Mask, flaws: [Flaw], cutoffs: Cutoffs, x: Int, y: Int, now: u8) {
  require mask.is_mended(flaws, cutoffs, x, y, now),
    every flaw in flaws { mask.has_flaw(flaw, cutoffs) }
  claim now == mask.pixel(x, y) or any_bounds_hold(flaws, x, y)
}

// A pixel that was mended can't be part of that kind of flaw again.
proof fn mended_pixel_is_out(mask: Mask, sieve: Sieve, step: Step, p: Point) {
  spec is_own = mask.is_in_any(step.flaws, sieve.cutoffs, p.x, p.y)
  spec now = step.mask.pixel(p.x, p.y)

  require mask.has_mended(sieve, step)

  claim if mask.field(sieve).covers(p) {
    if is_own { not sieve.includes(now) } else { now == mask.pixel(p.x, p.y) }
  }

  if mask.field(sieve).covers(p) {
    prove every flaw in step.flaws {
      if mask.is_mend_for(flaw, sieve.cutoffs, now) { not sieve.includes(now) }
    } by {
      if flaw.kind is :pinhole { surroundings_are_solid(mask, flaw, sieve.cutoffs) }
    }
  }
}

// So whatever flaws of that kind are left were there before, and weren't mended.
proof fn flaw_was_there(mask: Mask, sieve: Sieve, step: Step, flaw: Flaw) {
  require mask.has_mended(sieve, step),
    flaw.kind == sieve.kind,
    step.mask.has_flaw(flaw, sieve.cutoffs)
  claim mask.has_flaw(flaw, sieve.cutoffs) and not step.flaws.has(flaw)

  (before, after) = (mask.field(sieve), step.mask.field(sieve))
  prove every p: Point {
    after.has(p) == (before.has(p) and not mask.is_in_any(step.flaws, sieve.cutoffs, p.x, p.y))
      and if after.has(p) { step.mask.pixel(p.x, p.y) == mask.pixel(p.x, p.y) }
  } by {
    mended_pixel_is_out(mask, sieve, step, p)
  }

  flaws_are_whole_areas(mask, sieve, step.flaws, after)
  fields.other_areas_stay(before, after, flaw.first())
  same_area_is_same_flaw(step.mask, mask, sieve, flaw)
}

proof fn flaws_are_whole_areas(mask: Mask, sieve: Sieve, flaws: [Flaw], rest: Field) {
  spec field = mask.field(sieve)

  require every flaw in flaws { flaw.kind == sieve.kind }
  require every p: Point {
    rest.has(p) == (field.has(p) and not mask.is_in_any(flaws, sieve.cutoffs, p.x, p.y))
  }

  claim field.is_split_by(rest)

  prove every flaw in flaws {
    every p: Point {
      every q: Point {
        if field.connects(flaw.first(), p) and p.touches(q) and field.has(q) {
          field.connects(flaw.first(), q)
        }
      }
    }
  }
}

proof fn same_area_is_same_flaw(a: Mask, b: Mask, sieve: Sieve, flaw: Flaw) {
  spec (area, other) = (a.field(sieve).area_of(flaw.first()), b.field(sieve).area_of(flaw.first()))

  require a.width == b.width,
    a.height == b.height,
    flaw.kind == sieve.kind,
    a.has_flaw(flaw, sieve.cutoffs)
  require area.size() == other.size(), every p: Point { area.has(p) == other.has(p) }
  require every p: Point {
    if area.has(p) { a.pixel(p.x, p.y) == b.pixel(p.x, p.y) }
  }

  claim b.has_flaw(flaw, sieve.cutoffs)

  prove b.has_strength(flaw.kind, other, flaw.strength)
}

proof fn step_leaves_none(
  mask: Mask,
  kind: FlawKind,
  smaller_than: Int,
  cutoffs: Cutoffs,
  least_strength: u8,
  step: Step,
) {
  require mask.has_step(kind, smaller_than, cutoffs, least_strength, step)
  claim mask.has_mended(Sieve { kind, cutoffs }, step)
  claim every flaw: Flaw {
    if flaw.kind == kind and step.mask.has_flaw(flaw, cutoffs) {
      not flaw.is_small_and_strong(smaller_than, least_strength)
    }
  } by {
    flaw_was_there(mask, Sieve { kind, cutoffs }, step, flaw)
  }
}

// Filling can join specks, but the result is no stronger than one of those, and no smaller.
proof fn filling_makes_no_speck(mask: Mask, cutoffs: Cutoffs, step: Step) {
  require mask.has_mended(Sieve { kind: :pinhole, cutoffs }, step)
  claim every speck: Flaw {
    if speck.kind is :speck and step.mask.has_flaw(speck, cutoffs) {
      mask.has_speck_like(cutoffs, speck.area, speck.strength)
    }
  } by {
    speck_grew_from_one(mask, cutoffs, step, speck)
  }
}

spec fn Mask.has_speck_like(self, cutoffs: Cutoffs, most_area: Int, least_strength: Int) -> Bool {
  any speck: Flaw {
    speck.kind is :speck
      and @has_flaw(speck, cutoffs)
      and speck.area <= most_area
      and speck.strength >= least_strength
  }
}

proof fn speck_grew_from_one(mask: Mask, cutoffs: Cutoffs, step: Step, speck: Flaw) {
  require mask.has_mended(Sieve { kind: :pinhole, cutoffs }, step)
  require speck.kind is :speck, step.mask.has_flaw(speck, cutoffs)
  claim mask.has_speck_like(cutoffs, speck.area, speck.strength)

  sieve = Sieve { kind: :speck, cutoffs }
  (before, after) = (mask.field(sieve), step.mask.field(sieve))
  area = after.area_of(speck.first())
  unfold step.mask.has_flaw(speck, cutoffs)
  prove every p: Point {
    if before.has(p) { after.has(p) }
  } by {
    mended_pixel_is_out(mask, Sieve { kind: :pinhole, cutoffs }, step, p)
  }

  // This is the pixel of the speck's that was strongest before.
  source = area.least_by(p => 0 - mask.pixel(p.x, p.y))
  prove every p: Point {
    if area.has(p) { step.mask.pixel(p.x, p.y) <= mask.pixel(source.x, source.y) }
  } by {
    opacity_has_a_source(mask, cutoffs, step, p)
  }

  fields.area_is_shared(after, speck.first(), source)
  fields.area_carries_over(before, after, source)
  fields.part_is_no_larger(before.area_of(source), area)
  area_is_a_flaw(mask, sieve, source)
}

// A filled pixel takes its opacity from one that it's then connected to.
proof fn opacity_has_a_source(mask: Mask, cutoffs: Cutoffs, step: Step, p: Point) {
  spec after = step.mask.field(Sieve { kind: :speck, cutoffs })
  spec (gaps, now) = (Sieve { kind: :pinhole, cutoffs }, step.mask.pixel(p.x, p.y))

  require mask.has_mended(gaps, step), after.has(p)

  claim any source: Point {
    after.connects(p, source) and mask.pixel(source.x, source.y) == now
  }

  prove mask.is_mended(step.flaws, cutoffs, p.x, p.y, now) and after.connects(p, p)
  if step.flaws.first_where(
    hole => mask.is_in_flaw(hole, cutoffs, p.x, p.y) and mask.is_mend_for(hole, cutoffs, now)
  ) is some(hole) {
    prove every q: Point {
      if mask.field(gaps).connects(hole.first(), q) { after.has(q) }
    } by {
      mended_pixel_is_out(mask, gaps, step, q)
    }

    fields.area_carries_over(mask.field(gaps), after, hole.first())
    fields.area_is_shared(after, hole.first(), p)
    fields.area_has_its_neighbors(after, hole.first())
    surroundings_are_solid(mask, hole, cutoffs)
    prove every q: Point {
      if mask.is_around(hole, cutoffs, q) { after.connects(p, q) }
    } by {
      mended_pixel_is_out(mask, gaps, step, q)
      prove after.has(q)

      // Going by way of the hole's first pixel keeps the search short in a user's release.
      prove after.connects(hole.first(), q) by { unfold mask.is_around(hole, cutoffs, q) }
    }
  }
}

proof fn rims_need_specks_and_haze(mask: Mask, erased: Step, smaller_than: Int, cutoffs: Cutoffs) {
  claim every rim: Flaw {
    if mask.has_rim(erased, smaller_than, cutoffs, rim) {
      cutoffs.clear > 0 and erased.flaws.size > 0
    }
  }
}

// Erasing sets pixels that were above the cutoff to 0, and changes no others.
proof fn erased_pixel_is_clear(mask: Mask, cutoffs: Cutoffs, erased: Step, p: Point) {
  spec is_inside = 0 <= p.x < mask.width and 0 <= p.y < mask.height
  spec (was, now) = (mask.pixel(p.x, p.y), erased.mask.pixel(p.x, p.y))

  require mask.has_mended(Sieve { kind: :speck, cutoffs }, erased)

  claim if mask.is_in_any(erased.flaws, cutoffs, p.x, p.y) {
    is_inside and was > cutoffs.clear and now == 0
  } else {
    not is_inside or now == was
  }

  if is_inside { prove mask.is_mended(erased.flaws, cutoffs, p.x, p.y, now) }
}

proof fn flaws_are_inside(mask: Mask, flaws: [Flaw], cutoffs: Cutoffs) {
  require every flaw in flaws { mask.has_flaw(flaw, cutoffs) }
  claim every flaw in flaws {
    mask.contains(flaw.bounds) and flaw.bounds.width > 0 and flaw.bounds.height > 0
  }
}

spec fn Mask.shares_area(self, other: Mask, area: Flaw) -> Bool {
  opaque

  other.has_flaw(area, default_cutoffs) and every p: Point {
    @field(all_that_shows).connects(area.first(), p)
      == other.field(all_that_shows).connects(area.first(), p)
  }
}

// A small area that touches `p` is the same in any mask that agrees around there.
proof fn small_area_is_alike(a: Mask, b: Mask, area: Flaw, reach: Int, own: Point, p: Point) {
  spec (field, other) = (a.field(all_that_shows), b.field(all_that_shows))

  require a.width == b.width, a.height == b.height, a.agrees_around(b, p, reach)
  require area.kind is :speck, a.has_flaw(area, default_cutoffs), area.area < reach
  require field.connects(area.first(), own), own.touches(p)

  claim b.has_flaw(area, default_cutoffs)
  claim every q: Point {
    field.connects(area.first(), q) == other.connects(area.first(), q)
  }

  fields.area_is_shared(field, area.first(), own)
  prove every q: Point {
    every beside: Point {
      if field.connects(area.first(), q) and q.touches(beside) {
        field.has(beside) == other.has(beside)
      }
    }
  } by {
    fields.area_stays_close(field, own, q)
  }

  fields.area_is_local(field, other, area.first())
  same_area_is_same_flaw(a, b, all_that_shows, area)
}

// So a rim is the same whole area in any mask that's alike near the specks.
proof fn rim_is_nearby(
  mask: Mask,
  erased: Step,
  nearby: Mask,
  size: Int,
  cutoffs: Cutoffs,
  rim: Flaw,
) {
  spec (field, other) = (erased.mask.field(all_that_shows), nearby.field(all_that_shows))

  require mask.is_alike_near(erased, cutoffs, size, nearby),
    mask.has_rim(erased, size, cutoffs, rim)

  claim nearby.has_flaw(rim, default_cutoffs)
  claim every p: Point {
    field.connects(rim.first(), p) == other.connects(rim.first(), p)
  }

  prove every own: Point {
    every p: Point {
      if field.connects(rim.first(), own)
          and own.touches(p)
          and mask.is_in_any(erased.flaws, cutoffs, p.x, p.y) {
        erased.mask.shares_area(nearby, rim)
      }
    }
  } by {
    small_area_is_alike(erased.mask, nearby, rim, size, own, p)
  }

  prove erased.mask.shares_area(nearby, rim)
}

spec fn Mask.shows_above(self, cutoff: u8, area: [Piece]) -> Bool {
  any p: Point { any_covers(area, p) and @reading_at(:opacity, p) > cutoff }
}

proof fn peaks_show_rim(
  mask: Mask,
  erased: Step,
  nearby: Mask,
  size: Int,
  cutoffs: Cutoffs,
  area: Flaw,
  near: [Piece],
) {
  spec field = nearby.field(all_that_shows)

  require mask.has_mended(Sieve { kind: :speck, cutoffs }, erased)
  require mask.is_alike_near(erased, cutoffs, size, nearby)
  require area.kind is :speck, nearby.has_flaw(area, default_cutoffs), area.area < size
  require every p: Point {
    any_covers(near, p)
      == (field.covers(p)
        and any own: Point { field.connects(area.first(), own) and own.touches(p) })
  }

  claim mask.has_rim(erased, size, cutoffs, area)
    == (mask.shows_above(cutoffs.clear, near) and not erased.mask.shows_above(cutoffs.clear, near))

  if mask.has_rim(erased, size, cutoffs, area) {
    rim_is_nearby(mask, erased, nearby, size, cutoffs, area)
    strength_is_greatest(erased.mask, area)
    prove every p: Point {
      if any_covers(near, p) { erased.mask.reading_at(:opacity, p) <= cutoffs.clear }
    }

    prove every own: Point {
      every p: Point {
        if field.connects(area.first(), own)
            and own.touches(p)
            and mask.is_in_any(erased.flaws, cutoffs, p.x, p.y) {
          any_covers(near, p) and mask.reading_at(:opacity, p) > cutoffs.clear
        }
      }
    } by {
      erased_pixel_is_clear(mask, cutoffs, erased, p)
    }
  } else if mask.shows_above(cutoffs.clear, near)
      and not erased.mask.shows_above(cutoffs.clear, near) {
    prove every p: Point {
      if any_covers(near, p) and mask.reading_at(:opacity, p) > cutoffs.clear {
        mask.is_in_any(erased.flaws, cutoffs, p.x, p.y)
      }
    }

    prove every own: Point {
      every p: Point {
        if field.connects(area.first(), own)
            and own.touches(p)
            and mask.is_in_any(erased.flaws, cutoffs, p.x, p.y) {
          mask.has_rim(erased, size, cutoffs, area)
        }
      }
    } by {
      small_area_is_alike(nearby, erased.mask, area, size, own, p)
      prove every q: Point {
        if field.connects(area.first(), q) { erased.mask.pixel(q.x, q.y) <= cutoffs.clear }
      }

      prove area.strength <= cutoffs.clear
    }
  }
}

proof fn strength_is_greatest(mask: Mask, area: Flaw) {
  require area.kind is :speck, mask.has_flaw(area, default_cutoffs)
  claim every p: Point {
    if mask.field(all_that_shows).connects(area.first(), p) {
      mask.pixel(p.x, p.y) <= area.strength
    }
  }
}

// A rim has no pixel above the cutoff, so erasing it makes no difference to any speck.
proof fn wiping_makes_no_speck(mask: Mask, cutoffs: Cutoffs, step: Step) {
  require mask.has_mended(all_that_shows, step)
  require every rim in step.flaws { rim.strength <= cutoffs.clear }
  claim every speck: Flaw {
    if speck.kind is :speck and step.mask.has_flaw(speck, cutoffs) { mask.has_flaw(speck, cutoffs) }
  }

  sieve = Sieve { kind: :speck, cutoffs }
  (before, after) = (mask.field(sieve), step.mask.field(sieve))
  prove every rim in step.flaws {
    every p: Point {
      if mask.is_in_flaw(rim, default_cutoffs, p.x, p.y) { mask.pixel(p.x, p.y) <= cutoffs.clear }
    }
  } by {
    strength_is_greatest(mask, rim)
  }

  prove every speck: Flaw {
    if speck.kind is :speck and step.mask.has_flaw(speck, cutoffs) { mask.has_flaw(speck, cutoffs) }
  } by {
    fields.other_areas_stay(before, after, speck.first())
    same_area_is_same_flaw(step.mask, mask, sieve, speck)
  }
}

// A step that mended nothing leaves just the flaws that there were.
proof fn idle_step_makes_no_flaw(mask: Mask, used: Sieve, step: Step, sieve: Sieve, flaw: Flaw) {
  require mask.has_mended(used, step), step.flaws.size == 0
  require flaw.kind == sieve.kind, step.mask.has_flaw(flaw, sieve.cutoffs)
  claim mask.has_flaw(flaw, sieve.cutoffs)

  flaw_was_there(mask, sieve, step, flaw)
}
