// Lemmas about rims, in three arguments.

part of cutout

// 1. A rim is small and touches a speck, so it's enough to look near the specks.

proof fn flaws_are_inside(mask: Mask, flaws: [Flaw], cutoffs: Cutoffs) {
  require every flaw in flaws { mask.has_flaw(flaw, cutoffs) }
  claim every flaw in flaws {
    mask.contains(flaw.bounds) and flaw.bounds.width > 0 and flaw.bounds.height > 0
  }
}

spec fn Mask.shares_area(self, other: Mask, area: Flaw) -> Bool {
  opaque

  other.has_flaw(area, default_cutoffs) and every p: Point {
    @field(all_that_shows).connects(area.first(), p)
      == other.field(all_that_shows).connects(area.first(), p)
  }
}

// A small area that touches `p` is the same in any mask that agrees around there.
proof fn small_area_is_alike(a: Mask, b: Mask, area: Flaw, reach: Int, own: Point, p: Point) {
  spec (field, other) = (a.field(all_that_shows), b.field(all_that_shows))

  require a.width == b.width, a.height == b.height, a.agrees_around(b, p, reach)
  require area.kind is :speck, a.has_flaw(area, default_cutoffs), area.area < reach
  require field.connects(area.first(), own), own.touches(p)

  claim b.has_flaw(area, default_cutoffs)
  claim every q: Point {
    field.connects(area.first(), q) == other.connects(area.first(), q)
  }

  fields.area_is_shared(field, area.first(), own)
  prove every q: Point {
    every beside: Point {
      if field.connects(area.first(), q) and q.touches(beside) {
        field.has(beside) == other.has(beside)
      }
    }
  } by {
    fields.area_stays_close(field, own, q)
  }

  fields.area_is_local(field, other, area.first())
  same_area_is_same_flaw(a, b, all_that_shows, area)
}

// So a rim is the same whole area in any mask that's alike near the specks.
proof fn rim_is_nearby(
  mask: Mask,
  erased: Step,
  nearby: Mask,
  size: Int,
  cutoffs: Cutoffs,
  rim: Flaw,
) {
  spec (field, other) = (erased.mask.field(all_that_shows), nearby.field(all_that_shows))

  require mask.is_alike_near(erased, cutoffs, size, nearby),
    mask.has_rim(erased, size, cutoffs, rim)

  claim nearby.has_flaw(rim, default_cutoffs)
  claim every p: Point {
    field.connects(rim.first(), p) == other.connects(rim.first(), p)
  }

  prove every own: Point {
    every p: Point {
      if field.connects(rim.first(), own)
          and own.touches(p)
          and mask.is_in_any(erased.flaws, cutoffs, p.x, p.y) {
        erased.mask.shares_area(nearby, rim)
      }
    }
  } by {
    small_area_is_alike(erased.mask, nearby, rim, size, own, p)
  }

  prove erased.mask.shares_area(nearby, rim)
}

// 2. The greatest opacity around an area, before and after erasing, tells whether it's a rim.

// Erasing sets pixels that were above the cutoff to 0, and changes no others.
proof fn erased_pixel_is_clear(mask: Mask, cutoffs: Cutoffs, erased: Step, p: Point) {
  spec is_inside = 0 <= p.x < mask.width and 0 <= p.y < mask.height
  spec (was, now) = (mask.pixel(p.x, p.y), erased.mask.pixel(p.x, p.y))

  require mask.has_mended(Sieve { kind: :speck, cutoffs }, erased)

  claim if mask.is_in_any(erased.flaws, cutoffs, p.x, p.y) {
    is_inside and was > cutoffs.clear and now == 0
  } else {
    not is_inside or now == was
  }

  if is_inside { prove mask.is_mended(erased.flaws, cutoffs, p.x, p.y, now) }
}

spec fn Mask.shows_above(self, cutoff: u8, area: [Piece]) -> Bool {
  any p: Point { any_covers(area, p) and @reading_at(:opacity, p) > cutoff }
}

proof fn peaks_show_rim(
  mask: Mask,
  erased: Step,
  nearby: Mask,
  size: Int,
  cutoffs: Cutoffs,
  area: Flaw,
  near: [Piece],
) {
  spec field = nearby.field(all_that_shows)

  require mask.has_mended(Sieve { kind: :speck, cutoffs }, erased)
  require mask.is_alike_near(erased, cutoffs, size, nearby)
  require area.kind is :speck, nearby.has_flaw(area, default_cutoffs), area.area < size
  require every p: Point {
    any_covers(near, p)
      == (field.covers(p)
        and any own: Point { field.connects(area.first(), own) and own.touches(p) })
  }

  claim mask.has_rim(erased, size, cutoffs, area)
    == (mask.shows_above(cutoffs.clear, near) and not erased.mask.shows_above(cutoffs.clear, near))

  if mask.has_rim(erased, size, cutoffs, area) {
    rim_is_nearby(mask, erased, nearby, size, cutoffs, area)
    strength_is_greatest(erased.mask, area)
    prove every p: Point {
      if any_covers(near, p) { erased.mask.reading_at(:opacity, p) <= cutoffs.clear }
    }

    prove every own: Point {
      every p: Point {
        if field.connects(area.first(), own)
            and own.touches(p)
            and mask.is_in_any(erased.flaws, cutoffs, p.x, p.y) {
          any_covers(near, p) and mask.reading_at(:opacity, p) > cutoffs.clear
        }
      }
    } by {
      erased_pixel_is_clear(mask, cutoffs, erased, p)
    }
  } else if mask.shows_above(cutoffs.clear, near)
      and not erased.mask.shows_above(cutoffs.clear, near) {
    prove every p: Point {
      if any_covers(near, p) and mask.reading_at(:opacity, p) > cutoffs.clear {
        mask.is_in_any(erased.flaws, cutoffs, p.x, p.y)
      }
    }

    prove every own: Point {
      every p: Point {
        if field.connects(area.first(), own)
            and own.touches(p)
            and mask.is_in_any(erased.flaws, cutoffs, p.x, p.y) {
          mask.has_rim(erased, size, cutoffs, area)
        }
      }
    } by {
      small_area_is_alike(nearby, erased.mask, area, size, own, p)
      prove every q: Point {
        if field.connects(area.first(), q) { erased.mask.pixel(q.x, q.y) <= cutoffs.clear }
      }

      prove area.strength <= cutoffs.clear
    }
  }
}

proof fn strength_is_greatest(mask: Mask, area: Flaw) {
  require area.kind is :speck, mask.has_flaw(area, default_cutoffs)
  claim every p: Point {
    if mask.field(all_that_shows).connects(area.first(), p) {
      mask.pixel(p.x, p.y) <= area.strength
    }
  }
}

// 3. There are only rims where specks were erased from haze, and erasing them makes no new speck.

proof fn rims_need_specks_and_haze(mask: Mask, erased: Step, smaller_than: Int, cutoffs: Cutoffs) {
  claim every rim: Flaw {
    if mask.has_rim(erased, smaller_than, cutoffs, rim) {
      cutoffs.clear > 0 and erased.flaws.size > 0
    }
  }
}

// A rim has no pixel above the cutoff, so erasing it makes no difference to any speck.
proof fn erasing_rims_makes_no_speck(mask: Mask, cutoffs: Cutoffs, step: Step) {
  require mask.has_mended(all_that_shows, step)
  require every rim in step.flaws { rim.strength <= cutoffs.clear }
  claim every speck: Flaw {
    if speck.kind is :speck and step.mask.has_flaw(speck, cutoffs) { mask.has_flaw(speck, cutoffs) }
  }

  sieve = Sieve { kind: :speck, cutoffs }
  (before, after) = (mask.field(sieve), step.mask.field(sieve))
  prove every rim in step.flaws {
    every p: Point {
      if mask.is_in_flaw(rim, default_cutoffs, p.x, p.y) { mask.pixel(p.x, p.y) <= cutoffs.clear }
    }
  } by {
    strength_is_greatest(mask, rim)
  }

  prove every speck: Flaw {
    if speck.kind is :speck and step.mask.has_flaw(speck, cutoffs) { mask.has_flaw(speck, cutoffs) }
  } by {
    fields.other_areas_stay(before, after, speck.first())
    same_area_is_same_flaw(step.mask, mask, sieve, speck)
  }
}
