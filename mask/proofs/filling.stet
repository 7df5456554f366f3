// Lemmas about filling pinholes. The first two show that a pinhole takes the right opacity, and the
// rest that filling makes no speck that would be listed.

part of cutout

// What's around a pinhole is inside the mask, and isn't below the solid cutoff.
proof fn surroundings_are_solid(mask: Mask, hole: Flaw, cutoffs: Cutoffs) {
  require hole.kind is :pinhole, mask.has_flaw(hole, cutoffs)
  claim mask.is_around(hole, cutoffs, point(hole.x, hole.y - 1))
  claim every p: Point {
    if mask.is_around(hole, cutoffs, p) {
      0 <= p.x < mask.width and 0 <= p.y < mask.height and mask.pixel(p.x, p.y) >= cutoffs.solid
    }
  }

  field = mask.field(Sieve { kind: :pinhole, cutoffs })
  prove field.encloses(hole.first()) and field.area_of(hole.first()).starts_at(hole.first())
  prove mask.is_in_flaw(hole, cutoffs, hole.x, hole.y)
  prove not field.area_of(hole.first()).has(point(hole.x, hole.y - 1))
}

proof fn peak_gives_least_around(
  mask: Mask,
  hole: Flaw,
  cutoffs: Cutoffs,
  near: [Piece],
  peak: u8,
) {
  spec gauge = Gauge.transparency(cutoffs.solid)
  spec field = mask.field(Sieve { kind: :pinhole, cutoffs })

  require hole.kind is :pinhole, mask.has_flaw(hole, cutoffs)
  require every p: Point {
    any_covers(near, p)
      == (field.covers(p)
        and any own: Point { field.connects(hole.first(), own) and own.touches(p) })
  }

  require every p: Point {
    if any_covers(near, p) { mask.reading_at(gauge, p) <= peak }
  }

  require peak == 0 or any p: Point { any_covers(near, p) and mask.reading_at(gauge, p) == peak }

  claim mask.is_mend_for(hole, cutoffs, 255 - peak)

  surroundings_are_solid(mask, hole, cutoffs)
  prove every p: Point {
    if mask.is_around(hole, cutoffs, p) {
      any_covers(near, p) and mask.reading_at(gauge, p) == 255 - mask.pixel(p.x, p.y)
    }
  }
}

// Filling can join specks, but the result is no stronger than one of those, and no smaller.
proof fn filling_makes_no_speck(mask: Mask, cutoffs: Cutoffs, step: Step) {
  require mask.has_mended(Sieve { kind: :pinhole, cutoffs }, step)
  claim every speck: Flaw {
    if speck.kind is :speck and step.mask.has_flaw(speck, cutoffs) {
      mask.has_speck_like(cutoffs, speck.area, speck.strength)
    }
  } by {
    speck_grew_from_one(mask, cutoffs, step, speck)
  }
}

spec fn Mask.has_speck_like(self, cutoffs: Cutoffs, most_area: Int, least_strength: Int) -> Bool {
  any speck: Flaw {
    speck.kind is :speck
      and @has_flaw(speck, cutoffs)
      and speck.area <= most_area
      and speck.strength >= least_strength
  }
}

proof fn speck_grew_from_one(mask: Mask, cutoffs: Cutoffs, step: Step, speck: Flaw) {
  require mask.has_mended(Sieve { kind: :pinhole, cutoffs }, step)
  require speck.kind is :speck, step.mask.has_flaw(speck, cutoffs)
  claim mask.has_speck_like(cutoffs, speck.area, speck.strength)

  sieve = Sieve { kind: :speck, cutoffs }
  (before, after) = (mask.field(sieve), step.mask.field(sieve))
  area = after.area_of(speck.first())
  unfold step.mask.has_flaw(speck, cutoffs)
  prove every p: Point {
    if before.has(p) { after.has(p) }
  } by {
    mended_pixel_is_out(mask, Sieve { kind: :pinhole, cutoffs }, step, p)
  }

  // This is the pixel of the speck's that was strongest before.
  source = area.least_by(p => 0 - mask.pixel(p.x, p.y))
  prove every p: Point {
    if area.has(p) { step.mask.pixel(p.x, p.y) <= mask.pixel(source.x, source.y) }
  } by {
    opacity_has_a_source(mask, cutoffs, step, p)
  }

  fields.area_is_shared(after, speck.first(), source)
  fields.area_carries_over(before, after, source)
  fields.part_is_no_larger(before.area_of(source), area)
  area_is_a_flaw(mask, sieve, source)
}

// A filled pixel takes its opacity from one that it's then connected to.
proof fn opacity_has_a_source(mask: Mask, cutoffs: Cutoffs, step: Step, p: Point) {
  spec after = step.mask.field(Sieve { kind: :speck, cutoffs })
  spec (gaps, now) = (Sieve { kind: :pinhole, cutoffs }, step.mask.pixel(p.x, p.y))

  require mask.has_mended(gaps, step), after.has(p)

  claim any source: Point {
    after.connects(p, source) and mask.pixel(source.x, source.y) == now
  }

  prove mask.is_mended(step.flaws, cutoffs, p.x, p.y, now) and after.connects(p, p)
  if step.flaws.first_where(
    hole => mask.is_in_flaw(hole, cutoffs, p.x, p.y) and mask.is_mend_for(hole, cutoffs, now)
  ) is some(hole) {
    prove every q: Point {
      if mask.field(gaps).connects(hole.first(), q) { after.has(q) }
    } by {
      mended_pixel_is_out(mask, gaps, step, q)
    }

    fields.area_carries_over(mask.field(gaps), after, hole.first())
    fields.area_is_shared(after, hole.first(), p)
    fields.area_has_its_neighbors(after, hole.first())
    surroundings_are_solid(mask, hole, cutoffs)
    prove every q: Point {
      if mask.is_around(hole, cutoffs, q) { after.connects(p, q) }
    } by {
      mended_pixel_is_out(mask, gaps, step, q)
      prove after.has(q)

      // Going by way of the hole's first pixel keeps the search short in a user's release.
      prove after.connects(hole.first(), q) by { unfold mask.is_around(hole, cutoffs, q) }
    }
  }
}
