// Lemmas about cleaning.

part of cutout

// What's around a pinhole is inside the mask, and isn't below the solid cutoff.
proof fn rim_is_solid(mask: Mask, hole: Flaw, cutoffs: Cutoffs) {
  require hole.kind is :pinhole, mask.has_flaw(hole, cutoffs)
  claim mask.is_around(hole, cutoffs, point(hole.x, hole.y - 1))
  claim every p: Point {
    if mask.is_around(hole, cutoffs, p) {
      0 <= p.x < mask.width and 0 <= p.y < mask.height and mask.pixel(p.x, p.y) >= cutoffs.solid
    }
  }

  field = mask.field(Sieve { kind: :pinhole, cutoffs })
  prove field.encloses(hole.first()) and field.area_of(hole.first()).starts_at(hole.first())
  prove mask.is_in_flaw(hole, cutoffs, hole.x, hole.y)
  prove not field.area_of(hole.first()).has(point(hole.x, hole.y - 1))
  fields.area_has_its_neighbors(field, hole.first())
}

proof fn peak_gives_least_around(
  mask: Mask,
  hole: Flaw,
  cutoffs: Cutoffs,
  near: [Piece],
  peak: u8,
) {
  spec gauge = Gauge.transparency(cutoffs.solid)
  spec field = mask.field(Sieve { kind: :pinhole, cutoffs })

  require hole.kind is :pinhole, mask.has_flaw(hole, cutoffs)
  require every p: Point {
    any_covers(near, p) == any own: Point { field.connects(hole.first(), own) and own.touches(p) }
  }

  require every p: Point {
    if any_covers(near, p) { mask.reading_at(gauge, p) <= peak }
  }

  require peak == 0 or any p: Point { any_covers(near, p) and mask.reading_at(gauge, p) == peak }

  claim mask.is_mend_for(hole, cutoffs, 255 - peak)

  rim_is_solid(mask, hole, cutoffs)
  prove every p: Point {
    if mask.is_around(hole, cutoffs, p) {
      any_covers(near, p) and mask.reading_at(gauge, p) == 255 - mask.pixel(p.x, p.y)
    }
  }

  prove every p: Point {
    if any_covers(near, p) and mask.reading_at(gauge, p) > 0 { mask.is_around(hole, cutoffs, p) }
  }
}

proof fn painted_pixel_is_mended(
  mask: Mask,
  flaws: [Flaw],
  cutoffs: Cutoffs,
  marks: [Stroke],
  p: Point,
  now: u8,
) {
  require mask.has_mends(flaws, cutoffs, marks), is_painted(marks, p, mask.pixel(p.x, p.y), now)
  claim mask.is_mended(flaws, cutoffs, p.x, p.y, now)
}
