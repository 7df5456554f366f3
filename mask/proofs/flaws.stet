// A lemma about what a flaw is.

part of cutout

// Each connected area has a first pixel, bounds and a strength, so some flaw describes it.
proof fn area_is_a_flaw(mask: Mask, sieve: Sieve, p: Point) {
  spec field = mask.field(sieve)
  spec area = field.area_of(p)

  require field.has(p), sieve.kind is :speck or field.encloses(p)

  claim any flaw: Flaw {
    mask.has_flaw(flaw, sieve.cutoffs)
      and flaw.kind == sieve.kind
      and field.connects(flaw.first(), p)
      and flaw.area == area.size()
      and flaw.strength >= mask.strength_at(sieve.kind, p)
  }

  first = area.least_by(q => q.y * (1 << 31) + q.x)
  (left, right, bottom) =
    (area.least_by(q => q.x), area.least_by(q => -q.x), area.least_by(q => -q.y))
  strongest = area.least_by(q => -mask.strength_at(sieve.kind, q))
  fields.area_is_shared(field, p, first)
  same = field.area_of(first)
  prove every q: Point { same.has(q) == area.has(q) }

  strength = mask.strength_at(sieve.kind, strongest)
  bounds = Rect {
    x: left.x,
    y: first.y,
    width: right.x + 1 - left.x,
    height: bottom.y + 1 - first.y,
  }

  flaw = Flaw {
    kind: sieve.kind,
    area: area.size(),
    x: first.x,
    y: first.y,
    bounds,
    strength: u8(strength),
  }

  prove mask.has_flaw(flaw, sieve.cutoffs)
}
