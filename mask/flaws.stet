// Lists specks and pinholes.

part of cutout

pub type FlawKind =
  | speck    // Connected pixels that are above the clear cutoff.
  | pinhole  // Connected pixels that are below the solid cutoff, and don't reach the border.

// `area` counts its pixels, and x and y are the first of those in reading order. `bounds` may
// also hold pixels of other areas, so don't erase or fill all of it. `strength` is a speck's
// greatest opacity, or 255 minus a pinhole's least.
pub data Flaw { kind: FlawKind, area: Int, x: Int, y: Int, bounds: Rect, strength: u8 }

inline spec fn Flaw.first(self) -> Point { point(@x, @y) }

// The pixels that could be part of this kind of flaw.
spec fn Mask.field(self, sieve: Sieve) -> Field {
  opaque

  claim result.is_valid() and result.width == @width and result.height == @height
  claim every p: Point {
    result.has(p) == (result.covers(p) and sieve.includes(@pixel(p.x, p.y)))
  }

  Field.of(@width, @height, p => sieve.includes(@pixel(p.x, p.y)))
}

// How much one pixel of this kind of flaw shows.
spec fn Mask.strength_at(self, kind: FlawKind, p: Point) -> Int {
  match kind {
    :speck => @pixel(p.x, p.y)
    :pinhole => 255 - @pixel(p.x, p.y)
  }
}

spec fn Mask.has_strength(self, kind: FlawKind, area: Field, strength: Int) -> Bool {
  (any p: Point { area.has(p) and @strength_at(kind, p) == strength }) and every p: Point {
    if area.has(p) { @strength_at(kind, p) <= strength }
  }
}

// Says that a flaw is one of this mask's, however large or weak. It has the first pixel, the count,
// the bounds and the strength of a whole connected area.
pub spec fn Mask.has_flaw(self, flaw: Flaw, cutoffs: Cutoffs) -> Bool {
  opaque

  (field, first) = (@field(Sieve { kind: flaw.kind, cutoffs }), point(flaw.x, flaw.y))
  Rect { x, y, width, height } = flaw.bounds
  area = field.area_of(first)
  area.starts_at(first)
    and area.size() == flaw.area
    and area.has_bounds(x, y, x + width, y + height)
    and @has_strength(flaw.kind, area, flaw.strength)
    and (flaw.kind is :speck or field.encloses(first))
}

// Says that a pixel is one of a flaw's own.
pub spec fn Mask.is_in_flaw(self, flaw: Flaw, cutoffs: Cutoffs, x: Int, y: Int) -> Bool {
  @field(Sieve { kind: flaw.kind, cutoffs }).connects(flaw.first(), point(x, y))
}

pub spec fn Mask.is_in_any(self, flaws: [Flaw], cutoffs: Cutoffs, x: Int, y: Int) -> Bool {
  any flaw in flaws { @is_in_flaw(flaw, cutoffs, x, y) }
}

pub inline spec fn Flaw.is_small_and_strong(self, smaller_than: Int, least_strength: u8) -> Bool {
  @area < smaller_than and @strength >= least_strength
}

// Says that specks come first, and each kind in reading order, so that no flaw is listed twice.
pub spec fn flaws_are_in_order(flaws: [Flaw]) -> Bool {
  every later in 0..flaws.size {
    every earlier in 0..later {
      (a, b) = (flaws[earlier], flaws[later])
      if a.kind == b.kind { point(a.x, a.y).is_before(point(b.x, b.y)) } else { a.kind is :speck }
    }
  }
}

// Lists the specks and then the pinholes that have fewer pixels than `smaller_than`, and are no
// weaker than `least_strength`.
pub fn Mask.flaws(
  self,
  smaller_than: Int,
  cutoffs: Cutoffs = default_cutoffs,
  least_strength: u8 = 0,
) -> List<Flaw> {
  claim never panics
  claim terminates
  claim flaws_are_in_order(result)
  claim every flaw: Flaw {
    result.has(flaw)
      == (@has_flaw(flaw, cutoffs) and flaw.is_small_and_strong(smaller_than, least_strength))
  }

  // Flooding uses all cores by itself, while labeling uses one for each kind.
  if smaller_than <= floods.max_limit or @bands.size <= 1 {
    return @specks(smaller_than, cutoffs, least_strength)
      + @pinholes(smaller_than, cutoffs, least_strength)
  }

  (specks, pinholes) = parallel.both_complete(
    () => @specks(smaller_than, cutoffs, least_strength),
    () => @pinholes(smaller_than, cutoffs, least_strength),
  )
  specks + pinholes
}

// Lists just the specks that `flaws` does, in reading order.
pub fn Mask.specks(
  self,
  smaller_than: Int,
  cutoffs: Cutoffs = default_cutoffs,
  least_strength: u8 = 0,
) -> List<Flaw> {
  claim never panics
  claim terminates
  claim flaws_are_in_order(result)
  claim every flaw: Flaw {
    result.has(flaw)
      == (@has_flaw(flaw, cutoffs)
        and flaw.kind is :speck
        and flaw.is_small_and_strong(smaller_than, least_strength))
  }

  @find<Listed>(Query {
    sieve: Sieve { kind: :speck, cutoffs },
    smaller_than,
    least_strength,
  }).flaws
}

// Lists just the pinholes that `flaws` does, in reading order.
pub fn Mask.pinholes(
  self,
  smaller_than: Int,
  cutoffs: Cutoffs = default_cutoffs,
  least_strength: u8 = 0,
) -> List<Flaw> {
  claim never panics
  claim terminates
  claim flaws_are_in_order(result)
  claim every flaw: Flaw {
    result.has(flaw)
      == (@has_flaw(flaw, cutoffs)
        and flaw.kind is :pinhole
        and flaw.is_small_and_strong(smaller_than, least_strength))
  }

  @find<Listed>(Query {
    sieve: Sieve { kind: :pinhole, cutoffs },
    smaller_than,
    least_strength,
  }).flaws
}
