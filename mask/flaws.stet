// Finds specks and pinholes, straight from the bit planes.

part of cutout

pub type FlawKind =
  | speck    // Connected pixels that are above the clear cutoff.
  | pinhole  // Connected pixels that are below the solid cutoff, and don't reach the border.

// `area` counts its pixels, and x and y are the first of those in reading order. `bounds` may
// also hold pixels of other areas, so don't erase or fill all of it.
pub data Flaw { kind: FlawKind, area: Int, x: Int, y: Int, bounds: Rect }

// The pixels that could be part of this kind of flaw.
spec fn Mask.field(self, sieve: Sieve) -> Field {
  opaque

  claim result.is_valid() and result.width == @width and result.height == @height
  claim every p: Point {
    result.has(p) == (result.covers(p) and sieve.includes(@pixel(p.x, p.y)))
  }

  Field.of(@width, @height, p => sieve.includes(@pixel(p.x, p.y)))
}

// Says that a flaw is one of this mask's, whatever its size. It has the first pixel, the count and
// the bounds of a whole connected area.
pub spec fn Mask.has_flaw(self, flaw: Flaw, cutoffs: Cutoffs) -> Bool {
  opaque

  (field, first) = (@field(Sieve { kind: flaw.kind, cutoffs }), point(flaw.x, flaw.y))
  Rect { x, y, width, height } = flaw.bounds
  area = field.area_of(first)
  area.starts_at(first)
    and area.size() == flaw.area
    and area.has_bounds(x, y, x + width, y + height)
    and (flaw.kind is :speck or field.encloses(first))
}

pub spec fn Mask.has_small_flaw(
  self,
  flaw: Flaw,
  kind: FlawKind,
  smaller_than: Int,
  cutoffs: Cutoffs,
) -> Bool {
  @has_flaw(flaw, cutoffs) and flaw.kind == kind and flaw.area < smaller_than
}

// Says that specks come first, and each kind in reading order, so that no flaw is listed twice.
pub spec fn flaws_are_in_order(flaws: [Flaw]) -> Bool {
  every later in 0..flaws.size {
    every earlier in 0..later {
      (a, b) = (flaws[earlier], flaws[later])
      if a.kind == b.kind { point(a.x, a.y).is_before(point(b.x, b.y)) } else { a.kind is :speck }
    }
  }
}

// Lists the specks and then the pinholes that have fewer pixels than `smaller_than`.
pub fn Mask.flaws(self, smaller_than: Int, cutoffs: Cutoffs = default_cutoffs) -> List<Flaw> {
  claim never panics
  claim terminates
  claim flaws_are_in_order(result)
  claim every flaw in result { flaw.area < smaller_than }
  claim every flaw: Flaw {
    result.has(flaw) == (@has_flaw(flaw, cutoffs) and flaw.area < smaller_than)
  }

  // Flooding uses all cores by itself, while labeling uses one for each kind.
  if smaller_than <= floods.max_limit or @bands.size <= 1 {
    return @specks(smaller_than, cutoffs) + @pinholes(smaller_than, cutoffs)
  }

  (specks, pinholes) = parallel.both_complete(
    () => @specks(smaller_than, cutoffs),
    () => @pinholes(smaller_than, cutoffs),
  )
  specks + pinholes
}

// Lists the specks that have fewer pixels than `smaller_than`, in reading order.
pub fn Mask.specks(self, smaller_than: Int, cutoffs: Cutoffs = default_cutoffs) -> List<Flaw> {
  claim never panics
  claim terminates
  claim flaws_are_in_order(result)
  claim every flaw in result { flaw.kind is :speck and flaw.area < smaller_than }
  claim every flaw: Flaw {
    result.has(flaw) == @has_small_flaw(flaw, :speck, smaller_than, cutoffs)
  }

  @find_flaws(:speck, smaller_than, cutoffs)
}

// Lists the pinholes that have fewer pixels than `smaller_than`, in reading order.
pub fn Mask.pinholes(self, smaller_than: Int, cutoffs: Cutoffs = default_cutoffs) -> List<Flaw> {
  claim never panics
  claim terminates
  claim flaws_are_in_order(result)
  claim every flaw in result { flaw.kind is :pinhole and flaw.area < smaller_than }
  claim every flaw: Flaw {
    result.has(flaw) == @has_small_flaw(flaw, :pinhole, smaller_than, cutoffs)
  }

  @find_flaws(:pinhole, smaller_than, cutoffs)
}

fn Mask.find_flaws(self, kind: FlawKind, smaller_than: Int, cutoffs: Cutoffs) -> List<Flaw> {
  claim never panics
  claim flaws_are_in_order(result)
  claim every flaw in result { flaw.kind == kind and flaw.area < smaller_than }
  claim every flaw: Flaw {
    result.has(flaw) == @has_small_flaw(flaw, kind, smaller_than, cutoffs)
  }

  found = @regions_below(Sieve { kind, cutoffs }, smaller_than)
  flaws = found.filter_map(region => @flaw_of(kind, region))
  prove every region in found {
    if @flaw_of(kind, region) is some(flaw) { @has_flaw(flaw, cutoffs) }
  }

  prove every flaw: Flaw {
    if @has_small_flaw(flaw, kind, smaller_than, cutoffs) { flaws.has(flaw) }
  } by {
    flaw_is_found(self, flaw, cutoffs, smaller_than, found)
  }

  flaws
}

// Returns none for a gap that reaches the border.
inline fn Mask.flaw_of(self, kind: FlawKind, region: Region) -> Flaw? {
  Region { area, first_x, left, top, right, bottom } = region
  reaches_border = left == 0 or top == 0 or right == @width or bottom == @height
  if kind is :pinhole and reaches_border { return none }

  bounds = Rect { x: left, y: top, width: right - left, height: bottom - top }
  Flaw { kind, area, x: first_x, y: top, bounds }
}

spec fn Mask.search(self, sieve: Sieve, limit: Int) -> Search {
  Search { field: @field(sieve), is_for_gaps: sieve.kind is :pinhole, limit }
}

// Lists whole regions that are below the size, in reading order, and misses none that's a flaw.
fn Mask.regions_below(self, sieve: Sieve, smaller_than: Int) -> List<Region> {
  spec search = @search(sieve, smaller_than)
  claim never panics
  claim are_in_reading_order(result)
  claim every region in result {
    region.is_area_in(@field(sieve)) and region.area < smaller_than
  }

  claim every p: Point {
    if search.wants(p) { any_starts_at(result, p) }
  }

  if smaller_than > floods.max_limit { return @label_regions(sieve).regions_below(smaller_than) }
  if smaller_than > 1 { return @flood_regions(sieve, smaller_than) }

  []
}
