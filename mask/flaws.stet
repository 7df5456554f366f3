// Finds specks and pinholes, straight from the bit planes.

part of cutout

pub type FlawKind =
  | speck    // Connected pixels that aren't fully clear.
  | pinhole  // Connected pixels that aren't fully solid, and don't reach the mask's border.

// `area` counts its pixels, and x and y are the first of those in reading order. `bounds` may
// also hold pixels of other areas, so don't erase or fill all of it.
pub data Flaw { kind: FlawKind, area: Int, x: Int, y: Int, bounds: Rect }

// The pixels that could be part of this kind of flaw.
spec fn Mask.field(self, kind: FlawKind) -> Field {
  opaque

  claim result.is_valid() and result.width == @width and result.height == @height
  claim every p: Point {
    result.has(p) == (result.covers(p) and kind.includes(@pixel(p.x, p.y)))
  }

  Field.of(@width, @height, p => kind.includes(@pixel(p.x, p.y)))
}

spec fn FlawKind.includes(self, opacity: u8) -> Bool {
  match self {
    :speck => opacity != 0
    :pinhole => opacity != 255
  }
}

// Says that a flaw is one of this mask's, whatever its size. It has the first pixel, the count and
// the bounds of a whole connected area.
pub spec fn Mask.has_flaw(self, flaw: Flaw) -> Bool {
  opaque

  (field, first) = (@field(flaw.kind), point(flaw.x, flaw.y))
  Rect { x, y, width, height } = flaw.bounds
  area = field.area_of(first)
  area.starts_at(first)
    and area.size() == flaw.area
    and area.has_bounds(x, y, x + width, y + height)
    and (flaw.kind is :speck or field.encloses(first))
}

pub spec fn Mask.has_small_flaw(self, flaw: Flaw, kind: FlawKind, smaller_than: Int) -> Bool {
  @has_flaw(flaw) and flaw.kind == kind and flaw.area < smaller_than
}

// Says that specks come first, and each kind in reading order, so that no flaw is listed twice.
pub spec fn flaws_are_in_order(flaws: [Flaw]) -> Bool {
  every later in 0..flaws.size {
    every earlier in 0..later {
      (a, b) = (flaws[earlier], flaws[later])
      if a.kind == b.kind { point(a.x, a.y).is_before(point(b.x, b.y)) } else { a.kind is :speck }
    }
  }
}

// Lists the specks and then the pinholes that have fewer pixels than `smaller_than`.
pub fn Mask.flaws(self, smaller_than: Int) -> List<Flaw> {
  claim never panics
  claim terminates
  claim flaws_are_in_order(result)
  claim every flaw in result { flaw.area < smaller_than }
  claim every flaw: Flaw {
    result.has(flaw) == (@has_flaw(flaw) and flaw.area < smaller_than)
  }

  // Flooding uses all cores by itself, while labeling uses one for each kind.
  if smaller_than <= floods.max_limit or @bands.size <= 1 {
    return @specks(smaller_than) + @pinholes(smaller_than)
  }

  (specks, pinholes) =
    parallel.both_complete(() => @specks(smaller_than), () => @pinholes(smaller_than))
  specks + pinholes
}

// Lists the specks that have fewer pixels than `smaller_than`, in reading order.
pub fn Mask.specks(self, smaller_than: Int) -> List<Flaw> {
  claim never panics
  claim terminates
  claim flaws_are_in_order(result)
  claim every flaw in result { flaw.kind is :speck and flaw.area < smaller_than }
  claim every flaw: Flaw {
    result.has(flaw) == @has_small_flaw(flaw, :speck, smaller_than)
  }

  @find_flaws(:speck, smaller_than)
}

// Lists the pinholes that have fewer pixels than `smaller_than`, in reading order.
pub fn Mask.pinholes(self, smaller_than: Int) -> List<Flaw> {
  claim never panics
  claim terminates
  claim flaws_are_in_order(result)
  claim every flaw in result { flaw.kind is :pinhole and flaw.area < smaller_than }
  claim every flaw: Flaw {
    result.has(flaw) == @has_small_flaw(flaw, :pinhole, smaller_than)
  }

  @find_flaws(:pinhole, smaller_than)
}

fn Mask.find_flaws(self, kind: FlawKind, smaller_than: Int) -> List<Flaw> {
  claim never panics
  claim flaws_are_in_order(result)
  claim every flaw in result { flaw.kind == kind and flaw.area < smaller_than }
  claim every flaw: Flaw {
    result.has(flaw) == @has_small_flaw(flaw, kind, smaller_than)
  }

  found = @regions_below(kind, smaller_than)
  flaws = found.filter_map(region => @flaw_of(kind, region))
  prove every region in found {
    if @flaw_of(kind, region) is some(flaw) { @has_flaw(flaw) }
  }

  prove every flaw: Flaw {
    if @has_small_flaw(flaw, kind, smaller_than) { flaws.has(flaw) }
  } by {
    flaw_is_found(self, flaw, smaller_than, found)
  }

  flaws
}

// Returns none for a gap that reaches the border.
inline fn Mask.flaw_of(self, kind: FlawKind, region: Region) -> Flaw? {
  Region { area, first_x, left, top, right, bottom } = region
  reaches_border = left == 0 or top == 0 or right == @width or bottom == @height
  if kind is :pinhole and reaches_border { return none }

  bounds = Rect { x: left, y: top, width: right - left, height: bottom - top }
  Flaw { kind, area, x: first_x, y: top, bounds }
}

spec fn Mask.search(self, kind: FlawKind, limit: Int) -> Search {
  Search { field: @field(kind), is_for_gaps: kind is :pinhole, limit }
}

// Lists whole regions that are below the size, in reading order, and misses none that's a flaw.
fn Mask.regions_below(self, kind: FlawKind, smaller_than: Int) -> List<Region> {
  spec search = @search(kind, smaller_than)
  claim never panics
  claim are_in_reading_order(result)
  claim every region in result {
    region.is_area_in(@field(kind)) and region.area < smaller_than
  }

  claim every p: Point {
    if search.wants(p) { any_starts_at(result, p) }
  }

  if smaller_than > floods.max_limit { return @label_regions(kind).regions_below(smaller_than) }
  if smaller_than > 1 { return @flood_regions(kind, smaller_than) }

  []
}
