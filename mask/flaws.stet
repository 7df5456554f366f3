// Finds specks and pinholes, straight from the bit planes.

part of cutout

pub type FlawKind =
  | speck    // Connected pixels that aren't fully clear.
  | pinhole  // Connected pixels that aren't fully solid, and don't reach the mask's border.

// `area` counts its pixels, and x and y are the first of those in reading order.
pub data Flaw { kind: FlawKind, area: Int, x: Int, y: Int, bounds: Rect }

// The pixels that could be part of this kind of flaw.
spec fn Mask.field(self, kind: FlawKind) -> Field {
  opaque

  claim result.is_valid() and result.width == @width and result.height == @height
  claim every p: Point {
    result.has(p) == (result.covers(p) and kind.includes(@pixel(p.x, p.y)))
  }

  Field.of(@width, @height, p => kind.includes(@pixel(p.x, p.y)))
}

spec fn FlawKind.includes(self, opacity: u8) -> Bool {
  match self {
    :speck => opacity != 0
    :pinhole => opacity != 255
  }
}

// Lists the specks and then the pinholes that have fewer pixels than `smaller_than`.
pub fn Mask.flaws(self, smaller_than: Int) -> List<Flaw> {
  claim every flaw in result { flaw.area < smaller_than }

  // Flooding uses all cores by itself, while labeling uses one for each kind.
  if smaller_than <= floods.max_limit or @bands.size <= 1 {
    return @specks(smaller_than) + @pinholes(smaller_than)
  }

  (specks, pinholes) =
    parallel.both_complete(() => @specks(smaller_than), () => @pinholes(smaller_than))
  specks + pinholes
}

// Lists the specks that have fewer pixels than `smaller_than`, in reading order.
pub fn Mask.specks(self, smaller_than: Int) -> List<Flaw> {
  claim every flaw in result { flaw.kind is :speck and flaw.area < smaller_than }

  @find_flaws(:speck, smaller_than)
}

// Lists the pinholes that have fewer pixels than `smaller_than`, in reading order.
pub fn Mask.pinholes(self, smaller_than: Int) -> List<Flaw> {
  claim every flaw in result { flaw.kind is :pinhole and flaw.area < smaller_than }

  @find_flaws(:pinhole, smaller_than)
}

fn Mask.find_flaws(self, kind: FlawKind, smaller_than: Int) -> List<Flaw> {
  claim every flaw in result { flaw.kind == kind and flaw.area < smaller_than }

  var flaws = List<Flaw>()
  @each_region(kind, smaller_than, region => {
    Region { area, first_x, left, top, right, bottom } = region
    reaches_border = left == 0 or top == 0 or right == @width or bottom == @height
    if area < smaller_than and not (kind is :pinhole and reaches_border) {
      bounds = Rect { x: left, y: top, width: right - left, height: bottom - top }
      flaws.push(Flaw { kind, area, x: first_x, y: top, bounds })
    }
  })

  flaws
}

// Visits regions in reading order, and misses none that's a flaw below the size.
inline fn Mask.each_region(self, kind: FlawKind, smaller_than: Int, visit: fn(Region)) {
  if smaller_than > floods.max_limit {
    for region in @label_regions(kind).regions_below(smaller_than) { visit(region) }
  } else if smaller_than > 1 {
    for found in parallel.filled_by(@bands.size, row => @flood_band(kind, row, smaller_than)) {
      for region in found { visit(region) }
    }
  }
}

// Returns the regions that start in a band and are below the limit, in reading order.
simd fn Mask.flood_band(self, kind: FlawKind, row: Int, limit: floods.Limit) -> List<Region> {
  proved require 0 <= row < @bands.size

  // Each column's strip is read once, and kept until one further on takes its place.
  var found = List<Region>(), strips = [floods.blank_strip; 4], next_column = -1
  band = @bands[row]
  for column in 0..@columns() {
    if not may_hold_flaw(band.tile(column), kind, @extent(column, row)) { continue }

    for near in max(column - 1, next_column)..=column + 1 {
      @read_strip(kind, near, row, edit strips[near & 3])
    }

    next_column = column + 2
    (left, middle, right) = (strips[(column - 1) & 3], strips[column & 3], strips[(column + 1) & 3])
    floods.find_in_tile(left, middle, right, column * tile_size, row * tile_size, limit, edit found)
  }

  found.sort_by(region => (region.top, region.first_x))
  found
}

// Says whether a flaw that a flood would report could have a pixel in this tile. It can't if all of
// the tile would be part of it, and that's too much.
inline fn may_hold_flaw(tile: Tile, kind: FlawKind, extent: Extent) -> Bool {
  area = extent.width * extent.height
  if area < floods.max_limit { return true }
  if tile is :uniform(_) { return false }

  match kind {
    :speck => tile.value_count() < area
    :pinhole => tile.has_solid_pixel()
  }
}

simd fn Mask.read_strip(self, kind: FlawKind, column: Int, row: Int, edit strip: Strip) {
  proved require 0 <= row < @bands.size

  above = @last_candidates_at(kind, column, row - 1)
  floods.join(
    edit strip,
    above,
    @candidates_at(kind, column, row),
    @candidates_at(kind, column, row + 1),
  )
}

// Like `candidates_in`, but for any column and row. All around the mask is clear, so a gap that
// reaches the border is too large to be a pinhole.
inline fn Mask.candidates_at(self, kind: FlawKind, column: Int, row: Int) -> Plane {
  outside = rows.all_bits_if(kind is :pinhole)
  if not (0 <= column < @columns() and 0 <= row < @bands.size) { return [outside; tile_size] }

  var plane = candidates_in(@tile(column, row), kind)
  extent = @extent(column, row)
  if extent.width < tile_size or extent.height < tile_size {
    inside = extent.plane()
    for y in 0..tile_size { plane[y] = (plane[y] & inside[y]) | (outside & ~inside[y]) }
  }

  plane
}

// Returns the pixels of a tile that could be part of this kind of flaw.
inline fn candidates_in(tile: Tile, kind: FlawKind) -> Plane {
  proved require tile.is_readable()
  claim never panics
  claim every y in 0..tile_size {
    every x in 0..tile_size { has_bit(result[y], x) == kind.includes(tile.pixel(x, y)) }
  }

  match kind {
    :speck => tile.shown_plane()
    :pinhole => tile.see_through_plane()
  }
}

// Returns just the last row of `candidates_at`, for a row of tiles above the bottom one.
inline fn Mask.last_candidates_at(self, kind: FlawKind, column: Int, row: Int) -> u64 {
  if not (0 <= column < @columns() and row >= 0) { return rows.all_bits_if(kind is :pinhole) }

  inside = rows.first_bits(@extent(column, row).width)
  (solid, soft) = @tile(column, row).row_bits(tile_size - 1)
  match kind {
    :speck => (solid | soft) & inside
    :pinhole => ~(solid & inside)
  }
}
