// Finds specks and pinholes, straight from the bit planes.

part of cutout

pub type FlawKind =
  | speck    // Connected pixels that aren't fully clear.
  | pinhole  // Connected pixels that aren't fully solid, and don't reach the mask's border.

// `area` counts its pixels, and x and y are the first of those in reading order.
pub data Flaw { kind: FlawKind, area: Int, x: Int, y: Int, bounds: Rect }

// Lists the specks and then the pinholes that have fewer pixels than `smaller_than`.
pub fn Mask.flaws(self, smaller_than: Int) -> List<Flaw> {
  claim every flaw in result { flaw.area < smaller_than }

  @specks(smaller_than) + @pinholes(smaller_than)
}

// Lists the specks that have fewer pixels than `smaller_than`, in reading order.
pub fn Mask.specks(self, smaller_than: Int) -> List<Flaw> {
  claim every flaw in result { flaw.kind is :speck and flaw.area < smaller_than }

  @find_flaws(:speck, smaller_than)
}

// Lists the pinholes that have fewer pixels than `smaller_than`, in reading order.
pub fn Mask.pinholes(self, smaller_than: Int) -> List<Flaw> {
  claim every flaw in result { flaw.kind is :pinhole and flaw.area < smaller_than }

  @find_flaws(:pinhole, smaller_than)
}

fn Mask.find_flaws(self, kind: FlawKind, smaller_than: Int) -> List<Flaw> {
  claim every flaw in result { flaw.kind == kind and flaw.area < smaller_than }

  var flaws = List<Flaw>()
  @find_regions(kind).each_region(region => {
    Region { area, first_x, left, top, right, bottom } = region
    reaches_border = left == 0 or top == 0 or right == @width or bottom == @height
    if area < smaller_than and not (kind is :pinhole and reaches_border) {
      bounds = Rect { x: left, y: top, width: right - left, height: bottom - top }
      flaws.push(Flaw { kind, area, x: first_x, y: top, bounds })
    }
  })

  flaws
}

// Returns the pixels in a tile's row that could be part of this kind of flaw.
inline fn candidate_bits(kind: FlawKind, tile: Tile, y: tiles.Offset) -> u64 {
  match kind {
    :speck => tile.solid_bits(y) | tile.soft_bits(y)
    :pinhole => ~tile.solid_bits(y)
  }
}

simd fn Mask.find_regions(self, kind: FlawKind) -> Finder {
  var finder = Finder()
  if @tiles.is_empty() { return finder }

  var columns = List<Int>(), edges = List<u32>()
  for row in 0..@rows() {
    band = @tiles[row * @columns()..(row + 1) * @columns()]
    top = row * tile_size
    height = @extent(0, row).height

    // No run starts or ends in a uniform tile that's like the one to its left.
    columns.clear()
    for column, tile in band {
      if column == 0 or tile is :mixed(_) or tile != band[column - 1] { columns.push(column) }
    }

    // If all of the tiles are uniform, the first row stands for the rest.
    step = if band.all(tile => tile is :uniform(_)) { height } else { 1 }
    for y in 0..height by step {
      find_edges(kind, band, columns, y, @width, edit edges)
      finder.add_strip(edges, u32(top + y), u32(top + y + step))
    }
  }

  finder
}

// Lists where each run starts and ends in a band's row `y`, looking only in the given columns.
inline fn find_edges(
  kind: FlawKind,
  band: [Tile],
  columns: [Int],
  y: tiles.Offset,
  width: Side,
  edit edges: List<u32>,
) {
  edges.clear()
  var pixel_before = u64(0)
  for column in columns {
    bits = candidate_bits(kind, band[column], y)
    var changes = bits ^ ((bits <<% 1) | pixel_before)
    pixel_before = bits >> 63
    while changes != 0 {
      x = column * tile_size + changes.trailing_zeros()
      if x >= width { break }
      edges.push(u32(x))
      changes = masks.clear_first_set_bit(changes)
    }
  }

  if edges.size % 2 == 1 { edges.push(u32(width)) }
}
