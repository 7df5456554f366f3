// Finds specks and pinholes, straight from the bit planes.

part of cutout

import arrays

pub type FlawKind =
  | speck    // Connected pixels that aren't fully clear.
  | pinhole  // Connected pixels that aren't fully solid, and don't reach the mask's border.

// `area` counts its pixels, and x and y are the first of those in reading order.
pub data Flaw { kind: FlawKind, area: Int, x: Int, y: Int, bounds: Rect }

// Lists the specks and then the pinholes that have fewer pixels than `smaller_than`.
pub fn Mask.flaws(self, smaller_than: Int) -> List<Flaw> {
  claim every flaw in result { flaw.area < smaller_than }

  (specks, pinholes) =
    parallel.both_complete(() => @specks(smaller_than), () => @pinholes(smaller_than))
  specks + pinholes
}

// Lists the specks that have fewer pixels than `smaller_than`, in reading order.
pub fn Mask.specks(self, smaller_than: Int) -> List<Flaw> {
  claim every flaw in result { flaw.kind is :speck and flaw.area < smaller_than }

  @find_flaws(:speck, smaller_than)
}

// Lists the pinholes that have fewer pixels than `smaller_than`, in reading order.
pub fn Mask.pinholes(self, smaller_than: Int) -> List<Flaw> {
  claim every flaw in result { flaw.kind is :pinhole and flaw.area < smaller_than }

  @find_flaws(:pinhole, smaller_than)
}

fn Mask.find_flaws(self, kind: FlawKind, smaller_than: Int) -> List<Flaw> {
  claim every flaw in result { flaw.kind == kind and flaw.area < smaller_than }

  var flaws = List<Flaw>()
  @find_regions(kind).each_region(region => {
    Region { area, first_x, left, top, right, bottom } = region
    reaches_border = left == 0 or top == 0 or right == @width or bottom == @height
    if area < smaller_than and not (kind is :pinhole and reaches_border) {
      bounds = Rect { x: left, y: top, width: right - left, height: bottom - top }
      flaws.push(Flaw { kind, area, x: first_x, y: top, bounds })
    }
  })

  flaws
}

// Returns the pixels of a tile that could be part of this kind of flaw.
inline fn candidates_in(tile: Tile, kind: FlawKind) -> Plane {
  match kind {
    :speck => tile.shown_plane()
    :pinhole => arrays.map(tile.solid_plane(), bits => ~bits)
  }
}

// A tile's column, and its pixels that could be part of a flaw.
data Candidates { column: Int, plane: Plane }

simd fn Mask.find_regions(self, kind: FlawKind) -> Finder {
  var finder = Finder(), candidates = List<Candidates>(), edges = List<u32>()
  for row, band in @bands {
    top = row * tile_size
    height = @extent(0, row).height

    // No run starts or ends in a uniform tile that's like the one to its left. If all of the tiles
    // are uniform, the first row stands for the rest.
    candidates.clear()
    var left_opacity: u8? = none, step: Int = height
    for column in 0..@columns() {
      tile = band.tile(column)
      opacity = tile.uniform_opacity()
      if opacity is none { step = 1 }
      if opacity is none or opacity != left_opacity {
        candidates.push(Candidates { column, plane: candidates_in(tile, kind) })
      }

      left_opacity = opacity
    }

    for y in 0..height by step {
      find_edges(candidates, y, @width, edit edges)
      finder.add_strip(edges, u32(top + y), u32(top + y + step))
    }
  }

  finder
}

// Lists where each run starts and ends in a band's row `y`, looking only in the given tiles.
inline fn find_edges(
  candidates: [Candidates],
  y: tiles.Offset,
  width: Side,
  edit edges: List<u32>,
) {
  edges.clear()
  var pixel_before = u64(0)
  for tile in candidates {
    bits = tile.plane[y]
    var changes = bits ^ ((bits <<% 1) | pixel_before)
    pixel_before = bits >> 63
    while changes != 0 {
      x = tile.column * tile_size + changes.trailing_zeros()
      if x >= width { break }
      edges.push(u32(x))
      changes = masks.clear_first_set_bit(changes)
    }
  }

  if edges.size % 2 == 1 { edges.push(u32(width)) }
}
