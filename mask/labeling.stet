// Finds flaws of any size, by listing each row's runs and labeling every region.

part of cutout

simd fn Mask.label_regions(self, sieve: Sieve, limits: Limits) -> Finder {
  spec field = @field(sieve)
  claim never panics
  claim result.limits == limits and result.has_read(field, @height)

  var finder = Finder(limits, proof_only(field))
  var candidates = List<Candidates>()
  var edges = List<u32>()
  for row in 0..@bands.size {
    invariant finder.limits == limits and finder.has_read(field, min(row * tile_size, @height))

    top = row * tile_size
    height = @height_at(row)

    // If all of the tiles are uniform, the first row stands for the rest.
    step: Int = if @list_candidates(sieve, row, edit candidates) { height } else { 1 }
    var y = 0
    while y < height {
      invariant 0 <= y <= height and (step == 1 or y == 0 or y == height)
      invariant finder.limits == limits and finder.has_read(field, top + y)

      find_edges(candidates, y, @width, proof_only(field), top, edit edges)
      finder.add_strip(edges, u32(top + y), u32(top + y + step))
      y += step
    }
  }

  finder
}

// A tile's column, and its pixels that could be part of a flaw.
data Candidates { column: Int, plane: Plane }

// Where one of the listed tiles starts, or `end` for the one after the last.
spec fn left_of(candidates: [Candidates], at: Int, end: Int) -> Int {
  if 0 <= at < candidates.size { candidates[at].column * tile_size } else { end }
}

// Says that the tiles have a band's row `y` as far as `end`. Each one's last pixel goes on until
// the next starts.
spec fn have_row(
  candidates: [Candidates],
  field: Field,
  top: Int,
  y: tiles.Offset,
  end: Int,
) -> Bool {
  left_of(candidates, 0, end) == 0 and every at, tile in candidates {
    (left, right) = (tile.column * tile_size, left_of(candidates, at + 1, end))
    0 <= left < right <= end and is_stretch(tile.plane[y], field, left, right, top + y)
  }
}

spec fn is_stretch(bits: u64, field: Field, left: Int, right: Int, y: Int) -> Bool {
  every x in left..right {
    field.has(point(x, y)) == has_bit(bits, min(x - left, tile_size - 1))
  }
}

// Lists a band's tiles, but leaves out each uniform one that's like the one to its left, since no
// run starts or ends there. Returns whether they're all uniform.
inline fn Mask.list_candidates(
  self,
  sieve: Sieve,
  row: Int,
  edit candidates: List<Candidates>,
) -> Bool {
  spec field = @field(sieve)
  spec top = row * tile_size
  spec height = band_height(@height, row)
  proved require 0 <= row < @bands.size
  claim never panics
  claim every y in 0..height { have_row(candidates, field, top, y, @width) }
  claim if result { regions.rows_are_alike(field, top, top + height) }

  band = @bands[row]
  candidates.clear()
  var left_opacity: u8? = none, are_uniform = true
  for column in 0..@columns() {
    invariant every y in 0..height {
      have_row(candidates, field, top, y, min(column * tile_size, @width))
    }

    invariant if left_opacity is some(opacity) {
      ends_with(candidates, column, sieve.includes(opacity))
    }

    invariant if are_uniform {
      every done in 0..column { band.content(done) is :uniform(_) }
    }

    spec before = candidates
    tile = band.tile(column)
    opacity = tile.uniform_opacity()
    if opacity is none { are_uniform = false }
    if opacity is none or opacity != left_opacity {
      candidates.push(Candidates { column, plane: candidates_in(tile, sieve) })
    }

    prove every y in 0..height {
      have_row(candidates, field, top, y, min((column + 1) * tile_size, @width))
    } by {
      tile_is_listed(self, sieve, column, row, y, before, candidates)
    }

    left_opacity = opacity
  }

  are_uniform
}

// Says that the last tile is to the left of `column`, and that all of its rows end alike.
spec fn ends_with(candidates: [Candidates], column: Int, is_set: Bool) -> Bool {
  candidates.last() is some(tile)
    and tile.column < column
    and every y in 0..tile_size { has_bit(tile.plane[y], tile_size - 1) == is_set }
}

// Lists where each run starts and ends in a band's row `y`, looking only in the given tiles.
inline fn find_edges(
  candidates: [Candidates],
  y: tiles.Offset,
  width: Side,
  field: ProofOnly<Field>,
  top: Side,
  edit edges: List<u32>,
) {
  proved require have_row(candidates, field, top, y, width)
  claim never panics
  claim edges.size % 2 == 0 and regions.are_edges(edges, field, top + y, width)

  edges.clear()
  var pixel_before = u64(0)
  for at, tile in candidates {
    invariant are_edges_before(edges, field, top + y, left_of(candidates, at, width))
    invariant at == candidates.size or pixel_before == edges.size % 2

    bits = tile.plane[y]
    add_edges(bits, pixel_before, tile.column * tile_size, width, field, top + y, edit edges)
    pixel_before = bits >> 63
  }

  if edges.size % 2 == 1 { edges.push(u32(width)) }
}

spec fn are_edges_before(edges: [u32], field: Field, y: Int, end: Int) -> Bool {
  regions.are_edges(edges, field, y, end) and (edges.size == 0 or edges[edges.size - 1] < end)
}

// Adds the edges in one row of the tile that starts at `left`.
inline fn add_edges(
  bits: u64,
  pixel_before: u64,
  left: Int,
  width: Side,
  _field: ProofOnly<Field>,
  _y: Int,
  edit edges: List<u32>,
) {
  spec right = min(left + tile_size, width)
  proved require 0 <= left < width, is_stretch(bits, _field, left, right, _y)
  proved require are_edges_before(edges, _field, _y, left), pixel_before == edges.size % 2
  claim never panics
  claim are_edges_before(edges, _field, _y, right)
  claim (edges.size % 2 == 1) == has_bit(bits, right - left - 1)

  var changes = bits ^ ((bits <<% 1) | pixel_before)
  spec var done = 0
  while changes != 0 and left + changes.trailing_zeros() < width {
    invariant 0 <= done <= right - left and are_edges_before(edges, _field, _y, left + done)
    invariant (edges.size % 2 == 1) == bit_before(bits, pixel_before, done)

    // The bits that are left mark the later pixels that differ from the one before.
    invariant are_changes_from(changes, bits, pixel_before, done)

    k = masks.first_set_bit(changes)
    proof nothing_changes(changes, bits, pixel_before, done, k)
    proof edges_go_on(edges, _field, _y, left + done, left + k)
    proof edge_is_added(edges, _field, _y, u32(left + k))
    edges.push(u32(left + k))
    changes = masks.clear_first_set_bit(changes)
    spec done = k + 1
  }

  proof nothing_changes(changes, bits, pixel_before, done, right - left)
  proof edges_go_on(edges, _field, _y, left + done, right)
}

spec fn bit_before(bits: u64, pixel_before: u64, k: Int) -> Bool {
  if k == 0 { pixel_before == 1 } else { has_bit(bits, k - 1) }
}

spec fn are_changes_from(changes: u64, bits: u64, pixel_before: u64, start: Int) -> Bool {
  every k in 0..tile_size {
    has_bit(changes, k) == (k >= start and has_bit(bits, k) != bit_before(bits, pixel_before, k))
  }
}
