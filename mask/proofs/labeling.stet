// Lemmas about finding the edges of a row's runs.

part of cutout

// A tile is either added to the list, or goes on from the last one there.
proof fn tile_is_listed(
  mask: Mask,
  sieve: Sieve,
  column: Int,
  row: Int,
  y: tiles.Offset,
  before: [Candidates],
  after: [Candidates],
) {
  spec (left, top) = (column * tile_size, row * tile_size)
  spec right = min(left + tile_size, mask.width)

  require mask.tiling().has_tile(column, row), top + y < mask.height
  require have_row(before, mask.field(sieve), top, y, left), after.size > 0
  require after == before
    or (after[..after.size - 1] == before and after[after.size - 1].column == column)
  require every x in 0..tile_size {
    sieve.includes(mask.bands[row].content(column).pixel(x, y)) == has_bit(
      after[after.size - 1].plane[y],
      if after.size == before.size { tile_size - 1 } else { x },
    )
  }

  claim have_row(after, mask.field(sieve), top, y, right)
}

proof fn edges_go_on(edges: [u32], field: Field, y: Int, start: Int, end: Int) {
  require are_edges_before(edges, field, y, start), start <= end
  require every x in start..end { field.has(point(x, y)) == (edges.size % 2 == 1) }
  claim are_edges_before(edges, field, y, end)
}

proof fn edge_is_added(edges: [u32], field: Field, y: Int, x: u32) {
  require are_edges_before(edges, field, y, x)
  claim regions.are_edges(edges + [x], field, y, x)
  claim if field.has(point(x, y)) == (edges.size % 2 == 0) {
    are_edges_before(edges + [x], field, y, x + 1)
  }
}

proof fn nothing_changes(changes: u64, bits: u64, pixel_before: u64, start: Int, end: Int) {
  require are_changes_from(changes, bits, pixel_before, start),
    0 <= start <= end <= changes.trailing_zeros()
  claim every k in start..end { has_bit(bits, k) == bit_before(bits, pixel_before, start) }
  decreases end - start

  if start < end { nothing_changes(changes, bits, pixel_before, start, end - 1) }
}
