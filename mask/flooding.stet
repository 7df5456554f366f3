// Finds small flaws, by reading each likely tile and its neighbors and flooding from it.

part of cutout

spec fn Mask.search(self, sieve: Sieve, limit: Int) -> Search {
  Search { field: @field(sieve), is_for_gaps: sieve.kind is :pinhole, limit }
}

// Returns the regions that start in a band and are below the limit, in reading order.
simd fn Mask.flood_band(self, sieve: Sieve, row: Int, limit: floods.Limit) -> List<Blob> {
  spec search = @search(sieve, limit)
  proved require 0 <= row < @bands.size
  claim never panics
  claim are_in_reading_order(result)
  claim every blob in result { search.accepts(blob) }
  claim every blob in result { 0 <= blob.region().top - row * tile_size < tile_size }
  claim every p: Point {
    if search.wants(p) and 0 <= p.y - row * tile_size < tile_size { any_starts_at(result, p) }
  }

  // Each column's strip is read once, and kept until one further on takes its place.
  var found = List<Blob>(), strips = [floods.blank_strip; 4], next_column = -1
  band = @bands[row]
  top = row * tile_size
  for column in 0..@columns() {
    // The strips that have been read and may still be needed are all still there.
    invariant next_column <= column + 1 and every near in column - 1..next_column {
      search.has_strip(strips[near & 3], near * tile_size, top)
    }

    // No two regions start at the same pixel, so sorting them leaves no ties.
    invariant floods.start_apart(found, top, column * tile_size)
    invariant every p: Point {
      if search.wants(p) and 0 <= p.y - top < tile_size and p.x < column * tile_size {
        any_starts_at(found, p)
      }
    }

    if not may_hold_flaw(band.tile(column), sieve, @extent(column, row)) {
      prove every p: Point {
        if is_in_tile(p, column, row) { not search.wants(p) }
      } by {
        even_tile_has_no_flaw(self, sieve, limit, column, row, p)
      }

      continue
    }

    for near in max(column - 1, next_column)..column + 2 {
      invariant every done in column - 1..near {
        search.has_strip(strips[done & 3], done * tile_size, top)
      }

      @read_strip(sieve, near, row, proof_only(search), edit strips[near & 3])
    }

    next_column = column + 2
    (left, middle, right) = (strips[(column - 1) & 3], strips[column & 3], strips[(column + 1) & 3])
    (x, y) = (u32(column * tile_size), u32(top))
    floods.find_in_tile(left, middle, right, x, y, limit, proof_only(search), edit found)
  }

  // This is reading order, as one number, which is quicker to sort by than a pair.
  found.sort_by_int(blob => Int(blob.region().top) % tile_size * (1 << 32) + blob.region().first_x)
  found
}

// Says that either all of a tile's pixels could be part of a flaw, or none could.
spec fn is_even(tile: Content, sieve: Sieve, extent: Extent) -> Bool {
  every y in 0..extent.height {
    every x in 0..extent.width {
      sieve.includes(tile.pixel(x, y)) == sieve.includes(tile.pixel(0, 0))
    }
  }
}

// Says whether a flaw that a flood would report could have a pixel in this tile. It can't if all of
// the tile would be part of it, and that's too much.
inline fn may_hold_flaw(tile: Tile, sieve: Sieve, extent: Extent) -> Bool {
  proved require tile.is_readable(), tile.content().is_sound(extent.width, extent.height)
  claim never panics
  claim result
    or (extent.width * extent.height >= floods.max_limit and is_even(tile.content(), sieve, extent))

  if extent.width * extent.height < floods.max_limit { return true }
  if tile is :uniform(_) { return false }

  match sieve.kind {
    :speck => sieve.cutoffs.clear > 0 or not tile.is_all_values(extent)
    :pinhole => sieve.cutoffs.solid < 255 or tile.has_solid_pixel()
  }
}

simd fn Mask.read_strip(
  self,
  sieve: Sieve,
  column: Int,
  row: Int,
  _search: ProofOnly<Search>,
  edit strip: Strip,
) {
  proved require 0 <= row < @bands.size, identical(_search, @search(sieve, _search.limit))
  claim never panics
  claim _search.has_strip(strip, column * tile_size, row * tile_size)

  above = @last_candidates_at(sieve, column, row - 1)
  floods.join(
    edit strip,
    above,
    @candidates_at(sieve, column, row),
    @candidates_at(sieve, column, row + 1),
  )
}

// Says that `bits` marks the pixels in a tile's share of row `y` that could be part of a flaw. All
// around the mask is clear, so a gap that reaches the border is too large to be a pinhole.
spec fn Mask.has_candidates(self, sieve: Sieve, bits: u64, column: Int, y: Int) -> Bool {
  every k in 0..tile_size {
    x = column * tile_size + k
    has_bit(bits, k)
      == sieve.includes(if 0 <= x < @width and 0 <= y < @height { @pixel(x, y) } else { 0 })
  }
}

// Like `candidates_in`, but for any column and row.
inline fn Mask.candidates_at(self, sieve: Sieve, column: Int, row: Int) -> Plane {
  claim never panics
  claim every y in 0..tile_size {
    @has_candidates(sieve, result[y], column, row * tile_size + y)
  }

  outside = rows.all_bits_if(sieve.kind is :pinhole)
  if not (0 <= column < @columns() and 0 <= row < @bands.size) { return [outside; tile_size] }

  var plane = candidates_in(@tile(column, row), sieve)
  extent = @extent(column, row)
  if extent.width < tile_size or extent.height < tile_size {
    inside = extent.plane()
    for y in 0..tile_size { plane[y] = (plane[y] & inside[y]) | (outside & ~inside[y]) }
  }

  plane
}

// Returns the pixels of a tile that could be part of this kind of flaw.
inline fn candidates_in(tile: Tile, sieve: Sieve) -> Plane {
  proved require tile.is_readable()
  claim never panics
  claim every y in 0..tile_size {
    every x in 0..tile_size { has_bit(result[y], x) == sieve.includes(tile.pixel(x, y)) }
  }

  match sieve.kind {
    :speck => tile.plane_above(sieve.cutoffs.clear)
    :pinhole => tile.plane_below(sieve.cutoffs.solid)
  }
}

// Returns just the last row of `candidates_at`, for a row of tiles above the bottom one.
inline fn Mask.last_candidates_at(self, sieve: Sieve, column: Int, row: Int) -> u64 {
  proved require row < @bands.size - 1
  claim never panics
  claim @has_candidates(sieve, result, column, (row + 1) * tile_size - 1)

  if not (0 <= column < @columns() and row >= 0) { return rows.all_bits_if(sieve.kind is :pinhole) }

  inside = rows.first_bits(@extent(column, row).width)
  tile = @tile(column, row)
  match sieve.kind {
    :speck => tile.bits_above(sieve.cutoffs.clear, tile_size - 1) & inside
    :pinhole => ~(tile.bits_above(sieve.cutoffs.solid - 1, tile_size - 1) & inside)
  }
}
