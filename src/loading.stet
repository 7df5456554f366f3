// Reads saved bands, which may hold anything.

part of bands

// Where a saved mixed tile's parts are, counting from its tag.
data Layout { soft_at: Size, values_at: Size, end: Size }

spec fn starts_mixed(bytes: [u8]) -> Bool {
  bytes.first() == mixed_tag and 1 + parts_size(bytes[1..]) <= bytes.size
}

// Returns the layout of the tile that `bytes` starts with, if that's a whole mixed one.
inline fn layout_of(bytes: [u8]) -> Layout? {
  claim (result is not none) == starts_mixed(bytes)
  claim if result is some(layout) {
    layout.soft_at == 1 + size_at(bytes[1..])
      and layout.values_at == layout.soft_at + size_at(after_plane(bytes[1..]))
      and layout.end == 1 + parts_size(bytes[1..])
  }

  if bytes.first() != mixed_tag { return none }

  soft_at = 1 + planes.stored_size(try bytes.le64(1))
  prove soft_at == 1 + size_at(bytes[1..])
  prove if soft_at <= bytes.size { after_plane(bytes[1..]) == bytes[soft_at..] }
  values_at = soft_at + planes.stored_size(try bytes.le64(soft_at))
  if values_at > bytes.size { return none }

  end = values_at + planes.count_bits(planes.read_unpadded(bytes[soft_at..]), size)
  if end <= bytes.size { Layout { soft_at, values_at, end } } else { none }
}

inline fn starts_uniform(bytes: [u8]) -> Bool {
  bytes.size >= uniform_size and bytes[0] == uniform_tag
}

// The size of the tile that `bytes` starts with, or none if they don't start with a whole one.
spec fn size_of_first(bytes: [u8]) -> Int? {
  if bytes.size >= uniform_size and bytes[0] == uniform_tag { return uniform_size }
  if starts_mixed(bytes) { 1 + parts_size(bytes[1..]) } else { none }
}

// Splits saved tiles into `count` bands. Returns none unless there are just enough of them.
pub simd fn split(bytes: [u8], columns: Size, count: Size) -> List<[u8]>? {
  claim never panics
  claim if result is some(found) { found.size == count }
  claim every saved: List<Frozen<Band>> {
    if are_saved_as(saved, bytes, columns, count) {
      result is some(found) and every row in 0..count { found[row] == saved[row].saved() }
    }
  }

  claim every saved: List<Frozen<Band>> {
    if are_cut_short(saved, bytes, columns, count) { result is none }
  }

  var found = List<[u8]>(), rest = bytes
  for row in 0..count {
    invariant found.size == row
    invariant every saved: List<Frozen<Band>> {
      if are_saved_as(saved, bytes, columns, count) {
        rest == saved_from(saved, row)
          and every above in 0..row { found[above] == saved[above].saved() }
      }
    }

    invariant every saved: List<Frozen<Band>> {
      if are_cut_short(saved, bytes, columns, count) { is_cut_from(rest, saved_from(saved, row)) }
    }

    end = try size_of_tiles(rest, columns)
    found.push(rest[..end])
    rest = rest[end..]
  }

  if rest.is_empty() { found } else { none }
}

// The saved tiles of the bands from `row` down.
pub spec fn saved_from(saved: [Frozen<Band>], row: Int) -> [u8] {
  decreases saved.size - row

  if 0 <= row < saved.size { saved[row].saved() + saved_from(saved, row + 1) } else { [] }
}

pub spec fn are_saved_as(saved: [Frozen<Band>], bytes: [u8], columns: Int, count: Int) -> Bool {
  saved.size == count
    and (every row in 0..count { saved[row].columns() == columns })
    and bytes == saved_from(saved, 0)
}

// Says that `bytes` is the start of `whole`, and not all of it.
pub spec fn is_cut_from(bytes: [u8], whole: [u8]) -> Bool {
  bytes.size < whole.size and bytes == whole[..bytes.size]
}

pub spec fn are_cut_short(saved: [Frozen<Band>], bytes: [u8], columns: Int, count: Int) -> Bool {
  whole = saved_from(saved, 0)
  are_saved_as(saved, whole, columns, count) and is_cut_from(bytes, whole)
}

spec fn Band.is_first_in(self, bytes: [u8], columns: Int) -> Bool {
  @columns() == columns and @saved().size <= bytes.size and bytes[..@saved().size] == @saved()
}

spec fn Band.is_cut_to(self, bytes: [u8], columns: Int) -> Bool {
  @columns() == columns and is_cut_from(bytes, @saved())
}

// Returns the size of the first `count` tiles, if there are that many.
inline fn size_of_tiles(bytes: [u8], count: Size) -> Size? {
  claim never panics
  claim if result is some(end) { end <= bytes.size }
  claim every band: Band {
    if band.is_first_in(bytes, count) { result == band.saved().size }
  }

  claim every band: Band {
    if band.is_cut_to(bytes, count) { result is none }
  }

  var end: Size = 0
  for column in 0..count {
    invariant every band: Band {
      if band.is_first_in(bytes, count) or band.is_cut_to(bytes, count) {
        end == band.starts[column]
      }
    }

    prove every band: Band {
      if band.is_first_in(bytes, count) {
        size_of_first(bytes[end..]) == band.starts[column + 1] - end
      }
    } by {
      tile_is_found(band, bytes, column)
    }

    prove every band: Band {
      if band.is_cut_to(bytes, count) and size_of_first(bytes[end..]) is some(tile_size) {
        tile_size == band.starts[column + 1] - end
      }
    } by {
      tile_is_found(band, band.saved(), column)
      first_tile_stays(bytes[end..], band.saved()[end..])
    }

    end += if starts_uniform(bytes[end..]) {
      uniform_size
    } else {
      (try layout_of(bytes[end..])).end
    }
  }

  end
}

// Says that a sound band of this size is saved as `saved`.
pub spec fn Band.is_saved_as(self, saved: [u8], width: Int, height: Int) -> Bool {
  @is_sound(width, height) and @saved() == saved
}

pub spec fn Band.looks_like(self, other: Band, width: Int, height: Int) -> Bool {
  every y in 0..height {
    every x in 0..width { @pixel(x, y) == other.pixel(x, y) }
  }
}

// Loads one of the bands that `split` returned. Returns none if a pixel is in both planes or
// outside its tile, or a value isn't soft, since the other code relies on all of that.
pub simd fn Band.load(saved: [u8], width: Size, height: tiles.Side) -> Frozen<Band>? {
  claim never panics
  claim if result is some(band) { band.is_sound(width, height) }
  claim every original: Band {
    if original.is_saved_as(saved, width, height) {
      result is some(band) and band.looks_like(original, width, height)
    }
  }

  bytes = with_padding(saved)
  columns = width.ceil_div(size)
  var starts = List<Size>(), at: Size = 0, is_wasteful = false
  starts.reserve_exact(columns + 1)
  for column in 0..columns {
    invariant at <= saved.size and starts.size == column
    invariant are_checked(saved[..at], starts, width, height, is_wasteful)
    invariant every original: Band {
      if original.is_saved_as(saved, width, height) {
        at == original.starts[column] and starts == original.starts[..column]
      }
    }

    prove every original: Band {
      if original.is_saved_as(saved, width, height) {
        size_of_first(saved[at..]) == original.starts[column + 1] - at
          and (starts_uniform(saved[at..])
            or starts_valid(saved[at..], extent_at(column, width, height)))
      }
    } by {
      tile_is_found(original, saved, column)
    }

    starts.push(at)
    tile = bytes[at..saved.size]
    if starts_uniform(tile) {
      at += uniform_size
    } else {
      checked = try check_mixed(bytes[at..], extent_at(column, width, height))
      is_wasteful = is_wasteful or checked.is_wasteful
      at += checked.size
    }
  }

  if at != saved.size { return none }

  spec tile_starts = starts
  starts.push(at)
  prove starts[..columns] == tile_starts and bytes[..bytes.size - padding] == saved[..at]
  band = Band { starts, bytes }
  prove every original: Band {
    if original.is_saved_as(saved, width, height) { band.looks_like(original, width, height) }
  }

  if is_wasteful { rebuild(band, width, height) } else { Frozen.of(band) }
}

// Says that a tile has nothing outside this size, and is sound unless it may be wasteful.
spec fn is_checked(tile: Content, width: Int, height: Int, is_wasteful: Bool) -> Bool {
  (if tile is :mixed(held) { held.are_within(width, height) })
    and (is_wasteful or tile.is_sound(width, height))
}

spec fn are_checked(
  saved: [u8],
  starts: [Size],
  width: Int,
  height: Int,
  is_wasteful: Bool,
) -> Bool {
  are_tiles(saved, starts) and every column in 0..starts.size {
    tile = content_of(saved_tile(saved, starts, column))
    is_checked(tile, min(width - column * size, size), height, is_wasteful)
  }
}

// A tile is wasteful if it spells out a repeated row or a uniform tile, as a Builder never does.
data Checked { size: Size, is_wasteful: Bool }

// Says that `bytes` starts with a mixed tile whose parts agree, and are within its extent.
spec fn starts_valid(bytes: [u8], extent: Extent) -> Bool {
  starts_mixed(bytes)
    and parts_at(bytes[1..]).agree()
    and parts_at(bytes[1..]).are_within(extent.width, extent.height)
}

// Checks the mixed tile that `bytes` starts with. They end with the padding.
inline fn check_mixed(bytes: [u8], extent: Extent) -> Checked? {
  proved require bytes.size >= padding
  claim never panics
  claim (result is not none) == starts_valid(bytes[..bytes.size - padding], extent)
  claim if result is some(checked) {
    size_of_first(bytes[..bytes.size - padding]) == checked.size
      and checked.size <= bytes.size - padding
      and is_tile(bytes[..checked.size])
      and is_checked(
        content_of(bytes[..checked.size]),
        extent.width,
        extent.height,
        checked.is_wasteful,
      )
  }

  tile = bytes[..bytes.size - padding]
  Layout { soft_at, values_at, end } = try layout_of(tile)
  spec held = parts_at(tile[1..])
  (solid, soft) = (planes.read_unpadded(tile[1..]), planes.read_unpadded(tile[soft_at..]))
  prove held.solid == solid and held.soft == soft and held.values == tile[values_at..end]
  if not fit_together(solid, soft, extent) { return none }
  if not rows.are_soft(bytes[values_at..], end - values_at) { return none }

  proof parts.ignores_what_follows(tile[1..], bytes[..end][1..])
  proof parts.flat_means_all_alike(held, extent.width, extent.height, held.pixel(0, 0))
  is_wasteful = values_at != 1 + planes.least_size(solid) + planes.least_size(soft)
    or one_opacity(solid, tile[values_at..end], extent) is not none
  Checked { size: end, is_wasteful }
}

inline fn fit_together(solid: Plane, soft: Plane, extent: Extent) -> Bool {
  claim result == every y in 0..size { row_fits(solid[y], soft[y], extent, y) }

  inside = extent.plane()
  var strays = u64(0)
  for y in 0..size {
    invariant (strays == 0)
      == every above in 0..y { row_fits(solid[above], soft[above], extent, above) }

    strays |= (solid[y] & soft[y]) | ((solid[y] | soft[y]) & ~inside[y])
  }

  strays == 0
}

spec fn row_fits(solid: u64, soft: u64, extent: Extent, y: Int) -> Bool {
  (solid & soft) == 0 and every x in 0..size {
    if has_bit(solid, x) or has_bit(soft, x) { x < extent.width and y < extent.height }
  }
}

// Stores a wasteful band's tiles again, in the form that a Builder gives them.
fn rebuild(wasteful: Band, width: Size, height: tiles.Side) -> Frozen<Band> {
  proved require wasteful.columns() == width.ceil_div(size)
  proved require every column in 0..wasteful.columns() {
    is_checked(wasteful.content(column), min(width - column * size, size), height, true)
  }

  claim never panics
  claim result.is_sound(width, height) and result.looks_like(wasteful, width, height)

  columns = width.ceil_div(size)
  var band = Builder(columns)
  for column in 0..columns {
    invariant band.columns() == column
    invariant every done in 0..column {
      swatch_of(wasteful.content(done), extent_at(done, width, height))
        .is_held_by(band.content(done))
    }

    band.add_again(wasteful.tile(column), extent_at(column, width, height))
  }

  band.finish()
}

spec fn swatch_of(tile: Content, extent: Extent) -> Swatch {
  Swatch.of(extent, (x, y) => tile.pixel(x, y))
}

fn Builder.add_again(edit self, tile: Tile, extent: Extent) {
  spec swatch = swatch_of(tile.content(), extent)
  proved require tile.is_readable(), is_checked(tile.content(), extent.width, extent.height, true)
  claim never panics
  claim @has_added(old self, swatch)

  match tile {
    :uniform(opacity) => @add_uniform(opacity)
    :mixed(bytes) => {
      tiles.Packed { solid, soft, values } = tiles.Packed.read(bytes)
      count = values.size - padding
      prove swatch.has_planes(solid, soft)
      prove swatch.has_values(soft, values[..count], size)
      proof swatches.values_fit(swatch, soft)
      values_at = @write_planes(solid, soft, extent)
      @room_for_values(values_at, extent)[..count].copy_from(values[..count])
      @keep_written(solid, soft, extent, proof_only(swatch), values_at, count)
    }
  }
}
