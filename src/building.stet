// Builds a band a tile at a time.

part of bands

// Builds a band from the left.
pub type Builder {
  starts: List<Size>,
  // The tiles so far, which end at `end`, and then junk.
  bytes: List<u8>,
  end: Size,
} where end <= bytes.size
  claim are_tiles(@bytes[..@end], @starts)

pub spec fn Builder.columns(self) -> Int { @starts.size }

pub spec fn Builder.content(self, column: Int) -> Content {
  opaque

  content_of(saved_tile(@bytes[..@end], @starts, column))
}

// Says that it has the tiles that `earlier` had, and `count` more.
pub spec fn Builder.extends(self, earlier: Builder, count: Int) -> Bool {
  @columns() == earlier.columns() + count and every column in 0..earlier.columns() {
    identical(@content(column), earlier.content(column))
  }
}

pub spec fn Builder.has_added(self, earlier: Builder, swatch: Swatch) -> Bool {
  @extends(earlier, 1) and swatch.is_held_by(@content(earlier.columns()))
}

// A Builder starts with room for this many mixed tiles, or all that it will have. Since that's the
// same for each band, it tends to get memory that the last one left in the cache.
const tiles_at_first = 48

pub fn Builder.new(columns: Size) -> Builder {
  claim result.columns() == 0

  var starts = List<Size>(), bytes = List<u8>()
  starts.reserve_exact(columns + 1)
  bytes.reserve_exact(min(columns, tiles_at_first) * max_mixed_size + 2 * padding)
  Builder { starts, bytes, end: 0 }
}

pub fn Builder.finish(take self) -> Frozen<Band> {
  claim result.columns() == @columns()
  claim every column in 0..@columns() { identical(result.content(column), @content(column)) }

  var starts = take @starts
  starts.push(@end)
  Frozen.of(Band { starts, bytes: with_padding(@bytes[..@end]) })
}

inline fn Builder.make_room(edit self, room: Size) {
  claim @end == old @end and @starts == old @starts and @bytes[..@end] == (old @bytes)[..@end]
  claim @end + room <= @bytes.size

  if @bytes.size - @end < room { @bytes.grow_to(@end + room + padding, 0) }
}

// Counts the bytes that were just written after the last tile as one more.
inline fn Builder.keep(edit self, tile_size: Size) {
  proved require @end + tile_size <= @bytes.size and is_tile(@bytes[@end..@end + tile_size])
  claim @extends(old self, 1)
  claim identical(
    @content(old @starts.size),
    content_of((old @bytes)[old @end..old @end + tile_size]),
  )

  @starts.push(@end)
  @end += tile_size
}

pub inline fn Builder.add_uniform(edit self, opacity: u8) {
  claim @extends(old self, 1) and identical(@content((old self).columns()), :uniform(opacity))

  @make_room(uniform_size)
  @bytes[@end] = uniform_tag
  @bytes[@end + 1] = opacity
  @keep(uniform_size)
}

// Adds another band's tiles from column `first` up to `end`. They have to keep their extents.
pub fn Builder.add_copies(edit self, band: Band, first: Int, end: Int) {
  proved require 0 <= first <= end <= band.columns()
  claim never panics
  claim @extends(old self, end - first)
  claim every column in (old self).columns()..@columns() {
    identical(@content(column), band.content(first + column - (old self).columns()))
  }

  spec before = self
  spec (source, source_starts) =
    (band.bytes[..band.bytes.size - padding], band.starts[..band.columns()])
  proof starts_grow(source, source_starts, first, end)
  prove every column in first..end { band.starts[first] <= band.starts[column] <= source.size }

  start = band.starts[first]
  moved = @end - start
  for at in band.starts[first..end] { @starts.push(at + moved) }

  @bytes.truncate(@end)
  @bytes.extend(band.bytes[start..band.starts[end]])
  @end = @bytes.size
  proof copies_are_appended(
    before.bytes[..before.end],
    before.starts,
    @bytes[..@end],
    @starts,
    source,
    source_starts,
    first,
    end,
  )
}

// A mixed tile is added in three steps: `write_planes`, filling in `room_for_values`, and
// `keep_written`. This returns where in the tile its values go.
pub inline fn Builder.write_planes(edit self, solid: Plane, soft: Plane, extent: Extent) -> Size {
  claim @extends(old self, 0) and @end + result + values_room(extent) <= @bytes.size
  claim starts_with_planes(@bytes[@end..@end + result], solid, soft, result)

  @make_room(max_planes_end + values_room(extent))
  values_at = write_head(solid, soft, edit @bytes[@end..])
  proof planes_stay(@bytes[@end..], @bytes[@end..@end + values_at], solid, soft, values_at)
  prove @bytes[..@end] == (old @bytes)[..old @end]
  values_at
}

// There's room for a row's worth of junk after the values.
inline fn values_room(extent: Extent) -> Size { extent.width * extent.height + padding }

pub inline fn Builder.room_for_values(self, values_at: Size, extent: Extent) -> edit [u8] {
  @bytes[@end + values_at..@end + values_at + values_room(extent)]
}

inline fn write_head(solid: Plane, soft: Plane, edit tile: [u8]) -> Size {
  require tile.size >= max_planes_end
  claim result <= max_planes_end and starts_with_planes(tile, solid, soft, result)

  tile[0] = mixed_tag
  soft_at = 1 + planes.write(solid, edit tile[1..1 + planes.max_size])
  values_at = soft_at + planes.write(soft, edit tile[soft_at..soft_at + planes.max_size])
  proof planes.ignores_what_follows(
    tile[soft_at..soft_at + planes.max_size],
    after_plane(tile[1..]),
  )
  values_at
}

// Says that the bytes before `values_at` are a mixed tile's tag and these planes.
spec fn starts_with_planes(tile: [u8], solid: [u64], soft: [u64], values_at: Int) -> Bool {
  0 < values_at <= tile.size
    and tile[0] == mixed_tag
    and plane_at(tile[1..]) == solid
    and plane_at(after_plane(tile[1..])) == soft
    and values_at == 1 + size_at(tile[1..]) + size_at(after_plane(tile[1..]))
}

// Keeps the mixed tile that was just written, or a uniform one instead if its pixels are all alike.
pub inline fn Builder.keep_written(
  edit self,
  solid: Plane,
  _soft: Plane,
  extent: Extent,
  _swatch: ProofOnly<Swatch>,
  values_at: Size,
  count: Size,
) {
  spec values_end = old @end + values_at + values_room(extent)
  proved require _swatch.extent == extent and _swatch.has_planes(solid, _soft)
  proved require values_end <= @bytes.size
  proved require starts_with_planes(@bytes[@end..@end + values_at], solid, _soft, values_at)
  proved require _swatch.has_values(_soft, @bytes[@end + values_at..values_end], size)
  proved require count == ones_above(_soft, size)
  claim never panics
  claim @has_added(old self, _swatch)

  spec saved = @bytes[@end..@end + values_at + count]
  proof planes_stay(@bytes[@end..@end + values_at], saved, solid, _soft, values_at)
  spec tile = parts_at(saved[1..])
  prove tile.values == @bytes[@end + values_at..@end + values_at + count]
  proof swatches.parts_hold_swatch(_swatch, @bytes[@end + values_at..values_end], tile)

  if one_opacity(solid, @bytes[@end + values_at..@end + values_at + count], extent)
      is some(opacity) {
    proof parts.flat_means_all_alike(tile, extent.width, extent.height, opacity)
    @add_uniform(opacity)
  } else {
    proof parts.flat_means_all_alike(tile, extent.width, extent.height, tile.pixel(0, 0))
    @keep(values_at + count)
  }
}

// Returns the opacity of a tile's pixels, if they all have the same one.
inline fn one_opacity(solid: Plane, values: [u8], extent: Extent) -> u8? {
  proved require every at in 0..values.size { 0 < values[at] < 255 }
  proved require every y in 0..size {
    every x in 0..size {
      if has_bit(solid[y], x) { x < extent.width and y < extent.height }
    }
  }

  claim every opacity: u8 {
    (result == opacity) == is_flat(solid, values, extent.width, extent.height, opacity)
  }

  if values.is_empty() {
    inside = extent.plane()
    var shown = u64(0), hidden = u64(0)
    for y in 0..size {
      invariant (shown == 0) == every above in 0..y { solid[above] == 0 }
      invariant (hidden == 0) == every above in 0..y { (inside[above] & ~solid[above]) == 0 }

      shown |= solid[y]
      hidden |= inside[y] & ~solid[y]
    }

    if shown == 0 { return 0 }
    if hidden == 0 { return 255 }
  } else if values.size == extent.width * extent.height {
    if values[1..] == values[..values.size - 1] { return values[0] }
  }

  none
}
