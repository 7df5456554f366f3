// A band is one row of a mask's tiles. It keeps them in one list, in the form that they're saved
// in, which mask/saving.stet describes.
//
// A Builder gives any pixels just one form, and a loaded band is put in that form too. So a uniform
// tile never has per-pixel data, and bands are equal if their pixels are.

part loading, proofs/bands

import ./grids { cell }
import ./parts { Content, Parts, after_plane, is_flat, parts_at, parts_size }
import ./planes { Plane, ones_above, plane_at, size_at }
import ./rows
import ./swatches { Swatch }
import ./tiles { Extent, Tile, padding, size }

pub const uniform_tag = 0
pub const mixed_tag = 1

const uniform_size = 2
const max_planes_end = 1 + 2 * planes.max_size
pub const max_mixed_size = max_planes_end + size * size

pub type Band {
  // Where each tile starts, and then where the last one ends.
  starts: List<Size>,
  // The tiles, and then zeros as padding.
  bytes: List<u8>,
}
  claim @starts.last() == @bytes.size - padding
    and are_tiles(@bytes[..@bytes.size - padding], @starts[..@starts.size - 1])

pub Band is Equal

pub spec fn Band.columns(self) -> Int { @starts.size - 1 }

pub spec fn Band.content(self, column: Int) -> Content {
  opaque

  content_of(saved_tile(@bytes[..@bytes.size - padding], @starts[..@columns()], column))
}

pub spec fn Band.pixel(self, x: Int, y: Int) -> u8 { @content(x / size).pixel(x % size, y) }

pub spec fn Band.bytes_held_for(self, column: Int) -> Int {
  require 0 <= column < @columns()
  claim (result == uniform_size) == (@content(column) is :uniform(_))

  @starts[column + 1] - @starts[column]
}

// Says that the band has just the tiles for this size in pixels, and that each is sound.
pub spec fn Band.is_sound(self, width: Int, height: Int) -> Bool {
  @columns() == width.ceil_div(size) and every column in 0..@columns() {
    @content(column).is_sound(min(width - column * size, size), height)
  }
}

// Says that `saved` is whole tiles whose parts agree, which begin at `starts`, and nothing else.
spec fn are_tiles(saved: [u8], starts: [Size]) -> Bool {
  start_of(saved, starts, 0) == 0
    and every column in 0..starts.size { is_tile(saved_tile(saved, starts, column)) }
}

spec fn start_of(saved: [u8], starts: [Size], column: Int) -> Int {
  if 0 <= column < starts.size { starts[column] } else { saved.size }
}

spec fn saved_tile(saved: [u8], starts: [Size], column: Int) -> [u8] {
  (start, end) = (start_of(saved, starts, column), start_of(saved, starts, column + 1))
  if 0 <= start <= end <= saved.size { saved[start..end] } else { [] }
}

// A uniform tile is its tag and its opacity, and a mixed one is its tag and its parts.
spec fn is_tile(saved: [u8]) -> Bool {
  saved.size >= uniform_size
    and if saved[0] == uniform_tag {
      saved.size == uniform_size
    } else {
      saved[0] == mixed_tag
        and saved.size == 1 + parts_size(saved[1..])
        and parts_at(saved[1..]).agree()
    }
}

spec fn content_of(saved: [u8]) -> Content {
  if saved.size > uniform_size {
    :mixed(parts_at(saved[1..]))
  } else {
    :uniform(saved.get(1) else 0)
  }
}

fn with_padding(saved: [u8]) -> List<u8> {
  claim result.size == saved.size + padding and result[..saved.size] == saved

  var bytes = List<u8>()
  bytes.reserve_exact(saved.size + padding)
  bytes.extend(saved)
  bytes.grow_by(padding, 0)
  bytes
}

pub inline fn Band.tile(self, column: Int) -> Tile {
  proved require 0 <= column < @columns()
  claim never panics
  claim result.is_readable() and identical(result.content(), @content(column))

  (start, end) = (@starts[column], @starts[column + 1])
  spec saved = saved_tile(@bytes[..@bytes.size - padding], @starts[..@columns()], column)
  if end - start == uniform_size {
    :uniform(@bytes[start + 1])
  } else {
    proof parts.ignores_what_follows(saved[1..], @bytes[start + 1..end + padding])
    :mixed(@bytes[start + 1..end + padding])
  }
}

// Returns the size of a tile of a band that has this size in pixels.
pub inline fn extent_at(column: Int, width: Size, height: tiles.Side) -> Extent {
  Extent { width: min(width - column * size, size), height }
}

// Returns the tiles as they're saved.
pub fn Band.saved(self) -> [u8] { @bytes[..@bytes.size - padding] }

// Returns the opacity of all of the band's pixels, if they have just one.
pub fn Band.uniform_opacity(self) -> u8? {
  proved require @columns() > 0
  claim never panics
  claim if result is some(opacity) {
    every column in 0..@columns() { identical(@content(column), :uniform(opacity)) }
  }

  saved = @saved()
  proof starts_grow(saved, @starts[..@columns()], 0, @columns())
  is_repeated = saved.size == uniform_size * (@starts.size - 1)
    and saved[uniform_size..] == saved[..saved.size - uniform_size]
  prove every column in 0..@columns() {
    if is_repeated { identical(@content(column), :uniform(saved[1])) }
  } by {
    tiles_repeat(saved, @starts[..@columns()], column)
  }

  if is_repeated { saved[1] } else { none }
}

// Builds a band from the left.
pub type Builder {
  starts: List<Size>,
  // The tiles so far, which end at `end`, and then junk.
  bytes: List<u8>,
  end: Size,
} where end <= bytes.size
  claim are_tiles(@bytes[..@end], @starts)

pub spec fn Builder.columns(self) -> Int { @starts.size }

pub spec fn Builder.content(self, column: Int) -> Content {
  opaque

  content_of(saved_tile(@bytes[..@end], @starts, column))
}

// Says that it has the tiles that `earlier` had, and `count` more.
pub spec fn Builder.extends(self, earlier: Builder, count: Int) -> Bool {
  @columns() == earlier.columns() + count and every column in 0..earlier.columns() {
    identical(@content(column), earlier.content(column))
  }
}

pub spec fn Builder.has_added(self, earlier: Builder, swatch: Swatch) -> Bool {
  @extends(earlier, 1) and swatch.is_held_by(@content(earlier.columns()))
}

// A Builder starts with room for this many mixed tiles, or all that it will have. Since that's the
// same for each band, it tends to get memory that the last one left in the cache.
const tiles_at_first = 48

pub fn Builder.new(columns: Size) -> Builder {
  claim result.columns() == 0

  var starts = List<Size>(), bytes = List<u8>()
  starts.reserve_exact(columns + 1)
  bytes.reserve_exact(min(columns, tiles_at_first) * max_mixed_size + 2 * padding)
  Builder { starts, bytes, end: 0 }
}

pub fn Builder.finish(take self) -> Frozen<Band> {
  claim result.columns() == @columns()
  claim every column in 0..@columns() { identical(result.content(column), @content(column)) }

  var starts = take @starts
  starts.push(@end)
  Frozen.of(Band { starts, bytes: with_padding(@bytes[..@end]) })
}

inline fn Builder.make_room(edit self, room: Size) {
  claim @end == old @end and @starts == old @starts and @bytes[..@end] == (old @bytes)[..@end]
  claim @end + room <= @bytes.size

  if @bytes.size - @end < room { @bytes.grow_to(@end + room + padding, 0) }
}

// Counts the bytes that were just written after the last tile as one more.
inline fn Builder.keep(edit self, tile_size: Size) {
  proved require @end + tile_size <= @bytes.size and is_tile(@bytes[@end..@end + tile_size])
  claim @extends(old self, 1)
  claim identical(
    @content(old @starts.size),
    content_of((old @bytes)[old @end..old @end + tile_size]),
  )

  @starts.push(@end)
  @end += tile_size
}

pub inline fn Builder.add_uniform(edit self, opacity: u8) {
  claim @extends(old self, 1) and identical(@content((old self).columns()), :uniform(opacity))

  @make_room(uniform_size)
  @bytes[@end] = uniform_tag
  @bytes[@end + 1] = opacity
  @keep(uniform_size)
}

// Adds another band's tiles from column `first` up to `end`. They have to keep their extents.
pub fn Builder.add_copies(edit self, band: Band, first: Int, end: Int) {
  proved require 0 <= first <= end <= band.columns()
  claim never panics
  claim @extends(old self, end - first)
  claim every column in (old self).columns()..@columns() {
    identical(@content(column), band.content(first + column - (old self).columns()))
  }

  spec before = self
  spec (source, source_starts) =
    (band.bytes[..band.bytes.size - padding], band.starts[..band.columns()])
  proof starts_grow(source, source_starts, first, end)
  prove every column in first..end { band.starts[first] <= band.starts[column] <= source.size }

  start = band.starts[first]
  moved = @end - start
  for at in band.starts[first..end] { @starts.push(at + moved) }

  @bytes.truncate(@end)
  @bytes.extend(band.bytes[start..band.starts[end]])
  @end = @bytes.size
  proof copies_are_appended(
    before.bytes[..before.end],
    before.starts,
    @bytes[..@end],
    @starts,
    source,
    source_starts,
    first,
    end,
  )
}

// Adds a swatch's tile from its planes. `write_values` puts its soft values at the start of a
// buffer, and returns how many there are. It may leave a row's worth of junk after them.
internal inline fn Builder.add(
  edit self,
  solid: Plane,
  soft: Plane,
  extent: Extent,
  swatch: ProofOnly<Swatch>,
  write_values: fn(edit [u8]) -> Size,
) {
  values_room = extent.width * extent.height + padding
  values_at = @write_planes(solid, soft, values_room)
  count = write_values(edit @bytes[@end + values_at..@end + values_at + values_room])
  @keep_written(solid, soft, extent, swatch, values_at, count)
}

// Starts a mixed tile after the last one, and returns where in it the values go.
inline fn Builder.write_planes(edit self, solid: Plane, soft: Plane, values_room: Size) -> Size {
  claim @extends(old self, 0) and @end + result + values_room <= @bytes.size
  claim starts_with_planes(@bytes[@end..@end + result], solid, soft, result)

  @make_room(max_planes_end + values_room)
  values_at = write_head(solid, soft, edit @bytes[@end..])
  proof planes_stay(@bytes[@end..], @bytes[@end..@end + values_at], solid, soft, values_at)
  prove @bytes[..@end] == (old @bytes)[..old @end]
  values_at
}

inline fn write_head(solid: Plane, soft: Plane, edit tile: [u8]) -> Size {
  require tile.size >= max_planes_end
  claim result <= max_planes_end and starts_with_planes(tile, solid, soft, result)

  tile[0] = mixed_tag
  soft_at = 1 + planes.write(solid, edit tile[1..1 + planes.max_size])
  values_at = soft_at + planes.write(soft, edit tile[soft_at..soft_at + planes.max_size])
  proof planes.ignores_what_follows(
    tile[soft_at..soft_at + planes.max_size],
    after_plane(tile[1..]),
  )
  values_at
}

// Says that the bytes before `values_at` are a mixed tile's tag and these planes.
spec fn starts_with_planes(tile: [u8], solid: [u64], soft: [u64], values_at: Int) -> Bool {
  0 < values_at <= tile.size
    and tile[0] == mixed_tag
    and plane_at(tile[1..]) == solid
    and plane_at(after_plane(tile[1..])) == soft
    and values_at == 1 + size_at(tile[1..]) + size_at(after_plane(tile[1..]))
}

// Keeps the mixed tile that was just written, or a uniform one instead if its pixels are all alike.
inline fn Builder.keep_written(
  edit self,
  solid: Plane,
  _soft: Plane,
  extent: Extent,
  _swatch: ProofOnly<Swatch>,
  values_at: Size,
  count: Size,
) {
  spec values_end = old @end + values_at + extent.width * extent.height + padding
  proved require _swatch.extent == extent and _swatch.has_planes(solid, _soft)
  proved require values_end <= @bytes.size
  proved require starts_with_planes(@bytes[@end..@end + values_at], solid, _soft, values_at)
  proved require _swatch.has_values(_soft, @bytes[@end + values_at..values_end], size)
  proved require count == ones_above(_soft, size)
  claim never panics
  claim @has_added(old self, _swatch)

  spec saved = @bytes[@end..@end + values_at + count]
  proof planes_stay(@bytes[@end..@end + values_at], saved, solid, _soft, values_at)
  spec tile = parts_at(saved[1..])
  prove tile.values == @bytes[@end + values_at..@end + values_at + count]
  proof swatches.parts_hold_swatch(_swatch, @bytes[@end + values_at..values_end], tile)

  if one_opacity(solid, @bytes[@end + values_at..@end + values_at + count], extent)
      is some(opacity) {
    proof parts.flat_means_all_alike(tile, extent.width, extent.height, opacity)
    @add_uniform(opacity)
  } else {
    proof parts.flat_means_all_alike(tile, extent.width, extent.height, tile.pixel(0, 0))
    @keep(values_at + count)
  }
}

// Returns the opacity of a tile's pixels, if they all have the same one.
inline fn one_opacity(solid: Plane, values: [u8], extent: Extent) -> u8? {
  proved require every at in 0..values.size { 0 < values[at] < 255 }
  proved require every y in 0..size {
    every x in 0..size {
      if has_bit(solid[y], x) { x < extent.width and y < extent.height }
    }
  }

  claim every opacity: u8 {
    (result == opacity) == is_flat(solid, values, extent.width, extent.height, opacity)
  }

  if values.is_empty() {
    inside = extent.plane()
    var shown = u64(0), hidden = u64(0)
    for y in 0..size {
      invariant (shown == 0) == every above in 0..y { solid[above] == 0 }
      invariant (hidden == 0) == every above in 0..y { (inside[above] & ~solid[above]) == 0 }

      shown |= solid[y]
      hidden |= inside[y] & ~solid[y]
    }

    if shown == 0 { return 0 }
    if hidden == 0 { return 255 }
  } else if values.size == extent.width * extent.height {
    if values[1..] == values[..values.size - 1] { return values[0] }
  }

  none
}

// The tile at the start of `pixels`, whose rows are `stride` apart.
pub spec fn swatch_at(pixels: [u8], stride: Int, extent: Extent) -> Swatch {
  Swatch.of(extent, (x, y) => cell(pixels, stride, x, y) else 0)
}

// Adds that tile.
pub fn Builder.add_pixels(edit self, pixels: [u8], stride: Size, extent: Extent) {
  require pixels.size >= (extent.height - 1) * stride + extent.width
  claim never panics
  claim @has_added(old self, swatch_at(pixels, stride, extent))

  // A row is read along with whatever follows it, unless the pixels end too soon.
  if pixels.size >= (extent.height - 1) * stride + size + padding {
    @pack(pixels, stride, extent)
  } else {
    @pack(with_whole_rows(pixels, stride, extent), size, extent)
  }
}

fn with_whole_rows(pixels: [u8], stride: Size, extent: Extent) -> List<u8> {
  proved require pixels.size >= (extent.height - 1) * stride + extent.width
  claim never panics
  claim result.size == extent.height * size + padding
  claim every y in 0..extent.height {
    every x in 0..extent.width { cell(result, size, x, y) == cell(pixels, stride, x, y) }
  }

  var padded = List.filled(extent.height * size + padding, u8(0))
  for y in 0..extent.height {
    padded[y * size..][..extent.width].copy_from(pixels[y * stride..][..extent.width])
  }

  padded
}

simd fn Builder.pack(edit self, pixels: [u8], stride: Size, extent: Extent) {
  spec swatch = swatch_at(pixels, stride, extent)
  proved require pixels.size >= (extent.height - 1) * stride + size + padding
  claim never panics
  claim @has_added(old self, swatch)

  var solid = [u64(0); size], soft = [u64(0); size]
  sort_pixels(pixels, stride, extent, edit solid, edit soft)
  @add(
    solid,
    soft,
    extent,
    proof_only(swatch),
    (edit values) => gather_values(pixels, stride, extent, soft, edit values),
  )
}

// Fills in a tile's planes, which start blank.
inline fn sort_pixels(
  pixels: [u8],
  stride: Size,
  extent: Extent,
  edit solid: Plane,
  edit soft: Plane,
) {
  spec swatch = swatch_at(pixels, stride, extent)
  proved require pixels.size >= (extent.height - 1) * stride + size
  proved require every y in 0..size { solid[y] == 0 and soft[y] == 0 }
  claim never panics
  claim swatch.has_planes(solid, soft)

  columns = rows.first_bits(extent.width)
  for y in 0..extent.height {
    invariant every below in y..size { solid[below] == 0 and soft[below] == 0 }
    invariant every above in 0..y {
      every x in 0..size {
        has_bit(solid[above], x) == (x < extent.width and swatch.pixel(x, above) == 255)
          and has_bit(soft[above], x) == (x < extent.width and 0 < swatch.pixel(x, above) < 255)
      }
    }

    row = rows.load(pixels[y * stride..y * stride + size])
    solid[y] = rows.solid_bits(row) & columns
    soft[y] = rows.soft_bits(row) & columns
  }
}

// Puts a tile's soft values at the start of `values`, and returns how many there are.
inline fn gather_values(
  pixels: [u8],
  stride: Size,
  extent: Extent,
  soft: Plane,
  edit values: [u8],
) -> Size {
  spec swatch = swatch_at(pixels, stride, extent)
  proved require pixels.size >= (extent.height - 1) * stride + size + padding
  proved require swatch.has_soft(soft), values.size == extent.width * extent.height + padding
  claim never panics
  claim result == ones_above(soft, size) and swatch.has_values(soft, values, size)

  proof swatches.values_fit(swatch, soft)

  // Along an outline or in sheer fabric, each row's soft pixels are already side by side.
  var count = 0, later_runs = u64(0)
  for y in 0..size {
    invariant if later_runs == 0 {
      every above in 0..y { rows.without_first_run(soft[above]) == 0 }
    }

    later_runs |= rows.without_first_run(soft[y])
  }

  if later_runs == 0 {
    for y in 0..extent.height {
      invariant count == ones_above(soft, y) and swatch.has_values(soft, values, y)

      spec before = values
      run = rows.load(pixels[y * stride + soft[y].trailing_zeros()..][..size])
      prove every x in 0..size {
        if has_bit(soft[y], x) { run[rows.ones_below(soft[y], x)] == swatch.pixel(x, y) }
      } by {
        rows.one_run_has_no_gaps(soft[y], x)
      }

      rows.store(run, edit values[count..count + size])
      proof swatches.row_is_added(swatch, soft, before, values, y)
      count += soft[y].count_ones()
    }
  } else {
    for y in 0..extent.height {
      invariant count == ones_above(soft, y) and swatch.has_values(soft, values, y)

      spec before = values
      if soft[y] != 0 {
        proof grids.rows_are_apart(stride, y, extent.height - 1)
        row = rows.load(pixels[y * stride..][..size])
        prove every x in 0..size { row[x] == swatch.pixel(x, y) }
        rows.gather(row, soft[y], edit values[count..count + size])
        count += soft[y].count_ones()
      }

      proof swatches.row_is_added(swatch, soft, before, values, y)
    }
  }

  count
}
