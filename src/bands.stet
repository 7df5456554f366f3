// A band is one row of a mask's tiles. It keeps them in one list, in the form that they're saved
// in, which mask/saving.stet describes.
//
// A Builder gives any pixels just one form, and a loaded band is put in that form too. So a uniform
// tile never has per-pixel data, and bands are equal if their pixels are.

part loading

import ./planes { Plane }
import ./rows
import ./tiles { Extent, Tile, padding, size }

pub const uniform_tag = 0
pub const mixed_tag = 1

const uniform_size = 2
const max_planes_end = 1 + 2 * planes.max_size
const max_mixed_size = max_planes_end + size * size

pub type Band {
  // Where each tile starts, and then where the last one ends.
  starts: List<Size>,
  // The tiles, and then zeros as padding.
  bytes: List<u8>,
}

pub Band is Equal

fn with_padding(saved: [u8]) -> List<u8> {
  claim result.size == saved.size + padding

  var bytes = List<u8>()
  bytes.reserve_exact(saved.size + padding)
  bytes.extend(saved)
  bytes.grow_by(padding, 0)
  bytes
}

pub inline fn Band.tile(self, column: Int) -> Tile {
  (start, end) = (@starts[column], @starts[column + 1])
  if end - start == uniform_size {
    :uniform(@bytes[start + 1])
  } else {
    :mixed(@bytes[start + 1..end + padding])
  }
}

// Returns the size of a tile of a band that has this size in pixels.
pub inline fn extent_at(column: Int, width: Size, height: tiles.Side) -> Extent {
  Extent { width: min(width - column * size, size), height }
}

// Returns the tiles as they're saved.
pub fn Band.saved(self) -> [u8] { @bytes[..@bytes.size - padding] }

// Returns the opacity of all of the band's pixels, if they have just one.
pub fn Band.uniform_opacity(self) -> u8? {
  saved = @saved()
  is_flat = saved.size == uniform_size * (@starts.size - 1)
    and saved[uniform_size..] == saved[..saved.size - uniform_size]
  if is_flat { saved[1] } else { none }
}

// Builds a band from the left.
pub type Builder {
  starts: List<Size>,
  // The tiles so far, which end at `end`, and then junk.
  bytes: List<u8>,
  end: Size,
} where end <= bytes.size

// A Builder starts with room for this many mixed tiles, or all that it will have. Since that's the
// same for each band, it tends to get memory that the last one left in the cache.
const tiles_at_first = 48

pub fn Builder.new(columns: Size) -> Builder {
  var starts = List<Size>(), bytes = List<u8>()
  starts.reserve_exact(columns + 1)
  bytes.reserve_exact(min(columns, tiles_at_first) * max_mixed_size + 2 * padding)
  Builder { starts, bytes, end: 0 }
}

pub fn Builder.finish(take self) -> Frozen<Band> {
  var starts = take @starts
  starts.push(@end)
  Frozen.of(Band { starts, bytes: with_padding(@bytes[..@end]) })
}

inline fn Builder.make_room(edit self, room: Size) {
  if @bytes.size - @end < room { @bytes.grow_to(@end + room + padding, 0) }
}

pub inline fn Builder.add_uniform(edit self, opacity: u8) {
  @make_room(uniform_size)
  @bytes[@end] = uniform_tag
  @bytes[@end + 1] = opacity
  @starts.push(@end)
  @end += uniform_size
}

// Adds another band's tiles from column `first` up to `end`. They have to keep their extents.
pub fn Builder.add_copies(edit self, band: Band, first: Int, end: Int) {
  start = band.starts[first]
  moved = @end - start
  for at in band.starts[first..end] { @starts.push(at + moved) }

  @bytes.truncate(@end)
  @bytes.extend(band.bytes[start..band.starts[end]])
  @end = @bytes.size
}

// Adds a tile from its planes, which have no bits in common or outside its extent. `write_values`
// puts its soft values at the start of a buffer, and returns how many there are. It may leave a
// row's worth of junk after them.
pub inline fn Builder.add(
  edit self,
  solid: Plane,
  soft: Plane,
  extent: Extent,
  write_values: fn(edit [u8]) -> Size,
) {
  values_room = extent.width * extent.height + padding
  @make_room(max_planes_end + values_room)
  edit tile = @bytes[@end..@end + max_planes_end + values_room]
  tile[0] = mixed_tag
  soft_at = 1 + planes.write(solid, edit tile[1..1 + planes.max_size])
  values_at = soft_at + planes.write(soft, edit tile[soft_at..soft_at + planes.max_size])
  count = write_values(edit tile[values_at..values_at + values_room])

  if one_opacity(solid, tile[values_at..values_at + count], extent) is some(opacity) {
    @add_uniform(opacity)
  } else {
    @starts.push(@end)
    @end += values_at + count
  }
}

// Returns the opacity of a tile's pixels, if they all have the same one.
inline fn one_opacity(solid: Plane, values: [u8], extent: Extent) -> u8? {
  if values.is_empty() {
    inside = extent.plane()
    var shown = u64(0), hidden = u64(0)
    for y in 0..size {
      shown |= solid[y]
      hidden |= inside[y] & ~solid[y]
    }

    if shown == 0 { return 0 }
    if hidden == 0 { return 255 }
  } else if values.size == extent.width * extent.height {
    if values[1..] == values[..values.size - 1] { return values[0] }
  }

  none
}

// Adds the tile at the start of `pixels`, whose rows are `stride` apart.
pub fn Builder.add_pixels(edit self, pixels: [u8], stride: Size, extent: Extent) {
  require pixels.size >= (extent.height - 1) * stride + extent.width

  // A row is read along with whatever follows it, unless the pixels end too soon.
  if pixels.size >= (extent.height - 1) * stride + size + padding {
    @pack(pixels, stride, extent)
  } else {
    var padded = List.filled(extent.height * size + padding, u8(0))
    for y in 0..extent.height {
      padded[y * size..][..extent.width].copy_from(pixels[y * stride..][..extent.width])
    }

    @pack(padded, size, extent)
  }
}

simd fn Builder.pack(edit self, pixels: [u8], stride: Size, extent: Extent) {
  columns = rows.first_bits(extent.width)
  var solid = [u64(0); size], soft = [u64(0); size]
  for y in 0..extent.height {
    row = rows.load(pixels[y * stride..y * stride + size])
    solid[y] = rows.solid_bits(row) & columns
    soft[y] = rows.soft_bits(row) & columns
  }

  @add(solid, soft, extent, (edit values) => {
    // Along an outline or in sheer fabric, each row's soft pixels are already side by side.
    var count = 0, later_runs = u64(0)
    for y in 0..size { later_runs |= rows.without_first_run(soft[y]) }
    if later_runs == 0 {
      for y in 0..extent.height {
        run = rows.load(pixels[y * stride + soft[y].trailing_zeros()..][..size])
        rows.store(run, edit values[count..count + size])
        count += soft[y].count_ones()
      }
    } else {
      for y in 0..extent.height {
        if soft[y] == 0 { continue }
        row = rows.load(pixels[y * stride..][..size])
        rows.gather(row, soft[y], edit values[count..count + size])
        count += soft[y].count_ones()
      }
    }

    count
  })
}
