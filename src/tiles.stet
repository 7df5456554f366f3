// A tile is up to 64 by 64 pixels. Only a Packer makes a mixed one, and it gives any pixels just
// one form. So a uniform tile never has per-pixel data, and equal tiles have equal pixels.

import masks
import ./rows { Row }

pub const size = rows.size

// A pixel's place along one side of a tile.
pub type Offset = Int where 0 <= it < size

pub type Side = Int where 1 <= it <= size

// A tile's size, which is less than the full size at a mask's right and bottom edges.
pub data Extent { width: Side, height: Side }

// A part of a tile, from its left and top up to but not including its right and bottom.
pub data Window { left: Offset, top: Offset, right: Side, bottom: Side }
  where left < right and top < bottom

// A mixed tile is shared, so a mask that's made from another needn't copy the tiles that it keeps.
pub type Tile = uniform(u8) | mixed(Frozen<Packed>)

// A bit for each pixel, with a word for each row.
pub type Plane = [u64; size]

// A pixel that's in neither plane is clear, and so is each one outside the tile's extent.
pub type Packed {
  pub readonly solid: Plane,
  pub readonly soft: Plane,
  // The soft pixels' opacities in reading order, and then the padding.
  values: List<u8>,
}

pub Packed is Equal

// Zeros that let the kernels load a whole row's worth of values, starting from any of them.
const padding = [u8(0); size]

pub fn Packed.soft_values(self) -> [u8] { @values[..@values.size - padding.size] }

// Returns the position of the first soft value in row `y`.
pub inline fn Packed.row_start(self, y: Offset) -> Int {
  var start = 0
  for above in 0..y { start += @soft[above].count_ones() }
  start
}

// Returns row `y`, whose soft values are at `start`, and moves `start` on to the next row's.
pub inline fn Packed.read_row(self, y: Offset, edit start: Int) -> Row {
  soft = @soft[y]
  if soft == 0 { return rows.hard_row(@solid[y]) }

  row = rows.scatter(@solid[y], soft, @values[start..start + size])
  start += soft.count_ones()
  row
}

pub simd fn Packed.opacity_at(self, x: Offset, y: Offset) -> u8 {
  if ((@solid[y] >> x) & 1) == 1 { return 255 }
  if ((@soft[y] >> x) & 1) == 0 { return 0 }
  @values[@row_start(y) + (@soft[y] & rows.first_bits(x)).count_ones()]
}

// A mixed tile always has a pixel that isn't clear.
simd fn Packed.bounds(self) -> Window {
  var columns = u64(0)
  for y in 0..size { columns |= @solid[y] | @soft[y] }
  shown_rows = masks.bitmask_x64(y => (@solid[y] | @soft[y]) != 0)

  Window {
    left: columns.trailing_zeros(),
    top: shown_rows.trailing_zeros(),
    right: columns.bit_width(),
    bottom: shown_rows.bit_width(),
  }
}

// Writes a window's pixels to the start of `pixels`, whose rows are `stride` apart.
pub simd fn Packed.expand(self, window: Window, edit pixels: [u8], stride: Size) {
  width = window.right - window.left
  var start = @row_start(window.top), at = 0
  if width == size {
    for y in window.top..window.bottom {
      rows.store(@read_row(y, edit start), edit pixels[at..at + size])
      at += stride
    }

    return
  }

  var whole_row = [u8(0); size]
  for y in window.top..window.bottom {
    rows.store(@read_row(y, edit start), edit whole_row)
    pixels[at..at + width].copy_from(whole_row[window.left..window.right])
    at += stride
  }
}

// Returns a uniform tile's opacity, or none for a mixed tile.
pub inline fn Tile.uniform_opacity(self) -> u8? {
  if self is :uniform(opacity) { opacity } else { none }
}

// Returns the smallest window that holds every pixel that isn't clear, if there is one.
pub inline fn Tile.bounds(self, extent: Extent) -> Window? {
  match self {
    :uniform(0) => none
    :uniform(_) => Window { left: 0, top: 0, right: extent.width, bottom: extent.height }
    :mixed(packed) => packed.bounds()
  }
}

// The next three read a row of either kind of tile. A uniform one's goes on past its extent.

pub inline fn Tile.solid_bits(self, y: Offset) -> u64 {
  match self {
    :uniform(opacity) => if opacity == 255 { u64.max_value() } else { 0 }
    :mixed(packed) => packed.solid[y]
  }
}

pub inline fn Tile.soft_bits(self, y: Offset) -> u64 {
  match self {
    :uniform(opacity) => if 0 < opacity < 255 { u64.max_value() } else { 0 }
    :mixed(packed) => packed.soft[y]
  }
}

pub inline fn Tile.read_row(self, y: Offset, edit start: Int) -> Row {
  match self {
    :uniform(opacity) => [opacity; size]
    :mixed(packed) => packed.read_row(y, edit start)
  }
}

// Builds tiles a row at a time, from the top. Use one for many tiles, since it's costly to zero.
pub type Packer { solid: Plane, soft: Plane, values: [u8; size * size], value_count: Int }

pub fn Packer.new() -> Packer {
  Packer { solid: [0; size], soft: [0; size], values: [0; size * size], value_count: 0 }
}

// Adds row `y`. `columns` has a bit for each pixel that's inside the tile.
pub inline fn Packer.add_row(edit self, y: Offset, row: Row, columns: u64) {
  soft = rows.soft_bits(row) & columns
  @solid[y] = rows.solid_bits(row) & columns
  @soft[y] = soft
  if soft != 0 {
    rows.gather(row, soft, edit @values[@value_count..@value_count + size])
    @value_count += soft.count_ones()
  }
}

// Adds a row that has no soft pixels.
pub inline fn Packer.add_hard_row(edit self, y: Offset, solid: u64, columns: u64) {
  @solid[y] = solid & columns
  @soft[y] = 0
}

// Returns the tile whose rows were added, and gets ready for the next one.
pub inline fn Packer.finish(edit self, extent: Extent) -> Tile {
  @solid[extent.height..].fill(0)
  @soft[extent.height..].fill(0)
  count = replace(edit @value_count, 0)
  if @uniform_opacity(count, extent) is some(opacity) { return :uniform(opacity) }

  var values = List<u8>()
  values.reserve_exact(count + padding.size)
  values.extend(@values[..count])
  values.extend(padding)
  :mixed(Frozen.of(Packed { solid: @solid, soft: @soft, values }))
}

inline fn Packer.uniform_opacity(self, value_count: Int, extent: Extent) -> u8? {
  if value_count == 0 {
    if @solid.all(bits => bits == 0) { return 0 }
    columns = rows.first_bits(extent.width)
    if @solid[..extent.height].all(bits => bits == columns) { return 255 }
  } else if value_count == extent.width * extent.height {
    first = @values[0]
    if @values[..value_count].all(opacity => opacity == first) { return first }
  }

  none
}

// Packs the tile at the start of `pixels`, whose rows are `stride` apart.
pub simd fn Packer.pack(edit self, pixels: [u8], stride: Size, extent: Extent) -> Tile {
  require pixels.size >= (extent.height - 1) * stride + extent.width

  columns = rows.first_bits(extent.width)
  var at = 0
  for y in 0..extent.height {
    // A narrow row is read along with whatever follows it, unless the pixels end too soon.
    if at + size <= pixels.size {
      @add_row(y, rows.load(pixels[at..at + size]), columns)
    } else {
      var padded = [u8(0); size]
      padded[..extent.width].copy_from(pixels[at..at + extent.width])
      @add_row(y, padded, columns)
    }

    at += stride
  }

  @finish(extent)
}

// Builds a tile from saved parts, with a value for each soft bit. Returns none if a pixel is in
// both planes or outside the tile, or a value isn't soft, since the other code relies on all of
// that.
pub simd fn Packer.restore(
  edit self,
  solid: Plane,
  soft: Plane,
  values: [u8],
  extent: Extent,
) -> Tile? {
  require values.size <= size * size

  for y in 0..size {
    inside = if y < extent.height { rows.first_bits(extent.width) } else { 0 }
    if (solid[y] & soft[y]) != 0 or ((solid[y] | soft[y]) & ~inside) != 0 { return none }
  }

  if values.has(0) or values.has(255) { return none }

  @solid = solid
  @soft = soft
  @values[..values.size].copy_from(values)
  @value_count = values.size
  @finish(extent)
}
