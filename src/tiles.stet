// Reads a tile, which is up to 64 by 64 pixels. bands.stet makes and keeps them.

import masks
import ./planes { Plane }
import ./rows { Row }

pub const size = rows.size

// A pixel's place along one side of a tile.
pub type Offset = Int where 0 <= it < size

pub type Side = Int where 1 <= it <= size

// A tile's size, which is less than the full size at a mask's right and bottom edges.
pub data Extent { width: Side, height: Side }

// Returns the pixels that are inside the tile.
pub inline fn Extent.plane(self) -> Plane {
  columns = rows.first_bits(@width)
  var plane = [u64(0); size]
  for y in 0..size {
    plane[y] = if y < @height { columns } else { 0 }
  }

  plane
}

// A part of a tile, from its left and top up to but not including its right and bottom.
pub data Window { left: Offset, top: Offset, right: Side, bottom: Side }
  where left < right and top < bottom

// The kernels load a whole vector from anywhere in a mixed tile, so this much has to follow it.
pub const padding = rows.size

// Room for a tile's pixels and the padding.
pub const scratch_size = size * size + padding

// A mixed tile's bytes are its solid plane, its soft plane, its soft values and the padding.
pub type Tile = uniform(u8) | mixed([u8])

// A mixed tile whose planes have been read. A pixel that's in neither plane is clear, and so is
// each one outside the tile's extent. `values` has the soft pixels' opacities in reading order, and
// then the padding.
pub data Packed { solid: Plane, soft: Plane, values: [u8] }

// Returns a mixed tile's bytes from its next plane on.
inline fn skip_plane(bytes: [u8]) -> [u8] { bytes[planes.stored_size(bytes.load_le64(0))..] }

inline fn values_in(bytes: [u8]) -> [u8] { skip_plane(skip_plane(bytes)) }

pub inline fn Packed.read(bytes: [u8]) -> Packed {
  Packed {
    solid: planes.read(bytes),
    soft: planes.read(skip_plane(bytes)),
    values: values_in(bytes),
  }
}

// Writes a window of a mixed tile to the start of `pixels`, whose rows are `stride` apart.
pub simd fn expand(bytes: [u8], window: Window, edit pixels: [u8], stride: Size) {
  width = window.right - window.left
  if width == size {
    each_row(bytes, window, (y, row) => rows.store(row, edit pixels[y * stride..][..size]))
  } else {
    var whole_row = [u8(0); size]
    each_row(bytes, window, (y, row) => {
      rows.store(row, edit whole_row)
      pixels[y * stride..][..width].copy_from(whole_row[window.left..window.right])
    })
  }
}

// Visits each whole row that a window touches, along with its number in the window.
inline fn each_row(bytes: [u8], window: Window, visit: fn(Int, Row)) {
  values = values_in(bytes)
  if values.size == size * size + padding {
    for y in window.top..window.bottom {
      visit(y - window.top, rows.load(values[y * size..][..size]))
    }

    return
  }

  (solid, soft) = (planes.read(bytes), planes.read(skip_plane(bytes)))
  if values.size == padding {
    for y in window.top..window.bottom { visit(y - window.top, rows.hard_row(solid[y])) }
    return
  }

  var counts = [u64(0); size], start = planes.count_bits(soft, window.top)
  for y in 0..size { counts[y] = rows.bits_before_bytes(soft[y]) }
  for y in window.top..window.bottom {
    row = rows.scatter(solid[y], soft[y], counts[y], rows.load(values[start..start + size]))
    visit(y - window.top, row)
    start += soft[y].count_ones()
  }
}

// Returns a uniform tile's opacity, or none for a mixed tile.
pub inline fn Tile.uniform_opacity(self) -> u8? {
  if self is :uniform(opacity) { opacity } else { none }
}

// Returns the number of soft values that the tile stores.
pub inline fn Tile.value_count(self) -> Int {
  if self is :mixed(bytes) { values_in(bytes).size - padding } else { 0 }
}

pub simd fn Tile.opacity_at(self, x: Offset, y: Offset) -> u8 {
  match self {
    :uniform(opacity) => opacity
    :mixed(bytes) => {
      (solid, soft) = @row_bits(y)
      if ((solid >> x) & 1) == 1 { return 255 }
      if ((soft >> x) & 1) == 0 { return 0 }

      above = planes.count_bits(planes.read(skip_plane(bytes)), y)
      values_in(bytes)[above + (soft & rows.first_bits(x)).count_ones()]
    }
  }
}

// Returns the smallest window that holds every pixel that isn't clear, if there is one.
pub simd fn Tile.bounds(self, extent: Extent) -> Window? {
  match self {
    :uniform(0) => none
    :uniform(_) => Window { left: 0, top: 0, right: extent.width, bottom: extent.height }
    :mixed(_) => {
      shown = @shown_plane()
      var columns = u64(0)
      for y in 0..size { columns |= shown[y] }
      shown_rows = masks.bitmask_x64(y => shown[y] != 0)

      // A mixed tile always has a pixel that isn't clear.
      Window {
        left: columns.trailing_zeros(),
        top: shown_rows.trailing_zeros(),
        right: columns.bit_width(),
        bottom: shown_rows.bit_width(),
      }
    }
  }
}

// The rest read either kind of tile. A uniform one's pixels go on past its extent.

// Returns one row of the solid plane and of the soft plane.
pub inline fn Tile.row_bits(self, y: Offset) -> (u64, u64) {
  match self {
    :uniform(opacity) => (rows.all_bits_if(opacity == 255), rows.all_bits_if(0 < opacity < 255))
    :mixed(bytes) => (planes.read_row(bytes, y), planes.read_row(skip_plane(bytes), y))
  }
}

pub inline fn Tile.solid_plane(self) -> Plane {
  match self {
    :uniform(opacity) => [rows.all_bits_if(opacity == 255); size]
    :mixed(bytes) => planes.read(bytes)
  }
}

pub inline fn Tile.soft_plane(self) -> Plane {
  match self {
    :uniform(opacity) => [rows.all_bits_if(0 < opacity < 255); size]
    :mixed(bytes) => planes.read(skip_plane(bytes))
  }
}

// A uniform tile has no values, even if it's soft.
pub inline fn Tile.packed(self) -> Packed {
  values = if self is :mixed(bytes) { values_in(bytes) } else { no_values[..] }
  Packed { solid: @solid_plane(), soft: @soft_plane(), values }
}

const no_values = [u8(0); padding]

// Returns the pixels that aren't clear.
pub inline fn Tile.shown_plane(self) -> Plane {
  var shown = @solid_plane()
  soft = @soft_plane()
  for y in 0..size { shown[y] |= soft[y] }
  shown
}

// Returns the pixels that aren't solid.
pub inline fn Tile.see_through_plane(self) -> Plane {
  var plane = @solid_plane()
  for y in 0..size { plane[y] = ~plane[y] }
  plane
}

pub inline fn Tile.has_solid_pixel(self) -> Bool {
  match self {
    :uniform(opacity) => opacity == 255
    :mixed(bytes) => bytes.load_le64(0) != 0
  }
}

// Says whether every pixel is solid or clear.
pub inline fn Tile.is_hard(self) -> Bool {
  match self {
    :uniform(opacity) => opacity == 0 or opacity == 255
    :mixed(_) => @value_count() == 0
  }
}

// Writes the first `height` rows, one right after another.
pub inline fn Tile.write_rows(self, height: Side, edit pixels: [u8]) {
  match self {
    :uniform(opacity) => pixels[..height * size].fill(opacity)
    :mixed(bytes) =>
      expand(bytes, Window { left: 0, top: 0, right: size, bottom: height }, edit pixels, size)
  }
}
