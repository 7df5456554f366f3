// Reads a tile, which is up to 64 by 64 pixels. bands.stet makes and keeps them.

part proofs/tiles

import masks
import ./grids { cell }
import ./parts { Content, after_plane, parts_at, parts_size }
import ./planes { Plane, ones_above }
import ./rows { Row }

pub const size = rows.size

// A pixel's place along one side of a tile.
pub type Offset = Int where 0 <= it < size

pub type Side = Int where 1 <= it <= size

// A tile's size, which is less than the full size at a mask's right and bottom edges.
pub data Extent { width: Side, height: Side }

// Returns the pixels that are inside the tile.
pub inline fn Extent.plane(self) -> Plane {
  claim every y in 0..size {
    every x in 0..size { has_bit(result[y], x) == (x < @width and y < @height) }
  }

  columns = rows.first_bits(@width)
  var plane = [u64(0); size]
  for y in 0..size {
    plane[y] = if y < @height { columns } else { 0 }
  }

  plane
}

// A part of a tile, from its left and top up to but not including its right and bottom.
pub data Window { left: Offset, top: Offset, right: Side, bottom: Side }
  where left < right and top < bottom

// The kernels load a whole vector from anywhere in a mixed tile, so this much has to follow it.
pub const padding = rows.size

// Room for a tile's pixels and the padding.
pub const scratch_size = size * size + padding

// A mixed tile's bytes are its solid plane, its soft plane, its soft values and the padding.
pub type Tile = uniform(u8) | mixed([u8])

pub spec fn Tile.content(self) -> Content {
  match self {
    :uniform(opacity) => :uniform(opacity)
    :mixed(bytes) => :mixed(parts_at(bytes))
  }
}

pub inline spec fn Tile.pixel(self, x: Int, y: Int) -> u8 { @content().pixel(x, y) }

// Says that a mixed tile's bytes are just its parts and the padding, and that the parts agree.
pub spec fn is_readable(bytes: [u8]) -> Bool {
  bytes.size == parts_size(bytes) + padding and parts_at(bytes).agree()
}

pub spec fn Tile.is_readable(self) -> Bool {
  if self is :mixed(bytes) { is_readable(bytes) }
}

// A mixed tile whose planes have been read. A pixel that's in neither plane is clear, and so is
// each one outside the tile's extent. `values` has the soft pixels' opacities in reading order, and
// then the padding.
pub data Packed { solid: Plane, soft: Plane, values: [u8] }

pub spec fn Packed.pixel(self, x: Int, y: Int) -> u8 {
  parts.Parts { solid: @solid, soft: @soft, values: @values }.pixel(x, y)
}

// Says that there's a value for each soft bit, and that the planes mark just the right pixels.
pub spec fn Packed.is_valid(self) -> Bool {
  @values.size == ones_above(@soft, size) + padding and every y in 0..size {
    every x in 0..size {
      has_bit(@solid[y], x) == (@pixel(x, y) == 255)
        and has_bit(@soft[y], x) == (0 < @pixel(x, y) < 255)
    }
  }
}

pub spec fn Packed.holds(self, tile: Content) -> Bool {
  @is_valid() and every y in 0..size {
    every x in 0..size { @pixel(x, y) == tile.pixel(x, y) }
  }
}

// Returns a mixed tile's bytes from its next plane on.
inline fn skip_plane(bytes: [u8]) -> [u8] {
  claim result == after_plane(bytes)

  bytes[planes.stored_size(bytes.load_le64(0))..]
}

inline fn values_in(bytes: [u8]) -> [u8] { skip_plane(skip_plane(bytes)) }

pub inline fn Packed.read(bytes: [u8]) -> Packed {
  proved require is_readable(bytes)
  claim never panics
  claim result.holds(:mixed(parts_at(bytes)))

  Packed {
    solid: planes.read(bytes),
    soft: planes.read(skip_plane(bytes)),
    values: values_in(bytes),
  }
}

// Writes a window of a mixed tile to the start of `pixels`, whose rows are `stride` apart.
pub simd fn expand(bytes: [u8], window: Window, edit pixels: [u8], stride: Size) {
  proved require is_readable(bytes), window.right - window.left <= stride
  proved require (window.bottom - window.top - 1) * stride + window.right - window.left
    <= pixels.size
  claim never panics
  claim has_expanded(bytes, window, old pixels, pixels, stride, window.bottom - window.top)

  width = window.right - window.left
  if width == size {
    each_row(bytes, window, (y, row) => {
      invariant has_expanded(bytes, window, old pixels, pixels, stride, y)

      spec before = pixels
      rows.store(row, edit pixels[y * stride..][..size])
      proof row_is_expanded(bytes, window, old pixels, before, pixels, stride, y, row)
    })
  } else {
    var whole_row = [u8(0); size]
    each_row(bytes, window, (y, row) => {
      invariant has_expanded(bytes, window, old pixels, pixels, stride, y)

      spec before = pixels
      rows.store(row, edit whole_row)
      pixels[y * stride..][..width].copy_from(whole_row[window.left..window.right])
      proof row_is_expanded(bytes, window, old pixels, before, pixels, stride, y, row)
    })
  }
}

// Says that `pixels` starts with the window's first `height` rows, and is otherwise as it was.
pub spec fn has_expanded(
  bytes: [u8],
  window: Window,
  was: [u8],
  pixels: [u8],
  stride: Int,
  height: Int,
) -> Bool {
  pixels.size == was.size and every y in 0..size {
    every x in 0..stride {
      cell(pixels, stride, x, y)
        == if y < height and x < window.right - window.left {
          some(parts_at(bytes).pixel(window.left + x, window.top + y))
        } else {
          cell(was, stride, x, y)
        }
    }
  }
}

spec fn is_row(row: Row, bytes: [u8], y: Int) -> Bool {
  every x in 0..size { row[x] == parts_at(bytes).pixel(x, y) }
}

// Visits each whole row that a window touches, along with its number in the window.
inline fn each_row(bytes: [u8], window: Window, visit: fn(Int, Row)) {
  proved require is_readable(bytes)

  values = values_in(bytes)
  if values.size == size * size + padding {
    for y in window.top..window.bottom {
      row = rows.load(values[y * size..][..size])
      proof full_row_is_right(bytes, y, row)
      visit(y - window.top, row)
    }

    return
  }

  (solid, soft) = (planes.read(bytes), planes.read(skip_plane(bytes)))
  if values.size == padding {
    for y in window.top..window.bottom {
      row = rows.hard_row(solid[y])
      proof hard_row_is_right(bytes, y, row)
      visit(y - window.top, row)
    }

    return
  }

  var counts = [u64(0); size], start = planes.count_bits(soft, window.top)
  for y in 0..size { counts[y] = rows.bits_before_bytes(soft[y]) }
  for y in window.top..window.bottom {
    invariant start == ones_above(soft, y)

    proof planes.count_grows(soft, y, size)
    row = rows.scatter(solid[y], soft[y], counts[y], rows.load(values[start..start + size]))
    proof scattered_row_is_right(bytes, y, row)
    visit(y - window.top, row)
    proof rows.all_ones_are_counted(soft[y])
    start += soft[y].count_ones()
  }
}

// Returns a uniform tile's opacity, or none for a mixed tile.
pub inline fn Tile.uniform_opacity(self) -> u8? {
  if self is :uniform(opacity) { opacity } else { none }
}

// Returns the number of soft values that the tile stores.
pub inline fn Tile.value_count(self) -> Int {
  proved require @is_readable()
  claim never panics
  claim 0 <= result <= size * size

  if self is :mixed(bytes) { values_in(bytes).size - padding } else { 0 }
}

pub simd fn Tile.opacity_at(self, x: Offset, y: Offset) -> u8 {
  proved require @is_readable()
  claim never panics
  claim result == @pixel(x, y)

  match self {
    :uniform(opacity) => opacity
    :mixed(bytes) => {
      (solid, soft) = @row_bits(y)
      proof parts.planes_sort_pixels(parts_at(bytes), x, y)
      proof rows.first_ones_are_counted(soft, x)
      if ((solid >> x) & 1) == 1 { return 255 }
      if ((soft >> x) & 1) == 0 { return 0 }

      above = planes.count_bits(planes.read(skip_plane(bytes)), y)
      values_in(bytes)[above + (soft & rows.first_bits(x)).count_ones()]
    }
  }
}

// Returns the smallest window that holds every pixel that isn't clear, if there is one.
pub simd fn Tile.bounds(self, extent: Extent) -> Window? {
  proved require @is_readable(), @content().is_sound(extent.width, extent.height)
  claim never panics
  claim has_bounds(@content(), extent, result)
  claim (result is none) == (self is :uniform(0))

  match self {
    :uniform(0) => none
    :uniform(_) => Window { left: 0, top: 0, right: extent.width, bottom: extent.height }
    :mixed(_) => {
      shown = @shown_plane()
      var columns = u64(0)
      for y in 0..size {
        invariant every x in 0..size {
          has_bit(columns, x) == any above in 0..y { has_bit(shown[above], x) }
        }

        columns |= shown[y]
      }

      shown_rows = masks.bitmask_x64(y => shown[y] != 0)

      // A mixed tile always has a pixel that isn't clear.
      proof bits_give_bounds(@content(), extent, shown, columns, shown_rows)
      Window {
        left: columns.trailing_zeros(),
        top: shown_rows.trailing_zeros(),
        right: columns.bit_width(),
        bottom: shown_rows.bit_width(),
      }
    }
  }
}

// Says that `bounds` holds every pixel that shows, and that each of its sides touches one.
pub spec fn has_bounds(tile: Content, extent: Extent, bounds: Window?) -> Bool {
  (every y in 0..extent.height {
    every x in 0..extent.width {
      tile.pixel(x, y) == 0
        or (bounds is some(box) and box.left <= x < box.right and box.top <= y < box.bottom)
    }
  })
    and if bounds is some(box) {
      box.right <= extent.width
        and box.bottom <= extent.height
        and (any y in 0..extent.height { tile.pixel(box.left, y) != 0 })
        and (any y in 0..extent.height { tile.pixel(box.right - 1, y) != 0 })
        and (any x in 0..extent.width { tile.pixel(x, box.top) != 0 })
        and (any x in 0..extent.width { tile.pixel(x, box.bottom - 1) != 0 })
    }
}

// The rest read either kind of tile. A uniform one's pixels go on past its extent.

// Returns one row of the solid plane and of the soft plane.
pub inline fn Tile.row_bits(self, y: Offset) -> (u64, u64) {
  proved require @is_readable()
  claim never panics
  claim every x in 0..size { has_bit(result.0, x) == (@pixel(x, y) == 255) }
  claim every x in 0..size { has_bit(result.1, x) == (0 < @pixel(x, y) < 255) }
  claim if self is :mixed(bytes) { result.1 == parts_at(bytes).soft[y] }

  match self {
    :uniform(opacity) => (rows.all_bits_if(opacity == 255), rows.all_bits_if(0 < opacity < 255))
    :mixed(bytes) => (planes.read_row(bytes, y), planes.read_row(skip_plane(bytes), y))
  }
}

pub inline fn Tile.solid_plane(self) -> Plane {
  proved require @is_readable()
  claim never panics
  claim every y in 0..size {
    every x in 0..size { has_bit(result[y], x) == (@pixel(x, y) == 255) }
  }

  claim if self is :mixed(bytes) { result == parts_at(bytes).solid }

  match self {
    :uniform(opacity) => [rows.all_bits_if(opacity == 255); size]
    :mixed(bytes) => planes.read(bytes)
  }
}

pub inline fn Tile.soft_plane(self) -> Plane {
  proved require @is_readable()
  claim never panics
  claim every y in 0..size {
    every x in 0..size { has_bit(result[y], x) == (0 < @pixel(x, y) < 255) }
  }

  claim if self is :mixed(bytes) { result == parts_at(bytes).soft }

  match self {
    :uniform(opacity) => [rows.all_bits_if(0 < opacity < 255); size]
    :mixed(bytes) => planes.read(skip_plane(bytes))
  }
}

// A uniform tile that's soft has no values to copy.
pub inline fn Tile.has_values(self) -> Bool { self is :mixed(_) | :uniform(0) | :uniform(255) }

pub inline fn Tile.packed(self) -> Packed {
  proved require @is_readable(), @has_values()
  claim never panics
  claim result.holds(@content())

  values = if self is :mixed(bytes) { values_in(bytes) } else { no_values[..] }
  packed = Packed { solid: @solid_plane(), soft: @soft_plane(), values }
  proof if self is :uniform(_) { parts.blank_rows_add_nothing(packed.soft, 0) }

  packed
}

const no_values = [u8(0); padding]

// Returns the pixels that aren't clear.
pub inline fn Tile.shown_plane(self) -> Plane {
  proved require @is_readable()
  claim never panics
  claim every y in 0..size {
    every x in 0..size { has_bit(result[y], x) == (@pixel(x, y) != 0) }
  }

  var shown = @solid_plane()
  soft = @soft_plane()
  for y in 0..size { shown[y] |= soft[y] }
  shown
}

// Returns the pixels whose opacity is above the cutoff.
pub inline fn Tile.plane_above(self, cutoff: u8) -> Plane {
  proved require @is_readable()
  claim never panics
  claim every y in 0..size {
    every x in 0..size { has_bit(result[y], x) == (@pixel(x, y) > cutoff) }
  }

  if cutoff == 0 { return @shown_plane() }
  if cutoff == 254 { return @solid_plane() }

  match self {
    :uniform(opacity) => [rows.all_bits_if(opacity > cutoff); size]
    :mixed(bytes) => compare_pixels(bytes, cutoff)
  }
}

simd fn compare_pixels(bytes: [u8], cutoff: u8) -> Plane {
  proved require is_readable(bytes)
  claim never panics
  claim every y in 0..size {
    every x in 0..size {
      has_bit(result[y], x) == (parts_at(bytes).pixel(x, y) > cutoff)
    }
  }

  var plane = [u64(0); size]
  each_row(bytes, Window { left: 0, top: 0, right: size, bottom: size }, (y, row) => {
    invariant every done in 0..y {
      every x in 0..size {
        has_bit(plane[done], x) == (parts_at(bytes).pixel(x, done) > cutoff)
      }
    }

    plane[y] = rows.bits_above(row, cutoff)
  })

  plane
}

// Returns the pixels whose opacity is below the cutoff.
pub inline fn Tile.plane_below(self, cutoff: u8) -> Plane {
  require cutoff > 0
  proved require @is_readable()
  claim never panics
  claim every y in 0..size {
    every x in 0..size { has_bit(result[y], x) == (@pixel(x, y) < cutoff) }
  }

  var plane = @plane_above(cutoff - 1)
  for y in 0..size { plane[y] = ~plane[y] }
  plane
}

// Returns one row of `plane_above`.
pub inline fn Tile.bits_above(self, cutoff: u8, y: Offset) -> u64 {
  proved require @is_readable()
  claim never panics
  claim every x in 0..size { has_bit(result, x) == (@pixel(x, y) > cutoff) }

  (solid, soft) = @row_bits(y)
  match cutoff {
    0 => solid | soft
    254 => solid
    else => rows.bits_above(@row(y), cutoff)
  }
}

// Returns one row's opacities.
pub inline fn Tile.row(self, y: Offset) -> Row {
  proved require @is_readable()
  claim never panics
  claim every x in 0..size { result[x] == @pixel(x, y) }

  match self {
    :uniform(opacity) => [opacity; size]
    :mixed(bytes) => {
      (solid, soft) = @row_bits(y)
      if soft == 0 { return rows.hard_row(solid) }

      start = planes.count_bits(planes.read(skip_plane(bytes)), y)
      proof planes.count_grows(parts_at(bytes).soft, y, size)
      values = rows.load(values_in(bytes)[start..start + size])
      rows.scatter(solid, soft, rows.bits_before_bytes(soft), values)
    }
  }
}

pub inline fn Tile.has_solid_pixel(self) -> Bool {
  proved require @is_readable()
  claim never panics
  claim result or every y in 0..size {
    every x in 0..size { @pixel(x, y) != 255 }
  }

  prove every count in 0..=size { rows.ones_below(0, count) == 0 }
  match self {
    :uniform(opacity) => opacity == 255
    :mixed(bytes) => bytes.load_le64(0) != 0
  }
}

// Says whether the tile stores a soft value for each of its pixels.
pub inline fn Tile.is_all_values(self, extent: Extent) -> Bool {
  proved require @is_readable(), @content().is_sound(extent.width, extent.height)
  claim never panics
  claim if result {
    every y in 0..extent.height {
      every x in 0..extent.width { 0 < @pixel(x, y) < 255 }
    }
  }

  proof if self is :mixed(bytes) {
    parts.blank_rows_add_nothing(parts_at(bytes).soft, extent.height)
    parts.values_fill_rows(parts_at(bytes).soft, extent.width, extent.height)
  }

  @value_count() == extent.width * extent.height
}

// Says whether every pixel is solid or clear.
pub inline fn Tile.is_hard(self) -> Bool {
  proved require @is_readable()
  claim never panics
  claim if result {
    every y in 0..size {
      every x in 0..size { @pixel(x, y) is 0 | 255 }
    }
  }

  match self {
    :uniform(opacity) => opacity == 0 or opacity == 255
    :mixed(_) => @value_count() == 0
  }
}

// Writes the first `height` rows, one right after another.
pub inline fn Tile.write_rows(self, height: Side, edit pixels: [u8]) {
  proved require @is_readable(), height * size <= pixels.size
  claim never panics
  claim every y in 0..height {
    every x in 0..size { cell(pixels, size, x, y) == @pixel(x, y) }
  }

  match self {
    :uniform(opacity) => pixels[..height * size].fill(opacity)
    :mixed(bytes) =>
      expand(bytes, Window { left: 0, top: 0, right: size, bottom: height }, edit pixels, size)
  }
}
