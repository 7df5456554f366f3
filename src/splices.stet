// Cuts a tile out of the four that it overlaps, without expanding them. Its planes are theirs
// shifted, and each row's soft values are the end of one row's and the start of another's.

part proofs/splices

import ./bands { Builder }
import ./parts { Content }
import ./planes { Plane, ones_above }
import ./rows { ones_below }
import ./swatches { Swatch }
import ./tiles { Extent, Offset, Packed, Tile, padding, size }

// The tiles that a new one overlaps. If it doesn't reach the right or lower ones, any will do.
pub data Quarters { upper_left: Tile, upper_right: Tile, lower_left: Tile, lower_right: Tile }

// The pixels of all four, counting from the upper left one's first.
pub spec fn Quarters.pixel(self, x: Int, y: Int) -> u8 {
  if y < size {
    pixel_in_pair(@upper_left.content(), @upper_right.content(), x, y)
  } else {
    pixel_in_pair(@lower_left.content(), @lower_right.content(), x, y - size)
  }
}

spec fn pixel_in_pair(left: Content, right: Content, x: Int, y: Int) -> u8 {
  if x < size { left.pixel(x, y) } else { right.pixel(x - size, y) }
}

pub spec fn Quarters.are_readable(self) -> Bool {
  @upper_left.is_readable()
    and @upper_right.is_readable()
    and @lower_left.is_readable()
    and @lower_right.is_readable()
}

// Says that they have the swatch's pixels, starting at `x` and `y`.
pub spec fn Quarters.show(self, swatch: Swatch, x: Int, y: Int) -> Bool {
  every row in 0..swatch.extent.height {
    every k in 0..swatch.extent.width { swatch.pixel(k, row) == @pixel(x + k, y + row) }
  }
}

// Returns the opacity of all four, if they have just one.
pub inline fn Quarters.uniform_opacity(self) -> u8? {
  opacity = try @upper_left.uniform_opacity()
  is_flat = @upper_right.uniform_opacity() == opacity
    and @lower_left.uniform_opacity() == opacity
    and @lower_right.uniform_opacity() == opacity
  if is_flat { opacity } else { none }
}

pub inline fn Quarters.can_splice(self) -> Bool {
  @upper_left.has_values()
    and @upper_right.has_values()
    and @lower_left.has_values()
    and @lower_right.has_values()
}

// Hair and outlines seldom have more soft pixels than this in a row. A copy this short is quicker,
// since it doesn't often cross a cache line.
const short_row = 16

// Two quarters that are side by side.
data Pair { left: Packed, right: Packed }

spec fn Pair.pixel(self, x: Int, y: Int) -> u8 {
  if x < size { @left.pixel(x, y) } else { @right.pixel(x - size, y) }
}

// Says that the swatch's rows from `first` up to `end` start at `x` and `top` in the left quarter.
spec fn Pair.shows(self, swatch: Swatch, x: Int, top: Int, first: Int, end: Int) -> Bool {
  @left.is_valid() and @right.is_valid() and every row in first..end {
    every k in 0..swatch.extent.width { swatch.pixel(k, row) == @pixel(x + k, top + row - first) }
  }
}

// Adds the tile that starts at `x` and `y` in the upper left quarter.
pub simd fn splice(
  quarters: Quarters,
  x: Offset,
  y: Offset,
  extent: Extent,
  swatch: ProofOnly<Swatch>,
  edit band: Builder,
) {
  require quarters.can_splice()
  proved require quarters.are_readable(), swatch.extent == extent, quarters.show(swatch, x, y)
  claim never panics
  claim band.has_added(old band, swatch)

  upper = Pair { left: quarters.upper_left.packed(), right: quarters.upper_right.packed() }
  lower = Pair { left: quarters.lower_left.packed(), right: quarters.lower_right.packed() }

  var solid = extent.plane(), soft = extent.plane()
  splice_planes(upper, lower, x, y, swatch, edit solid, edit soft)
  values_at = band.write_planes(solid, soft, extent)
  edit values = band.room_for_values(values_at, extent)
  count = splice_values(upper, lower, x, y, extent.height, soft, swatch, edit values)
  band.keep_written(solid, soft, extent, swatch, values_at, count)
}

spec fn both_show(upper: Pair, lower: Pair, swatch: Swatch, x: Int, y: Int) -> Bool {
  upper_height = min(swatch.extent.height, size - y)
  upper.shows(swatch, x, y, 0, upper_height)
    and lower.shows(swatch, x, 0, upper_height, swatch.extent.height)
}

// Narrows the new tile's planes, which start with a bit for each of its pixels.
inline fn splice_planes(
  upper: Pair,
  lower: Pair,
  x: Offset,
  y: Offset,
  _swatch: ProofOnly<Swatch>,
  edit solid: Plane,
  edit soft: Plane,
) {
  proved require both_show(upper, lower, _swatch, x, y)
  proved require solid == _swatch.extent.plane(), soft == _swatch.extent.plane()
  claim never panics
  claim _swatch.has_planes(solid, soft)

  var tall_solid = [u64(0); 2 * size], tall_soft = [u64(0); 2 * size]
  for k in 0..size {
    invariant every row in 0..k { is_row_of(upper, x, row, tall_solid[row], tall_soft[row]) }
    invariant every row in size..size + k {
      is_row_of(lower, x, row - size, tall_solid[row], tall_soft[row])
    }

    tall_solid[k] = rows.straddle(upper.left.solid[k], upper.right.solid[k], x)
    tall_soft[k] = rows.straddle(upper.left.soft[k], upper.right.soft[k], x)
    tall_solid[size + k] = rows.straddle(lower.left.solid[k], lower.right.solid[k], x)
    tall_soft[size + k] = rows.straddle(lower.left.soft[k], lower.right.soft[k], x)
  }

  for k in 0..size {
    solid[k] &= tall_solid[y + k]
    soft[k] &= tall_soft[y + k]
  }

  prove every row in 0..size {
    every k in 0..size {
      is_inside = k < _swatch.extent.width and row < _swatch.extent.height
      has_bit(solid[row], k) == (is_inside and has_bit(tall_solid[y + row], k))
        and has_bit(soft[row], k) == (is_inside and has_bit(tall_soft[y + row], k))
    }
  }
}

// Says that these are the bits of the row that starts at `x` and `y` in the left quarter.
spec fn is_row_of(pair: Pair, x: Int, y: Int, solid: u64, soft: u64) -> Bool {
  every k in 0..size {
    has_bit(solid, k) == (pair.pixel(x + k, y) == 255)
      and has_bit(soft, k) == (0 < pair.pixel(x + k, y) < 255)
  }
}

// Puts the new tile's soft values at the start of `values`, and returns how many there are.
inline fn splice_values(
  upper: Pair,
  lower: Pair,
  x: Offset,
  y: Offset,
  height: tiles.Side,
  soft: Plane,
  swatch: ProofOnly<Swatch>,
  edit values: [u8],
) -> Size {
  proved require both_show(upper, lower, swatch, x, y), swatch.has_soft(soft)
  proved require swatch.extent.height == height,
    values.size == swatch.extent.width * height + padding
  claim never panics
  claim result == ones_above(soft, size) and swatch.has_values(soft, values, size)

  var most_in_a_row = 0
  for k in 0..size {
    invariant every row in 0..k { ones_below(soft[row], size) <= most_in_a_row }
    invariant most_in_a_row >= 0 and (most_in_a_row > 0 or ones_above(soft, k) == 0)

    proof rows.all_ones_are_counted(soft[k])
    most_in_a_row = max(most_in_a_row, soft[k].count_ones())
  }

  if most_in_a_row == 0 { return 0 }

  proof swatches.values_fit(swatch, soft)
  middle = min(height, size - y)
  if most_in_a_row <= short_row {
    count = copy_values<short_row>(upper, x, y, soft, 0, middle, 0, swatch, edit values)
    copy_values<short_row>(lower, x, 0, soft, middle, height, count, swatch, edit values)
  } else {
    count = copy_values<size>(upper, x, y, soft, 0, middle, 0, swatch, edit values)
    copy_values<size>(lower, x, 0, soft, middle, height, count, swatch, edit values)
  }
}

// Adds the soft values for the new tile's rows from `first` up to `end`, which start at `x` and
// `top` in the left quarter, and have at most `n` each. `values` already has `count_before`.
// Returns how many it has now, and leaves junk after them.
inline fn copy_values<n>(
  pair: Pair,
  x: Offset,
  top: Offset,
  soft: Plane,
  first: rows.Count,
  end: rows.Count,
  count_before: Size,
  _swatch: ProofOnly<Swatch>,
  edit values: [u8],
) -> Size {
  require first <= end, top + end - first <= size
  proved require pair.shows(_swatch, x, top, first, end),
    _swatch.has_soft(soft),
    end <= _swatch.extent.height
  proved require n <= padding and every row in first..end { ones_below(soft[row], size) <= n }
  proved require count_before == ones_above(soft, first), _swatch.has_values(soft, values, first)
  proved require ones_above(soft, size) + padding <= values.size
  claim never panics
  claim result == ones_above(soft, end) and _swatch.has_values(soft, values, end)

  Pair { left, right } = pair
  (skipped, from_left) = (rows.first_bits(x), rows.first_bits(size - x))
  var left_at = planes.count_bits(left.soft, top), right_at = planes.count_bits(right.soft, top)
  var count: Int = count_before
  for row in first..end {
    invariant count == ones_above(soft, row) and _swatch.has_values(soft, values, row)
    invariant left_at == ones_above(left.soft, top + row - first)
    invariant right_at == ones_above(right.soft, top + row - first)

    y = top + row - first
    (bits, left_bits, right_bits) = (soft[row], left.soft[y], right.soft[y])
    proof {
      rows.first_ones_are_counted(left_bits, x)
      rows.first_ones_are_counted(bits, size - x)
      parts.place_is_among_values(left.soft, x, y)
      parts.place_is_among_values(soft, size - x, row)
    }

    start = left_at + (left_bits & skipped).count_ones()
    middle = count + (bits & from_left).count_ones()
    spec before = values
    values[count..count + n].copy_from(left.values[start..start + n])
    values[middle..middle + n].copy_from(right.values[right_at..right_at + n])
    proof {
      row_is_spliced(pair, x, y, _swatch, soft, row, n, values)
      swatches.row_is_added(_swatch, soft, before, values, row)
      rows.all_ones_are_counted(left_bits)
      rows.all_ones_are_counted(right_bits)
    }

    count += bits.count_ones()
    left_at += left_bits.count_ones()
    right_at += right_bits.count_ones()
  }

  count
}
