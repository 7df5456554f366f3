// Cuts a tile out of the four that it overlaps, without expanding them. Its planes are theirs
// shifted, and each row's soft values are the end of one row's and the start of another's.

import ./bands { Builder }
import ./planes
import ./rows
import ./tiles { Extent, Offset, Packed, Tile, size }

// The tiles that a new one overlaps. If it doesn't reach the right or lower ones, any will do.
pub data Quarters { upper_left: Tile, upper_right: Tile, lower_left: Tile, lower_right: Tile }

// Returns the opacity of all four, if they have just one.
pub inline fn Quarters.uniform_opacity(self) -> u8? {
  opacity = try @upper_left.uniform_opacity()
  is_flat = @upper_right.uniform_opacity() == opacity
    and @lower_left.uniform_opacity() == opacity
    and @lower_right.uniform_opacity() == opacity
  if is_flat { opacity } else { none }
}

// A uniform tile that's soft has no values to copy.
pub inline fn Quarters.can_splice(self) -> Bool {
  has_values(@upper_left)
    and has_values(@upper_right)
    and has_values(@lower_left)
    and has_values(@lower_right)
}

inline fn has_values(tile: Tile) -> Bool { tile is :mixed(_) | :uniform(0) | :uniform(255) }

// Hair and outlines seldom have more soft pixels than this in a row. A copy this short is quicker,
// since it doesn't often cross a cache line.
const short_row = 16

// Adds the tile that starts at `x` and `y` in the upper left quarter.
pub simd fn splice(quarters: Quarters, x: Offset, y: Offset, extent: Extent, edit band: Builder) {
  require quarters.can_splice()

  (upper_left, upper_right) = (quarters.upper_left.packed(), quarters.upper_right.packed())
  (lower_left, lower_right) = (quarters.lower_left.packed(), quarters.lower_right.packed())
  var tall_solid = [u64(0); 2 * size], tall_soft = [u64(0); 2 * size]
  for k in 0..size {
    tall_solid[k] = rows.straddle(upper_left.solid[k], upper_right.solid[k], x)
    tall_soft[k] = rows.straddle(upper_left.soft[k], upper_right.soft[k], x)
    tall_solid[size + k] = rows.straddle(lower_left.solid[k], lower_right.solid[k], x)
    tall_soft[size + k] = rows.straddle(lower_left.soft[k], lower_right.soft[k], x)
  }

  var solid = extent.plane(), soft = extent.plane()
  for k in 0..size {
    solid[k] &= tall_solid[y + k]
    soft[k] &= tall_soft[y + k]
  }

  var most_in_a_row = 0
  for k in 0..size { most_in_a_row = max(most_in_a_row, soft[k].count_ones()) }

  band.add(solid, soft, extent, (edit values) => {
    if most_in_a_row == 0 { return 0 }

    upper_height = min(extent.height, size - y)
    (upper_rows, lower_rows) = (soft[..upper_height], soft[upper_height..extent.height])
    if most_in_a_row <= short_row {
      count = copy_values<short_row>(upper_left, upper_right, x, y, upper_rows, edit values)
      count
        + copy_values<short_row>(lower_left, lower_right, x, 0, lower_rows, edit values[count..])
    } else {
      count = copy_values<size>(upper_left, upper_right, x, y, upper_rows, edit values)
      count + copy_values<size>(lower_left, lower_right, x, 0, lower_rows, edit values[count..])
    }
  })
}

// Copies the soft values for the new tile's rows `soft`, which start at `x` and `top` in the left
// tile, and have at most `n` each. Returns how many there were, and leaves junk after them.
inline fn copy_values<n>(
  left: Packed,
  right: Packed,
  x: Offset,
  top: Offset,
  soft: [u64],
  edit values: [u8],
) -> Size {
  require top + soft.size <= size

  (skipped, from_left) = (rows.first_bits(x), rows.first_bits(size - x))
  var left_at = planes.count_bits(left.soft, top), right_at = planes.count_bits(right.soft, top)
  var count = 0
  for k, bits in soft {
    (left_bits, right_bits) = (left.soft[top + k], right.soft[top + k])
    start = left_at + (left_bits & skipped).count_ones()
    middle = count + (bits & from_left).count_ones()
    values[count..count + n].copy_from(left.values[start..start + n])
    values[middle..middle + n].copy_from(right.values[right_at..right_at + n])
    count += bits.count_ones()
    left_at += left_bits.count_ones()
    right_at += right_bits.count_ones()
  }

  count
}
