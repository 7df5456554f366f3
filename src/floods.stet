// Finds a picture's small regions without labeling its large ones. It picks out the few pixels that
// could be a region's first in reading order, and floods from each, a row of bits at a time, until
// the region ends, gets too large or turns out to start earlier.

import masks
import ./planes { Plane }
import ./regions { Region }
import ./rows { size }

// A flood has a word for each row, with its first pixel in the middle. So it can go this far.
const reach = 31

// A flood can tell if a region has fewer pixels than this.
pub const max_limit = reach + 1

pub type Limit = Int where 2 <= it <= max_limit

// A tile's pixels, with the row above it and the first rows below it.
pub type Strip = [u64; 1 + size + max_limit]

pub const blank_strip: Strip = [0; 1 + size + max_limit]

pub inline fn join(edit strip: Strip, above: u64, plane: Plane, below: Plane) {
  strip[0] = above
  for y in 0..size { strip[1 + y] = plane[y] }
  for y in 0..max_limit { strip[1 + size + y] = below[y] }
}

// Adds the regions that start in the middle strip's tile and have fewer than `limit` pixels. The
// tile's top left pixel is at `tile_x` and `tile_y`.
pub inline fn find_in_tile(
  left: Strip,
  middle: Strip,
  right: Strip,
  tile_x: Int,
  tile_y: Int,
  limit: Limit,
  edit found: List<Region>,
) {
  var starts = [u64(0); size], ends = [u64(0); size]
  for y in 0..size {
    bits = middle[y + 1]
    under = widen(middle[y]) | (left[y] >> 63) | (right[y] <<% 63)
    starts[y] = bits & ~((bits <<% 1) | (left[y + 1] >> 63))
    ends[y] = ends_of_bare_runs(bits, starts[y], bits & ~under)
  }

  var busy_rows = masks.bitmask_x64(y => ends[y] != 0)
  while busy_rows != 0 {
    y = masks.first_set_bit(busy_rows)
    busy_rows = masks.clear_first_set_bit(busy_rows)

    var row_ends = ends[y]
    while row_ends != 0 {
      x = (starts[y] & rows.first_bits(masks.first_set_bit(row_ends) + 1)).bit_width() - 1
      row_ends = masks.clear_first_set_bit(row_ends)

      (low, high) = if x < reach { (left[y..], middle[y..]) } else { (middle[y..], right[y..]) }
      shift = (x + size - reach) % size
      flood(low, high, shift, tile_x + x, tile_y + y, limit, edit found)
    }
  }
}

inline fn widen(bits: u64) -> u64 { bits | (bits <<% 1) | (bits >> 1) }

// Returns a bit just past each run whose pixels are all `bare`, or the last bit if one gets there.
// A region's first run is like that, since nothing above touches it.
inline fn ends_of_bare_runs(bits: u64, starts: u64, bare: u64) -> u64 {
  last = u64(1) << 63

  // Adding a run's first bit carries to the first pixel that isn't bare.
  carried = (bare & ~last) +% (starts & bare)
  carried & (~bits | (bare & last))
}

// Adds the region whose first pixel is at `x` and `y`, if there is one and it's below the limit.
// `low` and `high` have the rows on either side from the one above that pixel, and shifting a pair
// of them by `shift` puts it at bit `reach`.
inline fn flood(
  low: [u64],
  high: [u64],
  shift: Int,
  x: Int,
  y: Int,
  limit: Limit,
  edit found: List<Region>,
) {
  require low.size > max_limit, high.size > max_limit, 0 <= shift < size

  // Most floods only have to go down to get too large.
  var front = u64(1) << reach, area = 0
  for at in 1..=max_limit {
    front = widen(front) & rows.straddle(low[at], high[at], shift)
    area += front.count_ones()
    if area >= limit { return }
    if front == 0 { break }
  }

  var flooded = [u64(0); max_limit + 2], height = 1
  flooded[1] = u64(1) << reach
  area = 1
  loop {
    area_before = area
    var at = 1
    while at <= height + 1 {
      near = widen(flooded[at - 1] | flooded[at] | flooded[at + 1])
      added = near & rows.straddle(low[at], high[at], shift) & ~flooded[at]
      flooded[at] |= added
      area += added.count_ones()
      if area >= limit { return }
      if added != 0 { height = max(height, at) }
      at += 1
    }

    touches_above = (widen(flooded[1]) & rows.straddle(low[0], high[0], shift)) != 0
    if touches_above or flooded[1].trailing_zeros() < reach { return }
    if area == area_before { break }
  }

  var columns = u64(0)
  for bits in flooded[1..=height] { columns |= bits }
  found.push(Region {
    area,
    first_x: u32(x),
    left: u32(x - reach + columns.trailing_zeros()),
    top: u32(y),
    right: u32(x - reach + columns.bit_width()),
    bottom: u32(y + height),
  })
}
