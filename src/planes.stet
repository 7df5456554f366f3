// A plane is a bit for each pixel of a tile. It's stored as a bit for each row that differs from
// the one above (u64), and then those rows (u64 each). Above the first row is one of zeros.
//
// The functions here are all inline, so call them from a `simd fn`.

import ./rows

// A word for each row.
pub type Plane = [u64; rows.size]

// The most bytes that a stored plane takes.
pub const max_size = 8 + 8 * rows.size

pub type StoredSize = Int where 8 <= it <= max_size

// The rows that fit in one vector, and whose changes are one byte.
const group = 8

pub inline fn stored_size(changes: u64) -> StoredSize { 8 + 8 * changes.count_ones() }

// Returns a bit for each row that differs from the one above.
inline fn changes_in(plane: Plane) -> u64 {
  var changes = u64(0)
  for top in 0..rows.size by group {
    var above = [u64(0); group]
    for k in 0..group {
      above[k] = if top + k == 0 { 0 } else { plane[top + k - 1] }
    }

    var changed = u8(0)
    for k in 0..group {
      changed |= if plane[top + k] != above[k] { u8(1) << k } else { 0 }
    }

    changes |= u64(changed) << top
  }

  changes
}

// Returns the size that `write` stores a plane in.
pub inline fn least_size(plane: Plane) -> StoredSize { stored_size(changes_in(plane)) }

// Stores a plane at the start of `bytes`, and returns its size. It leaves junk after that.
pub inline fn write(plane: Plane, edit bytes: [u8]) -> StoredSize {
  require bytes.size == max_size

  changes = changes_in(plane)
  bytes.store_le64(0, changes)
  for top in 0..rows.size by group {
    at = stored_size(changes & rows.first_bits(top))
    order = rows.gather_orders[u8.wrap(changes >> top)]
    var words = [u64(0); group], lanes = [u64(0); group], kept = [u64(0); group]
    for k in 0..group { words[k] = plane[top + k] }
    for k in 0..group { lanes[k] = order[k] }
    for k in 0..group { kept[k] = words[Int(lanes[k] & 7)] }

    edit place = bytes[at..at + 8 * group]
    for k in 0..group { place.store_le64(8 * k, kept[k]) }
  }

  stored_size(changes)
}

// Reads the plane at the start of `bytes`, which have to go on for a vector's worth after it.
pub inline fn read(bytes: [u8]) -> Plane {
  changes = bytes.load_le64(0)
  if changes <= 1 {
    return [if changes == 0 { 0 } else { bytes.load_le64(8) }; rows.size]
  }

  blank_rows = u64(changes.trailing_zeros())
  var plane = [u64(0); rows.size]
  for top in 0..rows.size by group {
    // This is where the group's first row is, unless it's blank.
    at = 8 * (changes <<% (rows.size - 1 - top)).count_ones()
    place = bytes[at..at + 8 * group]
    order = spread_orders[u8.wrap(changes >> top)]
    var words = [u64(0); group], lanes = [u64(0); group], spread = [u64(0); group]
    for k in 0..group { words[k] = place.load_le64(8 * k) }
    for k in 0..group { lanes[k] = order[k] }
    for k in 0..group { spread[k] = words[Int(lanes[k] & 7)] }
    for k in 0..group {
      plane[top + k] = if u64(top + k) < blank_rows { 0 } else { spread[k] }
    }
  }

  plane
}

// Like `read`, but the bytes may end with the plane.
pub inline fn read_unpadded(bytes: [u8]) -> Plane {
  if bytes.size >= max_size + 8 * group { return read(bytes) }

  var padded = [u8(0); max_size + 8 * group]
  padded[..bytes.size].copy_from(bytes)
  read(padded)
}

// Reads one row of the plane at the start of `bytes`.
pub inline fn read_row(bytes: [u8], y: Int) -> u64 {
  number = (bytes.load_le64(0) & rows.first_bits(y + 1)).count_ones()
  if number == 0 { 0 } else { bytes.load_le64(8 * number) }
}

// Returns the number of set bits in the first `height` rows.
pub inline fn count_bits(plane: Plane, height: rows.Count) -> Int {
  var count = 0
  for y in 0..height { count += plane[y].count_ones() }
  count
}

// For each byte of changes, how many stored rows after the group's first one each of its rows is.
const spread_orders = make_spread_orders()

fn make_spread_orders() -> [[u8; group]; 256] {
  var orders = [[u8(0); group]; 256]
  for changes in 0..256 {
    for k in 0..group { orders[changes][k] = u8(rows.rank(changes >> 1, k)) }
  }

  orders
}
