// A plane is a bit for each pixel of a tile. It's stored as a bit for each row that differs from
// the one above (u64), and then those rows (u64 each). Above the first row is one of zeros.
//
// The functions here are all inline, so call them from a `simd fn`.

part proofs/planes

import ./rows { ones_below }

// A word for each row.
pub type Plane = [u64; rows.size]

// The most bytes that a stored plane takes.
pub const max_size = 8 + 8 * rows.size

pub type StoredSize = Int where 8 <= it <= max_size

// The rows that fit in one vector, and whose changes are one byte.
const group = 8

// What the format says that the plane at the start of `bytes` is.
pub spec fn plane_at(bytes: [u8]) -> [u64] {
  opaque

  claim result.size == rows.size
  claim every y in 0..rows.size { result[y] == row_at(bytes, y) }

  range_list(0, rows.size).map(y => row_at(bytes, y))
}

pub spec fn row_at(bytes: [u8], y: Int) -> u64 {
  number = ones_below(word_at(bytes, 0), y + 1)
  if number == 0 { 0 } else { word_at(bytes, 8 * number) }
}

// The number of bytes that it takes.
pub spec fn size_at(bytes: [u8]) -> Int {
  claim 8 <= result <= max_size

  8 + 8 * ones_below(word_at(bytes, 0), rows.size)
}

pub spec fn word_at(bytes: [u8], at: Int) -> u64 {
  if 0 <= at <= bytes.size - 8 { bytes.load_le64(at) } else { 0 }
}

// The number of set bits above row `y`. In a soft plane, that's where the row's values start.
pub spec fn ones_above(plane: [u64], y: Int) -> Int {
  require y <= plane.size
  claim 0 <= result <= rows.size * max(y, 0)

  if y <= 0 {
    0
  } else {
    ones_above(plane, y - 1) + ones_below(plane[y - 1], rows.size)
  }
}

pub inline fn stored_size(changes: u64) -> StoredSize {
  claim result == 8 + 8 * ones_below(changes, rows.size)

  8 + 8 * changes.count_ones()
}

spec fn is_change(plane: Plane, y: Int) -> Bool {
  require 0 <= y < rows.size

  plane[y] != if y == 0 { 0 } else { plane[y - 1] }
}

spec fn marks_changes(changes: u64, plane: Plane) -> Bool {
  every y in 0..rows.size { has_bit(changes, y) == is_change(plane, y) }
}

// Says that `bytes` has the changes, and the changed rows above row `height`.
spec fn has_stored(plane: Plane, changes: u64, bytes: [u8], height: rows.Count) -> Bool {
  word_at(bytes, 0) == changes and every y in 0..height {
    if has_bit(changes, y) { word_at(bytes, 8 + 8 * ones_below(changes, y)) == plane[y] }
  }
}

// Returns a bit for each row that differs from the one above.
inline fn changes_in(plane: Plane) -> u64 {
  claim marks_changes(result, plane)

  var changes = u64(0)
  for top in 0..rows.size by group {
    invariant every y in 0..rows.size { has_bit(changes, y) == (y < top and is_change(plane, y)) }

    var above = [u64(0); group]
    for k in 0..group {
      above[k] = if top + k == 0 { 0 } else { plane[top + k - 1] }
    }

    var changed = u8(0)
    for k in 0..group {
      changed |= if plane[top + k] != above[k] { u8(1) << k } else { 0 }
    }

    prove every k in 0..group { has_bit(changed, k) == is_change(plane, top + k) }
    changes |= u64(changed) << top
  }

  changes
}

// Returns the size that `write` stores a plane in.
pub inline fn least_size(plane: Plane) -> StoredSize { stored_size(changes_in(plane)) }

// Stores a plane at the start of `bytes`, and returns its size. It leaves junk after that.
pub inline fn write(plane: Plane, edit bytes: [u8]) -> StoredSize {
  require bytes.size == max_size
  claim plane_at(bytes) == plane and result == size_at(bytes)

  changes = changes_in(plane)
  bytes.store_le64(0, changes)
  for top in 0..rows.size by group {
    invariant top % group == 0
    invariant has_stored(plane, changes, bytes, top)

    proof rows.first_ones_are_counted(changes, top)
    at = stored_size(changes & rows.first_bits(top))
    order = rows.gather_orders[u8.wrap(changes >> top)]
    var words = [u64(0); group], lanes = [u64(0); group], kept = [u64(0); group]
    for k in 0..group { words[k] = plane[top + k] }
    for k in 0..group { lanes[k] = order[k] }
    for k in 0..group { kept[k] = words[Int(lanes[k] & 7)] }
    prove every y in top..top + group {
      if has_bit(changes, y) {
        kept[ones_below(changes, y) - ones_below(changes, top)] == plane[y]
      }
    } by {
      rows.gather_order_finds(changes, top, y)
    }

    spec before = bytes
    store_group(kept, edit bytes, at)
    proof group_is_stored(plane, changes, before, bytes, top, kept)
  }

  proof stored_rows_give_all(plane, changes, bytes)
  stored_size(changes)
}

inline fn store_group(words: [u64; group], edit bytes: [u8], at: StoredSize) {
  claim every k in 0..group { word_at(bytes, at + 8 * k) == words[k] }
  claim every earlier in 0..=at - 8 { word_at(bytes, earlier) == word_at(old bytes, earlier) }

  edit place = bytes[at..at + 8 * group]
  for k in 0..group { place.store_le64(8 * k, words[k]) }
}

// Reads the plane at the start of `bytes`, which have to go on for a vector's worth after it.
pub inline fn read(bytes: [u8]) -> Plane {
  proved require size_at(bytes) + 8 * group <= bytes.size
  claim never panics
  claim result == plane_at(bytes)

  changes = bytes.load_le64(0)
  if changes <= 1 {
    return [if changes == 0 { 0 } else { bytes.load_le64(8) }; rows.size]
  }

  blank_rows = u64(changes.trailing_zeros())
  var plane = [u64(0); rows.size]
  for top in 0..rows.size by group {
    invariant top % group == 0
    invariant every y in 0..top { plane[y] == row_at(bytes, y) }

    // This is where the group's first row is, unless it's blank.
    at = 8 * (changes <<% (rows.size - 1 - top)).count_ones()
    proof shifting_counts_ones(changes, top)
    place = bytes[at..at + 8 * group]
    order = spread_orders[u8.wrap(changes >> top)]
    var words = [u64(0); group], lanes = [u64(0); group], spread = [u64(0); group]
    for k in 0..group { words[k] = place.load_le64(8 * k) }
    for k in 0..group { lanes[k] = order[k] }
    for k in 0..group { spread[k] = words[Int(lanes[k] & 7)] }
    prove every k in 0..group { words[k] == word_at(bytes, at + 8 * k) }
    prove every k in 0..group {
      row_at(bytes, top + k) == if top + k < blank_rows { 0 } else { spread[k] }
    } by {
      spread_order_finds(changes, top, k)
      rows.no_bits_count_zero(changes, top + k + 1)
    }

    for k in 0..group {
      plane[top + k] = if u64(top + k) < blank_rows { 0 } else { spread[k] }
    }
  }

  plane
}

// Like `read`, but the bytes may end with the plane.
pub inline fn read_unpadded(bytes: [u8]) -> Plane {
  claim if size_at(bytes) <= bytes.size { result == plane_at(bytes) }

  if bytes.size >= max_size + 8 * group { return read(bytes) }

  var padded = [u8(0); max_size + 8 * group]
  padded[..bytes.size].copy_from(bytes)
  read(padded)
}

// Reads one row of the plane at the start of `bytes`.
pub inline fn read_row(bytes: [u8], y: Int) -> u64 {
  claim result == row_at(bytes, y)

  number = (bytes.load_le64(0) & rows.first_bits(y + 1)).count_ones()
  proof rows.first_ones_are_counted(word_at(bytes, 0), y + 1)
  if number == 0 { 0 } else { bytes.load_le64(8 * number) }
}

// Returns the number of set bits in the first `height` rows.
pub inline fn count_bits(plane: Plane, height: rows.Count) -> Int {
  claim result == ones_above(plane, height)

  var count = 0
  for y in 0..height {
    proof rows.all_ones_are_counted(plane[y])
    count += plane[y].count_ones()
  }

  count
}

// For each byte of changes, how many stored rows after the group's first one each of its rows is.
const spread_orders = make_spread_orders()

fn make_spread_orders() -> [[u8; group]; 256] {
  var orders = [[u8(0); group]; 256]
  for changes in 0..256 {
    for k in 0..group { orders[changes][k] = u8(rows.rank(changes >> 1, k)) }
  }

  orders
}
