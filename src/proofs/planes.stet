// Lemmas about stored planes, and about counting their bits.

part of planes

// What follows a stored plane makes no difference to it.
pub proof fn ignores_what_follows(a: [u8], b: [u8]) {
  require size_at(a) <= min(a.size, b.size), a[..size_at(a)] == b[..size_at(a)]
  claim size_at(b) == size_at(a) and plane_at(b) == plane_at(a)
}

proof fn group_is_stored(
  plane: Plane,
  changes: u64,
  before: [u8],
  after: [u8],
  top: Int,
  kept: [u64; group],
) {
  spec at = 8 + 8 * ones_below(changes, top)

  require 0 <= top <= rows.size - group, has_stored(plane, changes, before, top)
  require every y in top..top + group {
    if has_bit(changes, y) {
      kept[ones_below(changes, y) - ones_below(changes, top)] == plane[y]
    }
  }

  require every k in 0..group { word_at(after, at + 8 * k) == kept[k] }
  require every earlier in 0..=at - 8 { word_at(after, earlier) == word_at(before, earlier) }

  claim has_stored(plane, changes, after, top + group)

  // Taking the earlier rows and the group's apart keeps the search short in a user's release.
  prove every y in 0..top + group {
    if has_bit(changes, y) { word_at(after, 8 + 8 * ones_below(changes, y)) == plane[y] }
  } by {
    k = ones_below(changes, y) - ones_below(changes, top)
    if y < top {
      prove k < 0
      prove word_at(after, at + 8 * k) == word_at(before, at + 8 * k)
    } else {
      prove 0 <= k < group
      prove word_at(after, at + 8 * k) == kept[k]
    }
  }
}

// A row that isn't stored is like the last one that is.
proof fn stored_rows_give_all(plane: Plane, changes: u64, bytes: [u8]) {
  require marks_changes(changes, plane), has_stored(plane, changes, bytes, rows.size)
  claim plane_at(bytes) == plane

  prove every y in 0..rows.size { row_at(bytes, y) == plane[y] }
}

proof fn shifting_counts_ones(changes: u64, top: Int) {
  require 0 <= top < rows.size
  claim (changes <<% (rows.size - 1 - top)).count_ones() == ones_below(changes, top + 1)

  shift = rows.size - 1 - top
  rows.all_ones_are_counted(changes <<% shift)
  rows.no_bits_count_zero(changes <<% shift, shift)
  rows.same_bits_count_alike(changes <<% shift, shift, changes, 0, top + 1)
}

proof fn spread_orders_are_right(byte: u8, k: Int) {
  require 0 <= k < group
  claim spread_orders[byte][k] == rows.rank(byte >> 1, k)
}

proof fn spread_order_finds(changes: u64, top: Int, k: Int) {
  require 0 <= top <= rows.size - group, 0 <= k < group
  claim spread_orders[u8.wrap(changes >> top)][k]
    == ones_below(changes, top + k + 1) - ones_below(changes, top + 1)

  byte = u8.wrap(changes >> top)
  spread_orders_are_right(byte, k)
  rows.rank_counts_ones(byte >> 1, k)
  rows.same_bits_count_alike(changes, top + 1, byte >> 1, 0, k)
}

pub proof fn count_grows(plane: [u64], low: Int, high: Int) {
  require low <= high <= plane.size

  about ones_above(plane, low), ones_above(plane, high)
  claim 0 <= ones_above(plane, high) - ones_above(plane, low) <= rows.size * (high - low)
  claim if 0 <= low < high {
    ones_above(plane, low) + ones_below(plane[low], rows.size) <= ones_above(plane, high)
  }

  decreases high - low

  if low < high { count_grows(plane, low, high - 1) }
}
