// Lemmas about counting a row's bits.

part of rows

pub proof fn all_ones_are_counted(bits: u64) { claim bits.count_ones() == ones_below(bits, size) }

pub proof fn first_ones_are_counted(bits: u64, count: Count) {
  claim (bits & first_bits(count)).count_ones() == ones_below(bits, count)

  prove every k in 0..=size {
    ones_below(bits & first_bits(count), k) == ones_below(bits, min(k, count))
  }
}

pub proof fn ones_grow(bits: u64, low: Int, high: Int) {
  require low <= high

  about ones_below(bits, low), ones_below(bits, high)
  claim 0 <= ones_below(bits, high) - ones_below(bits, low) <= high - low
  claim if low < high and has_bit(bits, low) { ones_below(bits, low) < ones_below(bits, high) }

  decreases high - low

  if low < high { ones_grow(bits, low, high - 1) }
}

pub proof fn no_bits_count_zero(bits: u64, count: Count) {
  claim (ones_below(bits, count) == 0) == (count <= bits.trailing_zeros())

  if count > 0 { no_bits_count_zero(bits, count - 1) }
}

pub proof fn ends_are_set(bits: u64) {
  require bits != 0
  claim has_bit(bits, bits.trailing_zeros()) and has_bit(bits, bits.bit_width() - 1)
  claim every k in 0..size {
    if has_bit(bits, k) { bits.trailing_zeros() <= k < bits.bit_width() }
  }
}

pub proof fn nothing_is_outside(bits: u64, inside: u64) {
  claim ((bits & ~inside) == 0) == every k in 0..size {
    if has_bit(bits, k) { has_bit(inside, k) }
  }
}

// Two stretches that have the same bits have as many ones.
pub proof fn same_bits_count_alike(a: u64, a_start: Int, b: u64, b_start: Int, count: Int) {
  require a_start >= 0, b_start >= 0, count >= 0
  require every k in 0..count { has_bit(a, a_start + k) == has_bit(b, b_start + k) }
  claim ones_below(a, a_start + count) - ones_below(a, a_start)
    == ones_below(b, b_start + count) - ones_below(b, b_start)
  decreases count

  if count > 0 { same_bits_count_alike(a, a_start, b, b_start, count - 1) }
}

// In a single run, each bit is as far from the first as there are ones below it.
pub proof fn one_run_has_no_gaps(bits: u64, k: Int) {
  require without_first_run(bits) == 0, has_bit(bits, k)
  claim ones_below(bits, k) == k - bits.trailing_zeros()

  if k == bits.trailing_zeros() {
    no_bits_count_zero(bits, k)
  } else {
    prove has_bit(bits, k - 1) by bits
    one_run_has_no_gaps(bits, k - 1)
  }
}

pub proof fn ones_in_byte(bits: u64, start: Int, count: Int) {
  require 0 <= start <= size - 8, 0 <= count <= 8
  claim ones_below(bits, start + count)
    == ones_below(bits, start) + ones_below(u8.wrap(bits >> start), count)
  claim ones_below(bits, start + 8) == ones_below(bits, start) + u8.wrap(bits >> start).count_ones()

  same_bits_count_alike(bits, start, u8.wrap(bits >> start), 0, count)
}

proof fn gather_orders_are_right(byte: u8, k: Int) {
  require 0 <= k < 8, has_bit(byte, k)
  claim gather_orders[byte][rank(byte, k)] == k
}

// The table finds the set bit `k` in the byte of `bits` that starts at `start`.
pub proof fn gather_order_finds(bits: u64, start: Int, k: Int) {
  require 0 <= start <= size - 8, start <= k < start + 8, has_bit(bits, k)
  claim gather_orders[u8.wrap(bits >> start)][ones_below(bits, k) - ones_below(bits, start)]
    == k - start

  byte = u8.wrap(bits >> start)
  ones_in_byte(bits, start, k - start)
  rank_counts_ones(byte, k - start)
  gather_orders_are_right(byte, k - start)
}

pub proof fn rank_counts_ones(byte: u8, k: Int) {
  require 0 <= k <= 8
  claim rank(byte, k) == ones_below(byte, k)
}

proof fn nibbles_are_counted(bits: u64, k: Int) {
  require 0 <= k < size

  spec earlier = u8.wrap(bits >> (k / 8 * 8)) & u8((1 << (k % 8)) - 1)
  claim ones_below(bits, k)
    == ones_below(bits, k / 8 * 8)
      + bits_in_nibble[Int(earlier & 15)]
      + bits_in_nibble[Int(earlier >> 4)]

  ones_in_byte(bits, k / 8 * 8, k % 8)
  rank_counts_ones(u8.wrap(bits >> (k / 8 * 8)), k % 8)
}
