// The vector kernels, which each work on one row of a tile. In a row's bits, the lowest is the
// leftmost pixel. They're all inline, so call them from a `simd fn`.

part proofs/rows

import masks

// A row has as many pixels as a u64 has bits.
pub const size = 64

pub type Row = [u8; size]

// A number of pixels in a row, or of rows in a tile.
pub type Count = Int where 0 <= it <= size

// The number of set bits below bit `k`. In a row's soft bits, that's the place of pixel k's value.
pub spec fn ones_below(bits: u64, k: Int) -> Int {
  claim 0 <= result <= max(k, 0)

  if k <= 0 { 0 } else { ones_below(bits, k - 1) + Int(has_bit(bits, k - 1)) }
}

// Returns the bits of the first `count` pixels.
pub inline fn first_bits(count: Count) -> u64 {
  claim every k in 0..64 { has_bit(result, k) == (k < count) }

  if count == size { u64.max_value() } else { (u64(1) << count) - 1 }
}

pub inline fn all_bits_if(is_set: Bool) -> u64 {
  if is_set { u64.max_value() } else { 0 }
}

pub inline fn without_first_run(bits: u64) -> u64 { bits & ((bits | (bits -% 1)) +% 1) }

// Clears the first run of set bits, and returns where it started and ended.
pub inline fn take_first_run(edit bits: u64) -> (Int, Int) {
  proved require bits != 0
  claim never panics
  claim bits < old bits and 0 <= result.0 < result.1 <= size
  claim has_bit(old bits, result.0) and has_bit(old bits, result.1 - 1)
  claim every k in 0..64 {
    if result.0 <= k < result.1 {
      has_bit(old bits, k) and not has_bit(bits, k)
    } else {
      has_bit(bits, k) == has_bit(old bits, k)
    }
  } by bits

  run = bits ^ without_first_run(bits)
  bits ^= run
  (run.trailing_zeros(), run.bit_width())
}

// Returns the row that starts at pixel `x` of `left`, and goes on into `right`.
pub inline fn straddle(left: u64, right: u64, x: Int) -> u64 {
  require 0 <= x < size
  claim every k in 0..size {
    has_bit(result, k)
      == if x + k < size { has_bit(left, x + k) } else { has_bit(right, x + k - size) }
  }

  (left >> x) | ((right <<% 1) <<% (63 - x))
}

pub inline fn load(pixels: [u8]) -> Row {
  require pixels.size == size
  claim every k in 0..size { result[k] == pixels[k] }

  var row = [u8(0); size]
  for k in 0..size { row[k] = pixels[k] }
  row
}

pub inline fn store(row: Row, edit pixels: [u8]) {
  require pixels.size == size
  claim every k in 0..size { pixels[k] == row[k] }

  for k in 0..size { pixels[k] = row[k] }
}

pub inline fn solid_bits(row: Row) -> u64 {
  claim every k in 0..64 { has_bit(result, k) == (row[k] == 255) }

  masks.bitmask_x64(k => row[k] == 255)
}

pub inline fn soft_bits(row: Row) -> u64 {
  claim every k in 0..64 { has_bit(result, k) == (0 < row[k] < 255) }

  // Adding 1 wraps 255 to 0, so that one comparison rules out both ends.
  masks.bitmask_x64(k => row[k] +% 1 > 1)
}

pub inline fn bits_above(row: Row, cutoff: u8) -> u64 {
  claim every k in 0..64 { has_bit(result, k) == (row[k] > cutoff) }

  masks.bitmask_x64(k => row[k] > cutoff)
}

// Says whether the first `count` values are all soft. A row's worth has to follow them.
pub inline fn are_soft(values: [u8], count: Size) -> Bool {
  require count + size <= values.size
  claim result == every at in 0..count { 0 < values[at] < 255 }

  var hard = u64(0), at = 0
  while count - at >= size {
    invariant (hard == 0) == every done in 0..at { 0 < values[done] < 255 }

    hard |= ~soft_bits(load(values[at..at + size]))
    at += size
  }

  (hard | (~soft_bits(load(values[at..at + size])) & first_bits(count - at))) == 0
}

// Copies the pixels that `soft` selects to the start of `values`, and leaves junk in the rest.
pub inline fn gather(row: Row, soft: u64, edit values: [u8]) {
  require values.size == size
  claim has_gathered(row, soft, values, size)

  var at = 0
  for quarter in 0..4 {
    invariant at == ones_below(soft, quarter * 16)

    var source = [u8(0); 16]
    for k in 0..16 { source[k] = row[quarter * 16 + k] }

    // A table for 16 bits wouldn't fit in the cache, so each shuffle gathers 8 pixels.
    for half in 0..2 {
      spec start = quarter * 16 + half * 8

      invariant at == ones_below(soft, start)
      invariant has_gathered(row, soft, values, start)

      bits = u8.wrap(soft >> (quarter * 16 + half * 8))
      var order = [u8(0); 16], gathered = [u8(0); 16]
      for k in 0..8 { order[k] = gather_orders[bits][k] }
      for k in 0..16 { gathered[k] = source[Int((order[k] +% u8(half * 8)) & 15)] }
      prove every k in start..start + 8 {
        if has_bit(soft, k) { gathered[ones_below(soft, k) - at] == row[k] }
      } by {
        gather_order_finds(soft, start, k)
      }

      values[at..at + 8].copy_from(gathered[..8])
      at += bits.count_ones()
    }
  }
}

// Says that `values` starts with those of the first `count` pixels that `soft` selects.
pub spec fn has_gathered(row: Row, soft: u64, values: [u8], count: Count) -> Bool {
  require values.size == size

  every k in 0..count {
    if has_bit(soft, k) { values[ones_below(soft, k)] == row[k] }
  }
}

// Returns a row that's solid where `solid` has a bit, and otherwise clear.
pub inline fn hard_row(solid: u64) -> Row {
  claim every k in 0..size {
    result[k] == if has_bit(solid, k) { 255 } else { 0 }
  }

  var row = [u8(0); size]
  for k in 0..size {
    row[k] = if ((solid >> k) & 1) == 1 { 255 } else { 0 }
  }

  row
}

// Returns a word whose bytes each count the set bits in the bytes before them.
pub inline fn bits_before_bytes(bits: u64) -> u64 {
  claim every byte in 0..8 { u8.wrap(result >> (byte * 8)) == ones_below(bits, byte * 8) }

  pairs = bits -% ((bits >> 1) & 0x5555_5555_5555_5555)
  nibbles = (pairs & 0x3333_3333_3333_3333) +% ((pairs >> 2) & 0x3333_3333_3333_3333)
  ((nibbles +% (nibbles >> 4)) & 0x0f0f_0f0f_0f0f_0f0f) *% 0x0101_0101_0101_0100
}

const bits_in_nibble: [u8; 16] = [0, 1, 1, 2, 1, 2, 2, 3, 1, 2, 2, 3, 2, 3, 3, 4]

// Undoes `gather`. It returns `hard_row(solid)`, with the first of `values` in the places that
// `soft` selects. `counts` is `bits_before_bytes(soft)`, which is quicker to get for many rows.
pub inline fn scatter(solid: u64, soft: u64, counts: u64, values: Row) -> Row {
  proved require counts == bits_before_bytes(soft)
  claim every k in 0..size {
    result[k]
      == if has_bit(soft, k) {
        values[ones_below(soft, k)]
      } else if has_bit(solid, k) {
        255
      } else {
        0
      }
  }

  // A pixel's value comes after those for the earlier bytes, and the earlier bits of its own byte.
  var earlier = [u8(0); size], ranks = [u8(0); size], spread = [u8(0); size]
  for k in 0..size {
    earlier[k] = u8.wrap(soft >> (k / 8 * 8)) & u8((1 << (k % 8)) - 1)
  }

  for k in 0..size { ranks[k] = u8.wrap(counts >> (k / 8 * 8)) }
  for k in 0..size {
    ranks[k] =
      ranks[k] +% bits_in_nibble[Int(earlier[k] & 15)] +% bits_in_nibble[Int(earlier[k] >> 4)]
  }

  prove every k in 0..size { ranks[k] == ones_below(soft, k) } by { nibbles_are_counted(soft, k) }
  for k in 0..size { spread[k] = values[Int(ranks[k] & 63)] }

  var row = hard_row(solid)
  for k in 0..size {
    row[k] = if ((soft >> k) & 1) == 1 { spread[k] } else { row[k] }
  }

  row
}

// For each byte, the positions of its set bits.
pub const gather_orders = make_gather_orders()

fn make_gather_orders() -> [[u8; 8]; 256] {
  var orders = [[u8(0); 8]; 256]
  for bits in 0..256 {
    for k in 0..8 {
      if ((bits >> k) & 1) == 1 { orders[bits][rank(bits, k)] = u8(k) }
    }
  }

  orders
}

// Returns how many of the bits below bit `k` are set.
pub fn rank(bits: Int, k: Int) -> Int { (bits & ((1 << k) - 1)).count_ones() }
