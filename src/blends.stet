// The ways to combine two masks, for a pixel, a row and a tile.

import ./rows { Row }
import ./tiles { Extent, Packer, Tile }

pub type Blend =
  | union      // The greater opacity.
  | intersect  // The lesser opacity.
  | subtract   // The first less the second, or clear if the second is greater.
  | multiply   // The first seen through the second: their product over 255, to the nearest.

pub inline fn blend_pixels(blend: Blend, a: u8, b: u8) -> u8 {
  claim match blend {
    :union => result == max(a, b)
    :intersect => result == min(a, b)
    :subtract => result == max(a - b, 0)
    :multiply => -127 <= 255 * result - a * b <= 127
  }

  // Only a union can make more of the first mask show, and it never hides any of either mask.
  claim if blend is :union { result >= a and result >= b } else { result <= a }

  // Hard edges stay hard, and no blend makes a speck out of nothing.
  claim if (a == 0 or a == 255) and (b == 0 or b == 255) { result == 0 or result == 255 }
  claim if a == 0 and b == 0 { result == 0 }

  match blend {
    :union => max(a, b)
    :intersect => min(a, b)
    :subtract => a - min(a, b)
    :multiply => {
      // This divides by 255 with shifts, in 16-bit lanes.
      product = u16(a) * u16(b) + 128
      u8((product + (product >> 8)) >> 8)
    }
  }
}

// Blends 64 pixels that are each solid or clear, given a bit for each solid one.
inline fn blend_bits(blend: Blend, a: u64, b: u64) -> u64 {
  claim every k in 0..64 {
    hard_opacity(result, k) == blend_pixels(blend, hard_opacity(a, k), hard_opacity(b, k))
  }

  match blend {
    :union => a | b
    :intersect | :multiply => a & b
    :subtract => a & ~b
  }
}

spec fn hard_opacity(solid: u64, k: tiles.Offset) -> u8 {
  if has_bit(solid, k) { 255 } else { 0 }
}

inline fn blend_rows(blend: Blend, a: Row, b: Row) -> Row {
  // Each blend has its own loop, since a loop with the choice inside it would work out all four.
  var row = [u8(0); rows.size]
  match blend {
    :union => for k in 0..rows.size { row[k] = blend_pixels(:union, a[k], b[k]) }
    :intersect => for k in 0..rows.size { row[k] = blend_pixels(:intersect, a[k], b[k]) }
    :subtract => for k in 0..rows.size { row[k] = blend_pixels(:subtract, a[k], b[k]) }
    :multiply => for k in 0..rows.size { row[k] = blend_pixels(:multiply, a[k], b[k]) }
  }

  row
}

type Shortcut = first | second | uniform(u8)

// Says what a blend of two tiles is, if that's known without reading any pixels. It's given each
// tile's one opacity, or none for a mixed tile.
fn shortcut(blend: Blend, a: u8?, b: u8?) -> Shortcut? {
  claim every first: u8 {
    every second: u8 {
      blended = blend_pixels(blend, a else first, b else second)
      match result {
        some(:first) => blended == (a else first)
        some(:second) => blended == (b else second)
        some(:uniform(opacity)) => blended == opacity
        none => a is none or b is none
      }
    }
  }

  match (blend, a, b) {
    (_, some(first), some(second)) => :uniform(blend_pixels(blend, first, second))
    (:union, some(255), _) | (:union, _, some(0)) => :first
    (:union, some(0), _) | (:union, _, some(255)) => :second
    (:intersect | :multiply, some(0), _) | (:intersect | :multiply, _, some(255)) => :first
    (:intersect | :multiply, some(255), _) | (:intersect | :multiply, _, some(0)) => :second
    (:subtract, some(0), _) | (:subtract, _, some(0)) => :first
    (:subtract, _, some(255)) => :uniform(0)
    else => none
  }
}

pub inline fn blend_tiles(
  blend: Blend,
  a: Tile,
  b: Tile,
  extent: Extent,
  edit packer: Packer,
) -> Tile {
  match shortcut(blend, a.uniform_opacity(), b.uniform_opacity()) {
    some(:first) => a
    some(:second) => b
    some(:uniform(opacity)) => :uniform(opacity)
    none => blend_by_rows(blend, a, b, extent, edit packer)
  }
}

// Only a row that has a soft pixel is expanded. The rest are blended as bits.
simd fn blend_by_rows(blend: Blend, a: Tile, b: Tile, extent: Extent, edit packer: Packer) -> Tile {
  columns = rows.first_bits(extent.width)
  var a_start = 0, b_start = 0
  for y in 0..extent.height {
    if (a.soft_bits(y) | b.soft_bits(y)) == 0 {
      packer.add_hard_row(y, blend_bits(blend, a.solid_bits(y), b.solid_bits(y)), columns)
    } else {
      row = blend_rows(blend, a.read_row(y, edit a_start), b.read_row(y, edit b_start))
      packer.add_row(y, row, columns)
    }
  }

  packer.finish(extent)
}
