// What a mixed tile's bytes mean, which is what the claims about masks are stated in. It follows
// the format in mask/saving.stet, and none of it is compiled.

part proofs/parts

import ./planes { ones_above, plane_at, size_at }
import ./rows { ones_below, size }

// A tile's planes, and its soft pixels' opacities in reading order.
pub spec data Parts { solid: List<u64>, soft: List<u64>, values: List<u8> }
  where solid.size == size and soft.size == size

pub spec fn has_pixel(plane: [u64], x: Int, y: Int) -> Bool {
  0 <= y < plane.size and has_bit(plane[y], x)
}

// The place of a soft pixel's opacity among its tile's values.
pub spec fn value_place(soft: [u64], x: Int, y: Int) -> Int {
  require 0 <= y < soft.size

  ones_above(soft, y) + ones_below(soft[y], x)
}

pub spec fn Parts.pixel(self, x: Int, y: Int) -> u8 {
  if has_pixel(@soft, x, y) { return @values.get(value_place(@soft, x, y)) else 0 }
  if has_pixel(@solid, x, y) { 255 } else { 0 }
}

// Says that there's a soft value for each soft bit, and that no pixel is in both planes.
pub spec fn Parts.agree(self) -> Bool {
  @values.size == ones_above(@soft, size)
    and (every at in 0..@values.size { 0 < @values[at] < 255 })
    and every y in 0..size { (@solid[y] & @soft[y]) == 0 }
}

// Says that neither plane has a pixel outside a tile of this size.
pub spec fn Parts.are_within(self, width: Int, height: Int) -> Bool {
  every y in 0..size {
    every x in 0..size {
      if has_pixel(@solid, x, y) or has_pixel(@soft, x, y) { x < width and y < height }
    }
  }
}

pub spec fn Parts.are_all(self, opacity: u8, width: Int, height: Int) -> Bool {
  every y in 0..height {
    every x in 0..width { @pixel(x, y) == opacity }
  }
}

// Says that a solid plane and soft values are those of a tile that has just this opacity.
pub spec fn is_flat(solid: [u64], values: [u8], width: Int, height: Int, opacity: u8) -> Bool {
  if opacity is 0 | 255 {
    values.size == 0 and every y in 0..height {
      every x in 0..width { has_pixel(solid, x, y) == (opacity == 255) }
    }
  } else {
    values.size == width * height and every at in 0..values.size { values[at] == opacity }
  }
}

// What a tile holds.
pub spec type Content = uniform(u8) | mixed(Parts)

pub spec fn Content.pixel(self, x: Int, y: Int) -> u8 {
  match self {
    :uniform(opacity) => opacity
    :mixed(parts) => parts.pixel(x, y)
  }
}

// Says that a tile of this size has per-pixel data only if its pixels aren't all alike, and none
// for places outside it.
pub spec fn Content.is_sound(self, width: Int, height: Int) -> Bool {
  if self is :mixed(parts) {
    parts.are_within(width, height) and not parts.are_all(parts.pixel(0, 0), width, height)
  }
}

// The parts of the mixed tile that `bytes` starts with, after its tag.
pub spec fn parts_at(bytes: [u8]) -> Parts {
  soft = plane_at(after_plane(bytes))
  rest = after_plane(after_plane(bytes))
  Parts { solid: plane_at(bytes), soft, values: rest[..min(ones_above(soft, size), rest.size)] }
}

// The number of bytes that those parts take.
pub spec fn parts_size(bytes: [u8]) -> Int {
  claim 16 <= result <= 2 * planes.max_size + size * size

  size_at(bytes) + size_at(after_plane(bytes)) + ones_above(plane_at(after_plane(bytes)), size)
}

pub spec fn after_plane(bytes: [u8]) -> [u8] { bytes[min(size_at(bytes), bytes.size)..] }
