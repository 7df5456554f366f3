// The ways to combine two masks, for a pixel, a tile and a band.

part proofs/blends

import ./bands { Band, Builder }
import ./grids { cell }
import ./parts { Content }
import ./rows
import ./swatches { Swatch }
import ./tiles { Extent, Tile }

pub type Blend =
  | union      // The greater opacity.
  | intersect  // The lesser opacity.
  | subtract   // The first less the second, or clear if the second is greater.
  | multiply   // The first seen through the second: their product over 255, to the nearest.

pub inline fn blend_pixels(blend: Blend, a: u8, b: u8) -> u8 {
  claim match blend {
    :union => result == max(a, b)
    :intersect => result == min(a, b)
    :subtract => result == max(a - b, 0)
    :multiply => -127 <= 255 * result - a * b <= 127
  }

  // Only a union can make more of the first mask show, and it never hides any of either mask.
  claim if blend is :union { result >= a and result >= b } else { result <= a }

  // Hard edges stay hard, and no blend makes a speck out of nothing.
  claim if (a == 0 or a == 255) and (b == 0 or b == 255) { result == 0 or result == 255 }
  claim if a == 0 and b == 0 { result == 0 }

  match blend {
    :union => max(a, b)
    :intersect => min(a, b)
    :subtract => a - min(a, b)
    :multiply => {
      // This divides by 255 with shifts, in 16-bit lanes.
      product = u16(a) * u16(b) + 128
      u8((product + (product >> 8)) >> 8)
    }
  }
}

// Blends 64 pixels that are each solid or clear, given a bit for each solid one.
inline fn blend_bits(blend: Blend, a: u64, b: u64) -> u64 {
  claim every k in 0..64 {
    hard_opacity(result, k) == blend_pixels(blend, hard_opacity(a, k), hard_opacity(b, k))
  }

  match blend {
    :union => a | b
    :intersect | :multiply => a & b
    :subtract => a & ~b
  }
}

spec fn hard_opacity(solid: u64, k: tiles.Offset) -> u8 {
  if has_bit(solid, k) { 255 } else { 0 }
}

// Blends each of `pixels` with the same one of `others`.
inline fn blend_in_place(blend: Blend, edit pixels: [u8], others: [u8]) {
  require pixels.size == others.size
  claim every k in 0..pixels.size { pixels[k] == blend_pixels(blend, (old pixels)[k], others[k]) }

  // Each blend has its own loop, since a loop with the choice inside it would work out all four.
  match blend {
    :union => for k, edit a in pixels { a = blend_pixels(:union, a, others[k]) }
    :intersect => for k, edit a in pixels { a = blend_pixels(:intersect, a, others[k]) }
    :subtract => for k, edit a in pixels { a = blend_pixels(:subtract, a, others[k]) }
    :multiply => for k, edit a in pixels { a = blend_pixels(:multiply, a, others[k]) }
  }
}

type Shortcut = first | second | uniform(u8)

// Says what a blend of two tiles or two bands is, if that's known without reading any pixels. It's
// given each one's opacity, or none if it has several.
fn shortcut(blend: Blend, a: u8?, b: u8?) -> Shortcut? {
  claim every first: u8 {
    every second: u8 {
      blended = blend_pixels(blend, a else first, b else second)
      match result {
        some(:first) => blended == (a else first)
        some(:second) => blended == (b else second)
        some(:uniform(opacity)) => blended == opacity
        none => a is none or b is none
      }
    }
  }

  match (blend, a, b) {
    (_, some(first), some(second)) => :uniform(blend_pixels(blend, first, second))
    (:union, some(255), _) | (:union, _, some(0)) => :first
    (:union, some(0), _) | (:union, _, some(255)) => :second
    (:intersect | :multiply, some(0), _) | (:intersect | :multiply, _, some(255)) => :first
    (:intersect | :multiply, some(255), _) | (:intersect | :multiply, _, some(0)) => :second
    (:subtract, some(0), _) | (:subtract, _, some(0)) => :first
    (:subtract, _, some(255)) => :uniform(0)
    else => none
  }
}

spec fn blended(blend: Blend, a: Content, b: Content, extent: Extent) -> Swatch {
  Swatch.of(extent, (x, y) => blend_pixels(blend, a.pixel(x, y), b.pixel(x, y)))
}

// Says that `tile` is the blend of two bands' tiles in one column.
spec fn is_blend(
  tile: Content,
  blend: Blend,
  a: Band,
  b: Band,
  column: Int,
  width: Size,
  height: tiles.Side,
) -> Bool {
  opaque

  0 <= column * tiles.size < width
    and blended(blend, a.content(column), b.content(column), bands.extent_at(column, width, height))
      .is_held_by(tile)
}

pub spec fn are_blends(
  band: Band,
  blend: Blend,
  a: Band,
  b: Band,
  width: Size,
  height: tiles.Side,
) -> Bool {
  band.columns() == width.ceil_div(tiles.size) and every column in 0..band.columns() {
    is_blend(band.content(column), blend, a, b, column, width, height)
  }
}

// Blends two bands of this size in pixels. If that leaves one as it is, it's shared.
pub fn blend_bands(
  blend: Blend,
  a: Frozen<Band>,
  b: Frozen<Band>,
  width: Size,
  height: tiles.Side,
) -> Frozen<Band> {
  proved require width > 0, a.is_sound(width, height), b.is_sound(width, height)
  claim never panics
  claim are_blends(result, blend, a, b, width, height)

  prove every column in 0..a.columns() {
    is_shortcut(blend, a.uniform_opacity(), b.uniform_opacity(), a, b, column, width, height)
  } by {
    shortcut_is_blend(blend, a.uniform_opacity(), b.uniform_opacity(), a, b, column, width, height)
  }

  match shortcut(blend, a.uniform_opacity(), b.uniform_opacity()) {
    some(:first) => return a
    some(:second) => return b
    else => {}
  }

  // The first band's tiles that stay as they are wait to be copied together.
  columns = width.ceil_div(tiles.size)
  var band = Builder(columns), waiting = 0
  for column in 0..columns {
    invariant band.columns() == waiting and waiting <= column
    invariant every done in 0..waiting {
      is_blend(band.content(done), blend, a, b, done, width, height)
    }

    invariant every kept in waiting..column {
      is_blend(a.content(kept), blend, a, b, kept, width, height)
    }

    (first, second) = (a.tile(column), b.tile(column))
    known = shortcut(blend, first.uniform_opacity(), second.uniform_opacity())
    proof shortcut_is_blend(
      blend,
      first.uniform_opacity(),
      second.uniform_opacity(),
      a,
      b,
      column,
      width,
      height,
    )
    if known is some(:first) { continue }
    if known is some(:uniform(opacity)) and first.uniform_opacity() == opacity { continue }

    if waiting < column { band.add_copies(a, waiting, column) }

    waiting = column + 1
    extent = bands.extent_at(column, width, height)
    match known {
      some(:uniform(opacity)) => band.add_uniform(opacity)
      some(_) => band.add_copies(b, column, column + 1)
      none if first.is_hard() and second.is_hard() =>
        blend_as_bits(blend, first, second, extent, edit band)
      none => blend_as_pixels(blend, first, second, extent, edit band)
    }
  }

  if waiting == 0 { return a }
  band.add_copies(a, waiting, columns)
  band.finish()
}

simd fn blend_as_bits(blend: Blend, a: Tile, b: Tile, extent: Extent, edit band: Builder) {
  spec swatch = blended(blend, a.content(), b.content(), extent)
  proved require a.is_readable(), b.is_readable(), a.is_hard(), b.is_hard()
  claim never panics
  claim band.has_added(old band, swatch)

  (first, second) = (a.solid_plane(), b.solid_plane())
  columns = rows.first_bits(extent.width)
  var solid = [u64(0); tiles.size]
  for y in 0..extent.height { solid[y] = blend_bits(blend, first[y], second[y]) & columns }
  prove every y in 0..tiles.size {
    every x in 0..tiles.size {
      swatch.pixel(x, y) == hard_opacity(blend_bits(blend, first[y], second[y]), x)
    }
  }

  soft = [u64(0); tiles.size]
  prove swatch.has_planes(solid, soft)
  values_at = band.write_planes(solid, soft, extent)
  band.keep_written(solid, soft, extent, proof_only(swatch), values_at, count: 0)
}

simd fn blend_as_pixels(blend: Blend, a: Tile, b: Tile, extent: Extent, edit band: Builder) {
  spec swatch = blended(blend, a.content(), b.content(), extent)
  proved require a.is_readable(), b.is_readable()
  claim never panics
  claim band.has_added(old band, swatch)

  var pixels = [u8(0); tiles.scratch_size], others = [u8(0); tiles.scratch_size]
  a.write_rows(extent.height, edit pixels)
  b.write_rows(extent.height, edit others)

  count = extent.height * tiles.size
  blend_in_place(blend, edit pixels[..count], others[..count])
  prove every y in 0..extent.height {
    every x in 0..tiles.size { cell(pixels, tiles.size, x, y) == swatch.pixel(x, y) }
  }

  band.add_pixels(pixels, tiles.size, extent)
}
