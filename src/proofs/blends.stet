// Lemmas about blending whole tiles.

part of blends

spec fn is_shortcut(
  blend: Blend,
  a_opacity: u8?,
  b_opacity: u8?,
  a: Band,
  b: Band,
  column: Int,
  width: Size,
  height: tiles.Side,
) -> Bool {
  match shortcut(blend, a_opacity, b_opacity) {
    some(:first) => is_blend(a.content(column), blend, a, b, column, width, height)
    some(:second) => is_blend(b.content(column), blend, a, b, column, width, height)
    some(:uniform(opacity)) => is_blend(:uniform(opacity), blend, a, b, column, width, height)
    none => true
  }
}

proof fn shortcut_is_blend(
  blend: Blend,
  a_opacity: u8?,
  b_opacity: u8?,
  a: Band,
  b: Band,
  column: Int,
  width: Size,
  height: tiles.Side,
) {
  require a.is_sound(width, height), b.is_sound(width, height), 0 <= column < a.columns()
  require if a_opacity is some(opacity) { identical(a.content(column), :uniform(opacity)) }
  require if b_opacity is some(opacity) { identical(b.content(column), :uniform(opacity)) }
  claim is_shortcut(blend, a_opacity, b_opacity, a, b, column, width, height)
}

pub proof fn each_pixel_is_blended(
  band: Band,
  blend: Blend,
  a: Band,
  b: Band,
  width: Size,
  height: tiles.Side,
) {
  require are_blends(band, blend, a, b, width, height)
  claim band.is_sound(width, height)
  claim every y in 0..height {
    every x in 0..width {
      band.pixel(x, y) == blend_pixels(blend, a.pixel(x, y), b.pixel(x, y))
    }
  } by {
    prove is_blend(band.content(x / tiles.size), blend, a, b, x / tiles.size, width, height)
  }
}
