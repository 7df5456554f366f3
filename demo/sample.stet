// Draws a stand-in for a real cutout: a fur pompom, with a soft outline and loose hairs.

import math { tau }
import random

// Returns the opacities of a picture that's at least 400 pixels each way. It has two specks and a
// pinhole, as well as any gaps that its hairs enclose.
pub fn pompom(width: Int, height: Int, seed: Int) -> List<u8> {
  require min(width, height) >= 400

  var pixels = List.filled(width * height, u8(0)), rng = random.new(seed)
  radius = 0.3 * F64(min(width, height))
  (center_x, center_y) = (F64(width / 2), F64(height / 2))
  for y in 0..height {
    for x in 0..width {
      (across, down) = (F64(x) - center_x, F64(y) - center_y)
      depth = radius - (across * across + down * down).sqrt()
      pixels[y * width + x] = u8((depth * 64.0).to_int_clamped(0, 255))
    }
  }

  // Each hair starts inside the outline, and fades as it curls outward.
  for _ in 0..min(width, height) / 4 {
    var angle = rng.float() * tau
    var x = center_x + (radius - 6.0) * angle.cos(), y = center_y + (radius - 6.0) * angle.sin()
    length = 8 + rng.below(min(width, height) / 16)
    curl = (rng.float() - 0.5) / F64(length)
    for step in 0..length {
      at = y.to_int_clamped(0, height - 1) * width + x.to_int_clamped(0, width - 1)
      pixels[at] = max(pixels[at], u8(250 - 240 * step / length))
      (x, y, angle) = (x + angle.cos(), y + angle.sin(), angle + curl)
    }
  }

  // One more hair points right, and all but vanishes just before its faint tip.
  root = height / 2 * width + width / 2 + min(width, height) * 3 / 10 - 2
  tip = root + min(width, height) / 10
  for edit opacity in pixels[root..tip] { opacity = max(opacity, 90) }
  pixels[tip..][..4].copy_from([2, 30, 20, 10])

  // The first speck lies where four tiles meet.
  for y in 63..65 { pixels[y * width + 63..][..2].fill(255) }
  pixels[(height - 30) * width + width - 40] = 160
  pixels[height / 2 * width + width / 2..][..3].fill(0)
  pixels
}
