// Draws stand-ins for a clipping service's masks: hard products, hair and sheer fabric, and the
// strokes and shadows that they're combined with.

import math { tau }
import random { Rng }

pub type Subject = hard | hair | hazy_hair | sheer | mesh

pub data Canvas { width: Int, height: Int, pixels: List<u8> }

// The ellipse that a subject roughly fills.
data Oval { x: F64, y: F64, across: F64, down: F64 }

// Returns a subject with some specks and pinholes. It should be thousands of pixels each way.
pub fn subject(kind: Subject, width: Int, height: Int, seed: Int) -> Canvas {
  var canvas = Canvas.clear(width, height), rng = random.new(seed)
  body = Oval {
    x: F64(width) * (0.47 + 0.06 * rng.float()),
    y: F64(height) * (0.47 + 0.04 * rng.float()),
    across: F64(width) * (0.26 + 0.08 * rng.float()),
    down: F64(height) * (0.3 + 0.06 * rng.float()),
  }

  canvas.add_body(body, feather: 3.0 + 2.0 * rng.float(), lobes: F64(3 + rng.below(5)))
  match kind {
    :hard => {}
    :hair => for _ in 0..2600 { canvas.add_hair(body, has_haze: false, edit rng) }
    :hazy_hair => for n in 0..2000 { canvas.add_hair(body, has_haze: n % 16 == 0, edit rng) }
    :sheer | :mesh => canvas.add_panel(body, is_mesh: kind is :mesh, edit rng)
  }

  for _ in 0..40 + rng.below(260) {
    is_speck = rng.chance(0.5)
    distance = if is_speck { 1.1 + 0.15 * rng.float() } else { 0.9 * rng.float() }
    (x, y) = body.point(rng.float() * tau, distance)
    canvas.add_dab(x, y, radius: 0.8 + 1.8 * rng.float(), feather: 1.0, erases: not is_speck)
  }

  canvas
}

// Returns a retoucher's brush strokes, which wander near the subject's outline.
pub fn strokes(width: Int, height: Int, seed: Int) -> Canvas {
  var canvas = Canvas.clear(width, height), rng = random.new(seed)
  (across, down) = (F64(width), F64(height))
  outline = Oval { x: across / 2.0, y: down / 2.0, across: 0.3 * across, down: 0.33 * down }
  for _ in 0..30 {
    (start_x, start_y) = outline.point(rng.float() * tau, 0.9 + 0.2 * rng.float())
    var x = start_x, y = start_y, heading = rng.float() * tau
    radius = 8.0 + 25.0 * rng.float()
    for _ in 0..30 + rng.below(70) {
      canvas.add_dab(x, y, radius, feather: 5.0, erases: false)
      heading += 0.2 * (rng.float() - 0.5)
      (x, y) = (x + 4.0 * heading.cos(), y + 4.0 * heading.sin())
    }
  }

  canvas
}

// Returns a shadow under the subject, which fades from its middle to nothing.
pub fn shadow(width: Int, height: Int) -> Canvas {
  var canvas = Canvas.clear(width, height)
  for y in 0..height {
    for x in 0..width {
      across = (F64(x) / F64(width) - 0.52) / 0.32
      down = (F64(y) / F64(height) - 0.82) / 0.07
      depth = 1.0 - across * across - down * down
      canvas.pixels[y * width + x] = u8((150.0 * depth).to_int_clamped(0, 255))
    }
  }

  canvas
}

fn Oval.point(self, angle: F64, distance: F64) -> (F64, F64) {
  (@x + distance * @across * angle.cos(), @y + distance * @down * angle.sin())
}

fn Canvas.clear(width: Int, height: Int) -> Canvas {
  Canvas { width, height, pixels: List.filled(width * height, u8(0)) }
}

// Makes a pixel at least this opaque, if it's on the canvas.
fn Canvas.cover(edit self, x: Int, y: Int, opacity: F64) {
  if not (0 <= x < @width and 0 <= y < @height) { return }
  edit pixel = @pixels[y * @width + x]
  pixel = max(pixel, u8(opacity.to_int_clamped(0, 255)))
}

fn whole(place: F64) -> Int { place.floor().to_int() else panic("a place is finite") }

fn Canvas.add_body(edit self, body: Oval, feather: F64, lobes: F64) {
  for y in 0..@height {
    for x in 0..@width {
      (across, down) = ((F64(x) - body.x) / body.across, (F64(y) - body.y) / body.down)
      distance = (across * across + down * down).sqrt()
      wobble = if 0.9 < distance < 1.1 { 0.04 * (lobes * down.atan2(across)).sin() } else { 0.0 }
      @cover(x, y, (1.05 + wobble - distance) * min(body.across, body.down) / feather * 255.0)
    }
  }
}

// A hair starts inside the outline and curls outward, shared between the pixels that it passes.
fn Canvas.add_hair(edit self, body: Oval, has_haze: Bool, edit rng: Rng) {
  angle = rng.float() * tau
  (root_x, root_y) = body.point(angle, 1.0)
  var x = root_x, y = root_y, heading = angle + 1.6 * (rng.float() - 0.5)
  length = 90 + rng.below(280)
  curl = 2.0 * (rng.float() - 0.5) / F64(length)
  for step in 0..length {
    strength = 250.0 - 220.0 * F64(step) / F64(length)
    is_steep = heading.sin().abs() > heading.cos().abs()
    share = if is_steep { x - x.floor() } else { y - y.floor() }
    @cover(whole(x), whole(y), 1.0 + strength * (1.0 - share))
    @cover(whole(x) + Int(is_steep), whole(y) + Int(not is_steep), strength * share)
    if has_haze { @add_haze(whole(x), whole(y), edit rng) }
    (x, y, heading) = (x + heading.cos(), y + heading.sin(), heading + curl)
  }
}

// Adds a faint trail that staggers away from a point.
fn Canvas.add_haze(edit self, from_x: Int, from_y: Int, edit rng: Rng) {
  var x = from_x, y = from_y
  for _ in 0..rng.below(70) {
    (x, y) = (x + rng.below(3) - 1, y + rng.below(3) - 1)
    @cover(x, y, 1.0 + 12.0 * rng.float())
  }
}

// Replaces a tenth of the picture with fabric that has folds, or with a net of solid threads.
fn Canvas.add_panel(edit self, body: Oval, is_mesh: Bool, edit rng: Rng) {
  for down in 0..@height * 2 / 5 {
    y = whole(body.y) - @height / 4 + down
    left = whole(body.x + 0.15 * F64(down))
    for x in left..left + @width / 4 {
      folds = 120.0 + 60.0 * (F64(x) / 90.0 + F64(y) / 400.0).sin() + 9.0 * rng.float()
      threads = 330.0 - 150.0 * min((F64(x + y) % 15.0 - 7.2).abs(), (F64(y) % 11.0 - 5.3).abs())
      @pixels[y * @width + x] = u8((if is_mesh { threads } else { folds }).to_int_clamped(0, 255))
    }
  }
}

fn Canvas.add_dab(edit self, at_x: F64, at_y: F64, radius: F64, feather: F64, erases: Bool) {
  for y in max(whole(at_y - radius), 0)..min(whole(at_y + radius) + 1, @height) {
    for x in max(whole(at_x - radius), 0)..min(whole(at_x + radius) + 1, @width) {
      (across, down) = (F64(x) - at_x, F64(y) - at_y)
      depth = (radius - (across * across + down * down).sqrt()) / feather
      opacity = u8((depth * 255.0).to_int_clamped(0, 255))
      edit pixel = @pixels[y * @width + x]
      pixel = if erases { min(pixel, 255 - opacity) } else { max(pixel, opacity) }
    }
  }
}
