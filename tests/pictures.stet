// Makes random pictures that favor what's hard for tiles: edges on or beside a tile's edge, large
// flat areas, thin lines, and opacities that are only just soft.

import cutout { Rect }
import random { Rng }
import ./plain { Picture, Settings }

// Returns a size of up to three tiles and a bit.
pub fn any_side(edit rng: Rng) -> Int { max(any_place(edit rng, 193), 1) }

// Returns a number from 0 to `limit`.
pub fn any_place(edit rng: Rng, limit: Int) -> Int {
  near_edge = rng.below(limit / 64 + 2) * 64 + rng.below(3) - 1
  if rng.chance(0.6) { near_edge.clamp(0, limit) } else { rng.below(limit + 1) }
}

pub fn any_rect_in(edit rng: Rng, picture: Picture) -> Rect {
  x = any_place(edit rng, picture.width / 2)
  y = any_place(edit rng, picture.height / 2)
  width = any_place(edit rng, picture.width - x)
  height = any_place(edit rng, picture.height - y)
  Rect { x, y, width, height }
}

fn any_opacity(edit rng: Rng) -> u8 {
  common: List<u8> = [0, 0, 0, 255, 255, 255, 1, 127, 128, 254]
  if rng.chance(0.9) { common[rng.below(common.size)] } else { u8(rng.below(256)) }
}

pub fn any_picture(edit rng: Rng) -> Picture {
  width = any_side(edit rng)
  height = any_side(edit rng)
  any_picture_of_size(edit rng, width, height)
}

pub fn any_picture_of_size(edit rng: Rng, width: Int, height: Int) -> Picture {
  var picture =
    Picture.filled(width, height, if rng.chance(0.4) { 0 } else { any_opacity(edit rng) })
  for _ in 0..rng.below(9) { add_shape(edit rng, edit picture) }
  picture
}

// Returns a picture that's clear outside a product, which is often small or beside an edge.
pub fn any_product(edit rng: Rng) -> Picture {
  width = any_side(edit rng)
  height = any_side(edit rng)
  left = any_place(edit rng, width - 1)
  top = any_place(edit rng, height - 1)
  product = any_picture_of_size(edit rng, 1 + rng.below(width), 1 + rng.below(height))

  var picture = Picture.filled(width, height, 0)
  for y in 0..product.height {
    for x in 0..product.width { picture.paint(left + x, top + y, 1, 1, product.at(x, y)) }
  }

  picture
}

// Returns noise that's about as dense as makes the most regions of middling size, on a clear or a
// solid ground.
pub fn any_dust(edit rng: Rng) -> Picture {
  width = any_side(edit rng)
  height = any_side(edit rng)
  density = 0.2 + 0.25 * rng.float()
  ground: u8 = if rng.chance(0.5) { 0 } else { 255 }
  pixels = List.filled_by(width * height, _ => {
    if not rng.chance(density) { ground } else if rng.chance(0.5) { 255 - ground } else { 77 }
  })

  Picture { width, height, pixels }
}

// Returns settings that are often on or beside an opacity that the picture has.
pub fn any_settings(edit rng: Rng, picture: Picture) -> Settings {
  a = opacity_near(edit rng, picture)
  b = opacity_near(edit rng, picture)
  clear = min(min(a, b), 254)
  c = opacity_near(edit rng, picture)
  least_strength = if rng.chance(0.4) { 0 } else if rng.chance(0.5) { c } else { 255 - c }
  Settings { clear, solid: max(max(a, b), clear + 1), least_strength }
}

fn opacity_near(edit rng: Rng, picture: Picture) -> u8 {
  if picture.pixels.is_empty() or rng.chance(0.2) { return any_opacity(edit rng) }
  u8((Int(picture.pixels[rng.below(picture.pixels.size)]) + rng.below(3) - 1).clamp(0, 255))
}

// Returns a picture with flaws: shapes, dust, or dust of any opacity in an uneven haze or veil.
pub fn any_flawed(edit rng: Rng) -> Picture {
  if rng.chance(0.3) { return any_picture(edit rng) }
  if rng.chance(0.3) { return any_dust(edit rng) }

  width = any_side(edit rng)
  height = any_side(edit rng)
  ground = min(any_opacity(edit rng), 253)
  density = 0.6 * rng.float() * rng.float()
  pixels = List.filled_by(width * height, _ => {
    if rng.chance(density) { u8(rng.below(256)) } else { ground + u8(rng.below(3)) }
  })

  Picture { width, height, pixels }
}

// Returns a clear picture with a few specks, and faint trails that start on or near them.
pub fn any_rimmed(edit rng: Rng) -> Picture {
  width = any_side(edit rng)
  height = any_side(edit rng)
  var picture = Picture.filled(width, height, 0)
  for _ in 0..1 + rng.below(4) {
    x = any_place(edit rng, width - 1)
    y = any_place(edit rng, height - 1)
    for _ in 0..rng.below(5) { add_trail(edit rng, edit picture, x, y) }
    picture.paint(x, y, 1 + rng.below(2), 1 + rng.below(2), if rng.chance(0.8) { 255 } else { 9 })
  }

  picture
}

fn add_trail(edit rng: Rng, edit picture: Picture, near_x: Int, near_y: Int) {
  (across, down) = (rng.below(3) - 1, rng.below(3) - 1)
  gap = rng.below(3)
  for step in gap..=gap + rng.below(if rng.chance(0.5) { 8 } else { 45 }) {
    opacity = if rng.chance(0.02) { 3 } else { u8(1 + rng.below(2)) }
    picture.paint(near_x + step * across, near_y + step * down, 1, 1, opacity)
  }
}

fn add_shape(edit rng: Rng, edit picture: Picture) {
  left = any_place(edit rng, picture.width - 1)
  top = any_place(edit rng, picture.height - 1)
  width = any_side(edit rng)
  height = any_side(edit rng)
  opacity = any_opacity(edit rng)
  match rng.below(6) {
    0 | 1 => picture.paint(left, top, width, height, opacity)
    2 => picture.paint(left, top, 1 + rng.below(3), 1 + rng.below(3), opacity)
    3 => {
      slope = rng.below(3) - 1
      for step in 0..height {
        picture.paint(left + slope * step, top + step, 1, 1, opacity)
      }
    }
    else => {
      // Noise around the chosen point, from sparse dust to a full cover.
      density = rng.float() * 1.2
      is_one_opacity = rng.chance(0.5)
      for y in top - height / 4..top + height / 4 {
        for x in left - width / 2..left + width / 2 {
          if not rng.chance(density) { continue }
          picture.paint(x, y, 1, 1, if is_one_opacity { opacity } else { u8(rng.below(256)) })
        }
      }
    }
  }
}
