// Small pictures whose flaws and frames were worked out by hand.

import ./plain { Picture }

pub fn dust_in_haze() -> Picture {
  var picture = Picture.filled(130, 70, 2)
  picture.paint(10, 10, 1, 1, 3)
  picture.paint(63, 63, 1, 1, 255)
  picture.paint(64, 64, 1, 1, 40)
  picture
}

pub fn hole_in_veil() -> Picture {
  var picture = Picture.filled(130, 70, 128)
  picture.paint(63, 10, 1, 1, 0)
  picture.paint(64, 10, 1, 1, 99)
  picture
}

pub fn hair_through_speck() -> Picture {
  var picture = Picture.filled(10, 4, 0)
  for step in 0..4 { picture.paint(step, step, 1, 1, 90) }
  picture.paint(3, 0, 7, 1, 200)
  picture
}

// Returns a clear or a solid picture, with the opposite on the eight pixels around its middle.
pub fn ring_on(ground: u8) -> Picture {
  var picture = Picture.filled(7, 7, ground)
  picture.paint(2, 2, 3, 3, 255 - ground)
  picture.paint(3, 3, 1, 1, ground)
  picture
}

// Returns a picture of 200 by 130 that's clear outside the product.
pub fn product(
  x: Int = 50,
  y: Int = 60,
  width: Int = 40,
  height: Int = 20,
  opacity: u8 = 255,
) -> Picture {
  var picture = Picture.filled(200, 130, 0)
  picture.paint(x, y, width, height, opacity)
  picture
}
