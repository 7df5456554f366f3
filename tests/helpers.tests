import cutout { Mask }
import ./plain { Picture }

pub fn pack(picture: Picture) -> Mask {
  Mask.from_pixels(picture.width, picture.height, picture.pixels)
}

// Expects per-pixel data for just those tiles of the picture that aren't uniform.
pub fn expect_no_waste(mask: Mask, picture: Picture) {
  tiles = picture.tiles()
  mixed = tiles.filter(tile => not tile.is_uniform())
  soft_count = mixed.sum(tile => tile.pixels.count(opacity => 0 < opacity < 255))

  expect mask.usage() == cutout.Usage {
    uniform_tiles: tiles.size - mixed.size,
    mixed_tiles: mixed.size,
    pixel_bytes: 1024 * mixed.size + soft_count,
  }
}
