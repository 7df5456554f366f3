import cutout { Mask }
import ./converting { pack }
import ./plain { Picture }
import ./plain_files

// Expects per-pixel data for just those tiles of the picture that aren't uniform.
pub fn expect_no_waste(mask: Mask, picture: Picture) {
  // A mask is saved by copying the bytes that it holds, while `usage` only gives a formula.
  expect mask.to_bytes() == plain_files.save(picture)

  tiles = picture.tiles()
  mixed = tiles.filter(tile => not tile.is_uniform())
  soft_count = mixed.sum(tile => tile.pixels.count(opacity => 0 < opacity < 255))

  expect mask.usage() == cutout.Usage {
    uniform_tiles: tiles.size - mixed.size,
    mixed_tiles: mixed.size,
    pixel_bytes: 1024 * mixed.size + soft_count,
  }
}

// Expects the picture's size and pixels, stored just as if they had been packed afresh.
pub fn expect_holds(mask: Mask, picture: Picture) {
  expect Picture { width: mask.width, height: mask.height, pixels: mask.to_pixels() } == picture
  expect_no_waste(mask, picture)
  expect mask == pack(picture)
}
