import cutout { Flaw, FlawKind, Mask, Rect }
import ./converting { pack }
import ./plain { Picture }
import ./plain_files

// Describes a flaw or a rim that's one pixel high.
pub fn line(x: Int, y: Int, length: Int, strength: u8, kind: FlawKind = :speck) -> Flaw {
  Flaw { kind, area: length, x, y, bounds: Rect { x, y, width: length, height: 1 }, strength }
}

pub fn summary(flaws: [Flaw]) -> List<(FlawKind, Int, Int, Int)> {
  flaws.map(flaw => (flaw.kind, flaw.area, flaw.x, flaw.y))
}

// Expects per-pixel data for just those tiles of the picture that aren't uniform.
pub fn expect_no_waste(mask: Mask, picture: Picture) {
  // A mask is saved by copying the bytes that it holds, while `usage` only gives a formula.
  expect mask.to_bytes() == plain_files.save(picture)

  tiles = picture.tiles()
  mixed = tiles.filter(tile => not tile.is_uniform())
  soft_count = mixed.sum(tile => tile.pixels.count(opacity => 0 < opacity < 255))

  expect mask.usage() == cutout.Usage {
    uniform_tiles: tiles.size - mixed.size,
    mixed_tiles: mixed.size,
    pixel_bytes: 1024 * mixed.size + soft_count,
  }
}

// Expects the picture's size and pixels, stored just as if they had been packed afresh.
pub fn expect_holds(mask: Mask, picture: Picture) {
  expect Picture { width: mask.width, height: mask.height, pixels: mask.to_pixels() } == picture
  expect_no_waste(mask, picture)
  expect mask == pack(picture)
}
