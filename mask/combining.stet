// Combines two masks, a tile at a time.

part of cutout

pub type Blend = blends.Blend

// Blends each pixel with the one in the same place in `other`, which has to be the same size.
pub fn Mask.combine(self, other: Mask, blend: Blend) -> Mask fails Error {
  claim succeeds == (other.width == @width and other.height == @height)
  claim if succeeds { result.width == @width and result.height == @height }

  if other.width != @width or other.height != @height { fail :different_sizes }

  @with_bands(row => {
    var band = Builder(@columns())
    for column in 0..@columns() {
      (a, b) = (@tile(column, row), other.tile(column, row))
      blends.blend_tiles(blend, a, b, @extent(column, row), edit band)
    }

    band.finish()
  })
}
