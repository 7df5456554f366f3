// Combines two masks, a band at a time.

part of cutout

pub type Blend = blends.Blend

// Blends each pixel with the one in the same place in `other`, which has to be the same size.
pub fn Mask.combine(self, other: Mask, blend: Blend) -> Mask fails Error {
  claim succeeds == (other.width == @width and other.height == @height)
  claim if succeeds { result.width == @width and result.height == @height }

  if other.width != @width or other.height != @height { fail :different_sizes }

  @with_bands(row => {
    blends.blend_bands(blend, @bands[row], other.bands[row], @width, @extent(0, row).height)
  })
}
