// Combines two masks, a band at a time.

part of cutout

pub type Blend = blends.Blend

// Blends each pixel with the one in the same place in `other`, which has to be the same size.
pub fn Mask.combine(self, other: Mask, blend: Blend) -> Mask fails Error {
  claim never panics
  claim terminates
  claim succeeds == (other.width == @width and other.height == @height)
  claim if succeeds { result.width == @width and result.height == @height }
  claim if succeeds {
    every y in 0..@height {
      every x in 0..@width {
        result.pixel(x, y) == blends.blend_pixels(blend, @pixel(x, y), other.pixel(x, y))
      }
    }
  }

  if other.width != @width or other.height != @height { fail :different_sizes }
  @blended(other, blend)
}

fn Mask.blended(self, other: Mask, blend: Blend) -> Mask {
  proved require other.width == @width, other.height == @height
  claim never panics
  claim result.width == @width and result.height == @height
  claim every y in 0..@height {
    every x in 0..@width {
      result.pixel(x, y) == blends.blend_pixels(blend, @pixel(x, y), other.pixel(x, y))
    }
  }

  blended = parallel.filled_by(@bands.size, row => @blend_band(other, blend, row))
  Mask { width: @width, height: @height, bands: blended }
}

fn Mask.blend_band(self, other: Mask, blend: Blend, row: Int) -> Frozen<Band> {
  spec height = band_height(@height, row)
  proved require other.width == @width, other.height == @height, 0 <= row < @bands.size
  claim never panics
  claim result.is_sound(@width, height)
  claim every y in 0..height {
    every x in 0..@width {
      result.pixel(x, y)
        == blends.blend_pixels(blend, @bands[row].pixel(x, y), other.bands[row].pixel(x, y))
    }
  }

  band = blends.blend_bands(blend, @bands[row], other.bands[row], @width, @height_at(row))
  proof blends.each_pixel_is_blended(band, blend, @bands[row], other.bands[row], @width, height)
  band
}
