// Paints strokes onto a mask, a band at a time.

part of cutout

fn Mask.painted(self, marks: [Stroke]) -> Mask {
  proved require strokes.are_within(marks, @width, @height)
  claim never panics
  claim result.width == @width and result.height == @height
  claim every y in 0..@height {
    every x in 0..@width {
      is_painted(marks, point(x, y), @pixel(x, y), result.pixel(x, y))
    }
  }

  by_band = strokes.group(marks, :down, @bands.size)
  painted = parallel.filled_by(@bands.size, row => @paint_band(by_band[row], row))
  mask = Mask { width: @width, height: @height, bands: painted }
  prove every y in 0..@height {
    every x in 0..@width {
      is_painted(marks, point(x, y), @pixel(x, y), mask.pixel(x, y))
    }
  } by {
    strokes.other_strokes_miss(
      marks,
      by_band[y / tile_size],
      point(x, y),
      @pixel(x, y),
      mask.pixel(x, y),
    )
  }

  mask
}

fn Mask.paint_band(self, marks: [Stroke], row: Int) -> Frozen<Band> {
  spec height = band_height(@height, row)
  proved require 0 <= row < @bands.size
  proved require every mark in marks { mark.piece.meets_row(row) and mark.piece.right <= @width }
  claim never panics
  claim result.is_sound(@width, height)
  claim every y in 0..height {
    every x in 0..@width {
      is_painted(marks, point(x, row * tile_size + y), @bands[row].pixel(x, y), result.pixel(x, y))
    }
  }

  strokes.paint_band(@bands[row], marks, row, @width, @height_at(row))
}
