// Paints strokes onto a mask, a band at a time.

part of cutout

fn Mask.painted(self, marks: [Stroke]) -> Mask {
  by_band = strokes.group(marks, :down, @bands.size)
  painted = parallel.filled_by(@bands.size, row => {
    strokes.paint_band(@bands[row], by_band[row], row, @width, @extent(0, row).height)
  })

  Mask { width: @width, height: @height, bands: painted }
}
