// How claims speak of pixels that have a byte each, in rows that are `stride` apart.

import ./rows

pub spec fn cell(pixels: [u8], stride: Int, x: Int, y: Int) -> u8? { pixels.get(y * stride + x) }

pub proof fn rows_are_apart(stride: Int, a: Int, b: Int) {
  require stride >= 0
  claim if a < b { a * stride + stride <= b * stride }
  claim if b < a { b * stride + stride <= a * stride }
}

pub proof fn chunk_is_whole_rows(width: Int, height: Int, start: Int, chunk_size: Int) {
  require width > 0, 0 <= start < width * height, start % (rows.size * width) == 0
  require chunk_size == min(rows.size * width, width * height - start)
  claim start / width * width == start and chunk_size / width * width == chunk_size
  claim 0 <= start / width < height and chunk_size / width == min(rows.size, height - start / width)

  top = start / (rows.size * width) * rows.size
  rows_are_apart(width, top, height)
}
