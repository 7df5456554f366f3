// How claims speak of pixels that have a byte each, in rows that are `stride` apart.

pub spec fn cell(pixels: [u8], stride: Int, x: Int, y: Int) -> u8? { pixels.get(y * stride + x) }

pub proof fn rows_are_apart(stride: Int, a: Int, b: Int) {
  require stride >= 0
  claim if a < b { a * stride + stride <= b * stride }
  claim if b < a { b * stride + stride <= a * stride }
}
