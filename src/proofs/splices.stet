// Lemmas about a row that's cut from two tiles.

part of splices

// A new row's values are the last ones of the left row, and then the first ones of the right.
proof fn row_is_spliced(
  pair: Pair,
  x: Offset,
  y: Offset,
  swatch: Swatch,
  soft: Plane,
  row: Offset,
  most: Int,
  values: [u8],
) {
  spec start = ones_above(soft, row)
  spec middle = parts.value_place(soft, size - x, row)

  require pair.left.is_valid(),
    pair.right.is_valid(),
    swatch.has_soft(soft),
    row < swatch.extent.height
  require every k in 0..swatch.extent.width { swatch.pixel(k, row) == pair.pixel(x + k, y) }
  require ones_below(soft[row], size) <= most
  require every at in start..middle {
    values.get(at) == pair.left.values.get(parts.value_place(pair.left.soft, x, y) + at - start)
  }

  require every at in middle..middle + most {
    values.get(at) == pair.right.values.get(ones_above(pair.right.soft, y) + at - middle)
  }

  claim every k in 0..size {
    if has_bit(soft[row], k) {
      values.get(start + ones_below(soft[row], k)) == swatch.pixel(k, row)
    }
  } by {
    if x + k < size {
      rows.same_bits_count_alike(soft[row], 0, pair.left.soft[y], x, k)
    } else {
      rows.same_bits_count_alike(soft[row], size - x, pair.right.soft[y], 0, x + k - size)
    }
  }
}
