fn expect_round_trip(row: Row) {
  expected = row.filter(opacity => opacity != 0 and opacity != 255)
  soft = soft_bits(row)
  var values = [u8(0); size]
  gather(row, soft, edit values)

  expect soft.count_ones() == expected.size
  expect values[..expected.size] == expected
  expect scatter(solid_bits(row), soft, bits_before_bytes(soft), values) == row
}

test "any row's soft values are gathered in order, and scattered back" (row: Row) {
  expect_round_trip(row)
}

test "every pattern of 8 soft pixels comes back, at every place in a row" {
  for start in 0..size by 8 {
    for pattern in 0..256 {
      var row = [u8(0); size]
      for k in 0..size {
        is_hard = start <= k < start + 8 and ((pattern >> (k - start)) & 1) == 0
        row[k] = if is_hard { u8(k % 2 * 255) } else { u8(k + 1) }
      }

      expect_round_trip(row)
    }
  }
}

test first_bits {
  0  => 0
  3  => 7
  64 => u64.max_value()
}
