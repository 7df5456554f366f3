// Stores a plane in the obvious way.
fn plain_write(plane: Plane) -> List<u8> {
  var changes = u64(0), changed_rows = List<u8>(), above = u64(0)
  for y, bits in plane {
    if bits == above { continue }
    changes |= u64(1) << y
    changed_rows.put_le64(bits)
    above = bits
  }

  concat([changes.le_bytes(), changed_rows])
}

fn expect_round_trip(plane: Plane) {
  var bytes = List.filled(max_size + rows.size, u8(0xa5))
  size = write(plane, edit bytes[..max_size])

  expect bytes[..size] == plain_write(plane)
  expect read(bytes[..size + rows.size]) == plane
  expect read_unpadded(bytes[..size]) == plane
  expect List.filled_by(rows.size, y => read_row(bytes, y)) == plane
}

test "any plane is stored as the format says, and comes back" (plane: Plane, repeats: u64) {
  var repeating = plane
  for y in 1..rows.size {
    if ((repeats >> y) & 1) == 1 { repeating[y] = repeating[y - 1] }
  }

  expect_round_trip(plane)
  expect_round_trip(repeating)
}

test "every pattern of 8 changes comes back, at every place in a plane" {
  for top in 0..rows.size by group {
    for pattern in 0..256 {
      var plane = [u64(0); rows.size]
      for y in top..rows.size { plane[y] = u64(rows.rank(pattern, min(y - top + 1, group))) }
      expect_round_trip(plane)
    }
  }
}
