import cutout { Mask }
import sim
import ./plain_files { file_of }

fn clear_file(width: Int, height: Int) -> List<u8> {
  file_of(width, height, List.filled(2 * width.ceil_div(64) * height.ceil_div(64), u8(0)))
}

fn accepts(file: [u8], max_pixels: Int) -> Bool {
  _ = Mask.from_bytes(file, max_pixels) catch :too_large(_, _) { return false }
  true
}

test "a very tall mask is turned away before it takes more memory than its file" {
  file = clear_file(1, 640_000)
  allocated = sim.bytes_allocated(() => { expect not accepts(file, max_pixels: 10_000) })

  expect allocated <= file.size
  expect Mask.from_bytes(file, max_pixels: 10_000) fails :too_large(1, 640_000)
}

test "a file of any shape is accepted just if it's within the limit, and else costs nothing" {
  width = each(0, 1, 64, 65, 4000)
  height = each(0, 1, 64, 65, 4000)
  (file, pixel_count) = (clear_file(width, height), width * height)
  max_pixels = each(Int.min_value(), 0, pixel_count - 1, pixel_count, Int.max_value())

  expect accepts(file, max_pixels) == (pixel_count <= max_pixels)
  if pixel_count > max_pixels {
    expect sim.bytes_allocated(() => { _ = accepts(file, max_pixels) }) == 0
  }
}

// Reads the limit at run time, as a program does from its settings.
fn load(file: [u8], setting: Str) -> Mask {
  Mask.from_bytes(file, max_pixels: setting.to_int() else panic("the setting is a number"))
}

test "a limit may be huge or negative" {
  mask = Mask.filled(2, 3, 9)
  for limit in [6, (1 << 56) + 1, Int.max_value()] {
    expect load(mask.to_bytes(), "{limit}") == mask
  }

  for limit in [5, 0, -1, Int.min_value()] {
    expect load(mask.to_bytes(), "{limit}") fails :too_large(2, 3)
  }
}

test "a negative limit refuses even a mask with no pixels" {
  mask = Mask.filled(0, 3, 0)
  expect load(mask.to_bytes(), "0") == mask
  expect load(mask.to_bytes(), "-1") fails :too_large(0, 3)
}

test "a file's checksum and sides are checked before the limit, and its tiles after" {
  var file = file_of(100, 100, [])
  expect Mask.from_bytes(file, max_pixels: 9_999) fails :too_large(100, 100)
  expect Mask.from_bytes(file, max_pixels: 10_000) fails :damaged

  file[file.size - 1] ^= 1
  expect Mask.from_bytes(file, max_pixels: 9_999) fails :damaged
  expect Mask.from_bytes(file_of(1 << 31, 1, []), max_pixels: 9_999) fails :damaged
}

test "a limit of exactly 2^56 means that there's none" {
  side = (1 << 31) - 1
  file = file_of(side, side, [0, 255])

  expect Mask.from_bytes(file, max_pixels: (1 << 56) + each(-1, 1)) fails :too_large(width, height)
    and (width, height) == (side, side)
  expect Mask.from_bytes(file, max_pixels: 1 << 56) fails :damaged
}
