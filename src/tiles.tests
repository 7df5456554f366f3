import random

fn noise(seed: u32, count: Size) -> List<u8> {
  var rng = random.new(seed)
  rng.bytes(count).map(byte => if byte % 3 == 0 { byte } else { byte % 2 * 255 })
}

test "any window of a packed tile has the pixels that were packed" (seed: u32, window: Window) {
  pixels = noise(seed, size * size)
  var packer = Packer()
  tile = packer.pack(pixels, size, Extent { width: size, height: size })
  :mixed(packed) = tile else panic("noise isn't uniform")

  width = window.right - window.left
  var expanded = List.filled(width * (window.bottom - window.top), u8(7)), expected = List<u8>()
  packed.expand(window, edit expanded, width)
  for y in window.top..window.bottom {
    expected.extend(pixels[y * size + window.left..y * size + window.right])
  }

  expect expanded == expected
  expect packed.opacity_at(window.left, window.top) == expected[0]
  expect packed.soft_values() == pixels.filter(opacity => opacity != 0 and opacity != 255)
}

test "a tile of any size and one opacity is uniform" (extent: Extent, opacity: u8) {
  // Neither an earlier tile nor the pixels to the right may leak in.
  var packer = Packer(), pixels = noise(1, size * size)
  _ = packer.pack(pixels, size, Extent { width: size, height: size })
  for y in 0..extent.height { pixels[y * size..y * size + extent.width].fill(opacity) }

  expect packer.pack(pixels, size, extent) == :uniform(opacity)
}

test "one odd pixel makes a tile mixed" {
  opacities: List<u8> = [0, 1, 254, 255]
  var packer = Packer(), pixels = List.filled(15, each(opacities))
  odd = each(opacities)
  is_odd = odd != pixels[0]
  pixels[each(0, 7, 14)] = odd

  expect (packer.pack(pixels, 5, Extent { width: 5, height: 3 }) is :mixed(_)) == is_odd
}
