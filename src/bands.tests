import random
import ./tiles { Window }

fn noise(seed: u32, count: Size) -> List<u8> {
  var rng = random.new(seed)
  rng.bytes(count).map(byte => if byte % 3 == 0 { byte } else { byte % 2 * 255 })
}

fn band_of(pixels: [u8], stride: Size, extent: Extent) -> Frozen<Band> {
  var builder = Builder(1)
  builder.add_pixels(pixels, stride, extent)
  builder.finish()
}

test "any window of a packed tile has the pixels that were packed" (seed: u32, window: Window) {
  pixels = noise(seed, size * size)
  band = band_of(pixels, size, Extent { width: size, height: size })
  :mixed(bytes) = band.tile(0) else panic("noise isn't uniform")

  width = window.right - window.left
  var expanded = List.filled(width * (window.bottom - window.top), u8(7)), expected = List<u8>()
  tiles.expand(bytes, window, edit expanded, width)
  for y in window.top..window.bottom {
    expected.extend(pixels[y * size + window.left..y * size + window.right])
  }

  expect expanded == expected
  expect band.tile(0).opacity_at(window.left, window.top) == expected[0]
  expect tiles.Packed.read(bytes).values[..band.tile(0).value_count()]
    == pixels.filter(opacity => opacity != 0 and opacity != 255)
}

test "a tile of any size and one opacity is uniform" (extent: Extent, opacity: u8) {
  // Neither an earlier tile nor the pixels to the right may leak in.
  var builder = Builder(2), pixels = noise(1, size * size)
  builder.add_pixels(pixels, size, Extent { width: size, height: size })
  for y in 0..extent.height { pixels[y * size..y * size + extent.width].fill(opacity) }
  builder.add_pixels(pixels, size, extent)

  expect builder.finish().tile(1) == :uniform(opacity)
}

test "one odd pixel makes a tile mixed" {
  opacities: List<u8> = [0, 1, 254, 255]
  var pixels = List.filled(15, each(opacities))
  odd = each(opacities)
  is_odd = odd != pixels[0]
  pixels[each(0, 7, 14)] = odd

  expect (band_of(pixels, 5, Extent { width: 5, height: 3 }).tile(0) is :mixed(_)) == is_odd
}

test "a uniform tile holds just its opacity, even if it was saved as a mixed one" {
  // This is one pixel, in the soft plane.
  var saved: List<u8> = [mixed_tag]
  for word in [0, 3, 1, 0] { saved.put_le64(u64(word)) }
  saved.push(9)

  loaded = Band.load(saved, 1, 1) else panic("the tile is sound")
  expect loaded.bytes == concat([[u8(uniform_tag), 9], [u8(0); padding]])
  expect band_of([9], 1, Extent { width: 1, height: 1 }).bytes == loaded.bytes
}
