import cutout { Cutoffs, Mask }
import sim
import ./plain_files { file_of }

test "a flaw that's as large as the picture is listed, selected and erased without unpacking it" {
  // It's wide, since each row of tiles takes and frees 250 KB as it's built, which counts here.
  (width, height) = (400_000, 256)
  (veil, cutoffs) = (Mask.filled(width, height, 128), Cutoffs(2, 253))
  allocated = sim.bytes_allocated(() => {
    flaws = veil.flaws(Int.max_value(), cutoffs)
    expect veil.select(flaws, cutoffs) == Mask.filled(width, height, 255)
    expect veil.clean(Int.max_value(), Int.max_value(), cutoffs).mask
      == Mask.filled(width, height, 0)
  })

  // That's less than a bit for each pixel, even counting what was freed along the way.
  expect allocated < width * height / 8
}

test "trimming to a shape doesn't unpack the picture, or the frame" {
  (width, height) = (400_000, 256)
  edge = List.filled(2 * width / 64, u8(0))
  solid: List<u8> = [0, 255]
  middle = solid.repeat(width / 64)
  mask = Mask.from_bytes(file_of(width, height, edge + middle + middle + edge))
  allocated = sim.bytes_allocated(() => {
    expect mask.trim_to_shape(2000, 1, margin: 5)?.rect
      == cutout.Rect { x: 0, y: 28, width, height: 200 }
  })

  expect allocated < width * height / 8
}

test "listing a fine net as one speck doesn't keep each of its runs" {
  side = 2001
  net = Mask.from_pixels(side, side, List.filled_by(side * side, at => u8(at % 2 * 255)))
  allocated = sim.bytes_allocated(() => { expect net.specks(Int.max_value()).size == 1 })

  // It has a run for every two pixels, and keeping a run takes 40 bytes.
  expect allocated < 5 * side * side
}

test "grainy haze that's far from any speck isn't searched for rims" {
  side = 1000
  var pixels = List.filled_by(side * side, at => u8(at % 2 * (at / side % 2)))
  pixels[500 * side + 500] = 255
  (mask, size) = (Mask.from_pixels(side, side, pixels), each(25, 33))
  allocated = sim.bytes_allocated(() => {
    expect mask.clean(size, size, Cutoffs(2, 253), least_strength: 64).rims.size == 4
  })

  // It has a grain for every four pixels, and measuring a grain takes over 100 bytes.
  expect allocated < 5 * side * side
}
