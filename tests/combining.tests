import cutout { Blend, Mask }
import random
import ./converting { pack }
import ./helpers { expect_holds }
import ./pictures
import ./plain { Picture }

test "each blend agrees with the plain one, and wastes no storage" (seed: u32, blend: Blend) {
  var rng = random.new(seed)
  a = pictures.any_picture(edit rng)
  b = pictures.any_picture_of_size(edit rng, a.width, a.height)

  expect_holds(pack(a).combine(pack(b), blend), a.combine(b, blend))
}

test "every pair of opacities is blended exactly" {
  blend = each(Blend.all)
  across = Picture { width: 256, height: 256, pixels: List.filled_by(1 << 16, at => u8(at % 256)) }
  down = Picture { ..across, pixels: List.filled_by(1 << 16, at => u8(at / 256)) }

  expect_holds(pack(across).combine(pack(down), blend), across.combine(down, blend))
}

// Returns a whole tile and three partial ones, which repeat `pattern`.
fn repeating(pattern: [u8]) -> Picture {
  Picture {
    width: 67,
    height: 66,
    pixels: List.filled_by(67 * 66, at => pattern[at % pattern.size]),
  }
}

test "a uniform mask is blended with a mixed one, either way around" {
  blend = each(Blend.all)
  flat = repeating([u8(each(0, 1, 254, 255))])
  mixed = if each(true, false) { repeating([0, 255, 255]) } else { repeating([0, 1, 90, 254, 255]) }

  expect_holds(pack(flat).combine(pack(mixed), blend), flat.combine(mixed, blend))
  expect_holds(pack(mixed).combine(pack(flat), blend), mixed.combine(flat, blend))
}

test "mixed tiles that blend to one opacity lose their per-pixel data" {
  opacity = u8(each(1, 128, 255))
  odd = pack(repeating([0, opacity]))
  even = pack(repeating([opacity, 0]))
  expect odd.usage().mixed_tiles == 4

  expect odd.combine(even, :union) == Mask.filled(67, 66, opacity)
  expect odd.combine(even, :intersect) == Mask.filled(67, 66, 0)
  expect odd.combine(even, :multiply) == Mask.filled(67, 66, 0)
  expect odd.combine(odd, :subtract) == Mask.filled(67, 66, 0)
}

test "masks of different sizes are refused, even with the same number of tiles" {
  (width, height) = each((9, 10), (10, 9))
  expect Mask.filled(10, 10, 0)
    .combine(Mask.filled(width, height, 0), :union) fails :different_sizes
}

test "masks with no pixels can be combined" {
  empty = Mask.filled(0, cutout.max_side, 0)
  expect empty.combine(empty, :union) == empty
}
