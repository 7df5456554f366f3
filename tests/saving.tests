import cutout { Mask }
import random
import ./converting { pack }
import ./pictures
import ./plain_files { file_of, with_checksum }

// Returns a mixed tile whose rows are all alike, down to `height`, and clear from there on.
fn mixed_tile(solid: u64, soft: u64, height: Int, values: [u8]) -> List<u8> {
  var bytes: List<u8> = [1]
  for bits in [solid, soft] {
    for word in [1 | (u64(1) << height), bits, 0] { bytes.put_le64(word) }
  }

  bytes.extend(values)
  bytes
}

// A mixed tile and a uniform one.
fn small_mask() -> Mask {
  Mask.from_pixels(65, 1, concat([[u8(255), 9], [u8(0); 62], [u8(7)]]))
}

test "a saved mask comes back the same" (seed: u32) {
  var rng = random.new(seed)
  picture = pictures.any_picture(edit rng)
  saved = pack(picture).to_bytes()
  mask = Mask.from_bytes(saved)

  expect plain_files.load(saved) == picture
  expect mask.to_pixels() == picture.pixels
  expect mask == pack(picture)
}

test "a mask with no pixels keeps its size" {
  mask = Mask.filled(0, cutout.max_side, 0)
  expect Mask.from_bytes(mask.to_bytes()) == mask
}

test "the format stays as it is, so that old files can be read" {
  bytes = file_of(65, 1, mixed_tile(1, 2, 1, [9]) + [0, 7])
  expect small_mask().to_bytes() == bytes
  expect Mask.from_bytes(bytes) == small_mask()
}

test "any flipped bit or missing end is refused" {
  bytes = small_mask().to_bytes()
  for at in 0..bytes.size {
    expect Mask.from_bytes(bytes[..at]) fails _
    for bit in 0..8 {
      var flipped = copy bytes
      flipped[at] ^= u8(1) << bit
      expect Mask.from_bytes(flipped) fails _
    }
  }
}

test "other files and other versions are told apart from damage" {
  expect Mask.from_bytes("P5 1 1 255 x") fails :not_a_mask
  expect Mask.from_bytes(concat(["CUTM", [u8(2)]])) fails :unknown_version(2)
}

test "a forged file whose parts don't agree is refused" {
  expect Mask.from_bytes(file_of(2, 1, mixed_tile(1, 2, 1, [9]))).to_pixels() == [255, 9]

  tiles: List<u8> = each(
    mixed_tile(3, 2, 1, [9]),     // A pixel is both solid and soft.
    mixed_tile(4, 2, 1, [9]),     // A pixel is past the right edge.
    mixed_tile(1, 2, 2, [9, 9]),  // A row is past the bottom.
    mixed_tile(1, 2, 1, [0]),
    mixed_tile(1, 2, 1, [255]),
    mixed_tile(1, 2, 1, []),
    mixed_tile(1, 2, 1, [9, 9]),
    concat([[u8(2), 0]]),  // There's no such tag.
  )
  expect Mask.from_bytes(file_of(2, 1, tiles)) fails :damaged
}

test "a huge declared size is refused without room being made for it" {
  side = each(u32(cutout.max_side), u32.max_value())
  expect Mask.from_bytes(file_of(side, side, [0, 255])) fails :damaged
}

test "a uniform tile that was saved as mixed loses its per-pixel data" {
  expect Mask.from_bytes(file_of(2, 1, mixed_tile(0, 3, 1, [9, 9]))) == Mask.filled(2, 1, 9)
}

test "a row that was saved though it's like the one above makes no difference" {
  var tile: List<u8> = [1]
  for word in [7, 1, 1, 0, 0] { tile.put_le64(u64(word)) }

  expect Mask.from_bytes(file_of(2, 2, tile)) == Mask.from_pixels(2, 2, [255, 0, 255, 0])
}

test "a value that isn't soft is refused anywhere in a tile" {
  var values = List.filled(150, u8(9))
  values[each(0, 63, 64, 127, 128, 149)] = u8(each(0, 255))

  expect Mask.from_bytes(file_of(64, 3, mixed_tile(0, (1 << 50) - 1, 3, values))) fails :damaged
}

test "a change under a forged checksum is refused, or gives a sound mask" {
  bytes = small_mask().to_bytes()
  for at in 0..bytes.size - 4 {
    for bit in 0..8 {
      var changed = copy bytes[..bytes.size - 4]
      changed[at] ^= u8(1) << bit
      mask = Mask.from_bytes(with_checksum(changed)) catch _ { continue }
      expect mask == Mask.from_pixels(mask.width, mask.height, mask.to_pixels())
    }
  }
}
