import cutout { Mask }
import random
import ./comparing { compare_loading }
import ./forgeries { Fault }
import ./pictures
import ./plain { Picture }
import ./plain_files { Parts }

test "a wasteful file loads as the mask that packing makes, which every call can use" (seed: u32) {
  var rng = random.new(seed)
  picture = pictures.any_picture(edit rng)
  file = forgeries.wasteful(edit rng, picture)

  expect plain_files.load(file) == picture
  expect compare_loading(edit rng, file)
}

test "a faulty file is refused, unless it's a sound one of another mask" (seed: u32, fault: Fault) {
  var rng = random.new(seed)
  picture = pictures.any_picture(edit rng)
  file = forgeries.faulty(edit rng, picture, fault)

  expect compare_loading(edit rng, file) == (plain_files.load(file) is not none)
}

test "a pixel is accepted just where it's inside the mask, in any row and column of tiles" {
  (x, y) = (each(0, 63, 64, 129, 130, 191), each(0, 63, 64, 130, 131, 191))
  opacity = u8(each(9, 255))
  var tile = Picture.filled(64, 64, 0), tiles = List.filled(9, plain_files.save_tile(tile))
  tile.paint(x % 64, y % 64, 1, 1, opacity)
  tiles[y / 64 * 3 + x / 64] = Parts.of(tile).save()
  file = plain_files.file_of(130, 131, tiles.join([]))

  if x < 130 and y < 131 {
    expect Mask.from_bytes(file).opacity_at(x, y) == opacity
  } else {
    expect Mask.from_bytes(file) fails :damaged
  }
}

test "a mixed tile with no pixels in it is clear, so there's nothing to trim to" {
  blank = Parts.of(Picture.filled(1, 1, 0)).save(needless_rows: each(0, 1, u64.max_value()))
  mask = Mask.from_bytes(plain_files.file_of(1, 65, blank + blank))

  expect mask == Mask.filled(1, 65, 0)
  expect mask.trim() is none
}
