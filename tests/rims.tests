import cutout { Cleaned, Cutoffs, Rect }
import random
import ./comparing
import ./helpers { expect_holds, pack }
import ./plain { Picture }

fn product() -> Picture {
  var picture = Picture.filled(200, 130, 0)
  picture.paint(50, 60, 40, 20, 255)
  picture
}

fn clean_for_hair(picture: Picture, speck_size: Int = 25, pinhole_size: Int = 25) -> Cleaned {
  pack(picture).clean(speck_size, pinhole_size, Cutoffs(2, 253), least_strength: 64)
}

test "a speck's rim goes with it, so the product is trimmed on center" {
  var picture = product()
  picture.paint(190, 10, 1, 1, 255)
  picture.paint(191, 10, 1, 1, 2)
  cleaned = clean_for_hair(picture)

  expect cleaned.mask.trim()?.rect == Rect { x: 50, y: 60, width: 40, height: 20 }
  expect cleaned.mask.trim_to_shape(1, 1)?.rect == Rect { x: 50, y: 50, width: 40, height: 40 }
  expect_holds(cleaned.mask, product())
}

test "just the rims that the plain version finds are erased" (seed: u32) {
  var rng = random.new(seed)
  comparing.compare_rims(edit rng)
}
