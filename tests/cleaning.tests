import cutout { Cleaned, Cutoffs, Mask, Rect }
import random
import ./cases
import ./converting { arguments_for, pack }
import ./helpers { expect_holds, summary }
import ./pictures
import ./plain { Picture }

test "strong dust is erased from haze, and nothing else changes" {
  var picture = cases.dust_in_haze()
  cleaned = pack(picture).clean(5, 5, Cutoffs(clear: 2), least_strength: 4)
  picture.paint(63, 63, 1, 1, 0)
  picture.paint(64, 64, 1, 1, 0)

  expect_holds(cleaned.mask, picture)
  expect summary(cleaned.flaws) == [(:speck, 2, 63, 63)]
}

test "a hole in a veil becomes veil, which leaves no mixed tile" {
  cleaned = pack(cases.hole_in_veil()).clean(5, 5, Cutoffs(solid: 100))

  expect cleaned.mask == Mask.filled(130, 70, 128)
  expect cleaned.mask.mixed_tiles().is_empty()
  expect summary(cleaned.flaws) == [(:pinhole, 2, 63, 10)]
}

test "a whole hole takes the least opacity that touches it, even at one corner" {
  var picture = cases.hole_in_veil()
  least = u8(each(110, 100))
  picture.paint(65, 11, 1, 1, least)
  cleaned = pack(picture).clean(5, 5, Cutoffs(solid: 100))
  picture.paint(63, 10, 2, 1, least)

  expect_holds(cleaned.mask, picture)
}

test "an island in a hole touches it too" {
  var picture = cases.ring_on(255)
  picture.paint(3, 3, 1, 1, 120)
  cleaned = pack(picture).clean(0, 9, Cutoffs(solid: 100))
  picture.paint(2, 2, 3, 3, 120)

  expect_holds(cleaned.mask, picture)
}

test "erasing a speck spares a hair in its bounds, and the speck can no longer be selected" {
  cleaned = pack(cases.hair_through_speck()).clean(5, 5)
  rect = Rect { x: 3, y: 0, width: 7, height: 1 }

  expect cleaned.mask.trim() == cutout.Trimmed { rect, mask: Mask.filled(7, 1, 200) }
  expect cleaned.mask.select(cleaned.flaws) fails :no_such_flaw(_)
}

test "the settings for hair spare a hair that reaches into a solid speck's bounds" {
  var picture = Picture.filled(8, 4, 0)
  for step in 0..4 { picture.paint(step, step, 1, 1, 255) }
  picture.paint(3, 0, 5, 1, 255)

  expect pack(picture).clean(5, 5, Cutoffs(2, 253), least_strength: 64).mask.bounds()
    == Rect { x: 3, y: 0, width: 5, height: 1 }
}

test "erasing removes the specks, and leaves every larger area whole" (seed: u32) {
  var rng = random.new(seed)
  mask = pack(pictures.any_dust(edit rng))
  smaller_than = rng.below(60)

  expect mask.clean(smaller_than, 0).mask.specks(Int.max_value())
    == mask.specks(Int.max_value()).filter(speck => speck.area >= smaller_than)
}

test "dust in a hole is erased first, and the hole is then measured without it" {
  var picture = cases.ring_on(255)
  (mask, solid) = (pack(picture), Mask.filled(7, 7, 255))
  expect summary(mask.flaws(smaller_than: 10)) == [(:speck, 1, 3, 3), (:pinhole, 8, 2, 2)]

  both = mask.clean(10, 10)
  expect both.mask == solid
  expect summary(both.flaws) == [(:speck, 1, 3, 3), (:pinhole, 9, 2, 2)]

  only_speck = mask.clean(specks_smaller_than: 10, pinholes_smaller_than: 9)
  picture.paint(3, 3, 1, 1, 0)
  expect_holds(only_speck.mask, picture)
  expect summary(only_speck.flaws) == [(:speck, 1, 3, 3)]

  only_hole = mask.clean(each(0, 1, Int.min_value()), pinholes_smaller_than: 9)
  expect only_hole.mask == solid
  expect summary(only_hole.flaws) == [(:pinhole, 8, 2, 2)]
}

test "a ring of dust takes its pinhole with it" {
  mask = pack(cases.ring_on(0))
  flaws = mask.flaws(smaller_than: 10)

  expect summary(flaws) == [(:speck, 8, 2, 2), (:pinhole, 1, 3, 3)]
  expect mask.clean(10, 10) == Cleaned { mask: Mask.filled(7, 7, 0), flaws: [flaws[0]] }
}

test "a mask with nothing to mend comes back equal" {
  (width, height) = each((0, 5), (30_000, 30_000))
  mask = Mask.filled(width, height, 255)
  expect mask.clean(25, 25, Cutoffs(2, 253)) == Cleaned { mask, flaws: [] }
}

test "a product that's below the size is erased like any speck" {
  mask = Mask.filled(130, 70, u8(each(9, 255)))

  expect mask.clean(130 * 70, 0).mask == mask
  expect_holds(mask.clean(130 * 70 + 1, 0).mask, Picture.filled(130, 70, 0))
}

test "cleaning changes just the reported flaws and rims, and leaves no flaw to list" (seed: u32) {
  var rng = random.new(seed)
  picture = pictures.any_flawed(edit rng)
  settings = pictures.any_settings(edit rng, picture)
  (cutoffs, least) = arguments_for(settings)
  speck_size = rng.below(70)
  pinhole_size = rng.below(70)
  before = pack(picture)
  Cleaned { mask: after, flaws, rims } = before.clean(speck_size, pinhole_size, cutoffs, least)

  expect after.specks(speck_size, cutoffs, least).is_empty()
  expect after.pinholes(pinhole_size, cutoffs, least).is_empty()

  specks = before.select(flaws.filter(flaw => flaw.kind is :speck), cutoffs)
  erased = before.combine(specks, :subtract)
  rimless = erased.combine(erased.select(rims), :subtract)
  pinholes = rimless.select(flaws.filter(flaw => flaw.kind is :pinhole), cutoffs)
  expect after.combine(pinholes, :union) == rimless.combine(pinholes, :union)
}
