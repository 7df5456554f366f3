import /tests/helpers { summary }

test "the demo finds the flaws that its sample was given" {
  mask = Mask.from_pixels(400, 400, sample.pompom(400, 400, seed: 1))
  found = summary(mask.flaws(smaller_than: 5))

  expect found == [(:speck, 4, 63, 63), (:speck, 1, 360, 370), (:pinhole, 3, 200, 200)]
}

test "the demo mends those flaws even in haze, and spares a hair's tip" {
  haze = Mask.filled(400, 400, u8(each(0, 1, 2)))
  mask = Mask.from_pixels(400, 400, sample.pompom(400, 400, seed: 1)).combine(haze, :union)
  cleaned = clean(mask)
  mended = summary(cleaned.flaws)

  expect mended == [(:speck, 4, 63, 63), (:speck, 1, 360, 370), (:pinhole, 3, 200, 200)]
  expect cleaned.mask.flaws(flaw_size, cutoffs).map(tip => (tip.area, tip.strength)) == [(3, 30)]
}
