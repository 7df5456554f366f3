test "the demo finds the flaws that its sample was given" {
  mask = Mask.from_pixels(400, 400, sample.pompom(400, 400, seed: 1))
  found = mask.flaws(smaller_than: 5).map(flaw => (flaw.kind, flaw.area, flaw.x, flaw.y))

  expect found == [(:speck, 4, 63, 63), (:speck, 1, 360, 370), (:pinhole, 3, 200, 200)]
}
