import cutout { Cutoffs, Flaw, Mask, Rect }
import ./cases
import ./converting { pack }
import ./helpers { expect_holds, line }
import ./plain { Picture }

test "selecting a speck, once or twice, leaves out a hair in its bounds" {
  mask = pack(cases.hair_through_speck())
  speck = mask.flaws(smaller_than: 5)[0]
  var expected = Picture.filled(10, 4, 0)
  for step in 0..4 { expected.paint(step, step, 1, 1, 255) }

  expect_holds(mask.select([speck]), expected)
  expect_holds(mask.select([speck, speck]), expected)
}

test "a ring of dust and its pinhole make a solid square" {
  mask = pack(cases.ring_on(0))
  var expected = Picture.filled(7, 7, 0)
  expected.paint(2, 2, 3, 3, 255)

  expect_holds(mask.select(mask.flaws(smaller_than: 10)), expected)
}

test "a soft pixel can be in both a speck and a pinhole" {
  var picture = cases.ring_on(0)
  picture.paint(3, 3, 1, 1, 128)
  mask = pack(picture)
  flaws = mask.flaws(smaller_than: 10)
  picture.paint(3, 3, 1, 1, 255)

  expect flaws.map(flaw => flaw.area) == [9, 1]
  expect_holds(mask.select(flaws.reversed()), picture)
}

test "selecting nothing gives a clear mask" {
  (width, height) = each((0, 5), (5, 0), (130, 70))
  expect Mask.filled(width, height, 9).select([]) == Mask.filled(width, height, 0)
}

test "a flaw with any detail changed is refused, and the first such one is named" {
  mask = pack(cases.hair_through_speck())
  speck = mask.flaws(smaller_than: 5)[0]
  number = each(Int.min_value(), -1, 1, 3, 5, 40, 41, Int.max_value())
  forged = each(
    Flaw { ..speck, kind: :pinhole },
    Flaw { ..speck, strength: 200 },
    Flaw { ..speck, area: number },
    Flaw { ..speck, x: number },
    Flaw { ..speck, y: number },
    Flaw { ..speck, x: number, y: number },
    Flaw { ..speck, bounds: Rect { ..speck.bounds, x: number } },
    Flaw { ..speck, bounds: Rect { ..speck.bounds, y: number } },
    Flaw { ..speck, bounds: Rect { ..speck.bounds, width: number } },
    Flaw { ..speck, bounds: Rect { ..speck.bounds, height: number } },
  )

  expect mask.select([forged]) fails :no_such_flaw(_)
  expect mask.select([speck, forged, Flaw { ..speck, area: 2 }]) fails :no_such_flaw(named)
    and named == forged
}

test "a flaw that was listed at other cutoffs is refused" {
  mask = pack(cases.dust_in_haze())
  speck = mask.flaws(5, Cutoffs(clear: 2))[each(0, 1)]

  expect mask.select([speck]) fails :no_such_flaw(named) and named == speck
  expect mask.select([speck], Cutoffs(clear: 2)).bounds() == speck.bounds
}

test "a gap that reaches the border can't be selected as a pinhole" {
  gap = line(0, 0, 1, 255, :pinhole)
  expect Mask.from_pixels(2, 2, [0, 255, 255, 255]).select([gap]) fails :no_such_flaw(_)
}
