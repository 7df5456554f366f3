import cutout { Cutoffs, Flaw, Mask, Rect }
import random
import ./cases
import ./comparing
import ./converting { pack }
import ./helpers { line }
import ./pictures

test "at any cutoffs, the calls agree with the plain version" (seed: u32) {
  var rng = random.new(seed)
  picture = pictures.any_flawed(edit rng)
  settings = pictures.any_settings(edit rng, picture)
  comparing.compare_flaws(edit rng, picture, settings)
}

test "a clear cutoff finds dust in haze, and a least strength leaves out what's faint" {
  mask = pack(cases.dust_in_haze())
  faint = line(10, 10, 1, 3)
  bounds = Rect { x: 63, y: 63, width: 2, height: 2 }
  strong = Flaw { kind: :speck, area: 2, x: 63, y: 63, bounds, strength: 255 }

  expect mask.flaws(smaller_than: 5).is_empty()
  expect mask.flaws(5, Cutoffs(clear: 2)) == [faint, strong]
  expect mask.flaws(5, Cutoffs(clear: 2), least_strength: 3) == [faint, strong]
  expect mask.flaws(5, Cutoffs(clear: 2), least_strength: 4) == [strong]
}

test "a solid cutoff finds a hole in a veil" {
  mask = pack(cases.hole_in_veil())

  expect mask.flaws(smaller_than: 5).is_empty()
  expect mask.flaws(5, Cutoffs(solid: 100)) == [line(63, 10, 2, 255, :pinhole)]
  expect mask.flaws(5, Cutoffs(solid: 99)) == [line(63, 10, 1, 255, :pinhole)]
}

fn list_at(mask: Mask, clear: u8, solid: u8) -> List<Flaw> { mask.flaws(5, Cutoffs(clear, solid)) }

fn select_at(mask: Mask, clear: u8, solid: u8) -> Mask { mask.select([], Cutoffs(clear, solid)) }

fn clean_at(mask: Mask, clear: u8, solid: u8) -> Mask {
  mask.clean(5, 5, Cutoffs(clear, solid)).mask
}

test "cutoffs are refused unless the clear one is below the solid one, even with no pixels" {
  mask = Mask.filled(each(0, 9), 5, 0)
  (clear, solid) = each((u8(100), u8(100)), (101, 100), (0, 0), (255, 255))

  expect list_at(mask, clear, solid) fails :bad_cutoffs(a, b) and (a, b) == (clear, solid)
  expect list_at(mask, 99, 100).is_empty()
  expect select_at(mask, clear, solid) fails :bad_cutoffs(_, _)
  expect select_at(mask, 99, 100) == mask
  expect clean_at(mask, clear, solid) fails :bad_cutoffs(_, _)
  expect clean_at(mask, 99, 100) == mask
}

// A stored function can't fail, so this only compiles while listing can't.
data Counter { count: fn(Mask) -> Int }

fn count_flaws(mask: Mask) -> Int {
  mask.flaws(5).size + mask.specks(5).size + mask.pinholes(5).size
}

test "code that lists flaws with only a size has no failure to handle" {
  expect Counter { count: count_flaws }.count(Mask.filled(1, 1, 1)) == 2
  expect Cutoffs() == cutout.default_cutoffs
}
