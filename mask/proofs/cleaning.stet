// What follows from taking cleaning's three steps in turn.

part of cutout

// They change only what they report, leave no flaw to list, and do nothing if there was none.
proof fn steps_clean(
  mask: Mask,
  speck_size: Int,
  pinhole_size: Int,
  cutoffs: Cutoffs,
  least_strength: u8,
  specks: Step,
  rims: Step,
  pinholes: Step,
) {
  require mask.has_step(:speck, speck_size, cutoffs, least_strength, specks)
  require mask.has_rim_step(specks, speck_size, cutoffs, rims)
  require rims.mask.has_step(:pinhole, pinhole_size, cutoffs, least_strength, pinholes)

  claim every y in 0..mask.height {
    every x in 0..mask.width {
      pinholes.mask.pixel(x, y) == mask.pixel(x, y)
        or any_bounds_hold(specks.flaws + pinholes.flaws, x, y)
        or any_bounds_hold(rims.flaws, x, y)
    }
  } by {
    change_is_in_bounds(mask, specks.flaws, cutoffs, x, y, specks.mask.pixel(x, y))
    change_is_in_bounds(specks.mask, rims.flaws, default_cutoffs, x, y, rims.mask.pixel(x, y))
    change_is_in_bounds(rims.mask, pinholes.flaws, cutoffs, x, y, pinholes.mask.pixel(x, y))
  }

  claim pinholes.mask.passes_check(speck_size, pinhole_size, cutoffs, least_strength)
  claim if cutoffs.clear == 0 { rims.flaws.is_empty() }
  claim if mask.passes_check(speck_size, pinhole_size, cutoffs, least_strength) {
    specks.flaws.is_empty() and rims.flaws.is_empty() and pinholes.flaws.is_empty()
  }

  // No speck is left to list after the first step, and the later ones can't undo that.
  step_leaves_none(mask, :speck, speck_size, cutoffs, least_strength, specks)
  erasing_rims_makes_no_speck(specks.mask, cutoffs, rims)
  filling_makes_no_speck(rims.mask, cutoffs, pinholes)

  // The last step leaves no pinhole.
  step_leaves_none(rims.mask, :pinhole, pinhole_size, cutoffs, least_strength, pinholes)

  // If no speck was erased, there's no rim, and any pinhole that was filled is one of this mask's.
  rims_need_specks_and_haze(mask, specks, speck_size, cutoffs)
  if specks.flaws.is_empty() and not pinholes.flaws.is_empty() {
    (gaps, hole) = (Sieve { kind: :pinhole, cutoffs }, pinholes.flaws[0])
    idle_step_makes_no_flaw(specks.mask, all_that_shows, rims, gaps, hole)
    idle_step_makes_no_flaw(mask, Sieve { kind: :speck, cutoffs }, specks, gaps, hole)
  }
}
