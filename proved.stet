// The rules that take several calls to state.

import system
import ./cutout { Cutoffs, Mask, TileId }

// Every opacity comes back exactly.
pub proof fn packing_loses_nothing(width: Int, height: Int, pixels: [u8]) {
  require Mask.from_pixels(width, height, pixels) succeeds
  claim Mask.from_pixels(width, height, pixels).to_pixels() == pixels

  mask = Mask.from_pixels(width, height, pixels)
  cutout.pixels_are_unique(mask, mask.rect(), mask.to_pixels(), pixels)
}

// It still does if the mask is saved and loaded in between.
pub proof fn saving_loses_nothing(mask: Mask) {
  claim Mask.from_bytes(mask.to_bytes()).rect() == mask.rect()
  claim Mask.from_bytes(mask.to_bytes()).to_pixels() == mask.to_pixels()

  loaded = Mask.from_bytes(mask.to_bytes())
  cutout.pixels_are_unique(mask, mask.rect(), loaded.to_pixels(), mask.to_pixels())
}

// However a mask was made, a tile whose pixels are all alike takes just a tag and that opacity.
pub proof fn uniform_tiles_hold_no_pixels(mask: Mask, id: TileId) {
  require mask.has_tile(id), mask.is_uniform_in(id)
  claim mask.bytes_held_for(id) == 2

  cutout.uniform_pixels_make_uniform_tile(mask, id)
}

// A file with any one byte changed is refused.
pub proof fn damage_is_refused(mask: Mask, at: Int, byte: u8, damaged: [u8]) {
  require 0 <= at < mask.to_bytes().size, byte != mask.to_bytes()[at]
  require damaged == mask.to_bytes().with_item_at(at, byte)
  claim Mask.from_bytes(damaged) fails _

  cutout.change_is_noticed(mask.to_bytes(), at, byte)
}

// So is one that's cut short anywhere, even if what's left happens to end with its own checksum.
pub proof fn missing_end_is_refused(mask: Mask, end: Int, damaged: [u8]) {
  require 0 <= end < mask.to_bytes().size, damaged == mask.to_bytes()[..end]
  claim Mask.from_bytes(damaged) fails _
}

// Any whole number will do as a limit, and a good file is too large just when it has more pixels.
pub fn any_limit_is_kept(mask: Mask, limit: Int) -> Bool {
  claim never panics
  claim result

  is_over = limit != system.no_limit and mask.width * mask.height > limit
  _ = Mask.from_bytes(mask.to_bytes(), limit) catch error {
    return is_over and error == :too_large(mask.width, mask.height)
  }

  not is_over
}

// With the same sizes and settings, a cleaned mask lists no flaw.
pub fn cleaned_mask_passes(
  mask: Mask,
  speck_size: Int,
  pinhole_size: Int,
  cutoffs: Cutoffs,
  least_strength: u8,
) -> Bool {
  claim result

  cleaned = mask.clean(speck_size, pinhole_size, cutoffs, least_strength).mask
  specks = cleaned.specks(speck_size, cutoffs, least_strength)
  pinholes = cleaned.pinholes(pinhole_size, cutoffs, least_strength)
  specks.is_empty() and pinholes.is_empty()
}

// So cleaning it again changes nothing.
pub fn cleaning_once_is_enough(
  mask: Mask,
  speck_size: Int,
  pinhole_size: Int,
  cutoffs: Cutoffs,
  least_strength: u8,
) -> Bool {
  claim result

  cleaned = mask.clean(speck_size, pinhole_size, cutoffs, least_strength).mask
  again = cleaned.clean(speck_size, pinhole_size, cutoffs, least_strength)
  (before, after) = (cleaned.to_pixels(), again.mask.to_pixels())
  proof cutout.pixels_are_unique(cleaned, cleaned.rect(), before, after)
  again.flaws.is_empty()
    and again.rims.is_empty()
    and again.mask.rect() == cleaned.rect()
    and after == before
}
