// Turns the plain version's values into the package's.

import cutout { Cutoffs, Mask }
import ./plain { Picture, Settings }

pub fn pack(picture: Picture) -> Mask {
  Mask.from_pixels(picture.width, picture.height, picture.pixels)
}

// Returns the cutoffs and the least strength.
pub fn arguments_for(settings: Settings) -> (Cutoffs, u8) {
  (Cutoffs(settings.clear, settings.solid), settings.least_strength)
}
