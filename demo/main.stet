// Takes one mask from packing to delivery.

import cutout { Cleaned, Cutoffs, Mask }
import ./sample

const width = 1200
const height = 800

// The cutoffs see through haze. That breaks off the faint tips of hairs, which the least strength
// keeps from being erased.
const flaw_size = 25
const cutoffs = Cutoffs(clear: 2, solid: 253)
const least_strength: u8 = 64

fn main() {
  pixels = sample.pompom(width, height, seed: 1)
  mask = Mask.from_pixels(width, height, pixels)
  usage = mask.usage()
  Console.print("Packed {usage.uniform_tiles} uniform tiles and {usage.mixed_tiles} mixed ones.")

  cleaned = clean(mask)
  for flaw in cleaned.flaws {
    size = flaw.area.with_noun("pixel", "pixels")
    Console.print("  Mended a {flaw.kind} of {size} at {flaw.x}, {flaw.y}")
  }

  // What was too faint to mend may be hair, so it's left for a retoucher to look at.
  faint = cleaned.mask.flaws(flaw_size, cutoffs)
  if cleaned.mask.select(faint, cutoffs).bounds() is some(rect) {
    Console.print("  Left {faint.size.with_noun("faint flaw", "faint flaws")} in {rect}")
  }

  trimmed = cleaned.mask.trim() else panic("the sample isn't blank")
  Console.print("Once it's cleaned, it trims to {trimmed.rect}:")
  print_preview(trimmed.mask)

  framed = cleaned.mask.trim_to_shape(4, 5, margin: 10) else panic("the sample isn't blank")
  Console.print("For a shop's 4:5 frame, with a margin of 10, cut the photo to {framed.rect}.")

  saved = trimmed.mask.to_bytes()
  Console.print(
    "{pixels.size.with_commas()} pixels were saved in {saved.size.with_commas()} bytes."
  )
  Console.print("They read back exactly: {Mask.from_bytes(saved) == trimmed.mask}")
}

fn clean(mask: Mask) -> Cleaned {
  mask.clean(
    specks_smaller_than: flaw_size,
    pinholes_smaller_than: flaw_size,
    cutoffs: cutoffs,
    least_strength: least_strength,
  )
}

// Prints a character for each block of pixels, which is darker if the block is more opaque.
fn print_preview(mask: Mask) {
  shades = " .:-=+*#%@"
  for y in 0..mask.height by 24 {
    var line = ""
    for x in 0..mask.width by 12 {
      rect = cutout.Rect { x, y, width: min(12, mask.width - x), height: min(24, mask.height - y) }
      block = mask.expand(rect)
      total = block.sum(opacity => Int(opacity))
      line.push_char(Char(shades[(total * (shades.size - 1)).ceil_div(255 * block.size)]))
    }

    Console.print(line.trim_end())
  }
}
