// Takes one mask from packing to delivery.

import cutout { Mask }
import ./sample

const width = 1200
const height = 800

fn main() {
  pixels = sample.pompom(width, height, seed: 1)
  mask = Mask.from_pixels(width, height, pixels)
  usage = mask.usage()
  Console.print("Packed {usage.uniform_tiles} uniform tiles and {usage.mixed_tiles} mixed ones.")

  for flaw in mask.flaws(smaller_than: 5) {
    Console.print(
      "  A {flaw.kind} of {flaw.area.with_noun("pixel", "pixels")} at {flaw.x}, {flaw.y}"
    )
  }

  cleaned = erase_specks(mask, smaller_than: 5)
  trimmed = cleaned.trim() else panic("the sample isn't blank")
  Console.print("With the specks erased, it trims to {trimmed.rect}:")
  print_preview(trimmed.mask)

  saved = trimmed.mask.to_bytes()
  Console.print(
    "{pixels.size.with_commas()} pixels were saved in {saved.size.with_commas()} bytes."
  )
  Console.print("They read back exactly: {Mask.from_bytes(saved) == trimmed.mask}")
}

// A retoucher's eraser is just another mask.
fn erase_specks(mask: Mask, smaller_than: Int) -> Mask {
  var strokes = List.filled(mask.width * mask.height, u8(0))

  // Part of the product may lie within a speck's bounds, so this follows the speck's own pixels.
  var waiting = mask.specks(smaller_than).map(speck => (speck.x, speck.y))
  while waiting.pop() is some((x, y)) {
    opacity = mask.opacity_at(x, y) else continue
    edit stroke = strokes[y * mask.width + x]
    if opacity == 0 or stroke == 255 { continue }

    stroke = 255
    for near_y in y - 1..=y + 1 {
      for near_x in x - 1..=x + 1 { waiting.push((near_x, near_y)) }
    }
  }

  mask.combine(Mask.from_pixels(mask.width, mask.height, strokes), :subtract)
}

// Prints a character for each block of pixels, which is darker if the block is more opaque.
fn print_preview(mask: Mask) {
  shades = " .:-=+*#%@"
  for y in 0..mask.height by 24 {
    var line = ""
    for x in 0..mask.width by 12 {
      rect = cutout.Rect { x, y, width: min(12, mask.width - x), height: min(24, mask.height - y) }
      block = mask.expand(rect)
      total = block.sum(opacity => Int(opacity))
      line.push_char(Char(shades[(total * (shades.size - 1)).ceil_div(255 * block.size)]))
    }

    Console.print(line.trim_end())
  }
}
