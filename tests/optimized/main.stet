// Compares the package with the plain version in an optimized build. Ordinary tests run vector code
// a lane at a time, and are too slow for a whole photo. test/optimized.sh runs this.

import cutout { Blend, Mask, Rect }
import parallel
import random
import /bench/scenes { Subject }
import /demo/sample
import ../pictures
import ../plain { Picture }

data Mismatch { picture: Text, call: Text }

fn main() {
  for seed in 0..1500 {
    var rng = random.new(seed)
    a = pictures.any_picture(edit rng)
    compare("seed {seed}", a, pictures.any_picture_of_size(edit rng, a.width, a.height))
    dust = pictures.any_dust(edit rng)
    compare("dust {seed}", dust, pictures.any_picture_of_size(edit rng, dust.width, dust.height))
  }

  (width, height) = (6000, 4000)
  photo = Picture { width, height, pixels: sample.pompom(width, height, seed: 1) }
  var rng = random.new(1)
  noise = rng.bytes(width * height).map(byte => if byte < 40 { byte } else { byte % 4 / 3 * 255 })
  compare("a photo", photo, Picture { ..photo, pixels: sample.pompom(width, height, seed: 2) })
  compare("noise", Picture { width, height, pixels: noise }, photo)

  shadow = Picture { width: 2001, height: 3000, pixels: scenes.shadow(2001, 3000).pixels }
  for subject in Subject.all {
    pixels = scenes.subject(subject, shadow.width, shadow.height, seed: 1).pixels
    compare(subject.name, Picture { ..shadow, pixels }, shadow)
  }

  share_between_callers(shadow)

  // This area doesn't fit in 32 bits.
  areas = Mask.filled(70_000, 70_000, 255).specks(Int.max_value()).map(speck => speck.area)
  if areas != [4_900_000_000] { fail Mismatch { picture: "a huge mask", call: "specks" } }
  Console.print("The package agrees with the plain version.")
}

fn compare(name: Str, a: Picture, b: Picture) {
  mask = Mask.from_pixels(a.width, a.height, a.pixels)
  other = Mask.from_pixels(b.width, b.height, b.pixels)
  inner = Rect { x: a.width / 5, y: a.height / 7, width: a.width / 2, height: a.height / 2 }
  (x, y) = (a.width / 2, a.height - 1)
  flaws = a.flaws(Int.max_value())

  var checks: List<(Text, Bool)> = [
    ("from_pixels", holds(mask, a)),
    ("opacity_at", mask.opacity_at(x, y) == a.at(x, y)),
    ("crop", holds(mask.crop(inner), a.crop(inner.x, inner.y, inner.width, inner.height))),
    ("bounds", mask.bounds() == a.bounds()),
    ("flaws", mask.flaws(Int.max_value()) == flaws),
    ("small flaws", mask.flaws(32) == flaws.filter(flaw => flaw.area < 32)),
    ("from_bytes", Mask.from_bytes(mask.to_bytes()) == mask),
  ]
  for blend in Blend.all {
    checks.push((blend.name, holds(mask.combine(other, blend), a.combine(b, blend))))
  }

  for (call, agrees) in checks {
    if not agrees { fail Mismatch { picture: name, call } }
  }
}

// A blend that changes nothing shares the mask's bands. Here several threads take, read and drop
// those at once.
fn share_between_callers(picture: Picture) {
  mask = Mask.from_pixels(picture.width, picture.height, picture.pixels)
  clear = Mask.filled(picture.width, picture.height, 0)
  agreed = parallel.filled_by(200, _ => {
    mask.combine(clear, :union).combine(clear, :subtract).to_pixels() == picture.pixels
  })

  if agreed.has(false) or not holds(mask, picture) {
    fail Mismatch { picture: "a shared mask", call: "combine" }
  }
}

// Says whether the mask has the picture's pixels, and per-pixel data only where they vary.
fn holds(mask: Mask, picture: Picture) -> Bool {
  mask.to_pixels() == picture.pixels
    and mask.usage().mixed_tiles == picture.tiles().count(tile => not tile.is_uniform())
}
