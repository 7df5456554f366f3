// Compares the package with the plain version in an optimized build. Ordinary tests run vector code
// a lane at a time, and are too slow for a whole photo. test/optimized.sh runs this.

import cutout { Mask, Rect }
import parallel
import random { Rng }
import /bench/scenes { Subject }
import /demo/sample
import ../comparing { holds }
import ../forgeries { Fault }
import ../pictures
import ../plain { Picture, Settings }

data Mismatch { picture: Text, call: Text }

fn main() {
  _ = parallel.filled_by(1500, seed => compare_generated(seed))

  (width, height) = (6000, 4000)
  photo = Picture { width, height, pixels: sample.pompom(width, height, seed: 1) }
  var rng = random.new(1)
  noise = rng.bytes(width * height).map(byte => if byte < 40 { byte } else { byte % 4 / 3 * 255 })
  compare("a photo", photo, Picture { ..photo, pixels: sample.pompom(width, height, seed: 2) })
  compare("noise", Picture { width, height, pixels: noise }, photo)

  shadow = Picture { width: 2001, height: 3000, pixels: scenes.shadow(2001, 3000).pixels }
  for subject in Subject.all {
    pixels = scenes.subject(subject, shadow.width, shadow.height, seed: 1).pixels
    compare(subject.name, Picture { ..shadow, pixels }, shadow)
    compare_flaws(
      subject.name,
      edit rng,
      Picture { ..shadow, pixels },
      Settings { clear: 2, solid: 100 },
    )
  }

  // Its dust has rims, which would make it trim to 4,272 wide.
  hard = Mask.from_pixels(width, height, scenes.subject(:hard, width, height, seed: 1).pixels)
  if hard.clean(25, 25, cutout.Cutoffs(2, 253), least_strength: 64).mask.bounds()?.width != 3879 {
    fail Mismatch { picture: "a hard product", call: "clean" }
  }

  compare_files("a shadow", edit rng, shadow)

  share_between_callers(shadow)

  // This area doesn't fit in 32 bits.
  huge = Mask.filled(70_000, 70_000, 255)
  areas = huge.specks(Int.max_value()).map(speck => speck.area)
  if areas != [4_900_000_000] { fail Mismatch { picture: "a huge mask", call: "specks" } }

  cleaned = huge.clean(Int.max_value(), Int.max_value())
  if cleaned.mask.bounds() is not none or huge.select(cleaned.flaws) != huge {
    fail Mismatch { picture: "a huge mask", call: "clean" }
  }

  Console.print("The package agrees with the plain version.")
}

fn compare_generated(seed: Int) {
  var rng = random.new(seed)
  a = pictures.any_picture(edit rng)
  b = pictures.any_picture_of_size(edit rng, a.width, a.height)
  compare("seed {seed}", a, b)
  dust = pictures.any_dust(edit rng)
  compare("dust {seed}", dust, pictures.any_picture_of_size(edit rng, dust.width, dust.height))
  compare("seed {seed}, swapped", b, a, pictures.any_rect_in(edit rng, b))
  compare_files("seed {seed}", edit rng, if seed % 4 == 0 { dust } else { a })
  flawed = pictures.any_flawed(edit rng)
  settings = pictures.any_settings(edit rng, flawed)
  compare_flaws("flawed {seed}", edit rng, flawed, settings)
  product = pictures.any_product(edit rng)
  compare_shapes("product {seed}", edit rng, product)
  comparing.compare_rims(edit rng) catch comparing.Mismatch { call } {
    fail Mismatch { picture: "rims {seed}", call }
  }
}

fn compare_shapes(name: Str, edit rng: Rng, picture: Picture) {
  comparing.compare_shapes(edit rng, picture) catch comparing.Mismatch { call } {
    fail Mismatch { picture: name, call }
  }
}

fn compare_flaws(name: Str, edit rng: Rng, picture: Picture, settings: Settings) {
  comparing.compare_flaws(edit rng, picture, settings) catch comparing.Mismatch { call } {
    fail Mismatch { picture: name, call }
  }
}

fn compare(name: Str, a: Picture, b: Picture, rect: Rect? = none) {
  inner = Rect { x: a.width / 5, y: a.height / 7, width: a.width / 2, height: a.height / 2 }
  mask = Mask.from_pixels(a.width, a.height, a.pixels)
  comparing.compare(mask, a, b, rect else inner) catch comparing.Mismatch { call } {
    fail Mismatch { picture: name, call }
  }
}

// Loads a picture's file once it's been forged in each way, had a bit flipped, or been cut short.
fn compare_files(name: Str, edit rng: Rng, picture: Picture) {
  wasteful = forgeries.wasteful(edit rng, picture)
  at = rng.below(wasteful.size)
  var flipped = copy wasteful
  flipped[at] ^= u8(1) << rng.below(8)

  var files: List<(Text, List<u8>)> = [
    ("cut short", copy wasteful[..at]),
    ("flipped", flipped),
    ("wasteful", wasteful),
  ]
  for fault in Fault.all {
    files.push((fault.name, forgeries.faulty(edit rng, picture, fault)))
  }

  for (change, file) in files {
    _ = comparing.compare_loading(edit rng, file) catch comparing.Mismatch { call } {
      fail Mismatch { picture: "{name}, {change}", call }
    }
  }
}

// A blend that changes nothing shares the mask's bands. Here several threads take, read and drop
// those at once.
fn share_between_callers(picture: Picture) {
  mask = Mask.from_pixels(picture.width, picture.height, picture.pixels)
  clear = Mask.filled(picture.width, picture.height, 0)
  agreed = parallel.filled_by(200, _ => {
    mask.combine(clear, :union).combine(clear, :subtract).to_pixels() == picture.pixels
  })

  if agreed.has(false) or not holds(mask, picture) {
    fail Mismatch { picture: "a shared mask", call: "combine" }
  }
}
