// Compares the package with the plain version in an optimized build. Ordinary tests run vector code
// a lane at a time, and are too slow for a whole photo. test/optimized.sh runs this.

import cutout { Cutoffs, Mask, Rect }
import parallel
import random { Rng }
import /bench/scenes { Canvas, Subject }
import /demo/sample
import ../comparing {
  check, compare, compare_flaws, compare_loading, compare_rims, compare_shapes, holds, on_picture,
}
import ../converting { pack }
import ../forgeries { Fault }
import ../pictures
import ../plain { Picture, Settings }

fn main() {
  _ = parallel.filled_by(1500, seed => compare_generated(seed))

  var rng = random.new(1)
  shadow = picture_of(scenes.shadow(2001, 3000))
  compare_whole_photos(edit rng)
  compare_subjects(edit rng, shadow)
  compare_files("a shadow", edit rng, shadow)

  on_picture("a hard product", () => check_rims_are_erased())
  on_picture("a shared mask", () => check_sharing_between_callers(shadow))
  on_picture("a huge mask", () => check_area_past_32_bits())
  Console.print("The package agrees with the plain version.")
}

fn picture_of(canvas: Canvas) -> Picture {
  Picture { width: canvas.width, height: canvas.height, pixels: canvas.pixels }
}

fn compare_generated(seed: Int) {
  var rng = random.new(seed)
  a = pictures.any_picture(edit rng)
  b = pictures.any_picture_of_size(edit rng, a.width, a.height)
  compare_pair("seed {seed}", a, b)
  dust = pictures.any_dust(edit rng)
  compare_pair("dust {seed}", dust, pictures.any_picture_of_size(edit rng, dust.width, dust.height))
  compare_pair("seed {seed}, swapped", b, a, pictures.any_rect_in(edit rng, b))
  compare_files("seed {seed}", edit rng, if seed % 4 == 0 { dust } else { a })

  flawed = pictures.any_flawed(edit rng)
  settings = pictures.any_settings(edit rng, flawed)
  on_picture("flawed {seed}", () => compare_flaws(edit rng, flawed, settings))
  product = pictures.any_product(edit rng)
  on_picture("product {seed}", () => compare_shapes(edit rng, product))
  on_picture("rims {seed}", () => compare_rims(edit rng))
}

fn compare_whole_photos(edit rng: Rng) {
  (width, height) = (6000, 4000)
  photo = Picture { width, height, pixels: sample.pompom(width, height, seed: 1) }
  noise = rng.bytes(width * height).map(byte => if byte < 40 { byte } else { byte % 4 / 3 * 255 })
  compare_pair("a photo", photo, Picture { ..photo, pixels: sample.pompom(width, height, seed: 2) })
  compare_pair("noise", Picture { width, height, pixels: noise }, photo)
}

fn compare_subjects(edit rng: Rng, shadow: Picture) {
  for subject in Subject.all {
    picture = picture_of(scenes.subject(subject, shadow.width, shadow.height, seed: 1))
    compare_pair(subject.name, picture, shadow)
    on_picture(subject.name, () => compare_flaws(edit rng, picture, Settings {
      clear: 2,
      solid: 100,
    }))
  }
}

fn compare_pair(name: Str, a: Picture, b: Picture, rect: Rect? = none) {
  inner = Rect { x: a.width / 5, y: a.height / 7, width: a.width / 2, height: a.height / 2 }
  on_picture(name, () => compare(pack(a), a, b, rect else inner))
}

// Loads a picture's file once it's been forged in each way, had a bit flipped, or been cut short.
fn compare_files(name: Str, edit rng: Rng, picture: Picture) {
  wasteful = forgeries.wasteful(edit rng, picture)
  at = rng.below(wasteful.size)
  var flipped = copy wasteful
  flipped[at] ^= u8(1) << rng.below(8)

  var files: List<(Text, List<u8>)> = [
    ("cut short", copy wasteful[..at]),
    ("flipped", flipped),
    ("wasteful", wasteful),
  ]
  for fault in Fault.all {
    files.push((fault.name, forgeries.faulty(edit rng, picture, fault)))
  }

  for (change, file) in files {
    on_picture("{name}, {change}", () => { _ = compare_loading(edit rng, file) })
  }
}

// This product's dust has rims, which would make it trim to 4,272 wide.
fn check_rims_are_erased() {
  hard = pack(picture_of(scenes.subject(:hard, 6000, 4000, seed: 1)))
  cleaned = hard.clean(25, 25, Cutoffs(2, 253), least_strength: 64)
  check("clean", cleaned.mask.bounds()?.width == 3879)
}

// A blend that changes nothing shares the mask's bands. Here several threads take, read and drop
// those at once.
fn check_sharing_between_callers(picture: Picture) {
  mask = pack(picture)
  clear = Mask.filled(picture.width, picture.height, 0)
  agreed = parallel.filled_by(200, _ => {
    mask.combine(clear, :union).combine(clear, :subtract).to_pixels() == picture.pixels
  })

  check("combine", not agreed.has(false) and holds(mask, picture))
}

fn check_area_past_32_bits() {
  huge = Mask.filled(70_000, 70_000, 255)
  check("specks", huge.specks(Int.max_value()).map(speck => speck.area) == [4_900_000_000])

  cleaned = huge.clean(Int.max_value(), Int.max_value())
  check("clean", cleaned.mask.bounds() is none and huge.select(cleaned.flaws) == huge)
}
