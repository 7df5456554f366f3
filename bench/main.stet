// Times each call on 24-megapixel masks, and then a service's whole job on thousands of them.

import cutout { Blend, Mask }
import random
import /demo/sample

const width = 6000
const height = 4000
const job_size = 2000

fn main() {
  photos = List.filled_by(4, seed => sample.pompom(width, height, seed))
  time_calls("A product with hair", photos[0], photos[1])

  var rng = random.new(1)
  time_calls("Noise, with a third each of clear, solid and soft", noise(edit rng), noise(edit rng))
  time_job(photos)
}

fn noise(edit rng: random.Rng) -> List<u8> {
  rng.bytes(width * height).map(byte => if byte % 3 == 0 { byte } else { byte % 2 * 255 })
}

fn time_calls(title: Str, pixels: [u8], other_pixels: [u8]) {
  mask = Mask.from_pixels(width, height, pixels)
  other = Mask.from_pixels(width, height, other_pixels)
  saved = mask.to_bytes()
  var buffer = copy pixels
  Console.print("{title}: {mask.usage()}, {saved.size.with_commas()} bytes saved")

  time("copy the pixels", () => {
    buffer.copy_from(pixels)
    buffer.size
  })

  time("from_pixels", () => Mask.from_pixels(width, height, pixels).usage().mixed_tiles)
  time("to_pixels", () => mask.to_pixels().size)
  time("expand_into", () => {
    mask.expand_into(mask.rect(), edit buffer)
    buffer.size
  })

  time("expand_tiles", () => mask.expand_tiles(mask.mixed_tiles()).size)
  for blend in Blend.all {
    time(blend.name, () => mask.combine(other, blend).usage().mixed_tiles)
  }

  time("trim", () => mask.trim()?.mask.width else 0)
  time("crop", () => mask.crop(cutout.Rect { x: 9, y: 9, width: 5900, height: 3900 }).width)
  time("flaws", () => mask.flaws(smaller_than: 10).size)
  time("to_bytes", () => mask.to_bytes().size)
  time("from_bytes", () => Mask.from_bytes(saved).usage().mixed_tiles)
}

// Prints the best of several runs, and a number from the answer so that the work can't be dropped.
fn time<E>(name: Str, work: fn() -> Int fails E) fails E {
  var best = 1h, answer = 0
  for _ in 0..15 {
    start = Clock.monotonic()
    answer = work()
    best = min(best, Clock.monotonic() - start)
  }

  Console.print("  {name.pad_end(16)}{best.micros().with_commas().pad_start(9)} us  ({answer})")
}

fn time_job(photos: [List<u8>]) {
  overlay = Mask.from_pixels(width, height, photos[0])
  var flaw_count = 0, byte_count = 0
  start = Clock.monotonic()
  for number in 0..job_size {
    mask = Mask.from_pixels(width, height, photos[number % photos.size]).combine(overlay, :union)
    flaw_count += mask.flaws(smaller_than: 10).size
    trimmed = mask.trim() else panic("the sample isn't blank")
    byte_count += trimmed.mask.to_bytes().size
  }

  Console.print(
    "{job_size} masks packed, combined, checked, trimmed and saved in {Clock.monotonic() - start}"
  )
  Console.print("  ({flaw_count} flaws, {byte_count.with_commas()} bytes)")
}
