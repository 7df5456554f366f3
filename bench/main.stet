// Times each call on a 24-megapixel product, and on masks that are unusual or tiny. bench/batch
// times a service's whole job.

import cutout { Blend, Cutoffs, Mask, Rect }
import random
import ./scenes { Canvas }

fn main() {
  time_calls(
    "A product with hair",
    scenes.subject(:hair, 6000, 4000, seed: 1),
    scenes.subject(:hair, 6000, 4000, seed: 2),
  )

  var rng = random.new(1)
  for (width, height) in [(6000, 4000), (3, 300_000), (300_000, 3), (7, 3)] {
    time_calls(
      "Noise, {width} by {height}",
      noise(width, height, edit rng),
      noise(width, height, edit rng),
    )
  }
}

// Returns a third each of clear, solid and soft pixels.
fn noise(width: Int, height: Int, edit rng: random.Rng) -> Canvas {
  pixels = rng.bytes(width * height).map(byte => if byte % 3 == 0 { byte } else { byte % 2 * 255 })
  Canvas { width, height, pixels }
}

fn time_calls(title: Str, canvas: Canvas, other_canvas: Canvas) {
  Canvas { width, height, pixels } = canvas
  mask = Mask.from_pixels(width, height, pixels)
  other = Mask.from_pixels(width, height, other_canvas.pixels)
  saved = mask.to_bytes()
  var buffer = copy pixels
  Console.print("{title}: {mask.usage()}, {saved.size.with_commas()} bytes saved")

  time("copy the pixels", () => {
    buffer.copy_from(pixels)
    buffer.size
  })

  time("from_pixels", () => sample(Mask.from_pixels(width, height, pixels)))
  time("to_pixels", () => mask.to_pixels().size)
  time("expand_into", () => {
    mask.expand_into(mask.rect(), edit buffer)
    buffer.size
  })

  time("expand_tiles", () => mask.expand_tiles(mask.mixed_tiles()).size)
  for blend in Blend.all { time(blend.name, () => sample(mask.combine(other, blend))) }

  time("trim", () => mask.trim()?.mask.width else 0)
  time("trim_to_shape", () => {
    trimmed = mask.trim_to_shape(width, height, margin: 50)
    trimmed?.mask.width else 0
  })

  time("crop", () => sample(mask.crop(Rect { x: 1, y: 1, width: width - 1, height: height - 1 })))
  time("flaws below 25", () => mask.flaws(smaller_than: 25).size)
  time("flaws below 500", () => mask.flaws(smaller_than: 500).size)

  cutoffs = Cutoffs(clear: 2, solid: 253)
  flaws = mask.flaws(25, cutoffs)
  time("flaws at cutoffs", () => mask.flaws(25, cutoffs).size)
  time("select", () => sample(mask.select(flaws, cutoffs)))
  time("clean below 25", () => mask.clean(25, 25, cutoffs, least_strength: 64).flaws.size)
  time("clean below 500", () => mask.clean(500, 500, cutoffs, least_strength: 64).flaws.size)

  time("to_bytes", () => mask.to_bytes().size)
  time("from_bytes", () => sample(Mask.from_bytes(saved)))
}

fn sample(mask: Mask) -> Int {
  mask.opacity_at(mask.width / 2, mask.height / 2) else panic("no mask here is empty")
}

// Prints the best of several runs, and a number from the answer so that the work can't be dropped.
fn time<E>(name: Str, work: fn() -> Int fails E) fails E {
  var best = F64.infinity(), answer = 0
  for _ in 0..15 {
    start = Clock.monotonic()
    var calls = 0
    while calls == 0 or Clock.monotonic() - start < 1ms {
      answer = work()
      calls += 1
    }

    best = min(best, (Clock.monotonic() - start).float_seconds() / F64(calls))
  }

  Console.print("  {name.pad_end(16)}{(best * 1e6).to_fixed(2).pad_start(10)} us  ({answer})")
}
