// Checks that masks hold about as much memory as the README says, however they were made. The
// claims count a tile's bytes, but can't see spare room in a list. test/holding.sh runs this.

import cutout { Mask, Rect }
import runtime
import tasks
import /demo/sample

const width = 6000
const height = 4000
const kept_count = 200

fn main() {
  photo = sample.pompom(width, height, seed: 1)
  for pixels in [List.filled(width * height, u8(9)), photo] {
    mask = Mask.from_pixels(width, height, pixels)
    saved = mask.to_bytes()
    keep_many("from_pixels", () => Mask.from_pixels(width, height, pixels))
    keep_many("from_bytes", () => Mask.from_bytes(saved))
    keep_many("crop", () => mask.crop(Rect { x: 1, y: 1, width: width - 1, height: height - 1 }))
    keep_many("multiply", () => mask.combine(mask, :multiply))
    keep_many("subtract", () => mask.combine(mask, :subtract))  // Every tile becomes clear.
  }

  Console.print("Masks hold no more memory than they should.")
}

data TooMuchHeld { call: Text, held: Int, needed: Int }

fn keep_many(call: Str, make: fn() -> Mask fails cutout.Error) {
  before = memory_in_use()
  kept = List.filled_by(kept_count, _ => make())
  held = memory_in_use() - before
  needed = kept.sum(mask => mask.to_bytes().size + (10 * mask.columns() + 200) * mask.rows())

  // The heap rounds its blocks up, which adds about a tenth.
  if held > needed * 3 / 2 { fail TooMuchHeld { call, held, needed } }
}

fn memory_in_use() -> Int {
  _ = tasks.sleep(50ms)  // The runtime's figure may be 10 ms old.
  runtime.read(:memory) else panic("a native program knows its memory")
}
