// Times a clipping service's batch, from packing each mask to delivering it. With the argument
// `check`, it also sums up every answer, so that two builds can be compared.

import crc
import cutout { Blend, Flaw, Mask, TileId, tile_size }
import parallel
import ../scenes { Canvas, Subject }

const batch_size = 2000
const kept_count = 200

const pictures: List<(Subject, Int, Int)> = [
  (:hard, 6000, 4000),
  (:hair, 6000, 4000),
  (:hard, 4000, 6000),
  (:sheer, 4000, 6000),
  (:hard, 6016, 4032),
  (:hazy_hair, 4000, 6000),
  (:hard, 5999, 4001),
  (:hair, 3997, 5993),
  (:hard, 6144, 3968),
  (:mesh, 6000, 4000),
  (:hard, 4016, 6016),
  (:hazy_hair, 6048, 4024),
]

// `light` is what the shadow leaves, which suits the blends that keep only what both masks have.
data Order { photo: Canvas, strokes: Mask, shadow: Mask, light: Mask }

type Stage = pack | combine | flaws | expand_tiles | trim | save | load | deliver

type Stopwatch { last: MonotonicTime, totals: List<Duration> }

fn Stopwatch.end(edit self, stage: Stage) {
  now = Clock.monotonic()
  @totals[Int(stage)] += now - @last
  @last = now
}

fn main() {
  is_checking = Env.args() == ["check"]
  orders = parallel.filled_by(pictures.size, number => new_order(number))
  var kept = Deque<Mask>(), checksum = u32(0), flaw_count = 0, saved_size = 0, delivered_size = 0
  start = Clock.monotonic()
  var watch = Stopwatch { last: start, totals: List.filled(Stage.all.size, 0s) }
  for number in 0..batch_size {
    order = orders[number % orders.size]
    packed = pack(order.photo)
    watch.end(:pack)

    mask = retouch(packed, order, round: number / orders.size)
    watch.end(:combine)

    flaws = mask.flaws(smaller_than: 25)
    watch.end(:flaws)

    patches = mask.expand_tiles(tiles_around(flaws, mask))
    watch.end(:expand_tiles)

    trimmed = mask.trim() else panic("no picture is blank")
    watch.end(:trim)

    saved = trimmed.mask.to_bytes()
    watch.end(:save)

    loaded = Mask.from_bytes(saved)
    watch.end(:load)

    delivered = loaded.to_pixels()
    flaw_count += flaws.size
    saved_size += saved.size
    delivered_size += delivered.size
    if is_checking {
      checksum = crc.crc32(checksum, "{flaws} {trimmed.rect} {packed.usage()} {mask.usage()}")
      for patch in patches { checksum = crc.crc32(checksum, patch.pixels) }
      checksum = crc.crc32(crc.crc32(checksum, saved), delivered)
    }

    if kept.size == kept_count { _ = kept.pop_front() }
    kept.push_back(packed)
    watch.end(:deliver)
  }

  Console.print("{batch_size} masks in {(Clock.monotonic() - start).ms()} ms")
  for stage in Stage.all {
    Console.print("  {stage.name.pad_end(14)}{watch.totals[Int(stage)].ms()} ms")
  }

  Console.print("Each has about {flaw_count / batch_size} flaws, {saved_size / batch_size} bytes")
  Console.print("saved and {delivered_size / batch_size} pixels delivered. {kept.size} are kept.")
  if is_checking { Console.print("The answers' checksum is {checksum}.") }
}

fn pack(canvas: Canvas) -> Mask { Mask.from_pixels(canvas.width, canvas.height, canvas.pixels) }

fn new_order(number: Int) -> Order {
  (subject, width, height) = pictures[number]
  strokes = pack(scenes.strokes(width, height, seed: number))
  shadow = pack(scenes.shadow(width, height))
  light = Mask.filled(width, height, 255).combine(shadow, :subtract)
  Order { photo: scenes.subject(subject, width, height, seed: number), strokes, shadow, light }
}

fn retouch(mask: Mask, order: Order, round: Int) -> Mask {
  painted = mask.combine(order.strokes, if round / 4 % 2 == 0 { :union } else { :subtract })
  blend = Blend.all[round % 4]
  match blend {
    :union | :subtract => painted.combine(order.shadow, blend)
    :intersect | :multiply => painted.combine(order.light, blend)
  }
}

// Lists the tiles that are within 8 pixels of a flaw.
fn tiles_around(flaws: [Flaw], mask: Mask) -> List<TileId> {
  var ids = Set<TileId>()
  for flaw in flaws {
    cutout.Rect { x, y, width, height } = flaw.bounds
    columns_end = min((x + width + 8).ceil_div(tile_size), mask.columns())
    rows_end = min((y + height + 8).ceil_div(tile_size), mask.rows())
    for row in max(y - 8, 0) / tile_size..rows_end {
      for column in max(x - 8, 0) / tile_size..columns_end { ids.add(TileId { column, row }) }
    }
  }

  ids.keys()
}
