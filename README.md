# cutout

A Stet package that stores photo cutout masks compactly and exactly, and finds stray specks and pinholes in them.

A mask is cut into tiles of 64 by 64 pixels. A tile with one opacity is stored as just that opacity. Any other has a bit for each solid pixel, a bit for each soft one, and the soft values gathered in a list. SIMD does the sorting, gathering and expanding.

## Using it
Add it to your project with `stet add PATH/TO/THIS/FOLDER studio/cutout`. An opacity is a byte, from 0 for clear to 255 for solid, and pixels go a row at a time from the top left.

```stet
import studio/cutout { Mask }

fn main() {
  pixels: List<u8> = [
    0, 0,   0,   0,   0, 0, 0,
    0, 128, 255, 128, 0, 0, 0,
    0, 128, 255, 128, 0, 9, 0,
  ]
  mask = Mask.from_pixels(7, 3, pixels)

  for flaw in mask.flaws(smaller_than: 4) {
    Console.print("{flaw.kind} at {flaw.x}, {flaw.y}")  // speck at 5, 2
  }

  faded = mask.combine(Mask.filled(7, 3, 128), :multiply)
  if faded.trim() is some(trimmed) {
    saved = trimmed.mask.to_bytes()
    Console.print("{Mask.from_bytes(saved).to_pixels().map(opacity => Int(opacity))}")
    // [64, 128, 64, 0, 0, 64, 128, 64, 0, 5]
  }
}
```

| Call | What it does |
|-|-|
| `Mask.from_pixels(width, height, pixels)`, `Mask.filled(width, height, opacity)` | Makes a mask. It never changes afterward, and `==` compares its size and pixels. |
| `to_pixels()`, `expand(rect)`, `expand_into(rect, edit buffer)`, `opacity_at(x, y)` | Reads all of it, a rectangle or a pixel. |
| `mixed_tiles()`, `tile_rect(id)`, `expand_tiles(ids)` | Lists the tiles that have detail, and expands those that you choose. |
| `combine(other, blend)` | Blends two masks of one size by `:union` (the greater), `:intersect` (the lesser), `:subtract` (stopping at 0) or `:multiply` (to the nearest). To invert a mask, subtract it from a solid one. |
| `trim()`, `bounds()`, `crop(rect)` | Cuts off the clear margin and says where the rest was, only finds that rectangle, or cuts to your own. |
| `flaws(smaller_than)`, `specks(…)`, `pinholes(…)` | Lists the flaws that have fewer pixels than that, each with its area, first pixel and bounds. |
| `to_bytes()`, `Mask.from_bytes(bytes)` | Saves and loads it, with a checksum. mask/saving.stet describes the format. |
| `usage()` | Counts its tiles and its per-pixel bytes. |

A *speck* is a connected area of pixels that aren't fully clear. A *pinhole* is one of pixels that aren't fully solid, which doesn't reach the border. Pixels connect at sides and corners. A bad size, rectangle, tile or file fails with a `cutout.Error`.

demo/main.stet takes a mask from packing to delivery. To try it: `stet build demo/main.stet -o tmp/demo && tmp/demo`.

## Speed
These are from bench/main.stet, on one core of a shared 2.7 GHz Xeon with AVX-512, for masks of 6000 by 4000 pixels. Copying those pixels takes about 3 ms there.

| | A product with hair | Noise |
|-|-:|-:|
| Per-pixel data, from 24 MB | 0.75 MB | 14 MB |
| Saved | 0.37 MB | 14 MB |
| Pack | 1 to 3 ms | 14 ms |
| Expand all | 2 ms | 10 ms |
| Combine | 0.5 ms | 11 ms |
| Trim or crop | 0.8 ms | 13 ms |
| Find flaws | 1 ms | 170 ms |

Packing, combining, checking, trimming and saving 2,000 such products takes about 15 seconds. To measure your own machine: `stet build bench/main.stet -o tmp/bench && tmp/bench`.

## What's proved, and what's tested
No bytes can make `from_bytes` panic, which is proved. These are proved too, for every call that returns:
- A row's solid bits and soft bits mark exactly its solid and soft pixels.
- Each blend of two opacities follows its formula. A union hides nothing, the others never make the first opacity greater, and two clear pixels stay clear. The shortcuts for hard pixels and uniform tiles give the same answers. Applying these across a mask is only tested.
- `from_pixels` and `combine` refuse exactly the wrong sizes, and a failed `expand_into` leaves your buffer alone.
- Every reported flaw's `area` is below the chosen size. That this is its whole connected area, and that none is missed, is only tested.

The rest is only tested: that every opacity comes back exactly, that uniform tiles hold no per-pixel data after packing, combining, cropping or loading, that trimming loses nothing, and that damaged or forged files are refused. The tests compare the package with a plain version (tests/plain.stet) on generated pictures, and test/optimized.sh repeats that on real vector instructions and 24-megapixel masks. Indexes and sums that aren't proved safe are checked at run time.
