# cutout

A Stet package that stores photo cutout masks compactly and exactly, and finds stray specks and pinholes in them.

A mask is cut into tiles of 64 by 64 pixels. A tile with one opacity is stored as just that opacity. Any other has a bit for each solid pixel, a bit for each soft one, and the soft values gathered in a list. A row of bits that's like the one above it isn't stored. Each row of tiles is kept in the form that it's saved in, and masks share the rows that a blend leaves alone. SIMD does the sorting, gathering and expanding, and the rows of tiles are spread over all cores.

## Using it
Add it to your project with `stet add PATH/TO/THIS/FOLDER studio/cutout`. An opacity is a byte, from 0 for clear to 255 for solid, and pixels go a row at a time from the top left.

```stet
import studio/cutout { Mask }

fn main() {
  pixels: List<u8> = [
    0, 0,   0,   0,   0, 0, 0,
    0, 128, 255, 128, 0, 0, 0,
    0, 128, 255, 128, 0, 9, 0,
  ]
  mask = Mask.from_pixels(7, 3, pixels)

  for flaw in mask.flaws(smaller_than: 4) {
    Console.print("{flaw.kind} at {flaw.x}, {flaw.y}")  // speck at 5, 2
  }

  faded = mask.combine(Mask.filled(7, 3, 128), :multiply)
  if faded.trim() is some(trimmed) {
    saved = trimmed.mask.to_bytes()
    Console.print("{Mask.from_bytes(saved).to_pixels().map(opacity => Int(opacity))}")
    // [64, 128, 64, 0, 0, 64, 128, 64, 0, 5]
  }
}
```

| Call | What it does |
|-|-|
| `Mask.from_pixels(width, height, pixels)`, `Mask.filled(width, height, opacity)` | Makes a mask. It never changes afterward, and `==` compares its size and pixels. |
| `to_pixels()`, `expand(rect)`, `expand_into(rect, edit buffer)`, `opacity_at(x, y)` | Reads all of it, a rectangle or a pixel. |
| `mixed_tiles()`, `tile_rect(id)`, `expand_tiles(ids)` | Lists the tiles that have detail, and expands those that you choose. |
| `combine(other, blend)` | Blends two masks of one size by `:union` (the greater), `:intersect` (the lesser), `:subtract` (stopping at 0) or `:multiply` (to the nearest). To invert a mask, subtract it from a solid one. |
| `trim()`, `bounds()`, `crop(rect)` | Cuts off the clear margin and says where the rest was, only finds that rectangle, or cuts to your own. |
| `flaws(smaller_than)`, `specks(…)`, `pinholes(…)` | Lists the flaws that have fewer pixels than that, each with its area, first pixel and bounds. |
| `to_bytes()`, `Mask.from_bytes(bytes)` | Saves and loads it, with a checksum. mask/saving.stet describes the format. |
| `usage()` | Counts its tiles and its per-pixel bytes. |

A *speck* is a connected area of pixels that aren't fully clear. A *pinhole* is one of pixels that aren't fully solid, which doesn't reach the border. Pixels connect at sides and corners. A bad size, rectangle, tile or file fails with a `cutout.Error`.

demo/main.stet takes a mask from packing to delivery. To try it: `stet build demo/main.stet -o tmp/demo && tmp/demo`.

## Speed
These are from bench/main.stet, on four cores of a shared 2.7 GHz Xeon with AVX-512, for masks of 6000 by 4000 pixels. Copying those pixels takes about 3 ms there. When the machine is quiet, the times fall by up to half.

| | A product with hair | Noise |
|-|-:|-:|
| Saved, from 24 MB | 1 MB | 14 MB |
| Pack | 0.6 ms | 2.3 ms |
| Expand all | 0.7 ms | 1.7 ms |
| Combine | 0.3 ms | 4 ms |
| Crop | 0.25 ms | 1.8 ms |
| Find flaws below 25 pixels | 0.13 ms | 3.2 ms |
| Find flaws below 500 pixels | 3 ms | 140 ms |
| Save | 0.08 ms | 2.7 ms |
| Load | 0.2 ms | 2.5 ms |

- In memory, a mask holds its saved bytes and about 10 more for each tile.
- Flaws are quickest to find for sizes up to 32. Above that, every area has to be measured.
- A call on a tiny mask takes under a microsecond.
- `STET_CORES=1` keeps a program to one core. Inside a server's request, a call uses only one anyway.

bench/batch is a clipping service's job: it packs, combines, checks, trims, saves, loads and expands 2,000 masks, and keeps the last 200. That takes about 7.5 seconds, or 23 on one core, and half of it goes on packing and expanding the whole pictures, which mostly wait for memory. It needs 565 MB, half of which is its twelve unpacked pictures.

To measure your own machine: `stet build bench/main.stet -o tmp/bench && tmp/bench`, and the same with bench/batch/main.stet.

## What's proved, and what's tested
No bytes can make `from_bytes` panic, which is proved. These are proved too, for every call that returns:
- A row's solid bits and soft bits mark exactly its solid and soft pixels.
- Each blend of two opacities follows its formula. A union hides nothing, the others never make the first opacity greater, and two clear pixels stay clear. The shortcuts for hard pixels and uniform tiles give the same answers. Applying these across a mask is only tested.
- `from_pixels` and `combine` refuse exactly the wrong sizes, and a failed `expand_into` leaves your buffer alone.
- Every reported flaw's `area` is below the chosen size. That this is its whole connected area, and that none is missed, is only tested.

The rest is only tested: that every opacity comes back exactly, that uniform tiles hold no per-pixel data after packing, combining, cropping or loading, that trimming loses nothing, and that damaged or forged files are refused. The tests compare the package with a plain version (tests/plain.stet) on generated pictures, and test/optimized.sh repeats that with real vector instructions and threads, and on 24-megapixel masks. Indexes and sums that aren't proved safe are checked at run time.
