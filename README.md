# cutout

This Stet package gets a photo's cutout mask ready for delivery. A cutout mask says how opaque each pixel of a product is. The package finds and mends stray specks and pinholes, trims the mask to its product, and saves it in a small part of its size without changing any opacity.

It does that by cutting a mask into tiles of 64 by 64 pixels. A tile with one opacity is stored as just that opacity. Any other has bits for its solid and its soft pixels, and a list of the soft values. The work uses SIMD and all cores.

## Pack, clean, trim and save a mask
In your project, run `stet add PATH/TO/THIS/FOLDER studio/cutout`. Put this in src/main.stet, and run `stet run src/main.stet`. An opacity is a byte, from 0 for clear to 255 for solid, and pixels go a row at a time from the top left.

```stet
import studio/cutout { Cutoffs, Mask }

fn main() {
  // The product has a pinhole, and to its right is a speck with a faint rim.
  pixels: List<u8> = [
    0, 0,   0,   0,   0,   0, 0,   0,
    0, 128, 255, 255, 255, 0, 200, 2,
    0, 128, 255, 0,   255, 0, 0,   0,
    0, 128, 255, 255, 255, 0, 0,   0,
    0, 0,   0,   0,   0,   0, 0,   0,
  ]
  mask = Mask.from_pixels(8, 5, pixels)

  cleaned = mask.clean(
    specks_smaller_than: 4,
    pinholes_smaller_than: 4,
    cutoffs: Cutoffs(clear: 2, solid: 253),
    least_strength: 64,
  )
  for flaw in cleaned.flaws { Console.print("Mended a {flaw.kind} at {flaw.x}, {flaw.y}") }

  // A fully clear mask has nothing to trim to.
  if cleaned.mask.trim() is some(trimmed) {
    Console.print("Cut the photo to {trimmed.rect}")
    saved = trimmed.mask.to_bytes()
    loaded = Mask.from_bytes(saved, max_pixels: 16_000_000)
    Console.print("The saved mask loads back exactly: {loaded == trimmed.mask}")
  }
}
```

It prints:

```text
Mended a speck at 6, 1
Mended a pinhole at 3, 2
Cut the photo to Rect { x: 1, y: 1, width: 4, height: 3 }
The saved mask loads back exactly: true
```

To see the same job done on a larger picture, run `stet build demo/main.stet -o tmp/demo && tmp/demo` in this folder.

## The calls
A mask never changes once it's made, and `==` compares its size and pixels. A bad size, rectangle, shape, margin, tile, file, flaw or pair of cutoffs fails with a `cutout.Error`.

| Call | What it does |
|-|-|
| `Mask.from_pixels(width, height, pixels)`, `Mask.filled(width, height, opacity)` | These make a mask. |
| `to_pixels()`, `expand(rect)`, `expand_into(rect, edit buffer)`, `opacity_at(x, y)` | These read all of it, a rectangle or a pixel. |
| `mixed_tiles()`, `tile_rect(id)`, `expand_tiles(ids)` | These list the tiles that have detail, locate one, and expand those that you choose. |
| `combine(other, blend)` | It blends two masks of one size by `:union` (the greater), `:intersect` (the lesser), `:subtract` (stopping at 0) or `:multiply` (to the nearest). |
| `trim()`, `bounds()`, `crop(rect)` | These cut off the clear margin, only find that rectangle, or cut to your own. |
| `trim_to_shape(across, down, margin)` | It trims to a frame of a set shape, such as 4:5. The margin is 0 by default. |
| `flaws(smaller_than, cutoffs, least_strength)`, `specks(…)`, `pinholes(…)` | These list the flaws that have fewer pixels than that, and at least that strength. The cutoffs and the strength are optional, here and below. |
| `select(flaws, cutoffs)` | It makes a mask that's solid on just those flaws' own pixels. It fails with the first that isn't, in every detail, one of this mask's at those cutoffs. |
| `clean(specks_smaller_than, pinholes_smaller_than, cutoffs, least_strength)` | It returns the cleaned `mask`, the `flaws` that it mended and the `rims` that it erased. |
| `to_bytes()`, `Mask.from_bytes(bytes, max_pixels)` | These save and load it, with a checksum. mask/saving.stet describes the format. |
| `usage()` | It counts tiles and per-pixel bytes. That can be several times what the mask takes, so plan storage by `to_bytes().size`. |

## Flaws and cleaning
A *speck* is a connected area of pixels above the clear cutoff. A *pinhole* is one of pixels below the solid cutoff, which doesn't reach the border. Pixels connect at sides and corners. The cutoffs are 0 and 255 by default, and the clear one has to be below the solid one.

Flaws are listed with specks first, and each kind in reading order. Each has its area, first pixel, bounds and *strength*, which is a speck's greatest opacity, or 255 minus a pinhole's least. Its bounds may also hold part of the product, so use `select` or `clean` to get at its own pixels.

`clean` takes three steps:
1. It sets the pixels of each speck that would be listed to 0.
2. It does the same to their *rims*, whatever the least strength. A rim is a whole connected area of pixels above 0 that's left touching an erased speck, is below the speck size, and has no pixel above the clear cutoff. Rims are reported in reading order, as the specks that they'd be at the default cutoffs.
3. It lists the pinholes in that result, and gives each the least opacity that touches it from outside, so a hole in a veil becomes veil.

**Any other haze stays, and counts for trimming.** So does a speck that's below the least strength.

For hair or fur, start with the example's cutoffs and least strength, and sizes of 25.
- **Set the clear cutoff to the haze's greatest opacity, and no higher.** Dust in haze is otherwise part of one large area, and is missed.
- **Give a least strength too.** The cutoff breaks off the faint tips of hairs, which would otherwise be erased. A loose piece of hair that's small and strong is still erased, so check a new kind of picture with `select`.
- **Keep the speck size below the product's smallest loose part.** A product that's listed as a speck is erased.
- **For holes in sheer fabric, lower the solid cutoff** to the fabric's least opacity. That can also fill small gaps between hairs that are as opaque.

## Trimming to a shape
A shape is taken in lowest terms, and its frame is a whole multiple of those two numbers. The frame is the smallest that holds the plain trim's rectangle with the margin on all four sides. If the picture has no room for that, it's the largest that fits, and you get less margin. It's centered on that rectangle, with an odd spare pixel at the right or the bottom, and then slid just far enough to be inside the picture.

A number below 1 or a negative margin is refused whatever the mask, and no number is too large. Otherwise a fully clear mask gives none.

**The product is never cut to fit.** If no frame of that shape both fits in the picture and holds every pixel that shows, the call fails with `no_room_for_shape`. One stray speck can cause that, so clean the mask first. To cut into the product on purpose, use `crop`.

## Memory, and files that you don't trust
A mask holds its saved bytes, about 10 more for each tile, and about 200 for each row of tiles. But a small file can be a huge mask, which can take 100 times the file's size to load and 2,048 times to expand.

**If you don't trust a file, give it a `max_pixels`.** A mask with more pixels is then refused as `too_large`. Any whole number will do, and a negative one refuses every mask. The default is `system.no_limit`, which is exactly 2^56 and means that there's no limit.

Listing, selecting and cleaning take memory for every connected area below the size, even those that are too weak to report. Selecting finds every area that's no larger than the largest flaw of its kind that you chose. Raising the clear cutoff leaves faint grain out, except where cleaning looks for rims. These are the most bytes for each pixel that were measured, on the densest dust, rims and nets:

| | A square mask | Any shape |
|-|-:|-:|
| List flaws | 40 | 150 |
| Clean | 90 | 210 |
| List, and select them all | 110 | 240 |

**So allow 240 bytes for each pixel.** The example's limit of 16 million stays within 4 GB.

## Speed
These times are for masks of 6000 by 4000 pixels, on four cores of a shared Xeon with AVX-512, where copying those pixels takes 6 ms. To measure your own machine, run `stet build bench/main.stet -o tmp/bench && tmp/bench`. bench/batch times a clipping service's whole job in the same way.

| | A product with hair | Noise |
|-|-:|-:|
| Saved, from 24 MB | 1 MB | 14 MB |
| Pack | 0.6 ms | 3 ms |
| Expand all, into a buffer | 0.5 ms | 5 ms |
| Combine | 0.3 ms | 4 ms |
| Crop | 0.3 ms | 3 ms |
| List flaws below 25 pixels | 0.15 ms | 5 ms |
| List flaws below 500 pixels | 3.5 ms | 170 ms |
| Clean below 25 pixels, as for hair | 1.3 ms | 20 ms |
| Clean below 500 pixels, as for hair | 9 ms | 430 ms |
| Save | 0.08 ms | 3 ms |
| Load | 0.2 ms | 3.5 ms |

- Flaws are quickest to find, and take the least memory, for sizes up to 32.
- Rims are looked for within the speck size of each erased speck. In grainy haze, a large speck size can make cleaning 100 times slower.
- `STET_CORES=1` keeps a program to one core. Inside a server's request, a call uses only one anyway.

## What's proved, and what's only tested
These are proved of the code that you run, for every mask, however it was made or loaded:
- **Every opacity comes back exactly,** by each call that reads pixels, and after saving and loading.
- **A uniform tile stores no per-pixel data.** It takes two bytes. `mixed_tiles` lists just the other tiles, in reading order. `usage` counts every tile, and its `pixel_bytes` is 0 just when all are uniform.
- **Combining gives each pixel what the blend says.**
- **Trimming never loses or changes a pixel that shows, with or without a shape.** A plain trim finds the smallest rectangle that has them all. A shape's frame has the size and place that are described above, and the call fails or gives none in just the cases given there. A trimmed or cropped mask is just the picture's pixels in its rectangle.
- **A flaw is listed just when its whole connected area, across tile edges, is below the size and strong enough.** It's listed once and in order, with that area's measurements.
- **Selecting gives a mask that's solid on the flaws' own pixels,** and clear elsewhere.
- **Cleaning takes just the three steps above,** so it changes only the own pixels of the flaws and rims that it reports.
- **A cleaned mask passes its check.** With the same sizes and settings it lists no flaw, and cleaning it again changes nothing.
- **A wrong size, rectangle, tile, flaw or pair of cutoffs is refused, and a right one never is.** A refused selection names a wrong flaw, and a failed `expand_into` leaves your buffer alone.
- **A saved mask is refused if it's cut short, or any one byte is changed.** An unchanged one is refused just when it's over your limit, as `too_large`. Any file that's accepted has a good checksum, and gives a mask of the size that it declares, within that limit.
- **No call in the table of calls panics or loops forever,** even on a forged file or a mask that one gave.

The proofs don't show how much time or memory a call takes, so they don't rule out running out of memory. They trust the compiler, its vector instructions and threads, and std's claims. `stet add` reports about 160 checks that remain at run time, though none of those can fail.

These are only tested:
- Masks with the same size and pixels are `==`, and are saved as the same bytes.
- A mask holds about as much memory as is said above, and `usage` gives the right numbers for mixed tiles.
- Trimming to a shape, listing, selecting and cleaning never unpack the whole picture.
- A file over `max_pixels` is refused before it takes any memory, and `stet check` warns a server that leaves the limit out.
- Each refusal has the right error, beyond those that are named as proved, and `select` names the first wrong flaw if there are several.
- A file with a forged checksum is accepted just if it follows the format, and then gives the right pixels.
- A program that uses the package can be released. That proves the code that it reaches anew, so the first release can take a few minutes.

## Changing the package
cutout.stet defines `Mask`, mask/ has its calls, and src/ has what they're built from. Claims are at the top of each call, those about several calls are in proved.stet, and lemmas are in mask/proofs and src/proofs. The claims rest on definitions of a tile's bytes (src/parts.stet), a connected area (src/fields.stet), a frame (mask/shaping.stet), and a flaw, its mending and a rim (mask/flaws.stet, mask/cleaning.stet and mask/rims.stet).

The tests compare every call with a plain version (tests/plain.stet and tests/plain_files.stet), and test/optimized.sh repeats that with real vector instructions and threads. After a change, run `stet prove --thorough` and `stet test --thorough --scripts`. Then run slow/releasing.sh, which releases the example above and a program for each call, and slow/importing.sh, which proves the whole package inside a user's project.
