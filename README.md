# cutout

A Stet package that stores photo cutout masks compactly and exactly, and finds and mends stray specks and pinholes in them.

A mask is cut into tiles of 64 by 64 pixels. A tile with one opacity is stored as just that opacity. Any other has a bit for each solid pixel, a bit for each soft one, and the soft values gathered in a list. A row of bits that's like the one above it isn't stored. Each row of tiles is kept in the form that it's saved in, and masks share the rows that a blend leaves alone. SIMD does the sorting, gathering and expanding, and the rows of tiles are spread over all cores.

## Using it
Add it to your project with `stet add PATH/TO/THIS/FOLDER studio/cutout`. An opacity is a byte, from 0 for clear to 255 for solid, and pixels go a row at a time from the top left.

```stet
import studio/cutout { Mask }

fn main() {
  pixels: List<u8> = [
    0, 0,   0,   0,   0, 0, 0,
    0, 128, 255, 128, 0, 0, 0,
    0, 128, 255, 128, 0, 9, 0,
  ]
  mask = Mask.from_pixels(7, 3, pixels)

  for flaw in mask.flaws(smaller_than: 4) {
    Console.print("{flaw.kind} at {flaw.x}, {flaw.y}")  // speck at 5, 2
  }

  faded = mask.combine(Mask.filled(7, 3, 128), :multiply)
  if faded.trim() is some(trimmed) {
    saved = trimmed.mask.to_bytes()
    Console.print("{Mask.from_bytes(saved).to_pixels().map(opacity => Int(opacity))}")
    // [64, 128, 64, 0, 0, 64, 128, 64, 0, 5]
  }
}
```

| Call | What it does |
|-|-|
| `Mask.from_pixels(width, height, pixels)`, `Mask.filled(width, height, opacity)` | Makes a mask. It never changes afterward, and `==` compares its size and pixels. |
| `to_pixels()`, `expand(rect)`, `expand_into(rect, edit buffer)`, `opacity_at(x, y)` | Reads all of it, a rectangle or a pixel. |
| `mixed_tiles()`, `tile_rect(id)`, `expand_tiles(ids)` | Lists the tiles that have detail, and expands those that you choose. |
| `combine(other, blend)` | Blends two masks of one size by `:union` (the greater), `:intersect` (the lesser), `:subtract` (stopping at 0) or `:multiply` (to the nearest). To invert a mask, subtract it from a solid one. |
| `trim()`, `bounds()`, `crop(rect)` | Cuts off the clear margin and says where the rest was, only finds that rectangle, or cuts to your own. |
| `trim_to_shape(across, down, margin)` | Trims to a frame of a set shape, such as 4:5, and says where it was. The margin is 0 by default. |
| `flaws(smaller_than, cutoffs, least_strength)`, `specks(…)`, `pinholes(…)` | Lists the flaws that have fewer pixels than that, each with its area, first pixel, bounds and strength. The cutoffs and the least strength are optional, here and below. |
| `Cutoffs(clear, solid)` | Says which opacities can be part of a flaw. They're 0 and 255 by default, and it fails unless `clear` is below `solid`. |
| `select(flaws, cutoffs)` | Makes a mask that's solid on those flaws' own pixels, and clear elsewhere. It fails with the first that isn't, in every detail, one of this mask's at those cutoffs. |
| `clean(specks_smaller_than, pinholes_smaller_than, cutoffs, least_strength)` | Erases the specks and their rims, and then fills the pinholes. It returns the new `mask`, the `flaws` that it mended, and the `rims` that it erased. |
| `to_bytes()`, `Mask.from_bytes(bytes, max_pixels)` | Saves and loads it, with a checksum. mask/saving.stet describes the format. |
| `usage()` | Counts its tiles, and its per-pixel bytes as if repeated rows were stored too. That can be several times what the whole mask takes, so use `to_bytes().size` to plan storage. |

A *speck* is a connected area of pixels above the clear cutoff. A *pinhole* is one of pixels below the solid cutoff, which doesn't reach the border. Pixels connect at sides and corners. A flaw's *strength* is a speck's greatest opacity, or 255 minus a pinhole's least. Its bounds may also hold part of the product, so use `select` or `clean` to get at its own pixels. A bad size, rectangle, shape, margin, tile, file, flaw or pair of cutoffs fails with a `cutout.Error`.

**If you don't trust a file, give it a limit,** as in `Mask.from_bytes(upload, max_pixels: 100_000_000)`. A larger mask is then refused before it takes any memory. There's no limit by default, and a small file can be a huge mask: it can take 100 times its size to load, and 2,048 times to expand. `stet check` warns a server that leaves the limit out.

**Choose the limit by the memory that your calls could take.** These are the most bytes for each pixel that a whole program was measured to need, on the densest dust, rims and nets, rounded up:

| | A square mask | Any shape (the worst is one pixel wide) |
|-|-:|-:|
| List flaws | 40 | 150 |
| Clean | 90 | 210 |
| List, and select them all | 110 | 240 |

So allow 240 bytes for each pixel. A file within the limit above can take 24 GB, and even a square one can take 8 GB to clean or 10 GB to select. To stay within 4 GB, set it to 16 million.

demo/main.stet takes a mask from packing to delivery. To try it: `stet build demo/main.stet -o tmp/demo && tmp/demo`.

## Trimming to a shape
Here a product of 40 by 20 at (50, 60), in a picture of 200 by 130, gets a square frame with 5 pixels to spare:

```stet
if mask.trim_to_shape(1, 1, margin: 5) is some(framed) {
  Console.print("Cut the photo to {framed.rect}")  // Rect { x: 45, y: 45, width: 50, height: 50 }
  Console.print("{framed.mask.width} by {framed.mask.height}")  // 50 by 50
}
```

- **Shape.** It's taken in lowest terms, so 8:10 is 4:5. The frame is a whole multiple of those two numbers.
- **Size.** The frame is the smallest that holds the plain trim's rectangle with the margin on all four sides. If the picture has no room for that, it's the largest that fits, and you get less margin.
- **Place.** It's centered on the plain trim's rectangle, with an odd spare pixel at the right or the bottom. If it sticks out of the picture, it slides just far enough to be inside.
- **Refusals.** A number below 1 fails with `bad_shape`, and a negative margin with `bad_margin`, whatever the mask. No number is too large. Otherwise a fully clear mask gives none.

**The product is never cut to fit.** If no frame of that shape both fits in the picture and holds every pixel that shows, the call fails with `no_room_for_shape`. So a product that's wider than its picture is high gets no square. One stray speck can cause that too, so clean the mask first. To cut into the product on purpose, use `crop`.

## Cleaning, and sparing hair
`clean` first sets the pixels of each speck that would be listed to 0, and next those of their rims. It then lists the pinholes in that result, and gives each the least opacity that touches it from outside, so a hole in a veil becomes veil. A size of 1 or less mends none of that kind.

A *rim* is the faint edge that a clear cutoff leaves out of a speck. It's a whole connected area of pixels above 0, once the specks are erased, that's below the speck size, has no pixel above the clear cutoff, and touches an erased speck. It's erased whatever the least strength. `rims` has each one once, in reading order, as a `Flaw` whose kind is `:speck`. At a clear cutoff of 0 there are none.

**Any other haze stays, and counts for trimming.** That includes haze that's as large as the speck size, is joined to a pixel above the cutoff, or touches no erased speck. So does a speck that's below the least strength.

For hair or fur, start with the demo's settings:

```stet
cutoffs = cutout.Cutoffs(clear: 2, solid: 253)
cleaned = mask.clean(25, 25, cutoffs, least_strength: 64)
```

- **Set the clear cutoff to the haze's greatest opacity, and no higher.** Dust in haze is otherwise part of one large area, and is missed.
- **Give a least strength too.** The cutoff breaks off the faint tips of hairs, and by default those are erased like any speck. On the benchmark's hazy portrait, it lists 318 specks, and this strength leaves the 67 that are dust. A loose piece of hair that's small and has a pixel of 64 or more is still erased, so check a new kind of picture with `select`.
- **Keep the speck size below the product's smallest loose part.** A product that's listed as a speck is erased.
- **For holes in sheer fabric, lower the solid cutoff** to the fabric's least opacity. That can also fill small gaps between hairs that are as opaque.

## Speed
These are from bench/main.stet, on four cores of a shared 2.7 GHz Xeon with AVX-512, for masks of 6000 by 4000 pixels. Copying those pixels takes about 3 ms there. When the machine is quiet, the times fall by up to half.

| | A product with hair | Noise |
|-|-:|-:|
| Saved, from 24 MB | 1 MB | 14 MB |
| Pack | 0.6 ms | 2.3 ms |
| Expand all | 0.7 ms | 1.7 ms |
| Combine | 0.3 ms | 4 ms |
| Crop | 0.25 ms | 1.8 ms |
| Find flaws below 25 pixels | 0.13 ms | 3.2 ms |
| Find flaws below 500 pixels | 3 ms | 140 ms |
| Save | 0.08 ms | 2.7 ms |
| Load | 0.2 ms | 2.5 ms |

- In memory, a mask holds its saved bytes, about 10 more for each tile, and about 200 for each row of tiles.
- Trimming to a shape takes about as long as a plain trim, plus a little for each clear tile that the frame adds. A small product in a frame of 4000 by 4000 takes 0.03 ms, against 0.01 ms.
- Flaws are quickest to find for sizes up to 32. Above that, every area has to be measured.
- With the settings for hair, the product takes 0.25 ms to list, 0.3 ms to select and 0.6 ms to clean, or 5 ms to clean below 500 pixels. Those are from a machine that's about twice as fast as the table's.
- Rims are looked for within the speck size of each erased speck, or everywhere if those places add up to more than the picture. That matters in grainy haze. With a sixth of its background's pixels at 1 or 2, the product takes 8 ms to clean below 25 pixels, but half a second below 500.
- Listing, selecting and cleaning take memory for **every connected area below the size, at those cutoffs, whether or not it's reported.** Above size 32, they're all held at once, before the least strength drops any. Selecting finds every area that's no larger than the largest flaw of its kind that you chose. With a grain of opacity 1 at every fourth pixel of 4864 by 4864, listing below 33 with a least strength of 64 finds none and takes about 770 MB, and selecting one grain takes 1.2 GB. Raise the clear cutoff to leave such grains out, though cleaning still measures those where it looks for rims.
- Above size 32, memory also grows with the number of runs in the rows of those areas, and with the branches of larger ones. Erasing or selecting a whole fine net can take 45 bytes for each pixel.
- A call on a tiny mask takes a microsecond or two at most.
- `STET_CORES=1` keeps a program to one core. Inside a server's request, a call uses only one anyway.

bench/batch is a clipping service's job: it packs, combines, checks, trims, saves, loads and expands 2,000 masks, and keeps the last 200. That takes about 7.5 seconds, or 23 on one core, and half of it goes on packing and expanding the whole pictures, which mostly wait for memory. It needs 565 MB, half of which is its twelve unpacked pictures.

To measure your own machine: `stet build bench/main.stet -o tmp/bench && tmp/bench`, and the same with bench/batch/main.stet.

## What's proved, and what's tested
These are proved of the code that you run, for every mask, however it was made or loaded:
- **Every opacity comes back exactly.** `from_pixels` and `filled` keep the pixels that you give them. `to_pixels`, `expand`, `expand_into`, `expand_tiles` and `opacity_at` return just those. A saved mask loads with the same size and pixels, unless it's over your `max_pixels`.
- **A uniform tile stores no per-pixel data.** If a tile's pixels are all alike, it's stored as two bytes, a tag and the opacity. `mixed_tiles` lists just the other tiles, once each and in reading order. `usage` counts every tile, and its `pixel_bytes` is 0 if and only if all are uniform.
- **Combining gives each pixel what the blend says.** Each blend follows its formula. A union hides nothing, the others never make the first opacity greater, and two clear pixels stay clear.
- **Trimming never loses or changes a pixel that shows.** `trim` and `bounds` find the smallest rectangle that has them all, and return none just when there are none. `trim` and `crop` keep each pixel of their rectangle.
- **Trimming to a shape never loses or changes a pixel that shows, either.** Its rectangle lies inside the picture, and its mask is just the picture's pixels there. The frame has the shape, size and place that are described above, and the call fails or gives none in just the cases given there.
- **A speck or a pinhole is reported if and only if its whole connected area is below the size and strong enough,** at any cutoffs, across tile edges, and whichever search runs. Its area, first pixel, bounds and strength are that area's. A gap that reaches the border isn't reported. Each flaw comes once, with specks first and each kind in reading order.
- **Selecting gives a mask of the same size that's solid on just the flaws' own pixels,** and clear elsewhere.
- **Cleaning changes only the own pixels of the flaws and rims that it reports.** Those are the specks that would be listed, then just their rims, once each and in reading order, and then the pinholes that would be listed once both are erased. A speck's or a rim's pixels become 0, and a pinhole's the least opacity that touches it from outside.
- **A cleaned mask passes its check.** With the same sizes and settings it lists no flaw, and cleaning it again changes no pixel and reports nothing.
- **A wrong size, rectangle, tile, flaw or pair of cutoffs is refused, and a right one never is.** A refused selection names a flaw that's wrong, and a failed `expand_into` leaves your buffer alone.
- **A saved mask is refused if it's cut short or its checksum is wrong.** Changing any one byte makes the checksum wrong. A file that's accepted gives a mask of the size that it declares, which is within `max_pixels`.
- **Any whole number will do as `max_pixels`.** A saved mask is refused as `too_large` just when it has more pixels than that, so a negative limit refuses them all. Only `system.no_limit`, the default, means that there's none.
- **No call in the first table panics or loops forever,** even on a forged file or a mask that one gave.

The claims are at the top of each call and below `Mask`, and those about several calls are in proved.stet. They rest on definitions that are worth reading: what a tile's bytes mean (src/parts.stet), what a connected area is (src/fields.stet), what a frame's size and place are (mask/shaping.stet), and what a flaw, its mending and a rim are (the tops of mask/flaws.stet, mask/cleaning.stet and mask/rims.stet).

The proofs stop here:
- They don't show how much time or memory a call takes. Running out of memory isn't ruled out.
- They're about the source, and trust the compiler, its vector instructions and threads, and std's claims. The build still checks about 170 indexes and sums at run time, as `stet add` reports, though none of those can fail.

These are only tested:
- That masks with the same size and pixels are `==`, and are saved as the same bytes, with no repeated row stored.
- How much memory a mask holds, which test/holding.sh measures. The claims don't see spare room in a list.
- That trimming to a shape, listing, selecting and cleaning don't unpack the whole picture.
- That a file over `max_pixels` is refused before it takes any memory, and that a server which leaves it out is warned.
- The exact numbers that `usage()` gives for a mask with mixed tiles.
- Which error a refusal has, apart from `select`'s and a saved mask's `too_large`, and that `select` names the first wrong flaw if there are several.
- Which files with a forged checksum are accepted, and what pixels those give.
- That a program which uses the package can be released.

The tests compare every call with a plain version (tests/plain.stet and tests/plain_files.stet), on generated pictures and forged files. test/optimized.sh repeats that with real vector instructions at both widths, with threads, and on 24-megapixel masks.

A user's release proves the code that it reaches anew, without proofs/found, so the first one can take a minute or two. After changing code or a proof, also run slow/releasing.sh, which releases a program for each call and one for them all, and slow/importing.sh, which proves the whole package inside a user's project.
