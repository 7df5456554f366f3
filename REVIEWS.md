# Reviews

## 2027-01-08, at 85d3a35
**Two bugs were found, and each stops a user from shipping.** No call gave a wrong answer.

### Bugs
Start each in a new project, by `stet new user tool empty`, `cd user` and `stet add PATH/TO/THIS/FOLDER studio/cutout`. Both were repeated with an empty `STET_CACHE`, on stet 20270105-b000e3838.

1. **A program that lists, selects or cleans flaws can't be released. That includes the README's first example.**
   - **Input:** put that example in src/main.stet, and run `stet release`.
   - **Right answer:** it writes out/main. SPEC.md asks for a package that other programs import, and a release is how those ship.
   - **What it did:** after 45 seconds it exits with 1, builds nothing, and says `release: FAILED: the claim at deps/studio.cutout/src/proofs/floods.stet:84 isn't proved.` The user's `stet prove` fails there too. Neither `--thorough` nor running `stet prove deps` first helps.
   - Each of `flaws`, `specks`, `pinholes`, `select` and `clean` does this by itself. The example also fails with the package at 9247025 and b61744d, so it's older than the last two tickets.
2. **Nor can a program that calls `expand_tiles`.**
   - **Input:** run `stet release` with this as src/main.stet.
     ```stet
     import studio/cutout { Mask }

     fn main() {
       m = Mask.from_pixels(1, 1, [9])
       n = m.expand_tiles(m.mixed_tiles()).size
       Console.print("{n}")
     }
     ```
   - **Right answer:** it writes out/main, since SPEC.md says that callers can expand selected tiles.
   - **What it did:** `release: FAILED: the claim at deps/studio.cutout/mask/expanding.stet:123 isn't proved.` If the program also combines, trims, crops, saves and loads, the message names src/building.stet:64 and `Mask.expand_tiles`, and says that it may be a gap in Stet.

The project's checks miss both: slow/importing.sh passes, and so does releasing the package or its demo in this folder. A user's `stet build` works. So does releasing a program that packs a mask and then calls one of `to_pixels`, `combine`, `trim`, `trim_to_shape` and `crop`, or saves and loads it.

### For the owner to decide
**Should cleaning at a clear cutoff leave a speck's faint rim behind?** The rules say so, but trimming counts that rim, so the product comes out off center, though the mask passes its check. The demo cleans and trims in this way.
- In 200 by 130, take a solid product of 40 by 20 at (50, 60), with 255 at (190, 10) and 2 at (191, 10). The README's settings for hair report the speck as mended, and then list no flaw. But the bounds are 142 by 70 at (50, 10). The default settings give 40 by 20.
- It's common. On the benchmark's hard product, with seeds 1 to 10, nine have larger bounds than the default settings give. Seed 1 is 4,272 wide, against 3,879.

### What was tried
- **Other builds:** 1,500 generated pairs of masks were blended, cropped, trimmed, expanded, listed, selected, cleaned, saved and loaded. The checksums agreed in plain, `--dev`, `--debug` and `--min` builds, in JavaScript and Wasm, under valgrind, and with `STET_CORES` at 2, 3, 7 and 64. Arm, macOS and Windows weren't tried, as their runtimes weren't available.
- **In a server:** 1,000 uploads from eight callers at once, in files that another program wrote from the format's description. All 900 good ones were cleaned to their known answers, and those that were cut short or too large were refused. Dust at 4864 by 4864 went over a request's memory limit, which is the last review's third gap, and only those requests failed. `stet check` does warn a server that leaves out `max_pixels`.
- **Past 32 bits:** 66,001 by 66,003 soft pixels, saved in 4.4 GB, came back exactly through packing, loading, cleaning and cropping. A speck in the far corner was found, and a changed bit near the file's end was refused.
- **The README's figures:** the hazy portrait has 318 specks, and 67 at the least strength. On all five products, trimming to a shape takes about as long as a plain trim, and listing or cleaning takes under 10 ms at sizes from 32 to 2^63 - 1.

## 2027-01-08, at 81f9658
**No bug was found.**

### For the owner to decide
README.md or NOTES.md names a gap near each of these, and each could hurt a user.

1. **Should trimming to a shape refuse ordinary photos?** This is the open question in NOTES.md. The ticket says to use the largest frame that fits, but the call fails with `no_room_for_shape` if that would cut anything.
   - A product of 180 by 20 at (10, 60), in 200 by 130, is refused for 1:1. The ticket's rules give 130 by 130 at (35, 0).
   - A figure 1,000 wide that reaches the top and the bottom of a 5184 by 3456 photo is refused for 4:5, over one row: the largest frame is 2764 by 3455.
   - The ticket's first mask, with a pixel of opacity 1 added at (180, 70), is refused for 1:1. The README says to clean first, but its settings for hair leave that pixel, so it's still refused. The default settings erase it.
2. **Should a `max_pixels` that's out of range be refused?** It's a `Size`, from 0 to 2^56. If a caller passes -1 or 2^63 - 1 from a setting, its program panics at that line ("not a valid Size"), even for a good file and with a `catch`. The compiler refuses the same numbers as constants. The other sizes and the margin take any Int.
3. **Should finding flaws have a memory limit?** These masks have a speck at every fourth pixel, and the figures are the whole program's peak.
   - A 13 MB file of 9984 by 9984 is within the README's `max_pixels: 100_000_000`. It takes 2.2 GB to list below size 25, and 4.7 GB to clean.
   - Flaws that aren't asked for cost memory too. At 4864 by 4864 (24 MB unpacked) with specks of opacity 1, selecting just one takes 1.1 GB. Listing with a least strength of 64 finds none, and takes 85 MB below size 32 but 735 MB below 33.

### What was tried
- **Against a model written for this review:** 358,000 steps on 35,800 masks, chaining blends, crops, both trims, listing, selecting and cleaning. It compared flaws, rectangles, refusals, `usage`, `==` and checksums of the pixels and saved bytes, at both vector widths and on one core. The inputs favored tile edges, empty masks, neighboring cutoffs, sizes around 32 and 65,536, and numbers near 2^63.
- **Files:** 300,000 with changed bytes and a forged checksum. Each of the 56,558 that loaded was equal to its own pixels packed anew. Files that were cut short, doubled or had bytes added were all refused. `max_pixels` was tried at its edges.
- **Time and memory:** the benchmark's five products, and noise, combs, rings, checkerboards and dust at 24 megapixels, as well as very thin masks, 30,000 by 30,000, and a side of 2^31 - 1. The slowest call, selecting 6 million specks, took 5 seconds.
- **As a user:** the README's first example in a new project, the demo, the ticket's rectangles and refusals, a product at the far end of a side of 2^31 - 1, forged flaws given to `select`, and threads trimming one mask.
