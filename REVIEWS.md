# Reviews

## 2027-01-08, at 81f9658
**No bug was found.**

### For the owner to decide
README.md or NOTES.md names a gap near each of these, and each could hurt a user.

1. **Should trimming to a shape refuse ordinary photos?** This is the open question in NOTES.md. The ticket says to use the largest frame that fits, but the call fails with `no_room_for_shape` if that would cut anything.
   - A product of 180 by 20 at (10, 60), in 200 by 130, is refused for 1:1. The ticket's rules give 130 by 130 at (35, 0).
   - A figure 1,000 wide that reaches the top and the bottom of a 5184 by 3456 photo is refused for 4:5, over one row: the largest frame is 2764 by 3455.
   - The ticket's first mask, with a pixel of opacity 1 added at (180, 70), is refused for 1:1. The README says to clean first, but its settings for hair leave that pixel, so it's still refused. The default settings erase it.
2. **Should a `max_pixels` that's out of range be refused?** It's a `Size`, from 0 to 2^56. If a caller passes -1 or 2^63 - 1 from a setting, its program panics at that line ("not a valid Size"), even for a good file and with a `catch`. The compiler refuses the same numbers as constants. The other sizes and the margin take any Int.
3. **Should finding flaws have a memory limit?** These masks have a speck at every fourth pixel, and the figures are the whole program's peak.
   - A 13 MB file of 9984 by 9984 is within the README's `max_pixels: 100_000_000`. It takes 2.2 GB to list below size 25, and 4.7 GB to clean.
   - Flaws that aren't asked for cost memory too. At 4864 by 4864 (24 MB unpacked) with specks of opacity 1, selecting just one takes 1.1 GB. Listing with a least strength of 64 finds none, and takes 85 MB below size 32 but 735 MB below 33.

### What was tried
- **Against a model written for this review:** 358,000 steps on 35,800 masks, chaining blends, crops, both trims, listing, selecting and cleaning. It compared flaws, rectangles, refusals, `usage`, `==` and checksums of the pixels and saved bytes, at both vector widths and on one core. The inputs favored tile edges, empty masks, neighboring cutoffs, sizes around 32 and 65,536, and numbers near 2^63.
- **Files:** 300,000 with changed bytes and a forged checksum. Each of the 56,558 that loaded was equal to its own pixels packed anew. Files that were cut short, doubled or had bytes added were all refused. `max_pixels` was tried at its edges.
- **Time and memory:** the benchmark's five products, and noise, combs, rings, checkerboards and dust at 24 megapixels, as well as very thin masks, 30,000 by 30,000, and a side of 2^31 - 1. The slowest call, selecting 6 million specks, took 5 seconds.
- **As a user:** the README's first example in a new project, the demo, the ticket's rectangles and refusals, a product at the far end of a side of 2^31 - 1, forged flaws given to `select`, and threads trimming one mask.
