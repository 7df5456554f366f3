# Notes

## Open questions about the spec
None.

## Rules that must always hold
1. Every opacity that I put in comes back exactly, however I read it and whether or not I saved it in between.
2. A tile whose pixels are all the same stores no per-pixel data, even after I combine or trim masks.
3. Combining two masks gives each pixel just what the blend says for that pixel.
4. Trimming, with or without a shape, never loses or changes a pixel that I can see, however faint. Its rectangle lies inside the picture, and the trimmed mask is just the picture's pixels in it. A plain trim can't fail.
5. At any cutoffs, a speck or a pinhole is listed just when its whole connected area, across tile edges, is below the size that I chose and strong enough.
6. A wrong size or a damaged file is refused, and never crashes my program. Nor does any mask that a file gives, even a forged one, if I have the memory for a mask of that size. A file that's over my `max_pixels` is refused before it takes any, and no pixel limit crashes my program.
7. Cleaning changes only the own pixels of the flaws and rims that it reports. Every other opacity stays exactly as it was.
8. A cleaned mask passes its check: with the same sizes and settings, no flaw is listed, so cleaning it again changes nothing.

## Other rules
- A width or a height is from 0 to 2^31 - 1, so a mask may have no pixels. Beyond that, only memory and time limit a mask's size. Even a uniform tile can take a few bytes, and time grows with the number of tiles. A filled mask with both sides 2^31 - 1 fits in 600 MB, but counting its tiles would take two weeks.
- "Uniform" covers any one opacity, soft ones too. A tile at the right or bottom edge is judged by its pixels inside the mask.
- Trimming doesn't shrink the outline, and expanding doesn't grow it.
- A rectangle that reaches outside the mask is refused, and isn't clipped.
- Listing flaws can't fail, since bad cutoffs are refused as they're made.
- The flaws to select may come in any order, and may repeat or overlap.
- Cleaning reports each flaw as its step found it, so a pinhole's area counts any speck or rim that was erased from it.
- `usage().pixel_bytes` is 1,024 for each mixed tile and one for each of its soft pixels, even where repeated rows or sharing make the mask take less.
- A file's first five bytes are read before its checksum, so damage there may be refused as `not_a_mask` or `unknown_version`. After those, a file whose checksum is wrong, or that declares a side over 2^31 - 1, is `damaged` whatever the limit. Any other that's over the limit is `too_large`, whatever its tiles hold.
