# Notes

## Open questions about the spec
- **What does "trim" mean?** Here it cuts off the fully clear margin, as an image editor's Trim does. It doesn't shrink the product's outline.
- **What does "expand selected tiles" mean?** Here it unpacks them to a byte for each pixel. It doesn't grow the outline.
- **Do pixels that touch only at a corner connect?** Here they do, for specks and for pinholes, so a diagonal hair isn't a row of specks, and the gap between two hairs isn't a row of pinholes.
- **Do soft pixels count?** Here any pixel that isn't fully clear can be part of a speck, and any that isn't fully solid can be part of a pinhole. So faint dust is found, but a hole in sheer fabric is part of the fabric's own see-through area, and isn't reported by itself. That goes for the faintest cases too: a clear hole in a product of opacity 254 isn't reported, and nor is a solid dot in a wide haze of opacity 1. Cutoffs that the caller chooses would find both.
- **Is a gap at the picture's border a pinhole?** Here it isn't, since it's open to the background. Otherwise trimming a rounded product would turn its corners into pinholes. A speck at the border is still a speck.
- **Should loading have a size limit by default?** Here it has none, since the spec gives no largest mask. So a caller that leaves out `max_pixels` can be run out of memory by a forged file of 20 MB. A default would stop that, but would refuse honest masks above it.
- **Should `usage()` give the bytes that a mask really holds?** Here `pixel_bytes` is 1,024 for each mixed tile and one for each of its soft pixels, even where repeated rows or sharing make the mask take less. That's 1.1 to 2.3 times the saved size for the benchmark's products, and 11 times for a plain box. Counting only the stored rows would lower the numbers that callers get today.

## Rules that must always hold
1. Every opacity that I put in comes back exactly, however I read it and whether or not I saved it in between.
2. A tile whose pixels are all the same stores no per-pixel data, even after I combine or trim masks.
3. Combining two masks gives each pixel just what the blend says for that pixel.
4. Trimming never loses or changes a pixel that I can see, however faint.
5. A speck or a pinhole is reported only when its whole connected area is below the size that I chose, counting across tile edges, and none that is gets missed.
6. A wrong size or a damaged file is refused, and never crashes my program. Nor does any mask that a file gives, even a forged one, if I have the memory for a mask of that size. A file that's over my `max_pixels` is refused before it takes any.

## Other rules
- A width or a height is from 0 to 2^31 - 1. A mask with no pixels is allowed. Beyond that, only memory limits a mask's size, and even a uniform tile can take a few bytes.
- "Uniform" covers any one opacity, soft ones too. A tile at the right or bottom edge is judged by its pixels inside the mask.
- Trimming a fully clear mask returns none.
- A rectangle that reaches outside the mask is refused, and isn't clipped.
- Flaws come specks first, each kind in the reading order of their first pixels. A size of 1 or less finds none.
- If the product itself is below the chosen size, it's reported as a speck.
- Equal masks are saved as equal bytes.
- A file's first five bytes are read before its checksum, so damage there may be refused as `not_a_mask` or `unknown_version`. A file with a good checksum that declares more than `max_pixels` is `too_large`, whatever its tiles hold.
