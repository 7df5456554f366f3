# Notes

## Open questions about the spec
None.

## Rules that must always hold
1. Every opacity that I put in comes back exactly, however I read it and whether or not I saved it in between.
2. A tile whose pixels are all the same stores no per-pixel data, even after I combine or trim masks.
3. Combining two masks gives each pixel just what the blend says for that pixel.
4. Trimming, with or without a shape, never loses or changes a pixel that I can see, however faint.
5. At any cutoffs, a speck or a pinhole is listed just when its whole connected area, across tile edges, is below the size that I chose and strong enough.
6. A wrong size or a damaged file is refused, and never crashes my program. Nor does any mask that a file gives, even a forged one, if I have the memory for a mask of that size. A file that's over my `max_pixels` is refused before it takes any, and no pixel limit crashes my program.
7. Cleaning changes only the own pixels of the flaws and rims that it reports. Every other opacity stays exactly as it was.
8. A cleaned mask passes its check: with the same sizes and settings, no flaw is listed, so cleaning it again changes nothing.
9. The rectangle that a trim to a shape gives lies inside the picture, and the trimmed mask is just the picture's pixels in it.
10. Code that trims without a shape works as written, and gets the same answers. So a plain trim can't fail.

## Other rules
- A width or a height is from 0 to 2^31 - 1. A mask with no pixels is allowed. Beyond that, memory and time limit a mask's size. Even a uniform tile can take a few bytes, and time grows with the number of tiles, even uniform ones. A filled mask with both sides 2^31 - 1 fits in 600 MB, but at about a billion tiles a second, counting them would take two weeks.
- "Uniform" covers any one opacity, soft ones too. A tile at the right or bottom edge is judged by its pixels inside the mask.
- Trimming cuts off the fully clear margin, and doesn't shrink the outline. Trimming a fully clear mask returns none.
- A shape is taken in lowest terms, and its frame's width and height are the same whole multiple of those two numbers.
- The frame is the smallest that's as wide and as high as the plain trim's rectangle with the margin on all four sides. If that's wider or higher than the picture, it's the largest that the picture has room for, so the margin gives way.
- The frame is centered on the plain trim's rectangle, with an odd spare pixel at the right or the bottom. It then slides just far enough to be inside the picture.
- A shape with a number below 1, or a negative margin, is refused whatever the mask, and no number is too large. Otherwise a fully clear mask gives none. Any other is refused if its picture has no room for a frame of that shape that holds the plain trim's rectangle.
- Expanding unpacks to a byte for each pixel, and doesn't grow the outline.
- A rectangle that reaches outside the mask is refused, and isn't clipped.
- Pixels that touch only at a corner connect, for specks and for pinholes.
- Soft pixels count, unless cutoffs say otherwise. A speck's pixels are above the clear cutoff (0 by default), and a pinhole's are below the solid cutoff (255 by default).
- Cutoffs are refused unless the clear one is below the solid one, whatever the mask. Listing flaws with only a size can't fail.
- A gap that reaches the border is no pinhole. A speck at the border is still a speck.
- A flaw's strength is a speck's greatest opacity, or 255 minus a pinhole's least, over its own pixels. One of exactly the least strength is listed.
- Flaws come specks first, each kind in the reading order of their first pixels. A size of 1 or less finds none.
- If the product itself is below the chosen size, it's reported as a speck, and cleaning erases it like any other.
- Selecting gives a mask that's solid on the flaws' own pixels and clear elsewhere, whatever their order, repeats and overlaps. If any isn't, in every detail, a flaw of the mask at those cutoffs, the request is refused, and the error has the first such one.
- Cleaning first sets each listed speck's pixels to 0, and next each rim's. It then lists the pinholes of that result, and gives each one's pixels the least opacity among those outside it that touch it. It reports each flaw as its step found it.
- A rim is a whole connected area of pixels above 0, in the mask with its specks erased, that's below the speck size, has no pixel above the clear cutoff, and touches an erased speck's pixel at a side or a corner. The least strength doesn't apply to it. Any other haze stays, and counts for trimming.
- Rims are reported in a list of their own, each once and in reading order, as the specks that they'd be at the default cutoffs.
- Trimming to a shape, listing, selecting and cleaning never unpack the whole picture.
- `usage().pixel_bytes` is 1,024 for each mixed tile and one for each of its soft pixels, even where repeated rows or sharing make the mask take less.
- Loading has no size limit unless I give one, which may be any whole number. Exactly 2^56 is Stet's `system.no_limit`, and means none. A good file with more pixels than that would be over 35 TB.
- Equal masks are saved as equal bytes.
- A file's first five bytes are read before its checksum, so damage there may be refused as `not_a_mask` or `unknown_version`. A file with a good checksum that declares more than `max_pixels` is `too_large`, whatever its tiles hold.
