// Compares every call on a mask with the plain version. Both the ordinary tests and the optimized
// build use it.

import cutout { Blend, Mask, Patch, Rect, TileId }
import random { Rng }
import ./converting { arguments_for, pack }
import ./pictures
import ./plain { Picture, Settings }
import ./plain_files

pub data Mismatch { call: Text, picture: Text? = none }

pub fn check(call: Str, agrees: Bool) {
  if not agrees { fail Mismatch { call } }
}

// Runs some checks, and has any mismatch say which picture it was on.
pub fn on_picture(name: Str, checks: fn() fails Mismatch | cutout.Error) {
  checks() catch Mismatch { call, .. } { fail Mismatch { call, picture: name } }
}

// Says whether the mask has the picture's pixels, in just the bytes that the format needs for them.
pub fn holds(mask: Mask, picture: Picture) -> Bool {
  mask.to_pixels() == picture.pixels and mask.to_bytes() == plain_files.save(picture)
}

// Checks that a mask acts as `picture` in every call, including each blend with `other`.
pub fn compare(mask: Mask, picture: Picture, other: Picture, rect: Rect) {
  check("to_pixels", holds(mask, picture))
  check("from_bytes", Mask.from_bytes(mask.to_bytes()) == mask)
  compare_rect(mask, picture, rect)
  compare_tiles(mask, picture)
  compare_trim(mask, picture)
  compare_shape(mask, picture, 3, 2, margin: 10)

  (x, y) = (picture.width / 2, picture.height - 1)
  check("opacity_at", mask.opacity_at(x, y) == picture.at(x, y))

  flaws = picture.flaws(Int.max_value())
  check("flaws", mask.flaws(Int.max_value()) == flaws)
  check("small flaws", mask.flaws(32) == flaws.filter(flaw => flaw.area < 32))

  other_mask = pack(other)
  for blend in Blend.all {
    check(blend.name, holds(mask.combine(other_mask, blend), picture.combine(other, blend)))
  }
}

// Checks the calls that take cutoffs.
pub fn compare_flaws(edit rng: Rng, picture: Picture, settings: Settings) {
  mask = pack(picture)
  (cutoffs, least) = arguments_for(settings)
  spots = picture.spots(Int.max_value(), settings)

  // Sizes up to 32 have a search of their own.
  sizes = [rng.below(32), 32, 33, Int.max_value()]
  for size in sizes {
    small = spots.filter(spot => spot.flaw.area < size)
    expected = small.map(spot => spot.flaw)
    check("flaws", mask.flaws(size, cutoffs, least) == expected)
    check(
      "specks",
      mask.specks(size, cutoffs, least) == expected.filter(flaw => flaw.kind is :speck),
    )
    check(
      "pinholes",
      mask.pinholes(size, cutoffs, least) == expected.filter(flaw => flaw.kind is :pinhole),
    )

    // These come in any order, with some repeated and some left out.
    chosen = List.filled_by(small.size, _ => small[rng.below(small.size)])
    selection = mask.select(chosen.map(spot => spot.flaw), cutoffs)
    check("select", holds(selection, picture.select(chosen)))
  }

  (speck_size, pinhole_size) = (sizes[rng.below(sizes.size)], sizes[rng.below(sizes.size)])
  compare_clean(picture, speck_size, pinhole_size, settings)
}

// Cleans dust that trails haze, with a speck size that's often on or beside a rim's area.
pub fn compare_rims(edit rng: Rng) {
  picture = pictures.any_rimmed(edit rng)
  settings = Settings { clear: u8(rng.below(4)), solid: 253, least_strength: 64 }
  (_, _, rims) = picture.clean(100, 0, settings)
  area = rng.choice(rims)?.area else 25
  for speck_size in [area, area + 1, rng.below(100)] {
    compare_clean(picture, speck_size, rng.below(70), settings)
  }
}

fn compare_clean(picture: Picture, speck_size: Int, pinhole_size: Int, settings: Settings) {
  mask = pack(picture)
  (cutoffs, least) = arguments_for(settings)
  cleaned = mask.clean(speck_size, pinhole_size, cutoffs, least)
  (clean_picture, mended, rims) = picture.clean(speck_size, pinhole_size, settings)
  check("clean", holds(cleaned.mask, clean_picture) and cleaned.flaws == mended)
  check("clean's rims", cleaned.rims == rims)

  again = cleaned.mask.clean(speck_size, pinhole_size, cutoffs, least)
  check("a second clean", again == cutout.Cleaned { mask: cleaned.mask, flaws: [], rims: [] })
}

fn compare_rect(mask: Mask, picture: Picture, rect: Rect) {
  inner = picture.crop(rect.x, rect.y, rect.width, rect.height)
  check("crop", holds(mask.crop(rect), inner))
  check("expand", mask.expand(rect) == inner.pixels)

  var used_buffer = List.filled(inner.pixels.size, u8(99))
  mask.expand_into(rect, edit used_buffer)
  check("expand_into", used_buffer == inner.pixels)
}

fn compare_tiles(mask: Mask, picture: Picture) {
  columns = picture.width.ceil_div(64)
  var ids = List<TileId>(), mixed = List<TileId>(), patches = List<Patch>()
  for number, tile in picture.tiles() {
    id = TileId { column: number % columns, row: number / columns }
    rect = Rect { x: id.column * 64, y: id.row * 64, width: tile.width, height: tile.height }
    ids.push(id)
    patches.push(Patch { rect, pixels: tile.pixels })
    if not tile.is_uniform() { mixed.push(id) }
  }

  check("expand_tiles", mask.expand_tiles(ids.reversed()) == patches.reversed())
  check("mixed_tiles", mask.mixed_tiles() == mixed)
  check("usage", mask.usage().mixed_tiles == mixed.size)
}

fn compare_trim(mask: Mask, picture: Picture) {
  (trimmed, bounds) = (mask.trim(), picture.bounds())
  check("bounds", mask.bounds() == bounds and trimmed?.rect == bounds)
  if trimmed is some(cutout.Trimmed { rect, mask: rest }) {
    check("trim", holds(rest, picture.crop(rect.x, rect.y, rect.width, rect.height)))
  }
}

// Checks trims to a simple shape and to an awkward one, each with a small and a large margin.
pub fn compare_shapes(edit rng: Rng, picture: Picture) {
  mask = pack(picture)
  for most in [6, 100] {
    (across, down) = (1 + rng.below(most), 1 + rng.below(most))
    for margin in [rng.below(4), rng.below(100)] {
      compare_shape(mask, picture, across, down, margin)
    }
  }
}

fn compare_shape(mask: Mask, picture: Picture, across: Int, down: Int, margin: Int) {
  bounds = picture.bounds() else {
    check("trim_to_shape, of a clear mask", mask.trim_to_shape(across, down, margin) is none)
    return
  }

  frame = picture.frame_around(bounds, across, down, margin)
  trimmed = mask.trim_to_shape(across, down, margin) catch :no_room_for_shape(_, _) {
    check("trim_to_shape, which refused a frame that fits", frame is none)
    return
  }

  cutout.Trimmed { rect, mask: rest } = trimmed
    else fail Mismatch { call: "trim_to_shape, which found nothing" }
  check("trim_to_shape's frame", rect == frame)
  check("trim_to_shape", holds(rest, picture.crop(rect.x, rect.y, rect.width, rect.height)))
}

// Checks that a file is refused just if the plain version refuses it, and that otherwise its mask
// can be used like any other. Returns whether it was accepted.
pub fn compare_loading(edit rng: Rng, file: [u8]) -> Bool {
  expected = plain_files.load(file)
  mask = Mask.from_bytes(file) catch _ {
    check("from_bytes, which refused a sound file", expected is none)
    return false
  }

  picture = expected else fail Mismatch { call: "from_bytes, which accepted a bad file" }
  check("==", mask == pack(picture))
  other = pictures.any_picture_of_size(edit rng, picture.width, picture.height)
  compare(mask, picture, other, pictures.any_rect_in(edit rng, picture))
  true
}
