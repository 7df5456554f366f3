// Stores a photo's cutout mask as solid areas and gathered soft-edge values.
//
// An opacity is a byte: 0 is clear, 255 is solid, and the rest are soft. Pixels are passed a row
// at a time from the top left, with nothing between the rows.

pub module

// Making, reading and cutting a mask.
part mask/tiling, mask/packing, mask/expanding, mask/combining, mask/saving
part mask/trimming, mask/shaping

// Finding flaws.
part mask/flaws, mask/cutoffs, mask/finding, mask/findings, mask/flooding, mask/labeling
part mask/sampling, mask/sifting, mask/gauging

// Acting on them.
part mask/selecting, mask/cleaning, mask/rims, mask/painting

// Lemmas about those parts. Mending and filling are cleaning's.
part mask/proofs/tiling, mask/proofs/packing, mask/proofs/expanding, mask/proofs/saving
part mask/proofs/flaws, mask/proofs/flooding, mask/proofs/labeling, mask/proofs/gauging
part mask/proofs/cleaning, mask/proofs/mending, mask/proofs/rims, mask/proofs/filling

import crc
import masks
import parallel
import system
import ./src/bands { Band, Builder }
import ./src/blends
import ./src/fields { Field, Point, point }
import ./src/floods { Search, Strip }
import ./src/grids { cell }
import ./src/parts { Content }
import ./src/pieces { Piece, any_covers }
import ./src/planes { Plane }
import ./src/regions {
  Blob, Finder, Limits, Region, any_starts_at, are_in_reading_order, make_up_area,
}
import ./src/rows { Row }
import ./src/splices { Quarters }
import ./src/strokes { Stroke, any_paints, is_painted }
import ./src/swatches { Swatch }
import ./src/tiles { Extent, Tile, Window }

// A tile's width and height in pixels. Those at the right and bottom edges may be smaller.
pub const tile_size = tiles.size

// The largest width or height. It's PNG's limit, and keeps any count of pixels within an Int.
pub const max_side = (1 << 31) - 1

const max_columns = max_side.ceil_div(tile_size)

pub type Side = Int where 0 <= it <= max_side

// A rectangle of pixels, whose top left one is at x and y.
pub data Rect { x: Int, y: Int, width: Int, height: Int }

// A tile's place in a mask, counted in tiles from the top left.
pub data TileId { column: Int, row: Int }

// Compares two tiles in reading order.
pub inline spec fn TileId.is_before(self, other: TileId) -> Bool {
  @row < other.row or (@row == other.row and @column < other.column)
}

pub type Error =
  | bad_size(Int, Int)           // The width or the height is negative, or over max_side.
  | wrong_pixel_count(Int, Int)  // The number of pixels that were needed, and that were given.
  | outside_mask(Rect)
  | no_such_tile(TileId)
  | different_sizes
  | not_a_mask
  | unknown_version(u8)
  | damaged
  | too_large(Int, Int)  // A saved mask's width and height, which make more than `max_pixels`.
  | bad_cutoffs(u8, u8)  // A clear cutoff, and a solid one that isn't above it.
  | no_such_flaw(Flaw)
  | bad_shape(Int, Int)  // The numbers across and down, one of which is below 1.
  | bad_margin(Int)
  // No frame of that shape fits in the mask and holds all that shows.
  | no_room_for_shape(Int, Int)

pub Error is Shown {
  fn text(self) -> Text {
    match self {
      :bad_size(width, height) => "a mask can't be {width} by {height} pixels"
      :wrong_pixel_count(needed, given) => "{needed} pixels are needed, but {given} were given"
      :outside_mask(rect) =>
        "{rect.width} by {rect.height} pixels at {rect.x}, {rect.y} aren't inside the mask"
      :no_such_tile(id) => "the mask has no tile in column {id.column} of row {id.row}"
      :different_sizes => "masks of different sizes can't be combined"
      :not_a_mask => "the bytes aren't a saved mask"
      :unknown_version(version) => "the mask was saved in an unknown format, version {version}"
      :damaged => "the saved mask is damaged or cut short"
      :too_large(width, height) => "the saved mask is {width} by {height}, which is over max_pixels"
      :bad_cutoffs(clear, solid) => "the clear cutoff, {clear}, isn't below the solid one, {solid}"
      :no_such_flaw(flaw) =>
        "the {flaw.kind} at {flaw.x}, {flaw.y} isn't one of the mask's flaws at these cutoffs"
      :bad_shape(across, down) =>
        "a shape can't be {across}:{down}, as each number must be 1 or more"
      :bad_margin(margin) => "a margin can't be {margin} pixels"
      :no_room_for_shape(across, down) =>
        "the mask has no room for a {across}:{down} frame that holds every pixel that shows"
    }
  }
}

// A mask never changes once it's made. Two are equal if they have the same size and pixels.
pub type Mask {
  pub readonly width: Side,
  pub readonly height: Side,
  // From the top, or none if the mask has no pixels. Masks may share them.
  bands: List<Frozen<Band>>,
}
  // However a mask was made or loaded, it has just the tiles that its size needs. Each has
  // per-pixel data only if its pixels aren't all alike, and has none for places outside the mask.
  claim @bands.size == if @width == 0 { 0 } else { @height.ceil_div(tile_size) }
  claim every row, band in @bands { band.is_sound(@width, band_height(@height, row)) }

pub Mask is Equal

// The opacity that a mask holds at a place inside it. The claims about each call are stated in
// this.
pub spec fn Mask.pixel(self, x: Int, y: Int) -> u8 {
  if 0 <= y < @bands.size * tile_size { @bands[y / tile_size].pixel(x, y % tile_size) } else { 0 }
}

// Says that `pixels` is just the opacities in a rectangle, a row at a time.
pub spec fn Mask.has_pixels(self, rect: Rect, pixels: [u8]) -> Bool {
  pixels.size == rect.width * rect.height and every y in 0..rect.height {
    every x in 0..rect.width {
      cell(pixels, rect.width, x, y) == @pixel(rect.x + x, rect.y + y)
    }
  }
}

pub spec fn Mask.contains(self, rect: Rect) -> Bool {
  min(rect.x, rect.y) >= 0
    and min(rect.width, rect.height) >= 0
    and rect.x + rect.width <= @width
    and rect.y + rect.height <= @height
}

// Returns a mask that has one opacity everywhere.
pub fn Mask.filled(width: Int, height: Int, opacity: u8) -> Mask fails Error {
  claim never panics
  claim terminates
  claim succeeds == (0 <= width <= max_side and 0 <= height <= max_side)
  claim if succeeds { result.width == width and result.height == height }
  claim if succeeds {
    every y in 0..height {
      every x in 0..width { result.pixel(x, y) == opacity }
    }
  }

  Tiling.checked(width, height).filled(opacity)
}

fn Tiling.filled(self, opacity: u8) -> Mask {
  claim never panics
  claim result.width == @width and result.height == @height
  claim every y in 0..@height {
    every x in 0..@width { result.pixel(x, y) == opacity }
  }

  Tiling { width, height } = self
  if @band_count() == 0 { return Mask { width, height, bands: [] } }

  var band = Builder(@columns())
  for column in 0..@columns() {
    invariant band.columns() == column
    invariant every done in 0..column { identical(band.content(done), :uniform(opacity)) }

    band.add_uniform(opacity)
  }

  Mask { width, height, bands: List.filled(@band_count(), band.finish()) }
}

// Returns the rectangle that the whole mask covers.
pub fn Mask.rect(self) -> Rect {
  claim @contains(result) and result.width == @width and result.height == @height

  Rect { x: 0, y: 0, width: @width, height: @height }
}

fn Mask.check_inside(self, rect: Rect) fails Error {
  claim succeeds == @contains(rect)

  // These subtract, since a sum of the caller's numbers could overflow.
  fits_across = 0 <= rect.x <= @width and 0 <= rect.width <= @width - rect.x
  fits_down = 0 <= rect.y <= @height and 0 <= rect.height <= @height - rect.y
  if not (fits_across and fits_down) { fail :outside_mask(rect) }
}

inline fn Mask.tile(self, column: Int, row: Int) -> Tile { @bands[row].tile(column) }

// Returns one pixel's opacity, or none if it's outside the mask. To read many, expand them.
pub fn Mask.opacity_at(self, x: Int, y: Int) -> u8? {
  claim never panics
  claim terminates
  claim (result is none) == (x < 0 or y < 0 or x >= @width or y >= @height)
  claim if result is some(opacity) { opacity == @pixel(x, y) }

  if not (0 <= x < @width and 0 <= y < @height) { return none }
  @tile(x / tile_size, y / tile_size).opacity_at(x % tile_size, y % tile_size)
}

// What a mask stores. `pixel_bytes` is all of its per-pixel data: two bits for each place in a
// mixed tile, and a byte for each soft pixel in one. A row of bits that's like the one above it is
// counted too, though it takes no memory.
pub data Usage { uniform_tiles: Int = 0, mixed_tiles: Int = 0, pixel_bytes: Int = 0 }

const plane_bytes = 2 * tile_size * tile_size / 8

pub fn Mask.usage(self) -> Usage {
  claim never panics
  claim terminates
  claim result.uniform_tiles + result.mixed_tiles == @columns() * @rows()
  claim (result.mixed_tiles == 0) == every id: TileId {
    if @has_tile(id) { @is_uniform_in(id) }
  }

  claim (result.pixel_bytes == 0) == (result.mixed_tiles == 0)

  var usage = Usage {}
  for row, band in @bands {
    for column in 0..@columns() {
      invariant usage.uniform_tiles + usage.mixed_tiles == row * @columns() + column
      invariant (usage.pixel_bytes == 0) == (usage.mixed_tiles == 0)
      invariant (usage.mixed_tiles == 0) == every id: TileId {
        if @has_tile(id) and id.is_before(TileId { column, row }) { @is_uniform_in(id) }
      }

      proof uniform_pixels_make_uniform_tile(self, TileId { column, row })
      tile = band.tile(column)
      match tile {
        :uniform(_) => usage.uniform_tiles += 1
        :mixed(_) => {
          usage.mixed_tiles += 1
          usage.pixel_bytes += plane_bytes + tile.value_count()
        }
      }
    }
  }

  usage
}
