// Stores a photo's cutout mask as solid areas and gathered soft-edge values.
//
// An opacity is a byte: 0 is clear, 255 is solid, and the rest are soft. Pixels are passed a row
// at a time from the top left, with nothing between the rows.

pub module

part mask/packing, mask/expanding, mask/combining, mask/trimming, mask/flaws, mask/saving

import crc
import masks
import parallel
import ./src/bands { Band, Builder }
import ./src/blends
import ./src/floods { Strip }
import ./src/parts { Content }
import ./src/planes { Plane }
import ./src/regions { Finder, Region }
import ./src/rows { Row }
import ./src/splices { Quarters }
import ./src/swatches { Swatch }
import ./src/tiles { Extent, Tile, Window }

// A tile's width and height in pixels. Those at the right and bottom edges may be smaller.
pub const tile_size = tiles.size

// The largest width or height. It's PNG's limit, and keeps any count of pixels within an Int.
pub const max_side = (1 << 31) - 1

pub type Side = Int where 0 <= it <= max_side

// A rectangle of pixels, whose top left one is at x and y.
pub data Rect { x: Int, y: Int, width: Int, height: Int }

// A tile's place in a mask, counted in tiles from the top left.
pub data TileId { column: Int, row: Int }

pub type Error =
  | bad_size(Int, Int)           // The width or the height is negative, or over max_side.
  | wrong_pixel_count(Int, Int)  // The number of pixels that were needed, and that were given.
  | outside_mask(Rect)
  | no_such_tile(TileId)
  | different_sizes
  | not_a_mask
  | unknown_version(u8)
  | damaged

pub Error is Shown {
  fn text(self) -> Text {
    match self {
      :bad_size(width, height) => "a mask can't be {width} by {height} pixels"
      :wrong_pixel_count(needed, given) => "{needed} pixels are needed, but {given} were given"
      :outside_mask(rect) =>
        "{rect.width} by {rect.height} pixels at {rect.x}, {rect.y} aren't inside the mask"
      :no_such_tile(id) => "the mask has no tile in column {id.column} of row {id.row}"
      :different_sizes => "masks of different sizes can't be combined"
      :not_a_mask => "the bytes aren't a saved mask"
      :unknown_version(version) => "the mask was saved in an unknown format, version {version}"
      :damaged => "the saved mask is damaged or cut short"
    }
  }
}

// A mask never changes once it's made. Two are equal if they have the same size and pixels.
pub type Mask {
  pub readonly width: Side,
  pub readonly height: Side,
  // From the top, or none if the mask has no pixels. Masks may share them.
  bands: List<Frozen<Band>>,
}

pub Mask is Equal

// The opacity that a mask holds at a place inside it. The claims about each call are stated in
// this.
pub spec fn Mask.pixel(self, x: Int, y: Int) -> u8 {
  @content(x / tile_size, y / tile_size).pixel(x % tile_size, y % tile_size)
}

spec fn Mask.content(self, column: Int, row: Int) -> Content {
  if 0 <= row < @bands.size { @bands[row].content(column) } else { :uniform(0) }
}

// Returns a mask that has one opacity everywhere.
pub fn Mask.filled(width: Int, height: Int, opacity: u8) -> Mask fails Error {
  var mask = Mask.without_tiles(width, height)
  if mask.band_count() == 0 { return mask }

  var band = Builder(mask.columns())
  for _ in 0..mask.columns() { band.add_uniform(opacity) }
  mask.bands = List.filled(mask.band_count(), band.finish())
  mask
}

// Returns a mask of a checked size. The caller has to add its bands.
fn Mask.without_tiles(width: Int, height: Int) -> Mask fails Error {
  if not (0 <= width <= max_side and 0 <= height <= max_side) { fail :bad_size(width, height) }
  Mask { width, height, bands: [] }
}

// Returns a mask of this one's size, with the band that `make_band` returns for each row of tiles.
inline fn Mask.with_bands(self, make_band: pure fn(Int) -> Frozen<Band>) -> Mask {
  Mask { width: @width, height: @height, bands: parallel.filled_by(@band_count(), make_band) }
}

fn Mask.band_count(self) -> Size {
  if @width == 0 { 0 } else { @rows() }
}

// Returns the number of tiles across the mask.
pub fn Mask.columns(self) -> Int { @width.ceil_div(tile_size) }

// Returns the number of tiles down the mask.
pub fn Mask.rows(self) -> Int { @height.ceil_div(tile_size) }

// Returns the rectangle that the whole mask covers.
pub fn Mask.rect(self) -> Rect { Rect { x: 0, y: 0, width: @width, height: @height } }

fn Mask.check_inside(self, rect: Rect) fails Error {
  claim succeeds
    == (min(rect.x, rect.y) >= 0
      and min(rect.width, rect.height) >= 0
      and rect.x + rect.width <= @width
      and rect.y + rect.height <= @height)

  // These subtract, since a sum of the caller's numbers could overflow.
  fits_across = 0 <= rect.x <= @width and 0 <= rect.width <= @width - rect.x
  fits_down = 0 <= rect.y <= @height and 0 <= rect.height <= @height - rect.y
  if not (fits_across and fits_down) { fail :outside_mask(rect) }
}

inline fn Mask.tile(self, column: Int, row: Int) -> Tile { @bands[row].tile(column) }

fn Mask.extent(self, column: Int, row: Int) -> Extent {
  Extent {
    width: min(@width - column * tile_size, tile_size),
    height: min(@height - row * tile_size, tile_size),
  }
}

// Returns one pixel's opacity, or none if it's outside the mask. To read many, expand them.
pub fn Mask.opacity_at(self, x: Int, y: Int) -> u8? {
  claim (result is none) == (x < 0 or y < 0 or x >= @width or y >= @height)

  if not (0 <= x < @width and 0 <= y < @height) { return none }
  @tile(x / tile_size, y / tile_size).opacity_at(x % tile_size, y % tile_size)
}

// What a mask stores. `pixel_bytes` is all of its per-pixel data: two bits for each place in a
// mixed tile, and a byte for each soft pixel in one. A row of bits that's like the one above it is
// counted too, though it takes no memory.
pub data Usage { uniform_tiles: Int = 0, mixed_tiles: Int = 0, pixel_bytes: Int = 0 }

pub fn Mask.usage(self) -> Usage {
  var usage = Usage {}
  for band in @bands {
    for column in 0..@columns() {
      tile = band.tile(column)
      match tile {
        :uniform(_) => usage.uniform_tiles += 1
        :mixed(_) => {
          usage.mixed_tiles += 1
          usage.pixel_bytes += 2 * tile_size * tile_size / 8 + tile.value_count()
        }
      }
    }
  }

  usage
}
