// Works out where a mask's tiles are, and how large. A band is one row of tiles.

part of cutout

// A mask's size, which says where its tiles go before it has any.
data Tiling { width: Side, height: Side }

fn Tiling.checked(width: Int, height: Int) -> Tiling fails Error {
  if not (0 <= width <= max_side and 0 <= height <= max_side) { fail :bad_size(width, height) }
  Tiling { width, height }
}

fn Mask.tiling(self) -> Tiling {
  claim result.width == @width and result.height == @height

  Tiling { width: @width, height: @height }
}

fn Tiling.columns(self) -> Int { @width.ceil_div(tile_size) }

fn Tiling.band_count(self) -> Size {
  if @width == 0 { 0 } else { @height.ceil_div(tile_size) }
}

// Returns the number of tiles across the mask.
pub fn Mask.columns(self) -> Int {
  claim (result - 1) * tile_size < @width <= result * tile_size

  @tiling().columns()
}

// Returns the number of tiles down the mask.
pub fn Mask.rows(self) -> Int {
  claim (result - 1) * tile_size < @height <= result * tile_size

  @height.ceil_div(tile_size)
}

spec fn Tiling.has_tile(self, column: Int, row: Int) -> Bool {
  0 <= column * tile_size < @width and 0 <= row * tile_size < @height
}

pub spec fn Mask.has_tile(self, id: TileId) -> Bool { @tiling().has_tile(id.column, id.row) }

inline spec fn is_in_tile(p: Point, column: Int, row: Int) -> Bool {
  0 <= p.x - column * tile_size < tile_size and 0 <= p.y - row * tile_size < tile_size
}

// How claims speak of a band's height in pixels. The code gets it from `height_at`.
inline spec fn band_height(mask_height: Int, row: Int) -> Int {
  min(mask_height - row * tile_size, tile_size)
}

// The row of pixels that's just below a band.
spec fn Mask.band_end(self, row: Int) -> Int { row * tile_size + band_height(@height, row) }

fn Tiling.height_at(self, row: Int) -> tiles.Side { min(@height - row * tile_size, tile_size) }

fn Mask.height_at(self, row: Int) -> tiles.Side { @tiling().height_at(row) }

fn Mask.extent(self, column: Int, row: Int) -> Extent {
  bands.extent_at(column, @width, @height_at(row))
}

// Returns the rectangle that a tile covers.
pub fn Mask.tile_rect(self, id: TileId) -> Rect fails Error {
  claim never panics
  claim terminates
  claim succeeds == @has_tile(id)
  claim if succeeds {
    result.x == id.column * tile_size
      and result.y == id.row * tile_size
      and result.x + result.width == min(result.x + tile_size, @width)
      and result.y + result.height == min(result.y + tile_size, @height)
  }

  if not (0 <= id.column < @columns() and 0 <= id.row < @rows()) { fail :no_such_tile(id) }
  Extent { width, height } = @extent(id.column, id.row)
  Rect { x: id.column * tile_size, y: id.row * tile_size, width, height }
}
