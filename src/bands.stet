// A band is one row of a mask's tiles. It keeps them in one list, in the form that they're saved
// in, which mask/saving.stet describes.
//
// A Builder gives any pixels just one form, and a loaded band is put in that form too. So a uniform
// tile never has per-pixel data, and bands are equal if their pixels are.

part building, gathering, loading, proofs/bands

import ./grids { cell }
import ./parts { Content, Parts, after_plane, is_flat, parts_at, parts_size }
import ./planes { Plane, ones_above, plane_at, size_at }
import ./rows
import ./swatches { Swatch }
import ./tiles { Extent, Tile, padding, size }

pub const uniform_tag = 0
pub const mixed_tag = 1

const uniform_size = 2
const max_planes_end = 1 + 2 * planes.max_size
pub const max_mixed_size = max_planes_end + size * size

pub type Band {
  // Where each tile starts, and then where the last one ends.
  starts: List<Size>,
  // The tiles, and then zeros as padding.
  bytes: List<u8>,
}
  claim @starts.last() == @bytes.size - padding
    and are_tiles(@bytes[..@bytes.size - padding], @starts[..@starts.size - 1])

pub Band is Equal

pub spec fn Band.columns(self) -> Int { @starts.size - 1 }

pub spec fn Band.content(self, column: Int) -> Content {
  opaque

  content_of(saved_tile(@bytes[..@bytes.size - padding], @starts[..@columns()], column))
}

pub spec fn Band.pixel(self, x: Int, y: Int) -> u8 { @content(x / size).pixel(x % size, y) }

pub spec fn Band.bytes_held_for(self, column: Int) -> Int {
  require 0 <= column < @columns()
  claim (result == uniform_size) == (@content(column) is :uniform(_))

  @starts[column + 1] - @starts[column]
}

// Says that the band has just the tiles for this size in pixels, and that each is sound.
pub spec fn Band.is_sound(self, width: Int, height: Int) -> Bool {
  @columns() == width.ceil_div(size) and every column in 0..@columns() {
    @content(column).is_sound(min(width - column * size, size), height)
  }
}

// Says that `saved` is whole tiles whose parts agree, which begin at `starts`, and nothing else.
spec fn are_tiles(saved: [u8], starts: [Size]) -> Bool {
  start_of(saved, starts, 0) == 0
    and every column in 0..starts.size { is_tile(saved_tile(saved, starts, column)) }
}

spec fn start_of(saved: [u8], starts: [Size], column: Int) -> Int {
  if 0 <= column < starts.size { starts[column] } else { saved.size }
}

spec fn saved_tile(saved: [u8], starts: [Size], column: Int) -> [u8] {
  (start, end) = (start_of(saved, starts, column), start_of(saved, starts, column + 1))
  if 0 <= start <= end <= saved.size { saved[start..end] } else { [] }
}

// A uniform tile is its tag and its opacity, and a mixed one is its tag and its parts.
spec fn is_tile(saved: [u8]) -> Bool {
  saved.size >= uniform_size
    and if saved[0] == uniform_tag {
      saved.size == uniform_size
    } else {
      saved[0] == mixed_tag
        and saved.size == 1 + parts_size(saved[1..])
        and parts_at(saved[1..]).agree()
    }
}

spec fn content_of(saved: [u8]) -> Content {
  if saved.size > uniform_size {
    :mixed(parts_at(saved[1..]))
  } else {
    :uniform(saved.get(1) else 0)
  }
}

fn with_padding(saved: [u8]) -> List<u8> {
  claim result.size == saved.size + padding and result[..saved.size] == saved

  var bytes = List<u8>()
  bytes.reserve_exact(saved.size + padding)
  bytes.extend(saved)
  bytes.grow_by(padding, 0)
  bytes
}

pub inline fn Band.tile(self, column: Int) -> Tile {
  proved require 0 <= column < @columns()
  claim never panics
  claim result.is_readable() and identical(result.content(), @content(column))

  (start, end) = (@starts[column], @starts[column + 1])
  spec saved = saved_tile(@bytes[..@bytes.size - padding], @starts[..@columns()], column)
  if end - start == uniform_size {
    :uniform(@bytes[start + 1])
  } else {
    proof parts.ignores_what_follows(saved[1..], @bytes[start + 1..end + padding])
    :mixed(@bytes[start + 1..end + padding])
  }
}

// Returns the size of a tile of a band that has this size in pixels.
pub inline fn extent_at(column: Int, width: Size, height: tiles.Side) -> Extent {
  Extent { width: min(width - column * size, size), height }
}

// Returns the tiles as they're saved.
pub fn Band.saved(self) -> [u8] { @bytes[..@bytes.size - padding] }

// Returns the opacity of all of the band's pixels, if they have just one.
pub fn Band.uniform_opacity(self) -> u8? {
  proved require @columns() > 0
  claim never panics
  claim if result is some(opacity) {
    every column in 0..@columns() { identical(@content(column), :uniform(opacity)) }
  }

  saved = @saved()
  proof starts_grow(saved, @starts[..@columns()], 0, @columns())
  is_repeated = saved.size == uniform_size * (@starts.size - 1)
    and saved[uniform_size..] == saved[..saved.size - uniform_size]
  prove every column in 0..@columns() {
    if is_repeated { identical(@content(column), :uniform(saved[1])) }
  } by {
    tiles_repeat(saved, @starts[..@columns()], column)
  }

  if is_repeated { saved[1] } else { none }
}
