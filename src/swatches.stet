// A swatch is the pixels that a new tile is meant to have. Whoever adds a tile to a band names one,
// and proves that the planes and values which it passes are that swatch's. None of it is compiled.

import ./parts { Content, Parts, has_pixel, value_place }
import ./planes { ones_above }
import ./rows { ones_below, size }
import ./tiles { Extent }

pub spec data Swatch { extent: Extent, pixels: List<u8> }

pub spec fn Swatch.of(extent: Extent, pixel_at: fn(Int, Int) -> u8) -> Swatch {
  opaque

  claim result.extent == extent
  claim every y in 0..size {
    every x in 0..size { result.pixel(x, y) == pixel_at(x, y) }
  }

  Swatch { extent, pixels: range_list(0, size * size).map(at => pixel_at(at % size, at / size)) }
}

pub spec fn Swatch.pixel(self, x: Int, y: Int) -> u8 {
  opaque

  @pixels.get(y * size + x) else 0
}

// Says that a tile has the swatch's pixels, and stores no more than it needs to.
pub spec fn Swatch.is_held_by(self, tile: Content) -> Bool {
  tile.is_sound(@extent.width, @extent.height) and every y in 0..@extent.height {
    every x in 0..@extent.width { tile.pixel(x, y) == @pixel(x, y) }
  }
}

pub spec fn Swatch.has_planes(self, solid: [u64], soft: [u64]) -> Bool {
  @has_solid(solid) and @has_soft(soft)
}

pub spec fn Swatch.has_solid(self, solid: [u64]) -> Bool {
  solid.size == size and every y in 0..size {
    every x in 0..size {
      has_bit(solid[y], x) == (x < @extent.width and y < @extent.height and @pixel(x, y) == 255)
    }
  }
}

pub spec fn Swatch.has_soft(self, soft: [u64]) -> Bool {
  soft.size == size and every y in 0..size {
    every x in 0..size {
      has_bit(soft[y], x) == (x < @extent.width and y < @extent.height and 0 < @pixel(x, y) < 255)
    }
  }
}

// Says that `values` starts with the soft values of the first `height` rows.
pub spec fn Swatch.has_values(self, soft: [u64], values: [u8], height: Int) -> Bool {
  require height <= soft.size

  ones_above(soft, height) <= values.size and every y in 0..height {
    every x in 0..size {
      if has_bit(soft[y], x) { values.get(value_place(soft, x, y)) == @pixel(x, y) }
    }
  }
}

// Writing a row's values after those of the rows above gives the values of one more row.
pub proof fn row_is_added(swatch: Swatch, soft: [u64], before: [u8], after: [u8], y: Int) {
  spec start = ones_above(soft, y)

  require 0 <= y < soft.size, swatch.has_values(soft, before, y)
  require ones_above(soft, y + 1) <= after.size, after[..start] == before[..start]
  require every x in 0..size {
    if has_bit(soft[y], x) {
      after.get(start + ones_below(soft[y], x)) == swatch.pixel(x, y)
    }
  }

  claim swatch.has_values(soft, after, y + 1)
  claim ones_above(soft, y + 1) == start + soft[y].count_ones()

  rows.all_ones_are_counted(soft[y])
}

pub proof fn parts_hold_swatch(swatch: Swatch, values: [u8], tile: Parts) {
  require swatch.has_planes(tile.solid, tile.soft), swatch.has_values(tile.soft, values, size)
  require tile.values == values[..ones_above(tile.soft, size)]
  claim tile.agree(), tile.are_within(swatch.extent.width, swatch.extent.height)
  claim every y in 0..swatch.extent.height {
    every x in 0..swatch.extent.width { tile.pixel(x, y) == swatch.pixel(x, y) }
  }

  prove every at in 0..tile.values.size { 0 < tile.values[at] < 255 } by {
    parts.each_value_has_a_pixel(tile.soft, at, size)
  }
}

// A tile has no more values than pixels, and the rows below it have none.
pub proof fn values_fit(swatch: Swatch, soft: [u64]) {
  require swatch.has_soft(soft)
  claim ones_above(soft, size) == ones_above(soft, swatch.extent.height)
  claim ones_above(soft, size) <= swatch.extent.width * swatch.extent.height

  parts.blank_rows_add_nothing(soft, swatch.extent.height)
  parts.values_fill_rows(soft, swatch.extent.width, swatch.extent.height)
}
