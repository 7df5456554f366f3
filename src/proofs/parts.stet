// Lemmas about a tile's parts.

part of parts

// What follows a tile makes no difference to it.
pub proof fn ignores_what_follows(a: [u8], b: [u8]) {
  require parts_size(a) <= min(a.size, b.size), a[..parts_size(a)] == b[..parts_size(a)]
  claim parts_size(b) == parts_size(a) and identical(parts_at(b), parts_at(a))

  planes.ignores_what_follows(a, b)
  planes.ignores_what_follows(after_plane(a), after_plane(b))
}

// The planes say which pixels are solid, soft and clear.
pub proof fn planes_sort_pixels(parts: Parts, x: Int, y: Int) {
  require parts.agree()

  about parts.agree(), parts.pixel(x, y)
  claim has_pixel(parts.solid, x, y) == (parts.pixel(x, y) == 255)
  claim has_pixel(parts.soft, x, y) == (0 < parts.pixel(x, y) < 255)
  claim if has_pixel(parts.soft, x, y) { value_place(parts.soft, x, y) < parts.values.size }
}

// A tile that has the most values that it can has one for every pixel.
pub proof fn full_tile_is_its_values(parts: Parts, x: Int, y: Int) {
  require parts.agree(), parts.values.size == size * size, 0 <= x < size, 0 <= y < size
  claim parts.pixel(x, y) == parts.values[y * size + x]

  planes.count_grows(parts.soft, y + 1, size)
  rows.ones_grow(parts.soft[y], x + 1, size)
}

pub proof fn each_value_has_a_pixel(soft: [u64], at: Int, height: Int) {
  require 0 <= height <= soft.size, 0 <= at < ones_above(soft, height)
  claim any y in 0..height {
    any x in 0..size { has_bit(soft[y], x) and value_place(soft, x, y) == at }
  }

  if at < ones_above(soft, height - 1) {
    each_value_has_a_pixel(soft, at, height - 1)
  } else {
    each_count_has_a_bit(soft[height - 1], at - ones_above(soft, height - 1), size)
  }
}

proof fn each_count_has_a_bit(bits: u64, count: Int, width: Int) {
  require 0 <= count < ones_below(bits, width)
  claim any x in 0..width { has_bit(bits, x) and ones_below(bits, x) == count }

  if count < ones_below(bits, width - 1) { each_count_has_a_bit(bits, count, width - 1) }
}

// Some rows have a value for each of their pixels just if all of those are soft, and never more.
pub proof fn values_fill_rows(soft: [u64], width: Int, height: Int) {
  require soft.size == size, 0 <= width <= size, 0 <= height <= size
  require every y in 0..height {
    every x in width..size { not has_bit(soft[y], x) }
  }

  claim ones_above(soft, height) <= width * height
  claim (ones_above(soft, height) == width * height) == every y in 0..height {
    every x in 0..width { has_bit(soft[y], x) }
  }

  if height > 0 {
    values_fill_rows(soft, width, height - 1)
    bits = soft[height - 1]
    prove every x in width..=size { ones_below(bits, x) == ones_below(bits, width) }
    ones_fill_row(bits, width)
  }
}

proof fn ones_fill_row(bits: u64, width: Int) {
  require width >= 0
  claim (ones_below(bits, width) == width) == every x in 0..width { has_bit(bits, x) }

  if width > 0 { ones_fill_row(bits, width - 1) }
}

pub proof fn blank_rows_add_nothing(soft: [u64], height: Int) {
  require soft.size == size, 0 <= height <= size
  require every y in height..size {
    every x in 0..size { not has_bit(soft[y], x) }
  }

  claim ones_above(soft, size) == ones_above(soft, height)
  decreases size - height

  if height < size {
    blank_rows_add_nothing(soft, height + 1)
    prove every x in 0..=size { ones_below(soft[height], x) == 0 }
  }
}

pub proof fn flat_means_all_alike(parts: Parts, width: Int, height: Int, opacity: u8) {
  require 1 <= width <= size, 1 <= height <= size, parts.agree(), parts.are_within(width, height)
  claim is_flat(parts.solid, parts.values, width, height, opacity)
    == parts.are_all(opacity, width, height)

  blank_rows_add_nothing(parts.soft, height)
  values_fill_rows(parts.soft, width, height)
  if parts.are_all(opacity, width, height) {
    prove every y in 0..height {
      every x in 0..width {
        parts.pixel(x, y) == opacity
          and has_bit(parts.solid[y], x) == (opacity == 255)
          and has_bit(parts.soft[y], x) == (0 < opacity < 255)
      }
    }

    prove every at in 0..parts.values.size { parts.values[at] == opacity } by {
      each_value_has_a_pixel(parts.soft, at, size)
    }
  } else if is_flat(parts.solid, parts.values, width, height, opacity) {}
}

pub proof fn place_is_among_values(soft: [u64], x: Int, y: Int) {
  require soft.size == size, 0 <= x <= size, 0 <= y < size
  claim value_place(soft, x, y) + Int(has_bit(soft[y], x)) <= ones_above(soft, size)
}
