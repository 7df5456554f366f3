// Lemmas about a run of saved tiles.

part of bands

proof fn starts_grow(saved: [u8], starts: [Size], low: Int, high: Int) {
  require are_tiles(saved, starts), 0 <= low <= high <= starts.size
  claim start_of(saved, starts, low) + uniform_size * (high - low) <= start_of(saved, starts, high)
  claim start_of(saved, starts, high) <= saved.size
  decreases high - low

  if low < high { starts_grow(saved, starts, low, high - 1) }
}

// So does adding copies of a band's tiles, from column `first` up to `end`.
proof fn copies_are_appended(
  before: [u8],
  starts: [Size],
  after: [u8],
  later_starts: [Size],
  source: [u8],
  source_starts: [Size],
  first: Int,
  end: Int,
) {
  spec from = start_of(source, source_starts, first)
  spec to = start_of(source, source_starts, end)

  require are_tiles(before, starts), are_tiles(source, source_starts)
  require 0 <= first <= end <= source_starts.size, from <= to <= source.size
  require after == before + source[from..to]
  require later_starts.size == starts.size + end - first, later_starts[..starts.size] == starts
  require every column in starts.size..later_starts.size {
    later_starts[column] == source_starts[first + column - starts.size] + before.size - from
  }

  claim are_tiles(after, later_starts)
  claim every column in 0..starts.size {
    saved_tile(after, later_starts, column) == saved_tile(before, starts, column)
  }

  claim every column in starts.size..later_starts.size {
    saved_tile(after, later_starts, column)
      == saved_tile(source, source_starts, first + column - starts.size)
  }

  prove every column in starts.size..later_starts.size {
    saved_tile(after, later_starts, column)
      == saved_tile(source, source_starts, first + column - starts.size)
  } by {
    original = first + column - starts.size
    starts_grow(source, source_starts, first, original)
    starts_grow(source, source_starts, original + 1, end)
  }
}

// Writing a tile's values leaves its planes as they were.
proof fn planes_stay(before: [u8], after: [u8], solid: [u64], soft: [u64], values_at: Int) {
  require starts_with_planes(before, solid, soft, values_at)
  require values_at <= after.size, after[..values_at] == before[..values_at]
  claim starts_with_planes(after, solid, soft, values_at)

  planes.ignores_what_follows(before[1..], after[1..])
  planes.ignores_what_follows(after_plane(before[1..]), after_plane(after[1..]))
}

proof fn tiles_repeat(saved: [u8], starts: [Size], column: Int) {
  require are_tiles(saved, starts), 0 <= column < starts.size
  require saved.size == uniform_size * starts.size
  require saved[uniform_size..] == saved[..saved.size - uniform_size]
  claim identical(content_of(saved_tile(saved, starts, column)), :uniform(saved[1]))

  starts_grow(saved, starts, 0, column)
  starts_grow(saved, starts, column, column + 1)
  starts_grow(saved, starts, column + 1, starts.size)
  prove every earlier in 0..=column { saved[uniform_size * earlier + 1] == saved[1] }
}

// Reading from where one of a band's tiles starts finds that tile, whatever follows the band.
proof fn tile_is_found(band: Band, bytes: [u8], column: Int) {
  spec rest = bytes[band.starts[column]..]

  require band.is_first_in(bytes, band.columns()), 0 <= column < band.columns()

  claim band.starts[column] <= bytes.size
  claim size_of_first(rest) == band.starts[column + 1] - band.starts[column]
  claim if starts_mixed(rest) {
    parts_at(rest[1..]).agree() and identical(band.content(column), :mixed(parts_at(rest[1..])))
  }

  tile = saved_tile(band.saved(), band.starts[..band.columns()], column)
  if tile[0] == mixed_tag { parts.ignores_what_follows(tile[1..], rest[1..]) }
}

// Cutting some bytes short can't turn their first tile into a shorter one.
proof fn first_tile_stays(bytes: [u8], whole: [u8]) {
  require is_cut_from(bytes, whole), size_of_first(bytes) is not none
  claim size_of_first(bytes) == size_of_first(whole)

  if starts_mixed(bytes) { parts.ignores_what_follows(bytes[1..], whole[1..]) }
}

pub proof fn size_is_limited(band: Band) {
  claim band.saved().size <= band.columns() * max_mixed_size

  (saved, starts) = (band.saved(), band.starts[..band.columns()])
  prove every column in 0..band.columns() {
    start_of(saved, starts, column + 1) <= start_of(saved, starts, column) + max_mixed_size
  }
}
