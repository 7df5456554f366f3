// Lemmas that tie a mask's pixels to its tiles.

part of cutout

proof fn flat_tile_is_packed(
  bits: Row,
  pixels: [u8],
  width: Side,
  height: tiles.Side,
  column: Size,
) {
  spec left = column * tile_size

  require left + tile_size <= width <= height * width <= pixels.size
  require marks_differences(bits, pixels[..height * width], width, height, column)
  require is_flat(bits, pixels[left..left + tile_size])

  claim is_packed(:uniform(pixels[left]), pixels, width, height, column)
}

proof fn swatch_is_packed(
  tile: Content,
  pixels: [u8],
  width: Side,
  height: tiles.Side,
  column: Size,
) {
  spec left = column * tile_size

  require left < width <= height * width <= pixels.size
  require bands.swatch_at(pixels[left..], width, bands.extent_at(column, width, height))
    .is_held_by(tile)

  claim is_packed(tile, pixels, width, height, column)

  prove every y in 0..height {
    every x in left..min(width, left + tile_size) {
      cell(pixels, width, x, y) == tile.pixel(x - left, y)
    }
  }
}

proof fn order_is_by_rows(mask: Mask, rect: Rect, pixels: [u8]) {
  require rect.width > 0, pixels.size == rect.width * rect.height
  require every at in 0..pixels.size { pixels[at] == mask.pixel_in_order(rect, at) }
  claim mask.has_pixels(rect, pixels)
}

// `some_rows` is whole rows of `rect`, which start with its pixel number `start`.
proof fn rows_are_in_order(mask: Mask, rect: Rect, some_rows: Rect, start: Int, pixels: [u8]) {
  require rect.width > 0,
    some_rows.x == rect.x,
    some_rows.width == rect.width,
    some_rows.y >= rect.y
  require start == (some_rows.y - rect.y) * rect.width, mask.has_pixels(some_rows, pixels)
  claim every at in 0..pixels.size { pixels[at] == mask.pixel_in_order(rect, start + at) }
}

// Expanding the window of a tile that starts at `left` writes its own pixels, and no others.
proof fn tile_is_written(
  mask: Mask,
  rect: Rect,
  left: Int,
  bytes: [u8],
  window: Window,
  before: [u8],
  after: [u8],
  is_zeroed: Bool,
) {
  spec skipped = left - rect.x
  spec end = left + window.right - window.left

  require mask.has_in_one_band(rect), mask.has_written(rect, before, left, is_zeroed)
  require 0 <= skipped <= before.size, end <= rect.x + rect.width
  require window.left == left % tile_size, window.top == rect.y % tile_size
  require identical(
    mask.bands[rect.y / tile_size].content(left / tile_size),
    :mixed(parts.parts_at(bytes)),
  )
  require after.size == before.size, after[..skipped] == before[..skipped]
  require tiles.has_expanded(
    bytes,
    window,
    before[skipped..],
    after[skipped..],
    rect.width,
    rect.height,
  )

  claim mask.has_written(rect, after, end, is_zeroed)

  prove every y in 0..rect.height {
    every x in 0..rect.width {
      cell(after, rect.width, x, y)
        == if left <= rect.x + x < end {
          some(mask.pixel(rect.x + x, rect.y + y))
        } else {
          cell(before, rect.width, x, y)
        }
    }
  } by {
    // Counting from the window, a pixel to its left is at the end of the row above.
    (across, down) = if x < skipped { (x - skipped + rect.width, y - 1) } else { (x - skipped, y) }
    if down >= 0 {
      prove cell(after, rect.width, x, y) == cell(after[skipped..], rect.width, across, down)
    }
  }
}

proof fn tile_has_its_pixels(mask: Mask, column: Int, row: Int) {
  spec (left, top) = (column * tile_size, row * tile_size)

  require mask.tiling().has_tile(column, row)

  claim every y in 0..tile_size {
    every x in 0..tile_size {
      mask.bands[row].content(column).pixel(x, y) == mask.pixel(left + x, top + y)
    }
  }

  claim every y in top..top + tile_size {
    every x in left..left + tile_size {
      mask.pixel(x, y) == mask.bands[row].content(column).pixel(x - left, y - top)
    }
  }
}

// Only one list is a rectangle's pixels.
pub proof fn pixels_are_unique(mask: Mask, rect: Rect, a: [u8], b: [u8]) {
  require mask.contains(rect), mask.has_pixels(rect, a), mask.has_pixels(rect, b)
  claim a == b

  if rect.width > 0 { rows_are_in_order(mask, rect, rect, 0, a) }
}

// A file that's intact doesn't stay so if any one byte changes.
pub proof fn change_is_noticed(bytes: [u8], at: Int, byte: u8) {
  require is_intact(bytes), 0 <= at < bytes.size, byte != bytes[at]
  claim not is_intact(bytes.with_item_at(at, byte))

  end = bytes.size - checksum_size
  if at < end { crc.crc32c_shows_change(0, bytes[..end], at, byte) }
}

// A tile is either added to the list, or goes on from the last one there.
proof fn tile_is_listed(
  mask: Mask,
  sieve: Sieve,
  column: Int,
  row: Int,
  y: tiles.Offset,
  before: [Candidates],
  after: [Candidates],
) {
  spec (left, top) = (column * tile_size, row * tile_size)
  spec right = min(left + tile_size, mask.width)

  require mask.tiling().has_tile(column, row), top + y < mask.height
  require have_row(before, mask.field(sieve), top, y, left), after.size > 0
  require after == before
    or (after[..after.size - 1] == before and after[after.size - 1].column == column)
  require every x in 0..tile_size {
    sieve.includes(mask.bands[row].content(column).pixel(x, y)) == has_bit(
      after[after.size - 1].plane[y],
      if after.size == before.size { tile_size - 1 } else { x },
    )
  }

  claim have_row(after, mask.field(sieve), top, y, right)
}

proof fn edges_go_on(edges: [u32], field: Field, y: Int, start: Int, end: Int) {
  require are_edges_before(edges, field, y, start), start <= end
  require every x in start..end { field.has(point(x, y)) == (edges.size % 2 == 1) }
  claim are_edges_before(edges, field, y, end)
}

proof fn edge_is_added(edges: [u32], field: Field, y: Int, x: u32) {
  require are_edges_before(edges, field, y, x)
  claim regions.are_edges(edges + [x], field, y, x)
  claim if field.has(point(x, y)) == (edges.size % 2 == 0) {
    are_edges_before(edges + [x], field, y, x + 1)
  }
}

proof fn nothing_changes(changes: u64, bits: u64, pixel_before: u64, start: Int, end: Int) {
  require are_changes_from(changes, bits, pixel_before, start),
    0 <= start <= end <= changes.trailing_zeros()
  claim every k in start..end { has_bit(bits, k) == bit_before(bits, pixel_before, start) }
  decreases end - start

  if start < end { nothing_changes(changes, bits, pixel_before, start, end - 1) }
}

proof fn even_tile_has_no_flaw(
  mask: Mask,
  sieve: Sieve,
  limit: Int,
  column: Int,
  row: Int,
  p: Point,
) {
  spec extent = mask.extent(column, row)

  require mask.tiling().has_tile(column, row), is_in_tile(p, column, row)
  require extent.width * extent.height >= limit,
    is_even(mask.bands[row].content(column), sieve, extent)

  claim not mask.search(sieve, limit).wants(p)

  (field, corner) = (mask.field(sieve), point(column * tile_size, row * tile_size))
  (right, bottom) = (corner.x + extent.width, corner.y + extent.height)
  if field.has(p) {
    prove field.fills(corner.x, corner.y, right, bottom)
    whole_tile = field.within(corner.x, corner.y, right, bottom)
    fields.rectangle_is_connected(field, corner, p)
    prove every q: Point {
      if whole_tile.has(q) { field.connects(p, q) }
    } by {
      fields.rectangle_is_connected(field, corner, q)
    }

    fields.rectangle_is_counted(field, corner.x, corner.y, right, bottom)
    fields.part_is_no_larger(whole_tile, field.area_of(p))
  }
}

pub proof fn uniform_pixels_make_uniform_tile(mask: Mask, id: TileId) {
  require mask.has_tile(id)
  claim mask.is_uniform_in(id) == (mask.bands[id.row].content(id.column) is :uniform(_))

  tile_has_its_pixels(mask, id.column, id.row)
  (tile, extent) = (mask.bands[id.row].content(id.column), mask.extent(id.column, id.row))
  prove tile.is_sound(extent.width, extent.height)
}

proof fn tile_has_its_readings(mask: Mask, gauge: Gauge, column: Int, row: Int) {
  spec (left, top) = (column * tile_size, row * tile_size)

  require mask.tiling().has_tile(column, row)

  claim every y in 0..tile_size {
    every x in 0..tile_size {
      gauge.reading(mask.bands[row].content(column).pixel(x, y))
        == mask.reading_at(gauge, point(left + x, top + y))
    }
  }

  claim every p: Point {
    if is_in_tile(p, column, row) {
      mask.reading_at(gauge, p)
        == gauge.reading(mask.bands[row].content(column).pixel(p.x - left, p.y - top))
    }
  }
}

// Each connected area has a first pixel, bounds and a strength, so some flaw describes it.
proof fn area_is_a_flaw(mask: Mask, sieve: Sieve, p: Point) {
  spec field = mask.field(sieve)
  spec area = field.area_of(p)

  require field.has(p), sieve.kind is :speck or field.encloses(p)

  claim any flaw: Flaw {
    mask.has_flaw(flaw, sieve.cutoffs)
      and flaw.kind == sieve.kind
      and field.connects(flaw.first(), p)
      and flaw.area == area.size()
      and flaw.strength >= mask.strength_at(sieve.kind, p)
  }

  first = area.least_by(q => q.y * (1 << 31) + q.x)
  (left, right, bottom) =
    (area.least_by(q => q.x), area.least_by(q => -q.x), area.least_by(q => -q.y))
  strongest = area.least_by(q => -mask.strength_at(sieve.kind, q))
  fields.area_is_shared(field, p, first)
  same = field.area_of(first)
  prove every q: Point { same.has(q) == area.has(q) }

  strength = mask.strength_at(sieve.kind, strongest)
  bounds = Rect {
    x: left.x,
    y: first.y,
    width: right.x + 1 - left.x,
    height: bottom.y + 1 - first.y,
  }

  flaw = Flaw {
    kind: sieve.kind,
    area: area.size(),
    x: first.x,
    y: first.y,
    bounds,
    strength: u8(strength),
  }

  prove mask.has_flaw(flaw, sieve.cutoffs)
}
