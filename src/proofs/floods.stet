// Lemmas about flooding, and about choosing the pixels to flood from.

part of floods

// Says that a flood from `seed` has the pixel `p`.
spec fn is_flooded(flooded: [u64], seed: Point, p: Point) -> Bool {
  has_bit(flooded.get(p.y - seed.y + 1) else 0, p.x - seed.x + reach)
}

// What the search sees beside an area that it allows is part of that area.
proof fn seen_neighbor_connects(search: Search, seed: Point, p: Point, q: Point) {
  require search.allows(seed), search.field.connects(seed, p), p.touches(q), search.sees(q)
  claim search.field.connects(seed, q)
}

proof fn flood_spreads(search: Search, view: View, bits: u64, from: Int, at: Int) {
  require search.has_view(view), search.may_reach(view.seed(), bits, from)
  require 0 <= at <= max_limit, -1 <= at - from <= 1
  claim search.may_reach(view.seed(), widen(bits) & view.row(at), at)

  prove every k in 0..size {
    if search.allows(view.seed()) and has_bit(widen(bits), k) and has_bit(view.row(at), k) {
      search.field.connects(view.seed(), point(view.x - reach + k, view.y + at - 1))
    }
  } by {
    near = if has_bit(bits, k) { k } else if has_bit(bits, k - 1) { k - 1 } else { k + 1 }
    seen_neighbor_connects(
      search,
      view.seed(),
      point(view.x - reach + near, view.y + from - 1),
      point(view.x - reach + k, view.y + at - 1),
    )
  }
}

proof fn new_pixels_are_reached(
  search: Search,
  view: View,
  before: Flooded,
  after: Flooded,
  at: Int,
) {
  require search.has_view(view), search.may_reach_all(view.seed(), before), 1 <= at <= max_limit
  require after == before.with_item_at(at, before[at] | view.next_pixels(before, at))
  claim search.may_reach_all(view.seed(), after)

  flood_spreads(search, view, before[at - 1], at - 1, at)
  flood_spreads(search, view, before[at], at, at)
  flood_spreads(search, view, before[at + 1], at + 1, at)
}

proof fn row_is_counted(flooded: [u64], bits: u64) {
  claim ones_above(flooded + [bits], flooded.size + 1)
    == ones_above(flooded, flooded.size) + bits.count_ones()

  rows.all_ones_are_counted(bits)
}

proof fn new_bits_are_counted(before: [u64], after: [u64], at: Int, added: u64) {
  require 0 <= at < before.size,
    (before[at] & added) == 0,
    after == before.with_item_at(at, before[at] | added)
  claim ones_above(after, after.size) == ones_above(before, before.size) + added.count_ones()

  prove every k in 0..=size {
    ones_below(after[at], k) == ones_below(before[at], k) + ones_below(added, k)
  }

  prove every row in 0..=after.size {
    ones_above(after, row)
      == ones_above(before, row) + if row > at { ones_below(added, size) } else { 0 }
  }
}

// Says that a row's pixels are all less than `distance` to either side of the seed.
spec fn is_near_seed(bits: u64, distance: Int) -> Bool {
  every k in 0..size {
    if has_bit(bits, k) { -distance < k - reach < distance }
  }
}

proof fn widening_goes_one_further(above: u64, bits: u64, below: u64, distance: Int) {
  require is_near_seed(above, distance), is_near_seed(bits, distance), is_near_seed(below, distance)
  claim is_near_seed(widen(above | bits | below), distance + 1)

  prove is_near_seed(above | bits | below, distance)
}

proof fn next_pixels_are_near(view: View, flooded: Flooded, height: Int, area: Int, at: Int) {
  require is_flood(flooded, height, area), 1 <= at <= height + 1
  claim is_near_seed(view.next_pixels(flooded, at), area + 1)

  // This keeps the search short in a user's release, which has no saved proofs.
  widening_goes_one_further(flooded[at - 1], flooded[at], flooded[at + 1], area)
}

proof fn row_keeps_flood(
  before: Flooded,
  after: Flooded,
  height: Int,
  area: Int,
  at: Int,
  added: u64,
  larger: Int,
) {
  require is_flood(before, height, area), 1 <= at <= height + 1
  require added != 0, is_near_seed(added, area + 1)
  require after == before.with_item_at(at, before[at] | added)
  require area < larger < max_limit, larger == ones_above(after, after.size)
  claim is_flood(after, max(height, at), larger)

  prove every k in 0..size {
    has_bit(after[at], k) == (has_bit(before[at], k) or has_bit(added, k))
  }
}

proof fn flood_grows(view: View, before: Flooded, after: Flooded, height: Int, area: Int, at: Int) {
  spec added = view.next_pixels(before, at)
  spec larger = area + added.count_ones()

  require is_flood(before, height, area), 1 <= at <= height + 1
  require after == before.with_item_at(at, before[at] | added)

  claim ones_above(after, after.size) == larger
  claim if added == 0 { after == before and larger == area } else { larger > area }
  claim if added != 0 and larger < max_limit { is_flood(after, max(height, at), larger) }

  new_bits_are_counted(before, after, at, added)
  rows.all_ones_are_counted(added)
  rows.no_bits_count_zero(added, size)
  prove (added == 0) == (larger == area)
  prove if added == 0 { after[at] == before[at] } else { after[at] != 0 }
  next_pixels_are_near(view, before, height, area, at)
  if added != 0 and larger < max_limit {
    row_keeps_flood(before, after, height, area, at, added, larger)
  }
}

// The flood's pixels that come before bit `k` of its row `at`.
spec fn flooded_before(field: Field, seed: Point, flooded: [u64], at: Int, k: Int) -> Field {
  opaque

  claim every p: Point {
    result.has(p)
      == (field.has(p)
        and is_flooded(flooded, seed, p)
        and p.is_before(point(seed.x - reach + k, seed.y + at - 1)))
  }

  claim if field.is_valid() { result.is_valid() }

  field.only(
    p => is_flooded(flooded, seed, p) and p.is_before(point(seed.x - reach + k, seed.y + at - 1))
  )
}

proof fn flood_is_counted(field: Field, seed: Point, flooded: [u64], at: Int, k: Int) {
  require field.is_valid(),
    every p: Point {
      if is_flooded(flooded, seed, p) { field.has(p) }
    }

  require 0 <= at <= flooded.size, 0 <= k <= size
  claim flooded_before(field, seed, flooded, at, k).size()
    == ones_above(flooded, at) + ones_below(flooded.get(at) else 0, k)
  decreases (at, k)

  whole = flooded_before(field, seed, flooded, at, k)
  if at == 0 and k == 0 {
    fields.empty_has_no_size(whole)
  } else {
    (last_at, last_k) = if k == 0 { (at - 1, size) } else { (at, k - 1) }
    flood_is_counted(field, seed, flooded, last_at, last_k)
    part = flooded_before(field, seed, flooded, last_at, last_k)
    last = point(seed.x - reach + last_k, seed.y + last_at - 1)
    if is_flooded(flooded, seed, last) {
      fields.one_more_pixel(part, whole, last)
    } else {
      fields.part_is_no_larger(part, whole)
      fields.part_is_no_larger(whole, part)
    }
  }
}

proof fn flooded_pixel_is_reached(search: Search, seed: Point, flooded: [u64], p: Point) {
  require search.may_reach_all(seed, flooded), is_flooded(flooded, seed, p)

  about search.may_reach_all(seed, flooded), is_flooded(flooded, seed, p)
  claim search.sees(p) and (not search.allows(seed) or search.field.connects(seed, p))
}

proof fn flood_is_no_larger(search: Search, seed: Point, flooded: [u64]) {
  require search.field.is_valid(), search.may_reach_all(seed, flooded)
  claim if search.wants(seed) { ones_above(flooded, flooded.size) < search.limit }

  if search.wants(seed) {
    area = search.field.area_of(seed)
    flood_is_counted(area, seed, flooded, flooded.size, 0)
    fields.part_is_no_larger(flooded_before(area, seed, flooded, flooded.size, 0), area)
  }
}

proof fn earlier_start_is_unwanted(search: Search, view: View, flooded: Flooded) {
  require search.has_view(view),
    search.may_reach_all(view.seed(), flooded),
    view.starts_earlier(flooded)
  claim not search.wants(view.seed())

  flood_spreads(search, view, flooded[1], 1, 0)
}

// Says that the flood has whatever the search sees beside it.
spec fn Search.is_closed(self, seed: Point, flooded: [u64]) -> Bool {
  every p: Point {
    every q: Point {
      if is_flooded(flooded, seed, p) and p.touches(q) and @sees(q) { is_flooded(flooded, seed, q) }
    }
  }
}

spec fn View.has_finished(self, flooded: Flooded, height: Int, area: Int) -> Bool {
  is_flood(flooded, height, area)
    and not @starts_earlier(flooded)
    and every at in 1..height + 2 { @next_pixels(flooded, at) == 0 }
}

proof fn neighbor_is_flooded(
  search: Search,
  view: View,
  flooded: Flooded,
  height: Int,
  area: Int,
  p: Point,
  q: Point,
) {
  require search.has_view(view), view.has_finished(flooded, height, area)
  require is_flooded(flooded, view.seed(), p), p.touches(q), search.sees(q)
  claim is_flooded(flooded, view.seed(), q)

  (at, k) = (q.y - view.y + 1, q.x - view.x + reach)
  prove has_bit(view.row(at), k)
  if at == 0 {} else { prove not has_bit(view.next_pixels(flooded, at), k) }
}

// A flood that had a pixel outside the picture would have to go on sideways forever.
proof fn closed_flood_is_inside(search: Search, seed: Point, flooded: [u64], p: Point) {
  require search.is_for_gaps, search.is_closed(seed, flooded), not search.field.covers(p)
  claim not is_flooded(flooded, seed, p)
  decreases max(size + if p.x < search.field.width { p.x - seed.x } else { seed.x - p.x }, 0)

  if is_flooded(flooded, seed, p) {
    further = point(if p.x < search.field.width { p.x - 1 } else { p.x + 1 }, p.y)
    closed_flood_is_inside(search, seed, flooded, further)
  }
}

proof fn closed_flood_is_enclosed(search: Search, seed: Point, flooded: [u64], p: Point) {
  require search.is_for_gaps, search.is_closed(seed, flooded), is_flooded(flooded, seed, p)
  claim 0 < p.x < search.field.width - 1 and 0 < p.y < search.field.height - 1

  corner = if min(p.x, p.y) <= 0 { point(p.x - 1, p.y - 1) } else { point(p.x + 1, p.y + 1) }
  if not search.field.covers(corner) { closed_flood_is_inside(search, seed, flooded, corner) }
}

proof fn finished_flood_is_area(
  search: Search,
  view: View,
  flooded: Flooded,
  height: Int,
  area: Int,
) {
  spec seed = view.seed()
  spec pixels = search.field.area_of(seed)

  require search.has_view(view),
    search.may_reach_all(seed, flooded),
    view.has_finished(flooded, height, area)

  claim search.allows(seed) and pixels.size() == area and pixels.starts_at(seed)
  claim every p: Point { pixels.has(p) == is_flooded(flooded, seed, p) }

  prove every p: Point {
    every q: Point {
      if is_flooded(flooded, seed, p) and p.touches(q) and search.sees(q) {
        is_flooded(flooded, seed, q)
      }
    }
  } by {
    neighbor_is_flooded(search, view, flooded, height, area, p, q)
  }

  prove every p: Point {
    if search.is_for_gaps and is_flooded(flooded, seed, p) {
      0 < p.x < search.field.width - 1 and 0 < p.y < search.field.height - 1
    }
  } by {
    closed_flood_is_enclosed(search, seed, flooded, p)
  }

  part = flooded_before(search.field, seed, flooded, flooded.size, 0)
  prove every p: Point { part.has(p) == is_flooded(flooded, seed, p) }

  fields.split_holds_area(search.field, part, seed)
  prove search.allows(seed)
  flood_is_counted(search.field, seed, flooded, flooded.size, 0)
  fields.part_is_no_larger(part, pixels)
  fields.part_is_no_larger(pixels, part)
  rows.ends_are_set(flooded[1])
}

proof fn flood_gives_bounds(
  pixels: Field,
  seed: Point,
  flooded: Flooded,
  height: Int,
  area: Int,
  columns: u64,
) {
  spec left = seed.x - reach + columns.trailing_zeros()
  spec right = seed.x - reach + columns.bit_width()

  require pixels.is_valid(), is_flood(flooded, height, area)
  require every p: Point { pixels.has(p) == is_flooded(flooded, seed, p) }
  require every k in 0..size {
    has_bit(columns, k) == any at in 1..height + 1 { has_bit(flooded[at], k) }
  }

  claim pixels.has_bounds(left, seed.y, right, seed.y + height)
  claim 0 <= left <= seed.x < right < 1 << 31 and 0 <= seed.y and seed.y + height < 1 << 31
  claim every at in 1..height + 1 { is_in_range(flooded[at], seed.x - reach, seed.y + at - 1) }

  rows.ends_are_set(columns)
  rows.ends_are_set(flooded[height])
  prove every at in 1..height + 1 {
    every k in 0..size {
      if has_bit(flooded[at], k) { pixels.has(point(seed.x - reach + k, seed.y + at - 1)) }
    }
  }
}

proof fn strips_give_view(
  search: Search,
  view: View,
  left: Strip,
  middle: Strip,
  right: Strip,
  tile_x: Int,
  tile_y: Int,
) {
  spec (x, y) = (view.x - tile_x, view.y - tile_y)

  require search.has_strips(left, middle, right, tile_x, tile_y), search.sees(view.seed())
  require 0 <= x < size, 0 <= y < size, view.shift == (x + size - reach) % size
  require view.low == if x < reach { left[y..] } else { middle[y..] }
  require view.high == if x < reach { middle[y..] } else { right[y..] }

  claim search.has_view(view)
}

proof fn no_lead_is_left(
  search: Search,
  starts: u64,
  left: Int,
  found: [Blob],
  x: masks.Lane64,
  y: Int,
) {
  require search.has_leads(starts, 0, left, y, found), search.wants(point(left + x, y))
  claim any_starts_at(found, point(left + x, y))
}

proof fn each_end_has_a_start(left: u64, bits: u64, covered: u64, end: masks.Lane64) {
  spec starts = run_starts(left, bits)

  require has_bit(ends_of_bare_runs(bits, starts, bits & ~covered), end)

  claim has_bit(bits, start_before(starts, end))

  rows.ends_are_set(starts & rows.first_bits(end + 1))
}

proof fn bare_runs_lead_apart(left: u64, bits: u64, covered: u64) {
  spec starts = run_starts(left, bits)
  spec ends = ends_of_bare_runs(bits, starts, bits & ~covered)

  claim lead_apart(starts, ends)

  prove every later in 0..size {
    every earlier in 0..later {
      if has_bit(ends, earlier) and has_bit(ends, later) {
        start_before(starts, earlier) < start_before(starts, later)
      }
    }
  } by {
    start_is_between_ends(left, bits, covered, earlier, later)
  }
}

proof fn start_is_between_ends(
  left: u64,
  bits: u64,
  covered: u64,
  earlier: masks.Lane64,
  later: masks.Lane64,
) {
  spec starts = run_starts(left, bits)
  spec ends = ends_of_bare_runs(bits, starts, bits & ~covered)

  require earlier < later, has_bit(ends, earlier), has_bit(ends, later)

  claim start_before(starts, earlier) <= earlier < start_before(starts, later) by bits
}

proof fn bare_run_has_an_end(
  left: u64,
  bits: u64,
  covered: u64,
  start: masks.Lane64,
  end: rows.Count,
) {
  spec starts = run_starts(left, bits)

  require has_bit(starts, start), start < end, not has_bit(bits, end)
  require every k in start..end { has_bit(bits & ~covered, k) }

  claim has_bit(ends_of_bare_runs(bits, starts, bits & ~covered), min(end, size - 1))
  claim start_before(starts, min(end, size - 1)) == start

  run = rows.first_bits(end) & ~rows.first_bits(start)
  rows.nothing_is_outside(run, bits & ~covered)
  prove (run & ~(bits & ~covered)) == 0
  prove has_bit(ends_of_bare_runs(bits, starts, bits & ~covered), min(end, size - 1)) by bits
  prove start_before(starts, min(end, size - 1)) == start by bits
}

// The run that an area starts with has nothing to its left, or above it.
proof fn first_run_is_bare(search: Search, seed: Point, x: Int) {
  require search.wants(seed),
    x >= seed.x,
    every earlier in seed.x..=x { search.sees(point(earlier, seed.y)) }
  claim search.field.connects(seed, point(x, seed.y))
  claim every p: Point {
    if p.touches(point(x, seed.y)) and p.is_before(seed) { not search.sees(p) }
  }

  decreases x - seed.x

  if x == seed.x {} else { first_run_is_bare(search, seed, x - 1) }
}

// Where the run of set bits from `start` ends.
spec fn run_end(bits: u64, start: Int) -> Int {
  require 0 <= start <= size
  decreases size - start
  claim start <= result <= size and not has_bit(bits, result)
  claim every k in start..result { has_bit(bits, k) }

  if has_bit(bits, start) { run_end(bits, start + 1) } else { start }
}

proof fn wanted_run_is_bare(
  search: Search,
  left: Strip,
  middle: Strip,
  right: Strip,
  tile_x: Int,
  tile_y: Int,
  x: masks.Lane64,
  y: masks.Lane64,
  k: masks.Lane64,
) {
  spec seed = point(tile_x + x, tile_y + y)

  require search.has_strips(left, middle, right, tile_x, tile_y), search.wants(seed)
  require k == x or x < k < run_end(middle[y + 1], x)

  claim has_bit(middle[y + 1] & ~under(left[y], middle[y], right[y]), k)
  claim k != x or has_bit(run_starts(left[y + 1], middle[y + 1]), x)

  prove search.has_bits(middle[y + 1], tile_x, seed.y)
    and search.has_bits(left[y + 1], tile_x - size, seed.y)
  prove every earlier in seed.x..=tile_x + k { search.sees(point(earlier, seed.y)) } by {
    prove has_bit(middle[y + 1], earlier - tile_x)
  }

  first_run_is_bare(search, seed, tile_x + k)
  prove not has_bit(widen(middle[y]), k)
  prove k != 0 or not has_bit(left[y], size - 1)
  prove k != size - 1 or not has_bit(right[y], 0)
}

proof fn bare_runs_are_leads(
  search: Search,
  left: Strip,
  middle: Strip,
  right: Strip,
  tile_x: Int,
  tile_y: Int,
  y: masks.Lane64,
) {
  spec (bits, covered) = (middle[y + 1], under(left[y], middle[y], right[y]))
  spec starts = run_starts(left[y + 1], bits)
  spec ends = ends_of_bare_runs(bits, starts, bits & ~covered)

  require search.has_strips(left, middle, right, tile_x, tile_y)

  claim search.has_leads(starts, ends, tile_x, tile_y + y, [])

  prove search.has_bits(bits, tile_x, tile_y + y)
  prove every end in 0..size {
    if has_bit(ends, end) { has_bit(bits, start_before(starts, end)) }
  } by {
    each_end_has_a_start(left[y + 1], bits, covered, end)
  }

  prove every x in 0..size {
    if search.wants(point(tile_x + x, tile_y + y)) {
      any end in 0..size { has_bit(ends, end) and start_before(starts, end) == x }
    }
  } by {
    wanted_run_is_bare(search, left, middle, right, tile_x, tile_y, x, y, x)
    prove every k in x..run_end(bits, x) { has_bit(bits & ~covered, k) } by {
      wanted_run_is_bare(search, left, middle, right, tile_x, tile_y, x, y, k)
    }

    bare_run_has_an_end(left[y + 1], bits, covered, x, run_end(bits, x))
  }
}
