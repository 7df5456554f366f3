// Finds a picture's small regions without labeling its large ones. It picks out the few pixels that
// could be a region's first in reading order, and floods from each, a row of bits at a time, until
// the region ends, gets too large or turns out to start earlier.

part proofs/floods

import masks
import ./fields { Field, Point, point }
import ./pieces { Piece, any_covers, is_in_range }
import ./planes { Plane, ones_above }
import ./regions { Blob, Region, any_starts_at }
import ./rows { ones_below, size }

// A flood has a word for each row, with its first pixel in the middle. So it can go this far.
const reach = 31

// A flood can tell if a region has fewer pixels than this.
pub const max_limit = reach + 1

pub type Limit = Int where 2 <= it <= max_limit

// What's being looked for. In a search for gaps, a flood sees pixels all around the picture, and an
// area that reaches the border doesn't count.
pub spec data Search { field: Field, is_for_gaps: Bool, limit: Int }

pub spec fn Search.sees(self, p: Point) -> Bool {
  @field.has(p) or (@is_for_gaps and not @field.covers(p))
}

pub spec fn Search.allows(self, p: Point) -> Bool {
  @field.has(p) and (not @is_for_gaps or @field.encloses(p))
}

// Says that `p` is the first pixel of an area that has to be found.
pub spec fn Search.wants(self, p: Point) -> Bool {
  opaque

  claim if result { @field.has(p) }

  @allows(p) and @field.area_of(p).starts_at(p) and @field.area_of(p).size() < @limit
}

pub spec fn Search.accepts(self, blob: Blob) -> Bool {
  opaque

  @allows(blob.first())
    and blob.is_area_in(@field)
    and not blob.is_sampled
    and blob.region().area < @limit
}

// Says that `bits` is what the search sees in row `y`, from `left` on.
pub spec fn Search.has_bits(self, bits: u64, left: Int, y: Int) -> Bool {
  every k in 0..size { has_bit(bits, k) == @sees(point(left + k, y)) }
}

// A tile's pixels, with the row above it and the first rows below it.
pub type Strip = [u64; 1 + size + max_limit]

pub const blank_strip: Strip = [0; 1 + size + max_limit]

// Says that it's the strip of the tile whose first pixel is at `left` and `top`.
pub spec fn Search.has_strip(self, strip: Strip, left: Int, top: Int) -> Bool {
  every at in 0..strip.size { @has_bits(strip[at], left, top + at - 1) }
}

pub spec fn Search.has_strips(
  self,
  left: Strip,
  middle: Strip,
  right: Strip,
  x: Int,
  y: Int,
) -> Bool {
  @field.is_valid()
    and @has_strip(left, x - size, y)
    and @has_strip(middle, x, y)
    and @has_strip(right, x + size, y)
}

pub inline fn join(edit strip: Strip, above: u64, plane: Plane, below: Plane) {
  claim every at in 0..strip.size {
    strip[at]
      == if at == 0 { above } else if at <= size { plane[at - 1] } else { below[at - 1 - size] }
  }

  strip[0] = above
  for y in 0..size { strip[1 + y] = plane[y] }
  for y in 0..max_limit { strip[1 + size + y] = below[y] }
}

// Says that `found` has all that it had before, and that the search accepts whatever else it has.
pub spec fn Search.has_added(self, before: [Blob], found: [Blob]) -> Bool {
  (every p: Point {
    if any_starts_at(before, p) { any_starts_at(found, p) }
  }) and every blob in found { before.has(blob) or @accepts(blob) }
}

// Says that the regions start at different pixels, in the band at `top` and to the left of `right`.
pub spec fn start_apart(found: [Blob], top: Int, right: Int) -> Bool {
  (every blob in found {
    top <= blob.region().top < top + size and blob.region().first_x < right
  }) and found.all_distinct(blob => blob.first())
}

// Adds the regions that start in the middle strip's tile and have fewer than `limit` pixels. The
// tile's top left pixel is at `tile_x` and `tile_y`.
pub inline fn find_in_tile(
  left: Strip,
  middle: Strip,
  right: Strip,
  tile_x: u32,
  tile_y: u32,
  limit: Limit,
  search: ProofOnly<Search>,
  edit found: List<Blob>,
) {
  proved require search.has_strips(left, middle, right, tile_x, tile_y), search.limit == limit
  proved require start_apart(found, tile_y, tile_x)
  claim never panics
  claim search.has_added(old found, found)
  claim start_apart(found, tile_y, tile_x + size)
  claim every p: Point {
    if 0 <= p.x - tile_x < size and 0 <= p.y - tile_y < size and search.wants(p) {
      any_starts_at(found, p)
    }
  }

  var starts = [u64(0); size], ends = [u64(0); size]
  for y in 0..size {
    invariant every row in 0..y {
      search.has_leads(starts[row], ends[row], tile_x, tile_y + row, [])
    }

    invariant every row in 0..y { lead_apart(starts[row], ends[row]) }

    bits = middle[y + 1]
    starts[y] = run_starts(left[y + 1], bits)
    ends[y] = ends_of_bare_runs(bits, starts[y], bits & ~under(left[y], middle[y], right[y]))
    proof bare_runs_are_leads(search, left, middle, right, tile_x, tile_y, y)
    proof bare_runs_lead_apart(left[y + 1], bits, under(left[y], middle[y], right[y]))
  }

  var busy_rows = masks.bitmask_x64(y => ends[y] != 0)
  while busy_rows != 0 {
    invariant every row in 0..size {
      waiting = if has_bit(busy_rows, row) { ends[row] } else { 0 }
      search.has_leads(starts[row], waiting, tile_x, tile_y + row, found)
    }

    invariant start_apart(found, tile_y, tile_x + size)
    invariant every blob in found {
      blob.region().first_x < tile_x or not has_bit(busy_rows, blob.region().top - tile_y)
    }

    y = masks.first_set_bit(busy_rows)
    busy_rows = masks.clear_first_set_bit(busy_rows)
    spec before = found
    var row_ends = ends[y]
    while row_ends != 0 {
      invariant search.has_added(before, found)
      invariant search.has_leads(starts[y], row_ends, tile_x, tile_y + y, found)
      invariant start_apart(found, tile_y, tile_x + size) and lead_apart(starts[y], row_ends)
      invariant every blob in found {
        if blob.region().top == tile_y + y {
          lead_past(starts[y], row_ends, blob.region().first_x - tile_x)
        }
      }

      x = start_before(starts[y], masks.first_set_bit(row_ends))
      row_ends = masks.clear_first_set_bit(row_ends)

      (low, high) = if x < reach { (left[y..], middle[y..]) } else { (middle[y..], right[y..]) }
      view = View { low, high, shift: (x + size - reach) % size, x: tile_x + x, y: tile_y + y }
      proof strips_give_view(search, view, left, middle, right, tile_x, tile_y)
      if flood(view, limit, search) is some(blob) { found.push(blob) }
    }
  }

  prove every p: Point {
    if 0 <= p.x - tile_x < size and 0 <= p.y - tile_y < size and search.wants(p) {
      any_starts_at(found, p)
    }
  } by {
    no_lead_is_left(search, starts[p.y - tile_y], tile_x, found, p.x - tile_x, p.y)
  }
}

// Says that each bit of `ends` leads back to a pixel to flood from, and that each of the row's
// wanted pixels is among those, unless it has been found.
spec fn Search.has_leads(self, starts: u64, ends: u64, left: Int, y: Int, found: [Blob]) -> Bool {
  (every end in 0..size {
    if has_bit(ends, end) {
      start_before(starts, end) >= 0 and @sees(point(left + start_before(starts, end), y))
    }
  })
    and every x in 0..size {
      if @wants(point(left + x, y)) {
        any_starts_at(found, point(left + x, y))
          or any end in 0..size { has_bit(ends, end) and start_before(starts, end) == x }
      }
    }
}

// Says that no two bits of `ends` lead back to the same pixel.
spec fn lead_apart(starts: u64, ends: u64) -> Bool {
  every later in 0..size {
    every earlier in 0..later {
      if has_bit(ends, earlier) and has_bit(ends, later) {
        start_before(starts, earlier) < start_before(starts, later)
      }
    }
  }
}

// Says that they all lead back to pixels to the right of `x`.
spec fn lead_past(starts: u64, ends: u64, x: Int) -> Bool {
  every end in 0..size {
    if has_bit(ends, end) { x < start_before(starts, end) }
  }
}

inline fn widen(bits: u64) -> u64 {
  claim every k in 0..size {
    has_bit(result, k) == (has_bit(bits, k - 1) or has_bit(bits, k) or has_bit(bits, k + 1))
  }

  bits | (bits <<% 1) | (bits >> 1)
}

// Returns the places that touch a pixel of the row above, given that row in three tiles.
inline fn under(left: u64, middle: u64, right: u64) -> u64 {
  widen(middle) | (left >> 63) | (right <<% 63)
}

inline fn run_starts(left: u64, bits: u64) -> u64 { bits & ~((bits <<% 1) | (left >> 63)) }

inline fn start_before(starts: u64, end: masks.Lane64) -> Int {
  (starts & rows.first_bits(end + 1)).bit_width() - 1
}

// Returns a bit just past each run whose pixels are all `bare`, or the last bit if one gets there.
// A region's first run is like that, since nothing above touches it.
inline fn ends_of_bare_runs(bits: u64, starts: u64, bare: u64) -> u64 {
  last = u64(1) << 63

  // Adding a run's first bit carries to the first pixel that isn't bare.
  carried = (bare & ~last) +% (starts & bare)
  carried & (~bits | (bare & last))
}

// The pixels around the one at `x` and `y`. `low` and `high` have the rows on either side from the
// one above that pixel, and shifting a pair of them by `shift` puts it at bit `reach`.
data View { low: [u64], high: [u64], shift: masks.Lane64, x: Int, y: Int }
  where low.size > max_limit and high.size > max_limit

inline fn View.row(self, at: Int) -> u64 {
  require 0 <= at <= max_limit

  rows.straddle(@low[at], @high[at], @shift)
}

inline spec fn View.seed(self) -> Point { point(@x, @y) }

spec fn Search.has_view(self, view: View) -> Bool {
  @field.is_valid()
    and @sees(view.seed())
    and every at in 0..=max_limit { @has_bits(view.row(at), view.x - reach, view.y + at - 1) }
}

// Says that a flood from `seed` may reach these bits of its row `at`.
spec fn Search.may_reach(self, seed: Point, bits: u64, at: Int) -> Bool {
  every k in 0..size {
    p = point(seed.x - reach + k, seed.y + at - 1)
    if has_bit(bits, k) { @sees(p) and (not @allows(seed) or @field.connects(seed, p)) }
  }
}

spec fn Search.may_reach_all(self, seed: Point, flooded: [u64]) -> Bool {
  every at in 0..flooded.size { @may_reach(seed, flooded[at], at) }
}

// Most floods only have to go down to get too large.
inline fn is_too_large_below(view: View, limit: Limit, _search: ProofOnly<Search>) -> Bool {
  proved require _search.has_view(view), _search.limit == limit
  claim never panics
  claim if result { not _search.wants(view.seed()) }

  var front = u64(1) << reach, area = 0
  spec var fronts: List<u64> = [0]
  for at in 1..max_limit + 1 {
    invariant fronts.size == at and area == ones_above(fronts, at)
    invariant _search.may_reach_all(view.seed(), fronts)

    proof flood_spreads(_search, view, front, max(at - 1, 1), at)
    front = widen(front) & view.row(at)
    area += front.count_ones()
    proof row_is_counted(fronts, front)
    spec fronts = fronts + [front]
    proof flood_is_no_larger(_search, view.seed(), fronts)
    if area >= limit { return true }
    if front == 0 { break }
  }

  false
}

type Flooded = [u64; max_limit + 2]

// Says that a flood has its seed and `area` pixels, in rows 1 to `height`. It can't have gone
// further than it has pixels.
spec fn is_flood(flooded: Flooded, height: Int, area: Int) -> Bool {
  1 <= height <= area < max_limit
    and area == ones_above(flooded, flooded.size)
    and has_bit(flooded[1], reach)
    and flooded[height] != 0
    and every at in 0..flooded.size {
      every k in 0..size {
        if has_bit(flooded[at], k) { 1 <= at <= height and -area < k - reach < area }
      }
    }
}

// Returns the pixels of row `at` that touch the flood, and aren't in it yet.
inline fn View.next_pixels(self, flooded: Flooded, at: Int) -> u64 {
  require 1 <= at <= max_limit

  widen(flooded[at - 1] | flooded[at] | flooded[at + 1]) & @row(at) & ~flooded[at]
}

// Returns the region whose first pixel is the view's, if there is one and it's below the limit.
inline fn flood(view: View, limit: Limit, search: ProofOnly<Search>) -> Blob? {
  proved require search.has_view(view), search.limit == limit
  claim never panics
  claim match result {
    some(blob) => blob.first() == view.seed() and search.accepts(blob)
    none => not search.wants(view.seed())
  }

  if is_too_large_below(view, limit, search) { return none }

  var flooded: Flooded = [0; max_limit + 2], height = 1, area = 1
  flooded[1] = u64(1) << reach
  loop {
    // A flood that's below the limit can't have reached the edge of its words.
    invariant is_flood(flooded, height, area) and area < limit
    invariant search.may_reach_all(view.seed(), flooded)
    decreases limit - area

    area_before = area
    var at = 1
    while at <= height + 1 {
      invariant is_flood(flooded, height, area) and area_before <= area < limit and at >= 1
      invariant at <= height + 2
        and if area == area_before {
          every done in 1..at { view.next_pixels(flooded, done) == 0 }
        }

      decreases max_limit - at

      spec before = flooded
      added = view.next_pixels(flooded, at)
      flooded[at] |= added
      proof flood_grows(view, before, flooded, height, area, at)
      proof new_pixels_are_reached(search, view, before, flooded, at)
      proof flood_is_no_larger(search, view.seed(), flooded)
      area += added.count_ones()
      if area >= limit { return none }
      if added != 0 { height = max(height, at) }
      at += 1
    }

    if view.starts_earlier(flooded) {
      proof earlier_start_is_unwanted(search, view, flooded)
      return none
    }

    if area == area_before { break }
  }

  var columns = u64(0)
  for at in 1..height + 1 {
    invariant every k in 0..size {
      has_bit(columns, k) == any done in 1..at { has_bit(flooded[done], k) }
    }

    columns |= flooded[at]
  }

  proof finished_flood_is_area(search, view, flooded, height, area)
  proof flood_gives_bounds(
    search.field.area_of(view.seed()),
    view.seed(),
    flooded,
    height,
    area,
    columns,
  )
  region = Region {
    area,
    first_x: u32(view.x),
    left: u32(view.x - reach + columns.trailing_zeros()),
    top: u32(view.y),
    right: u32(view.x - reach + columns.bit_width()),
    bottom: u32(view.y + height),
  }

  Blob(region, if area == 1 { [] } else { view.runs_in(flooded, height) })
}

// Returns a piece for each run of a flood's pixels.
inline fn View.runs_in(self, flooded: Flooded, height: Int) -> List<Piece> {
  proved require 1 <= height < max_limit
  proved require every at in 1..height + 1 { is_in_range(flooded[at], @x - reach, @y + at - 1) }
  proved require 0 <= @x < 1 << 31, 0 <= @y < 1 << 31
  claim never panics
  claim every p: Point {
    any_covers(result, p) == (is_flooded(flooded, @seed(), p) and @y <= p.y < @y + height)
  }

  var runs = List<Piece>()
  for at in 1..height + 1 {
    pieces.add_runs(edit runs, flooded[at], @x - reach, @y + at - 1)
  }

  runs
}

// Says whether the flood has or touches a pixel that comes before its seed.
inline fn View.starts_earlier(self, flooded: Flooded) -> Bool {
  (widen(flooded[1]) & @row(0)) != 0 or flooded[1].trailing_zeros() < reach
}
