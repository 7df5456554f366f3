// Lemmas about connecting and counting pixels.

part of fields

pub proof fn pixels_are_inside(field: Field, p: Point) {
  require field.is_valid(), field.has(p)

  about field.is_valid(), field.has(p)
  claim field.covers(p)
}

pub proof fn sizes_are_limited(field: Field) {
  require field.is_valid()

  about field.is_valid()
  claim 0 <= field.width < 1 << 31, 0 <= field.height < 1 << 31, field.size() < 1 << 62
}

pub proof fn connection_is_mutual(field: Field, a: Point, b: Point) {
  require field.connects(a, b)
  claim field.connects(b, a)
}

pub proof fn connections_chain(field: Field, a: Point, b: Point, c: Point) {
  require field.connects(a, b), field.connects(b, c)
  claim field.connects(a, c)
}

pub proof fn split_holds_area(field: Field, part: Field, p: Point) {
  require field.is_split_by(part), part.has(p)
  claim every q: Point {
    if field.connects(p, q) { part.has(q) }
  }
}

// If two lists together have each pixel no more often than a third does, they're no longer.
proof fn counts_give_sizes(a: [Point], b: [Point]) {
  require every p: Point { a.count_of(p) <= b.count_of(p) }
  claim a.size <= b.size
  decreases a.size

  if a.last() is some(last) {
    if b.find_where(p => p == last) is some(at) {
      counts_give_sizes(a[..a.size - 1], b.without(at))
    }
  }
}

pub proof fn part_is_no_larger(part: Field, whole: Field) {
  require part.is_valid(),
    every p: Point {
      if part.has(p) { whole.has(p) }
    }

  claim part.size() <= whole.size()

  counts_give_sizes(part.points, whole.points)
}

pub proof fn sizes_add(a: Field, b: Field, whole: Field) {
  require a.is_valid(), b.is_valid(), whole.is_valid()
  require every p: Point {
    whole.has(p) == (a.has(p) or b.has(p)) and not (a.has(p) and b.has(p))
  }

  claim whole.size() == a.size() + b.size()

  counts_give_sizes(a.points + b.points, whole.points)
  counts_give_sizes(whole.points, a.points + b.points)
}

pub proof fn empty_has_no_size(field: Field) {
  require every p: Point { not field.has(p) }
  claim field.size() == 0
}

pub proof fn one_more_pixel(part: Field, whole: Field, added: Point) {
  require part.is_valid(), whole.is_valid(), not part.has(added)
  require every p: Point { whole.has(p) == (part.has(p) or p == added) }
  claim whole.size() == part.size() + 1

  single = Field { ..whole, points: [added] }
  sizes_add(part, single, whole)
}

// The field's pixels in a rectangle.
pub spec fn Field.within(self, left: Int, top: Int, right: Int, bottom: Int) -> Field {
  opaque

  claim every p: Point {
    result.has(p) == (@has(p) and left <= p.x < right and top <= p.y < bottom)
  }

  claim if @is_valid() { result.is_valid() }

  @only(p => left <= p.x < right and top <= p.y < bottom)
}

pub spec fn Field.fills(self, left: Int, top: Int, right: Int, bottom: Int) -> Bool {
  every p: Point {
    if left <= p.x < right and top <= p.y < bottom { @has(p) }
  }
}

pub proof fn rectangle_is_counted(field: Field, left: Int, top: Int, right: Int, bottom: Int) {
  require field.is_valid(), field.fills(left, top, right, bottom), left <= right, top <= bottom
  claim field.within(left, top, right, bottom).size() == (right - left) * (bottom - top)
  decreases (right - left) + (bottom - top)

  whole = field.within(left, top, right, bottom)
  if left == right or top == bottom {} else if bottom == top + 1 {
    rectangle_is_counted(field, left, top, right - 1, bottom)
    one_more_pixel(field.within(left, top, right - 1, bottom), whole, point(right - 1, top))
  } else {
    rectangle_is_counted(field, left, top, right, top + 1)
    rectangle_is_counted(field, left, top + 1, right, bottom)
    sizes_add(
      field.within(left, top, right, top + 1),
      field.within(left, top + 1, right, bottom),
      whole,
    )
  }
}

pub proof fn rectangle_is_connected(field: Field, corner: Point, p: Point) {
  require field.fills(corner.x, corner.y, p.x + 1, p.y + 1), corner.x <= p.x, corner.y <= p.y
  claim field.connects(corner, p)
  decreases (p.x - corner.x) + (p.y - corner.y)

  if p == corner {} else {
    nearer = if p.x > corner.x { point(p.x - 1, p.y) } else { point(p.x, p.y - 1) }
    rectangle_is_connected(field, corner, nearer)
  }
}

pub proof fn area_is_shared(field: Field, a: Point, b: Point) {
  require field.is_valid(), field.connects(a, b)
  claim every p: Point { field.connects(a, p) == field.connects(b, p) }
  claim field.area_of(a).size() == field.area_of(b).size()

  part_is_no_larger(field.area_of(a), field.area_of(b))
  part_is_no_larger(field.area_of(b), field.area_of(a))
}

pub proof fn area_has_its_neighbors(field: Field, first: Point) {
  claim every p: Point {
    every q: Point {
      if field.connects(first, p) and p.touches(q) and field.has(q) { field.connects(first, q) }
    }
  }
}

// An area is still connected in any field that has all of its pixels.
pub proof fn area_carries_over(a: Field, b: Field, p: Point) {
  require every q: Point {
    if a.connects(p, q) { b.has(q) }
  }

  claim every q: Point {
    if a.connects(p, q) { b.connects(p, q) }
  }

  if a.has(p) {
    both = a.only(q => a.connects(p, q) and b.connects(p, q))
    area_has_its_neighbors(a, p)
    area_has_its_neighbors(b, p)
    prove a.connects(p, p) and b.connects(p, p)
    split_holds_area(a, both, p)
  }
}

// Taking whole areas out of a field leaves the others as they were.
pub proof fn other_areas_stay(field: Field, rest: Field, p: Point) {
  require field.is_valid(), rest.is_valid(), field.is_split_by(rest), rest.has(p)
  require every q: Point {
    if rest.has(q) { field.has(q) }
  }

  claim every q: Point { rest.area_of(p).has(q) == field.area_of(p).has(q) }
  claim rest.area_of(p).size() == field.area_of(p).size()

  area_carries_over(field, rest, p)
  part_is_no_larger(rest.area_of(p), field.area_of(p))
  part_is_no_larger(field.area_of(p), rest.area_of(p))
}

// An area can't reach further than it has pixels.
pub proof fn area_stays_close(field: Field, a: Point, b: Point) {
  spec area = field.area_of(a)

  require field.is_valid(), field.connects(a, b)

  claim a.is_within(area.size() - 1, b)

  if not a.is_within(area.size() - 1, b) {
    each_ring_has_a_pixel(field, a, b, area.size())
    part_is_no_larger(area.near(a, area.size()), area)
  }
}

spec fn Field.near(self, middle: Point, reach: Int) -> Field {
  @within(middle.x - reach, middle.y - reach, middle.x + reach + 1, middle.y + reach + 1)
}

// On its way from `a` to `b`, an area crosses each square ring around `a`.
proof fn each_ring_has_a_pixel(field: Field, a: Point, b: Point, reach: Int) {
  spec area = field.area_of(a)

  require field.is_valid(), field.connects(a, b), reach >= 0, not a.is_within(reach - 1, b)

  claim area.near(a, reach).size() > reach

  decreases reach

  outer = area.near(a, reach)
  prove field.connects(a, a) and outer.has(a)
  if reach > 0 {
    inner = area.near(a, reach - 1)
    ring = outer.only(p => not inner.has(p))
    each_ring_has_a_pixel(field, a, b, reach - 1)

    // If nothing touched the inner square from outside, `b` would be in it.
    if field.is_split_by(inner) { split_holds_area(field, inner, a) }
    area_has_its_neighbors(field, a)
    prove any p: Point { ring.has(p) }
    sizes_add(inner, ring, outer)
  }
}

// An area is the same in any field that agrees on its pixels and on those that touch it.
pub proof fn area_is_local(a: Field, b: Field, first: Point) {
  require a.is_valid(), b.is_valid(), a.has(first)
  require every p: Point {
    every q: Point {
      if a.connects(first, p) and p.touches(q) { a.has(q) == b.has(q) }
    }
  }

  claim every p: Point { a.connects(first, p) == b.connects(first, p) }
  claim a.area_of(first).size() == b.area_of(first).size()

  area_carries_over(a, b, first)
  area_has_its_neighbors(a, first)
  prove a.connects(first, first)

  // Nothing else in `b` touches the area, so it's no larger there.
  split_holds_area(b, a.area_of(first), first)
  part_is_no_larger(a.area_of(first), b.area_of(first))
  part_is_no_larger(b.area_of(first), a.area_of(first))
}

// One of the field's pixels that has the least key.
pub spec fn Field.least_by(self, key: fn(Point) -> Int) -> Point {
  opaque

  require @size() > 0
  claim @has(result) and every p: Point {
    if @has(p) { key(result) <= key(p) }
  }

  least_among(@points, @points.size, key)
}

spec fn least_among(points: [Point], count: Int, key: fn(Point) -> Int) -> Point {
  require 0 < count <= points.size
  claim points.has(result) and every at in 0..count { key(result) <= key(points[at]) }

  last = points[count - 1]
  if count == 1 { return last }

  earlier = least_among(points, count - 1, key)
  if key(last) < key(earlier) { last } else { earlier }
}
