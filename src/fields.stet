// What a connected area of pixels is. It knows nothing of tiles, bits or runs, so both searches for
// flaws are proved against it. None of it is compiled.

part proofs/fields

pub spec data Point { x: Int, y: Int }

pub inline spec fn point(x: Int, y: Int) -> Point { Point { x, y } }

// Says that two pixels share a side or a corner, or are the same one.
pub inline spec fn Point.touches(self, other: Point) -> Bool {
  -1 <= @x - other.x <= 1 and -1 <= @y - other.y <= 1
}

pub inline spec fn Point.is_within(self, reach: Int, other: Point) -> Bool {
  -reach <= @x - other.x <= reach and -reach <= @y - other.y <= reach
}

// Compares two pixels in reading order.
pub inline spec fn Point.is_before(self, other: Point) -> Bool {
  @y < other.y or (@y == other.y and @x < other.x)
}

// Some of a picture's pixels, such as those that aren't clear. Each is listed once.
pub spec data Field { width: Int, height: Int, points: List<Point> }

pub spec fn Field.is_valid(self) -> Bool {
  opaque

  0 <= @width < 1 << 31
    and 0 <= @height < 1 << 31
    and @points.size <= @width * @height
    and every p: Point { @points.count_of(p) <= Int(@covers(p)) }
}

pub inline spec fn Field.covers(self, p: Point) -> Bool { 0 <= p.x < @width and 0 <= p.y < @height }

pub spec fn Field.has(self, p: Point) -> Bool {
  opaque

  @points.has(p)
}

// The pixels of a picture that pass a test.
pub spec fn Field.of(width: Int, height: Int, passes: fn(Point) -> Bool) -> Field {
  opaque

  require 0 <= width < 1 << 31, 0 <= height < 1 << 31
  claim result.is_valid() and result.width == width and result.height == height
  claim every p: Point { result.has(p) == (result.covers(p) and passes(p)) }

  Field { width, height, points: points_before(width, 0, height, passes) }
}

// Lists those that come before the pixel at `x` and `y`.
spec fn points_before(width: Int, x: Int, y: Int, passes: fn(Point) -> Bool) -> List<Point> {
  require 0 <= x <= width, y >= 0
  decreases (y, x)
  claim result.size <= y * width + x
  claim every p: Point {
    result.count_of(p)
      == Int(0 <= p.x < width and p.y >= 0 and p.is_before(point(x, y)) and passes(p))
  }

  if x == 0 {
    return if y == 0 { [] } else { points_before(width, width, y - 1, passes) }
  }

  earlier = points_before(width, x - 1, y, passes)
  if passes(point(x - 1, y)) { earlier + [point(x - 1, y)] } else { earlier }
}

// Says that none of this field's pixels that `part` has touches one that it lacks.
pub spec fn Field.is_split_by(self, part: Field) -> Bool {
  every p: Point {
    every q: Point {
      if @has(p) and @has(q) and p.touches(q) { part.has(p) == part.has(q) }
    }
  }
}

// Two of a field's pixels are connected if no such split puts them on different sides.
pub spec fn Field.connects(self, a: Point, b: Point) -> Bool {
  opaque

  claim if result { @has(a) and @has(b) }

  @has(a) and @has(b) and every part: Field {
    if @is_split_by(part) { part.has(a) == part.has(b) }
  }
}

// The whole connected area that a pixel is in.
pub spec fn Field.area_of(self, p: Point) -> Field {
  opaque

  claim every q: Point { result.has(q) == @connects(p, q) }
  claim if @is_valid() { result.is_valid() }

  @only(q => @connects(p, q))
}

pub spec fn Field.only(self, passes: fn(Point) -> Bool) -> Field {
  opaque

  claim every p: Point { result.has(p) == (@has(p) and passes(p)) }
  claim if @is_valid() { result.is_valid() }

  Field { ..self, points: @points.filter(passes) }
}

pub inline spec fn Field.size(self) -> Int { @points.size }

// Says that `p` is the field's first pixel in reading order.
pub spec fn Field.starts_at(self, p: Point) -> Bool {
  @has(p) and every q: Point {
    if @has(q) { not q.is_before(p) }
  }
}

// Says that this is the smallest rectangle that has all of the field's pixels.
pub spec fn Field.has_bounds(self, left: Int, top: Int, right: Int, bottom: Int) -> Bool {
  (every p: Point {
    if @has(p) { left <= p.x < right and top <= p.y < bottom }
  })
    and (any p: Point { @has(p) and p.x == left })
    and (any p: Point { @has(p) and p.y == top })
    and (any p: Point { @has(p) and p.x == right - 1 })
    and (any p: Point { @has(p) and p.y == bottom - 1 })
}

// Says that no pixel that's connected to `p` is at the picture's border.
pub spec fn Field.encloses(self, p: Point) -> Bool {
  @has(p) and every q: Point {
    if @connects(p, q) { 0 < q.x < @width - 1 and 0 < q.y < @height - 1 }
  }
}
