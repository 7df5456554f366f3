// Finds a picture's connected regions from its runs of pixels, by union-find. It knows nothing of
// tiles, so their edges can't split a region. Pixels that share a side or a corner are connected.

part blobs, forests, proofs/regions

import ./fields { Field, Point, point }
import ./pieces { Piece, any_covers }

// Noise can make millions of regions, so their coordinates are kept narrow. `right` and `bottom`
// are just past the region, and `first_x` is its leftmost pixel in its top row.
pub data Region { area: Int, first_x: u32, left: u32, top: u32, right: u32, bottom: u32 }

pub inline spec fn Region.first(self) -> Point { point(@first_x, @top) }

// Says that the region has the number, the first and the bounds of just these pixels.
pub spec fn Region.measures(self, pixels: Field) -> Bool {
  @area == pixels.size()
    and pixels.starts_at(@first())
    and pixels.has_bounds(@left, @top, @right, @bottom)
}

// Says that they're all of the pixels that are connected to its first one.
pub spec fn Region.is_area_in(self, field: Field) -> Bool { @measures(field.area_of(@first())) }

// Pixels from `start` up to but not including `end`, and a label of the region that they're in.
type Run { start: u32, end: u32, label: Int }

type LabeledPiece { piece: Piece, label: Int }

// Regions with fewer pixels than `listed` are found. Those with fewer than `traced` come with all
// of their runs, and the rest with just a sample.
pub data Limits { listed: Int, traced: Int } where traced <= listed

// A sample has the runs of one row in this many.
const sample_spacing = 64

pub type Finder {
  pub readonly limits: Limits,
  forest: Forest,
  // The runs that the limits may yet call for.
  kept: List<LabeledPiece> = [],
  // The last strip's runs, and spare room for the next one's.
  above: List<Run> = [],
  spare: List<Run> = [],
}

// Says that it has been given the field's first `height` rows.
pub spec fn Finder.has_read(self, field: Field, height: Int) -> Bool {
  identical(@forest.owners.field, field)
    and @forest.has_swept(height, height, 0)
    and @forest.has_runs(@above, height - 1, field.width)
    and @forest.has_kept(@kept, @limits.traced)
}

// The field is only for the proof. Its pixels have to be passed to `add_strip`.
pub fn Finder.new(limits: Limits, _field: ProofOnly<Field>) -> Finder {
  proved require _field.is_valid()
  claim result.limits == limits and result.has_read(_field, 0)
  claim _field.width > 0 or result.has_read(_field, _field.height)

  Finder {
    limits,
    forest: Forest { labels: [], owners: proof_only(Owners.given_by(_field, _ => no_owner)) },
  }
}

// Says that `edges` has the start and the end of each run in row `y`, from left to right, as far as
// the pixel before `end`.
pub spec fn are_edges(edges: [u32], field: Field, y: Int, end: Int) -> Bool {
  (every at in 1..edges.size { edges[at - 1] < edges[at] })
    and (every at in 0..edges.size { edges[at] <= end })
    and every at in 0..=edges.size {
      every x in (edges.get(at - 1) else 0)..(if at < edges.size { Int(edges[at]) } else { end }) {
        field.has(point(x, y)) == (at % 2 == 1)
      }
    }
}

pub spec fn rows_are_alike(field: Field, top: Int, bottom: Int) -> Bool {
  every p: Point {
    if top <= p.y < bottom { field.has(p) == field.has(point(p.x, top)) }
  }
}

// Adds the rows from `top` up to `bottom`, which are all alike and come right below the last ones.
pub fn Finder.add_strip(edit self, edges: [u32], top: u32, bottom: u32) {
  spec field = old @forest.owners.field
  require edges.size % 2 == 0, top < bottom
  proved require @has_read(field, top), rows_are_alike(field, top, bottom)
  proved require are_edges(edges, field, top, field.width), bottom <= field.height
  claim never panics
  claim @limits == old @limits and @has_read(field, bottom)

  kept_below = if top % sample_spacing == 0 { @limits.listed } else { @limits.traced }
  @spare.clear()
  var next = 0
  for number in 0..edges.size / 2 {
    spec done = gap_start(@spare, number)

    invariant @spare.size == number and identical(@forest.owners.field, field)
    invariant number == 0 or done == edges[2 * number - 1]
    invariant @forest.has_swept(top, bottom, done)

    // No run has been dropped from an area that has to be traced.
    invariant @limits == old @limits and @forest.has_kept(@kept, @limits.traced)

    // The labels of the runs above still lead to their regions, however those have merged.
    invariant @forest.has_runs(@above, top - 1, field.width)
    invariant 0 <= next <= @above.size
      and (next == 0 or (number > 0 and @above[next - 1].end <= done))

    (start, end) = (edges[2 * number], edges[2 * number + 1])
    proof edges_give_run(edges, field, top, bottom, number)
    piece = Piece { left: start, top, right: end, bottom }
    spec before = @forest
    label = @forest.add_run(piece, @above, edit next)
    proof runs_stay(before, @forest, @spare, bottom - 1, gap_start(@spare, number))
    @spare.push(Run { start, end, label })
    run = LabeledPiece { piece, label }

    // Each of the run's pixels now belongs to its label's region.
    prove @forest.has_piece(run)
    proof run_is_kept(before, @forest, @kept, run, @limits.traced)
    if @forest.labels[label].region.area < kept_below { @kept.push(run) }
  }

  swap(edit @above, edit @spare)
}

const no_place = -1

// Lists the regions that are below the limit, in the reading order of their first pixels.
pub fn Finder.blobs(self) -> List<Blob> {
  spec field = @forest.owners.field
  proved require @has_read(field, field.height)
  claim never panics
  claim are_in_reading_order(result)
  claim every blob in result {
    blob.region().area < @limits.listed and blob.is_area_in(field)
  }

  claim every blob in result { blob.region().area >= @limits.traced or not blob.is_sampled }
  claim every p: Point {
    if field.area_of(p).starts_at(p) and field.area_of(p).size() < @limits.listed {
      any_starts_at(result, p)
    }
  }

  var places = List.filled(@forest.labels.size, no_place)
  var found = @forest.bare_blobs(@limits, edit places)
  spec bare = found
  deal_runs(@kept, places, edit found)
  prove every at in 0..found.size { found[at].is_area_in(field) } by {
    runs_make_up_region(@forest, @kept, @limits.traced, found[at])
  }

  prove every p: Point {
    if field.area_of(p).starts_at(p) and field.area_of(p).size() < @limits.listed {
      any_starts_at(bare, p)
    }
  } by {
    area_has_root(@forest, p)
    root_is_area(@forest, @forest.owners.of_pixel(p))
  }

  found
}

inline spec fn Forest.owner_of(self, blob: Blob) -> Int { @owners.of_pixel(blob.first()) }

spec fn Forest.has_region_of(self, blob: Blob) -> Bool {
  @is_root(@owner_of(blob)) and @labels[@owner_of(blob)].region == blob.region()
}

// Says that `place` is that of the blob which gets a label's runs, if any does.
spec fn Forest.has_place(self, label: Int, place: Int, found: [Blob]) -> Bool {
  require 0 <= label < @labels.size

  no_place <= place < found.size and every at in 0..found.size {
    (place == at) == (found[at].region().area > 1 and @owner_of(found[at]) == @root_of(label))
  }
}

// Lists the blobs that are below the limit, with no runs yet, and fills in each label's place.
fn Forest.bare_blobs(self, limits: Limits, edit places: [Int]) -> List<Blob> {
  proved require places.size == @labels.size, every place in places { place == no_place }
  claim never panics
  claim are_in_reading_order(result)
  claim every blob in result {
    @has_region_of(blob) and blob.region().area < limits.listed and blob.is_bare(limits)
  }

  claim every at in 0..@labels.size { @has_place(at, places[at], result) }
  claim every at, label in @labels {
    if label.parent == at and label.region.area < limits.listed {
      any_starts_at(result, label.region.first())
    }
  }

  var found = List<Blob>()
  for at, label in @labels {
    invariant every blob in found {
      @has_region_of(blob) and blob.region().area < limits.listed and blob.is_bare(limits)
    }

    invariant every blob in found { @owner_of(blob) < at }
    invariant every done in 0..at { @has_place(done, places[done], found) }

    // A label's parent comes before it, and so already has its place.
    if label.parent != at {
      places[at] = places[label.parent]
    } else if label.region.area < limits.listed {
      if label.region.area > 1 { places[at] = found.size }
      found.push(Blob(label.region, [], is_sampled: label.region.area >= limits.traced))
    }
  }

  found
}

spec fn Blob.is_bare(self, limits: Limits) -> Bool {
  @kept.size == 0 and @is_sampled == (@area >= limits.traced)
}

fn deal_runs(kept: [LabeledPiece], places: [Int], edit found: [Blob]) {
  proved require every run in kept { 0 <= run.label < places.size }
  proved require every place in places { no_place <= place < found.size }
  proved require every blob in found { blob.kept.size == 0 }
  claim never panics
  claim every at in 0..found.size {
    found[at].region() == (old found)[at].region()
      and found[at].is_sampled == (old found)[at].is_sampled
  }

  claim every at in 0..found.size { was_dealt(found[at].kept, at, kept, places, kept.size) }

  for run in kept {
    if places[run.label] != no_place { found[places[run.label]].kept.push(run.piece) }
  }
}

// Says that `runs` has the pixels of those of the first `count` pieces that belong in this place.
spec fn was_dealt(
  runs: [Piece],
  place: Int,
  kept: [LabeledPiece],
  places: [Int],
  count: Int,
) -> Bool {
  require count <= kept.size

  every p: Point {
    any_covers(runs, p) == any at in 0..count {
      kept[at].piece.covers(p) and places.get(kept[at].label) == place
    }
  }
}

// Says that just the pixels above `top` have labels, and those down to `bottom` that are to the
// left of `end`, and that any two of them that touch have the same root.
spec fn Forest.has_swept(self, top: Int, bottom: Int, end: Int) -> Bool {
  (every p: Point {
    @owns(p) == (@owners.field.has(p) and (p.y < top or (p.y < bottom and p.x < end)))
  })
    and (every p: Point {
      every q: Point {
        if @owns(p) and @owns(q) and p.touches(q) { @owners.of_pixel(p) == @owners.of_pixel(q) }
      }
    })
    and @starts_before(point(end, top))
}

// Says that each piece's label leads to its region, and that they have each pixel that has been
// read and whose whole area is below the limit.
spec fn Forest.has_kept(self, kept: [LabeledPiece], limit: Int) -> Bool {
  opaque

  (every run in kept { @has_piece(run) }) and every p: Point {
    if @owns(p) and @owners.field.area_of(p).size() < limit {
      any run in kept { run.piece.covers(p) }
    }
  }
}

spec fn Forest.has_piece(self, run: LabeledPiece) -> Bool {
  0 <= run.label < @labels.size and every p: Point {
    if run.piece.covers(p) { @owners.of_pixel(p) == @root_of(run.label) }
  }
}

spec fn gap_start(runs: [Run], at: Int) -> Int {
  if 0 < at <= runs.size { runs[at - 1].end } else { 0 }
}

// Says that `runs` has just the pixels of row `y` that are to the left of `end`, with their labels.
spec fn Forest.has_runs(self, runs: [Run], y: Int, end: Int) -> Bool {
  is_gap(@owners.field, gap_start(runs, runs.size), end, y) and every at in 0..runs.size {
    gap_start(runs, at) <= runs[at].start
      and is_gap(@owners.field, gap_start(runs, at), runs[at].start, y)
      and @has_run(runs[at], y)
  }
}

spec fn is_gap(field: Field, start: Int, end: Int, y: Int) -> Bool {
  every p: Point {
    if p.y == y and start <= p.x < end { not field.has(p) }
  }
}

spec fn Forest.has_run(self, run: Run, y: Int) -> Bool {
  run.start < run.end and 0 <= run.label < @labels.size and every p: Point {
    if p.y == y and run.start <= p.x < run.end { @owners.of_pixel(p) == @root_of(run.label) }
  }
}

// Labels a run, and joins it to the runs above that it touches. Those start at `next` or later.
inline fn Forest.add_run(edit self, piece: Piece, above: [Run], edit next: Int) -> Int {
  spec field = old @owners.field
  proved require piece.is_part_of(field), @has_swept(piece.top, piece.bottom, piece.left)
  proved require every y in piece.top..piece.bottom { not field.has(point(piece.left - 1, y)) }
  proved require @has_runs(above, piece.top - 1, field.width)
  proved require 0 <= next <= above.size, next == 0 or above[next - 1].end < piece.left
  claim never panics
  claim @grew_from(old self) and @has_swept(piece.top, piece.bottom, piece.right)
  claim @is_root(result) and every p: Point {
    if piece.covers(p) { @owners.of_pixel(p) == result }
  }

  claim @has_run(Run { start: piece.left, end: piece.right, label: result }, piece.bottom - 1)
  claim 0 <= next <= above.size and (next == 0 or above[next - 1].end <= piece.right)

  // A run above that only meets this one at a corner ends at its start, or starts at its end.
  while next < above.size and above[next].end < piece.left {
    invariant 0 <= next <= above.size and (next == 0 or above[next - 1].end < piece.left)

    next += 1
  }

  if next < above.size and above[next].start <= piece.right {
    root = @join_runs(piece, above, edit next)
    @add_piece(piece, root)
    root
  } else {
    @add_label(piece)
    @labels.size - 1
  }
}

// Joins the regions of the runs above that touch a piece, and returns their root. `next` goes from
// the first of those runs to the last.
inline fn Forest.join_runs(edit self, piece: Piece, above: [Run], edit next: Int) -> Int {
  spec field = old @owners.field
  proved require piece.is_part_of(field), @has_runs(above, piece.top - 1, field.width)
  proved require 0 <= next < above.size, next == 0 or above[next - 1].end < piece.left
  proved require above[next].end >= piece.left, above[next].start <= piece.right
  claim never panics
  claim @only_joined(old self) and @is_root(result)
  claim field.connects(@labels[result].region.first(), piece.first())
  claim every p: Point {
    if piece.is_under(p) and field.has(p) { @owners.of_pixel(p) == result }
  }

  claim 0 <= next < above.size and above[next].start <= piece.right

  proof run_connects(self, above[next], piece)
  var root = @find_root(above[next].label)
  while next + 1 < above.size and above[next + 1].start <= piece.right {
    invariant @only_joined(old self) and @is_root(root)
    invariant 0 <= next < above.size
      and above[next].start <= piece.right
      and above[next].end >= piece.left
    invariant field.connects(@labels[root].region.first(), piece.first())
    invariant every p: Point {
      if piece.is_under(p) and field.has(p) and p.x < above[next].end {
        @owners.of_pixel(p) == root
      }
    }

    next += 1
    proof runs_stay(old self, self, above, piece.top - 1, field.width)
    proof run_connects(self, above[next], piece)
    other = @find_root(above[next].label)
    proof fields.connection_is_mutual(field, @labels[other].region.first(), piece.first())
    proof fields.connections_chain(
      field,
      @labels[root].region.first(),
      piece.first(),
      @labels[other].region.first(),
    )
    prove @only_joined(old self)
    root = @merge(root, other)
  }

  root
}
