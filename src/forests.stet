// The labels of the regions that have been found so far, as a union-find forest.

part of regions

// Labels are given out in reading order, and a merged region keeps its earliest one.
type Label { parent: Int, region: Region }

type Forest { labels: List<Label>, owners: ProofOnly<Owners> }
  claim @owners.field.is_valid()
  claim are_linked(@labels, @owners)
  claim are_measured(@labels, @owners)
  claim are_in_order(@labels)

// For the proof, the root label of each of a field's pixels.
spec data Owners { field: Field, roots: List<Int> }

const no_owner = -1

spec fn Owners.of_pixel(self, p: Point) -> Int {
  opaque

  claim @field.has(p) or result == no_owner

  at = @field.points.find_where(q => q == p) else return no_owner
  @roots.get(at) else no_owner
}

spec fn Owners.given_by(field: Field, root_of: fn(Point) -> Int) -> Owners {
  opaque

  claim identical(result.field, field)
  claim every p: Point {
    result.of_pixel(p) == if field.has(p) { root_of(p) } else { no_owner }
  }

  Owners { field, roots: field.points.map(root_of) }
}

spec fn Owners.pixels_of(self, root: Int) -> Field {
  opaque

  claim every p: Point { result.has(p) == (@field.has(p) and @of_pixel(p) == root) }
  claim if @field.is_valid() { result.is_valid() }

  @field.only(p => @of_pixel(p) == root)
}

// Says that each label leads to the root that owns its first pixel, and that only roots own pixels.
spec fn are_linked(labels: [Label], owners: Owners) -> Bool {
  (every at in 0..labels.size {
    (parent, root) = (labels[at].parent, owners.of_pixel(labels[at].region.first()))
    0 <= parent <= at
      and root != no_owner
      and owners.of_pixel(labels[parent].region.first()) == root
      and (parent != at or root == at)
  })
    and every p: Point {
      root = owners.of_pixel(p)
      root == no_owner or (0 <= root < labels.size and labels[root].parent == root)
    }
}

spec fn are_measured(labels: [Label], owners: Owners) -> Bool {
  every at in 0..labels.size {
    if labels[at].parent == at { is_group(labels[at].region, owners, at) }
  }
}

// Says that a root's pixels are connected, and that its region measures them.
spec fn is_group(region: Region, owners: Owners, root: Int) -> Bool {
  opaque

  region.measures(owners.pixels_of(root)) and every p: Point {
    if owners.of_pixel(p) == root { owners.field.connects(region.first(), p) }
  }
}

spec fn are_in_order(labels: [Label]) -> Bool {
  every later in 0..labels.size {
    every earlier in 0..later {
      labels[earlier].region.first().is_before(labels[later].region.first())
    }
  }
}

inline spec fn Forest.owns(self, p: Point) -> Bool { @owners.of_pixel(p) != no_owner }

inline spec fn Forest.is_root(self, label: Int) -> Bool {
  0 <= label < @labels.size and @labels[label].parent == label
}

inline spec fn Forest.root_of(self, label: Int) -> Int {
  require 0 <= label < @labels.size

  @owners.of_pixel(@labels[label].region.first())
}

spec fn Forest.starts_before(self, p: Point) -> Bool {
  every at in 0..@labels.size { @labels[at].region.first().is_before(p) }
}

// Says that it has the labels that `earlier` had, and that pixels which shared a root still do.
spec fn Forest.grew_from(self, earlier: Forest) -> Bool {
  identical(@owners.field, earlier.owners.field)
    and @labels.size >= earlier.labels.size
    and (every at in 0..earlier.labels.size {
      @labels[at].region.first() == earlier.labels[at].region.first()
    })
    and every p: Point {
      root = earlier.owners.of_pixel(p)
      if 0 <= root < earlier.labels.size { @owners.of_pixel(p) == @root_of(root) }
    }
}

// Says too that it has no new labels or pixels.
spec fn Forest.only_joined(self, earlier: Forest) -> Bool {
  @grew_from(earlier)
    and @labels.size == earlier.labels.size
    and every p: Point { @owns(p) == earlier.owns(p) }
}

spec fn have_same_roots(a: [Label], b: [Label]) -> Bool {
  a.size == b.size and every at in 0..a.size {
    a[at].region == b[at].region and (a[at].parent == at) == (b[at].parent == at)
  }
}

inline fn Forest.find_root(edit self, label: Int) -> Int {
  proved require 0 <= label < @labels.size
  claim never panics
  claim identical(@owners, old @owners) and have_same_roots(@labels, old @labels)
  claim result == @root_of(label) and @is_root(result)

  var at = label
  while @labels[at].parent != at {
    // Shortening the path changes no label's root.
    invariant have_same_roots(@labels, old @labels) and are_linked(@labels, @owners)
    invariant 0 <= at <= label
      and @owners.of_pixel(@labels[at].region.first()) == (old self).root_of(label)
    decreases at

    grandparent = @labels[@labels[at].parent].parent
    @labels[at].parent = grandparent
    at = grandparent
  }

  at
}

// Joins the regions of two roots, and returns the one that's left.
inline fn Forest.merge(edit self, a: Int, b: Int) -> Int {
  proved require @is_root(a), @is_root(b)
  proved require @owners.field.connects(@labels[a].region.first(), @labels[b].region.first())
  claim never panics
  claim result == min(a, b) and @is_root(result) and @only_joined(old self)
  claim every p: Point {
    was = (old @owners).of_pixel(p)
    @owners.of_pixel(p) == if was == max(a, b) { result } else { was }
  }

  if a == b { return a }

  (earlier, later) = (min(a, b), max(a, b))
  spec before = @owners
  @owners = proof_only(
    Owners.given_by(before.field, p => if before.of_pixel(p) == later {
      earlier
    } else {
      before.of_pixel(p)
    })
  )
  absorbed = @labels[later].region
  proof groups_merge(before, @owners, @labels[earlier].region, earlier, absorbed, later)
  proof other_groups_stay(@labels, before, @owners, earlier, later)
  @labels[earlier].region = @labels[earlier].region.joined_to(absorbed)
  @labels[later].parent = earlier
  earlier
}

// Says that they're like `earlier`, but with a piece's pixels given to `root`.
spec fn Owners.gave(self, earlier: Owners, piece: Piece, root: Int) -> Bool {
  identical(@field, earlier.field) and every p: Point {
    @of_pixel(p) == if piece.covers(p) { root } else { earlier.of_pixel(p) }
  }
}

spec fn Forest.can_add(self, piece: Piece) -> Bool {
  piece.is_part_of(@owners.field) and @starts_before(piece.first()) and every p: Point {
    if piece.covers(p) { not @owns(p) }
  }
}

// Adds a piece to the region that it's connected to.
inline fn Forest.add_piece(edit self, piece: Piece, root: Int) {
  proved require @can_add(piece), @is_root(root)
  proved require @owners.field.connects(@labels[root].region.first(), piece.first())
  claim never panics
  claim @grew_from(old self) and @is_root(root) and @owners.gave(old @owners, piece, root)

  spec before = @owners
  @owners = proof_only(
    Owners.given_by(before.field, p => if piece.covers(p) { root } else { before.of_pixel(p) })
  )
  proof piece_joins_group(before, @owners, @labels[root].region, root, piece)
  proof other_groups_stay(@labels, before, @owners, root, root)
  @labels[root].region = @labels[root].region.joined_to(Region.of(piece))
}

// Starts a region with a piece.
inline fn Forest.add_label(edit self, piece: Piece) {
  proved require @can_add(piece)
  claim never panics
  claim @grew_from(old self) and @is_root(@labels.size - 1)
  claim @owners.gave(old @owners, piece, @labels.size - 1)
  claim @starts_before(point(piece.right, piece.top))

  root = @labels.size
  spec before = @owners
  @owners = proof_only(
    Owners.given_by(before.field, p => if piece.covers(p) { Int(root) } else { before.of_pixel(p) })
  )
  proof piece_starts_group(before, @owners, root, piece)
  proof other_groups_stay(@labels, before, @owners, root, root)
  @labels.push(Label { parent: root, region: Region.of(piece) })
}

inline fn Region.of(piece: Piece) -> Region {
  Piece { left, top, right, bottom } = piece
  Region { area: Int(right - left) * Int(bottom - top), first_x: left, left, top, right, bottom }
}

// `later` starts after this region in reading order, so the first pixel and the top stay.
inline fn Region.joined_to(self, later: Region) -> Region {
  Region {
    ..self,
    area: @area + later.area,
    left: min(@left, later.left),
    right: max(@right, later.right),
    bottom: max(@bottom, later.bottom),
  }
}
