// Lemmas about labeling.

part of regions

proof fn same_pixels_measure_alike(region: Region, a: Field, b: Field) {
  require a.is_valid(), b.is_valid(), region.measures(a), every p: Point { a.has(p) == b.has(p) }
  claim region.measures(b)

  fields.part_is_no_larger(a, b)
  fields.part_is_no_larger(b, a)
}

proof fn measures_join(earlier: Region, a: Field, later: Region, b: Field, whole: Field) {
  require a.is_valid(), b.is_valid(), whole.is_valid()
  require earlier.measures(a), later.measures(b), earlier.first().is_before(later.first())
  require every p: Point {
    whole.has(p) == (a.has(p) or b.has(p)) and not (a.has(p) and b.has(p))
  }

  claim 0 <= earlier.area + later.area < 1 << 62
  claim earlier.joined_to(later).measures(whole)

  fields.sizes_add(a, b, whole)
}

proof fn rectangle_is_measured(piece: Piece, field: Field) {
  require field.is_valid(), piece.is_part_of(field)
  claim Region.of(piece).measures(field.within(piece.left, piece.top, piece.right, piece.bottom))
  claim every p: Point {
    if piece.covers(p) { field.connects(piece.first(), p) }
  } by {
    fields.rectangle_is_connected(field, piece.first(), p)
  }

  pixels = field.within(piece.left, piece.top, piece.right, piece.bottom)
  fields.rectangle_is_counted(field, piece.left, piece.top, piece.right, piece.bottom)
  prove pixels.has(piece.first()) and pixels.has(point(piece.right - 1, piece.bottom - 1))
}

proof fn other_groups_stay(labels: [Label], before: Owners, after: Owners, a: Int, b: Int) {
  require before.field.is_valid(),
    identical(after.field, before.field),
    are_measured(labels, before)
  require every p: Point {
    (was, now) = (before.of_pixel(p), after.of_pixel(p))
    was == now or (now == a and (was == b or was == no_owner))
  }

  claim every at in 0..labels.size {
    if labels[at].parent == at and at != a and at != b { is_group(labels[at].region, after, at) }
  } by {
    same_pixels_measure_alike(labels[at].region, before.pixels_of(at), after.pixels_of(at))
  }
}

// A root's group is still one after it gets some connected pixels that start later.
proof fn group_grows(
  before: Owners,
  after: Owners,
  region: Region,
  root: Int,
  later: Region,
  added: Field,
) {
  spec field = before.field

  require field.is_valid(), identical(after.field, field), root >= 0, is_group(region, before, root)
  require added.is_valid(), later.measures(added), region.first().is_before(later.first())
  require field.connects(region.first(), later.first())
  require every p: Point {
    if added.has(p) {
      field.connects(later.first(), p) and before.of_pixel(p) != root
    }
  }

  require every p: Point {
    (after.of_pixel(p) == root) == (before.of_pixel(p) == root or added.has(p))
  }

  claim 0 <= region.area + later.area < 1 << 62
  claim is_group(region.joined_to(later), after, root)

  measures_join(region, before.pixels_of(root), later, added, after.pixels_of(root))
}

proof fn groups_merge(
  before: Owners,
  after: Owners,
  region: Region,
  root: Int,
  absorbed: Region,
  other: Int,
) {
  require before.field.is_valid(), identical(after.field, before.field), 0 <= root < other
  require is_group(region, before, root), is_group(absorbed, before, other)
  require region.first().is_before(absorbed.first()),
    before.field.connects(region.first(), absorbed.first())
  require every p: Point {
    after.of_pixel(p) == if before.of_pixel(p) == other { root } else { before.of_pixel(p) }
  }

  claim 0 <= region.area + absorbed.area < 1 << 62
  claim is_group(region.joined_to(absorbed), after, root)

  group_grows(before, after, region, root, absorbed, before.pixels_of(other))
}

proof fn piece_joins_group(before: Owners, after: Owners, region: Region, root: Int, piece: Piece) {
  require before.field.is_valid(), after.gave(before, piece, root), root >= 0
  require is_group(region, before, root), piece.is_part_of(before.field)
  require region.first().is_before(piece.first()),
    before.field.connects(region.first(), piece.first())
  require every p: Point {
    if piece.covers(p) { before.of_pixel(p) == no_owner }
  }

  claim 0 <= region.area + Region.of(piece).area < 1 << 62
  claim is_group(region.joined_to(Region.of(piece)), after, root)

  rectangle_is_measured(piece, before.field)
  added = before.field.within(piece.left, piece.top, piece.right, piece.bottom)
  group_grows(before, after, region, root, Region.of(piece), added)
}

proof fn piece_starts_group(before: Owners, after: Owners, root: Int, piece: Piece) {
  require before.field.is_valid(), after.gave(before, piece, root), piece.is_part_of(before.field)
  require every p: Point { before.of_pixel(p) != root }
  claim is_group(Region.of(piece), after, root)

  rectangle_is_measured(piece, before.field)
  added = before.field.within(piece.left, piece.top, piece.right, piece.bottom)
  same_pixels_measure_alike(Region.of(piece), added, after.pixels_of(root))
}

proof fn runs_stay(before: Forest, after: Forest, runs: [Run], y: Int, end: Int) {
  require after.grew_from(before), before.has_runs(runs, y, end)
  claim after.has_runs(runs, y, end)
}

proof fn edges_give_run(edges: [u32], field: Field, top: Int, bottom: Int, number: Int) {
  spec (start, end) = (edges[2 * number], edges[2 * number + 1])
  spec done = edges.get(2 * number - 1) else 0

  require are_edges(edges, field, top, field.width), rows_are_alike(field, top, bottom)
  require field.is_valid(), 0 <= 2 * number < edges.size - 1

  claim (number == 0 or done < start) and start < end <= field.width
  claim field.fills(start, top, end, bottom)
  claim every p: Point {
    if top <= p.y < bottom and done <= p.x < start { not field.has(p) }
  }
}

// A run that touches a piece from above connects its region to that piece.
proof fn run_connects(forest: Forest, run: Run, piece: Piece) {
  spec field = forest.owners.field

  require forest.has_run(run, piece.top - 1), piece.is_part_of(field)
  require run.end >= piece.left, run.start <= piece.right

  claim forest.is_root(forest.root_of(run.label))
  claim field.connects(forest.labels[forest.root_of(run.label)].region.first(), piece.first())

  root = forest.root_of(run.label)
  upper = point(max(run.start, piece.left - 1), piece.top - 1)
  lower = point(min(max(upper.x, piece.left), piece.right - 1), piece.top)
  prove forest.owners.of_pixel(upper) == root and forest.is_root(root)
  region = forest.labels[root].region
  unfold is_group(region, forest.owners, root)
  fields.rectangle_is_connected(field, piece.first(), lower)
}

// Once every row has been read, each root has a whole area.
proof fn root_is_area(forest: Forest, root: Int) {
  spec field = forest.owners.field

  require forest.has_swept(field.height, field.height, 0), forest.is_root(root)

  claim forest.labels[root].region.is_area_in(field)
  claim every p: Point {
    field.connects(forest.labels[root].region.first(), p) == (forest.owners.of_pixel(p) == root)
  }

  (region, pixels) = (forest.labels[root].region, forest.owners.pixels_of(root))
  same_pixels_measure_alike(region, pixels, field.area_of(region.first()))
}

// And each area has a root that starts where it does.
proof fn area_has_root(forest: Forest, p: Point) {
  spec (field, root) = (forest.owners.field, forest.owners.of_pixel(p))

  require forest.has_swept(field.height, field.height, 0), field.area_of(p).starts_at(p)

  claim forest.is_root(root) and forest.labels[root].region.first() == p

  prove field.has(p) and forest.is_root(root)
  region = forest.labels[root].region
  unfold is_group(region, forest.owners, root)
}

// A run only has to be kept if its region is still below the limit, since regions never shrink.
proof fn run_is_kept(
  before: Forest,
  after: Forest,
  kept: [LabeledPiece],
  run: LabeledPiece,
  limit: Int,
) {
  spec field = after.owners.field

  require after.grew_from(before), before.has_kept(kept, limit)
  require after.is_root(run.label), after.has_piece(run)
  require every p: Point {
    if after.owns(p) { before.owns(p) or run.piece.covers(p) }
  }

  claim after.has_kept(kept + [run], limit)
  claim after.labels[run.label].region.area < limit or after.has_kept(kept, limit)

  prove every p: Point {
    if run.piece.covers(p) {
      after.labels[run.label].region.area <= field.area_of(p).size()
    }
  } by {
    group_is_no_larger(after, run.label, p)
  }
}

proof fn group_is_no_larger(forest: Forest, root: Int, p: Point) {
  require forest.is_root(root), forest.owners.of_pixel(p) == root
  claim forest.labels[root].region.area <= forest.owners.field.area_of(p).size()

  (field, region) = (forest.owners.field, forest.labels[root].region)
  fields.part_is_no_larger(forest.owners.pixels_of(root), field.area_of(p))
}

proof fn runs_make_up_region(forest: Forest, kept: [LabeledPiece], limit: Int, blob: Blob) {
  spec (field, root) = (forest.owners.field, forest.owner_of(blob))

  require forest.has_swept(field.height, field.height, 0), forest.has_kept(kept, limit)
  require forest.has_region_of(blob), blob.is_sampled == (blob.area >= limit)
  require every p: Point {
    any_covers(blob.kept, p)
      == (blob.region().area > 1
        and forest.owners.of_pixel(p) == root
        and any run in kept { run.piece.covers(p) })
  }

  claim blob.is_area_in(field)

  first = blob.first()
  root_is_area(forest, root)
  prove every p: Point {
    if field.connects(first, p) { field.area_of(p).size() == blob.region().area }
  } by {
    fields.area_is_shared(field, first, p)
  }
}

pub proof fn lone_pixel_is_its_bounds(region: Region, field: Field) {
  require region.is_area_in(field)
  claim region.area >= 1
  claim if region.area == 1 {
    every p: Point { field.connects(region.first(), p) == (p == region.first()) }
  }

  claim if region.area == 1 {
    region.left == region.first_x
      and region.right == region.left + 1
      and region.bottom == region.top + 1
  }
}

pub proof fn pieces_are_inside(area: [Piece], field: Field, first: Point) {
  require field.is_valid(), make_up_area(area, field, first)
  claim every piece in area { piece.is_within(field.width, field.height) }
  claim if field.encloses(first) {
    every piece in area {
      piece.left > 0 and piece.top > 0 and piece.is_within(field.width - 1, field.height - 1)
    }
  }

  prove every piece in area {
    any_covers(area, point(piece.left, piece.top))
      and any_covers(area, point(piece.right - 1, piece.bottom - 1))
  }
}

pub proof fn runs_are_inside(blob: Blob, runs: [Piece], field: Field) {
  require field.is_valid(), blob.is_area_in(field)
  require blob.runs() is :all(own) | :sample(own) and own == runs
  claim every piece in runs { piece.is_within(field.width, field.height) }

  prove every piece in runs { any_covers(runs, point(piece.right - 1, piece.bottom - 1)) }
}
