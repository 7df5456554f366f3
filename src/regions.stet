// Finds a picture's connected regions from its runs of pixels, by union-find. It knows nothing of
// tiles, so their edges can't split a region. Pixels that share a side or a corner are connected.

// Noise can make millions of regions, so their coordinates are kept narrow. `right` and `bottom`
// are just past the region, and `first_x` is its leftmost pixel in its top row.
pub data Region { area: Int, first_x: u32, left: u32, top: u32, right: u32, bottom: u32 }

// Pixels from `start` up to but not including `end`, and a label of the region that they're in.
type Run { start: u32, end: u32, label: Int }

// Labels are given out in reading order, and a merged region keeps its earliest one.
type Label { parent: Int, region: Region }

pub type Finder {
  labels: List<Label> = [],
  // The last strip's runs, and spare room for the next one's.
  above: List<Run> = [],
  spare: List<Run> = [],
}

pub fn Finder.new() -> Finder { Finder {} }

// Adds the rows from `top` up to `bottom`, which are all alike and come right below the last ones.
// `edges` has the start and the end of each run, from left to right, with a gap between runs.
pub fn Finder.add_strip(edit self, edges: [u32], top: u32, bottom: u32) {
  require edges.size % 2 == 0, top < bottom

  @spare.clear()
  var next = 0
  for at in 0..edges.size by 2 {
    start = edges[at]
    end = edges[at + 1]
    area = Int(end - start) * Int(bottom - top)
    piece = Region { area, first_x: start, left: start, top, right: end, bottom }

    // A run above that only meets this one at a corner ends at `start`, or starts at `end`.
    while next < @above.size and @above[next].end < start { next += 1 }
    var label = @labels.size
    if next < @above.size and @above[next].start <= end {
      label = find_root(edit @labels, @above[next].label)
      while next + 1 < @above.size and @above[next + 1].start <= end {
        next += 1
        label = merge(edit @labels, label, find_root(edit @labels, @above[next].label))
      }

      @labels[label].region.absorb(piece)
    } else {
      @labels.push(Label { parent: label, region: piece })
    }

    @spare.push(Run { start, end, label })
  }

  swap(edit @above, edit @spare)
}

// Visits each whole region, in the reading order of their first pixels. Add every strip first.
pub fn Finder.each_region(self, visit: fn(Region)) {
  for at, label in @labels {
    if label.parent == at { visit(label.region) }
  }
}

inline fn find_root(edit labels: [Label], label: Int) -> Int {
  var at = label
  while labels[at].parent != at {
    grandparent = labels[labels[at].parent].parent
    labels[at].parent = grandparent
    at = grandparent
  }

  at
}

// Joins the regions of two roots, and returns the one that's left.
inline fn merge(edit labels: [Label], a: Int, b: Int) -> Int {
  if a == b { return a }

  (earlier, later) = (min(a, b), max(a, b))
  absorbed = labels[later].region
  labels[earlier].region.absorb(absorbed)
  labels[later].parent = earlier
  earlier
}

// `later` starts after this region in reading order, so the first pixel and the top stay.
inline fn Region.absorb(edit self, later: Region) {
  @area += later.area
  @left = min(@left, later.left)
  @right = max(@right, later.right)
  @bottom = max(@bottom, later.bottom)
}
