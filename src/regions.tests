// Tests don't keep the proof's field, so any will do.
fn new_finder() -> Finder {
  Finder(
    Limits { listed: Int.max_value(), traced: Int.max_value() },
    proof_only(Field.of(0, 0, _ => false)),
  )
}

// Returns the regions of a picture whose pixels are drawn with #.
fn regions_in(lines: [Str]) -> List<Region> {
  var finder = new_finder()
  for y, line in lines {
    padded = ".{line}."
    var edges = List<u32>()
    for x in 0..=line.size {
      if padded[x] != padded[x + 1] { edges.push(u32(x)) }
    }

    finder.add_strip(edges, u32(y), u32(y + 1))
  }

  finder.blobs().map(blob => blob.region())
}

fn areas_in(lines: [Str]) -> List<Int> { regions_in(lines).map(region => region.area) }

test "a corner connects pixels, and a gap doesn't" {
  expect areas_in(["#..", ".#.", "#.#"]) == [4]
  expect areas_in(["#..#", "....", "#.##"]) == [1, 1, 1, 2]
  expect areas_in(["#...#", "..#.."]) == [1, 1, 1]
}

test "a ring is counted once" { expect areas_in(["###", "#.#", "###"]) == [8] }

test "branches that meet further down are one region, which starts at its first pixel" {
  expect regions_in(["....#", "#.#.#", "#####", "#...."])
    == [Region { area: 10, first_x: 4, left: 0, top: 0, right: 5, bottom: 4 }]
}

test "a strip counts each of its rows" {
  var finder = new_finder()
  finder.add_strip([0, 3], 0, 64)
  finder.add_strip([3, 4], 64, 65)
  expect finder.blobs().map(blob => blob.region().area) == [193]
}
