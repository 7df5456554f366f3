// A blob is a connected area that a search found: its measurements, and where its pixels are.

part of regions

// Read it by `region` and `runs`. Holding those two would take 8 more bytes, which slows the search
// of a picture that has millions of blobs.
pub type Blob {
  area: Int,
  first_x: u32,
  left: u32,
  top: u32,
  right: u32,
  bottom: u32,
  pub readonly is_sampled: Bool,
  kept: List<Piece>,
}

pub type Runs =
  | lone_pixel  // Most dust is lone pixels, which are quicker to find with no list.
  | all([Piece])
  | sample([Piece])  // Only some of a large area's.

// A lone pixel needs no runs.
pub inline fn Blob.new(region: Region, take runs: List<Piece>, is_sampled: Bool = false) -> Blob {
  Region { area, first_x, left, top, right, bottom } = region
  Blob { area, first_x, left, top, right, bottom, is_sampled, kept: runs }
}

pub inline fn Blob.region(self) -> Region {
  Blob { area, first_x, left, top, right, bottom, .. } = self
  Region { area, first_x, left, top, right, bottom }
}

pub inline fn Blob.runs(self) -> Runs {
  if @is_sampled { :sample(@kept) } else if @area == 1 { :lone_pixel } else { :all(@kept) }
}

pub inline spec fn Blob.first(self) -> Point { @region().first() }

// Says that it's one of the field's areas, and that its runs are what they're said to be.
pub spec fn Blob.is_area_in(self, field: Field) -> Bool {
  opaque

  @region().is_area_in(field) and match @runs() {
    :lone_pixel => true
    :all(runs) => make_up_area(runs, field, @first())
    :sample(runs) => every p: Point {
      if any_covers(runs, p) { field.connects(@first(), p) }
    }
  }
}

// Says that the pieces have just the pixels that are connected to `first`.
pub spec fn make_up_area(pieces: [Piece], field: Field, first: Point) -> Bool {
  every p: Point { any_covers(pieces, p) == field.connects(first, p) }
}

pub fn Blob.pieces(self, _field: ProofOnly<Field>) -> List<Piece> {
  proved require @is_area_in(_field), not @is_sampled
  claim never panics
  claim make_up_area(result, _field, @first())

  if @runs() is :all(runs) { return copy runs }
  [Piece { left: @left, top: @top, right: @right, bottom: @bottom }]
}

pub spec fn any_starts_at(found: [Blob], p: Point) -> Bool {
  any blob in found { blob.first() == p }
}

// Says that each region's first pixel comes after those of the ones before it, so none is repeated.
pub spec fn are_in_reading_order(found: [Blob]) -> Bool {
  every later in 0..found.size {
    every earlier in 0..later { found[earlier].first().is_before(found[later].first()) }
  }
}
