// Erases the faint rims that are left where specks were erased.

part of cutout

// Says that, once this mask's specks are `erased`, `rim` is a whole area of pixels above 0 that's
// small and faint, and touches a pixel of one of those specks.
pub spec fn Mask.has_rim(
  self,
  erased: Step,
  smaller_than: Int,
  cutoffs: Cutoffs,
  rim: Flaw,
) -> Bool {
  rim.kind is :speck
    and erased.mask.has_flaw(rim, default_cutoffs)
    and rim.area < smaller_than
    and rim.strength <= cutoffs.clear
    and @touches_speck(erased, cutoffs, rim)
}

spec fn Mask.touches_speck(self, erased: Step, cutoffs: Cutoffs, area: Flaw) -> Bool {
  opaque

  any own: Point {
    any p: Point {
      erased.mask.is_in_flaw(area, default_cutoffs, own.x, own.y)
        and own.touches(p)
        and @is_in_any(erased.flaws, cutoffs, p.x, p.y)
    }
  }
}

// Says that `step` lists just the rims, and that its mask is the `erased` one with their own pixels
// at 0, and every other pixel as it was.
pub spec fn Mask.has_rim_step(
  self,
  erased: Step,
  smaller_than: Int,
  cutoffs: Cutoffs,
  step: Step,
) -> Bool {
  flaws_are_in_order(step.flaws)
    and (every rim: Flaw {
      step.flaws.has(rim) == @has_rim(erased, smaller_than, cutoffs, rim)
    })
    and erased.mask.has_mended(all_that_shows, step)
}

const all_that_shows = Sieve { kind: :speck, cutoffs: default_cutoffs }

fn Mask.erase_rims(self, erased: Step, smaller_than: Int, cutoffs: Cutoffs) -> Step {
  proved require @has_mended(Sieve { kind: :speck, cutoffs }, erased)
  proved require every speck in erased.flaws { speck.area < smaller_than }
  claim never panics
  claim @has_rim_step(erased, smaller_than, cutoffs, result)

  erased.mask.mend_found(@find_rims(erased, smaller_than, cutoffs), all_that_shows)
}

fn Mask.find_rims(self, erased: Step, smaller_than: Int, cutoffs: Cutoffs) -> Traced {
  spec field = erased.mask.field(all_that_shows)
  proved require @has_mended(Sieve { kind: :speck, cutoffs }, erased)
  proved require every speck in erased.flaws { speck.area < smaller_than }
  claim never panics
  claim flaws_are_in_order(result.flaws) and result.is_right_in(field)
  claim every rim: Flaw {
    result.flaws.has(rim) == @has_rim(erased, smaller_than, cutoffs, rim)
  }

  if cutoffs.clear == 0 or erased.flaws.is_empty() { return Traced {} }

  nearby = @near_specks(erased, smaller_than, proof_only(cutoffs))
  query = Query { sieve: all_that_shows, smaller_than, least_strength: 0 }
  small = nearby.find<Traced>(query)
  prove every rim: Flaw {
    if @has_rim(erased, smaller_than, cutoffs, rim) { small.flaws.has(rim) }
  } by {
    rim_is_nearby(self, erased, nearby, smaller_than, cutoffs, rim)
  }

  var rims = Traced {}
  for at, area in small.flaws {
    invariant flaws_are_in_order(rims.flaws) and rims.is_right_in(field)
    invariant come_before(rims.flaws, small.flaws[at..])
    invariant every rim: Flaw {
      rims.flaws.has(rim)
        == (small.flaws[..at].has(rim) and @has_rim(erased, smaller_than, cutoffs, rim))
    }

    proof regions.pieces_are_inside(small.pieces[at], nearby.field(all_that_shows), area.first())
    near = pieces.with_neighbors(small.pieces[at], @width, @height)

    // It's a rim if something in or beside it was above the cutoff, and nothing is now.
    (was, now) = (@peak(:opacity, near), erased.mask.peak(:opacity, near))
    proof peaks_show_rim(self, erased, nearby, smaller_than, cutoffs, area, near)
    if now <= cutoffs.clear < was {
      proof rim_is_nearby(self, erased, nearby, smaller_than, cutoffs, area)
      rims.push(area, small.pieces[at])
    }
  }

  rims
}

// Says that `other` is like the `erased` mask as far as `reach` from each erased pixel.
spec fn Mask.is_alike_near(self, erased: Step, cutoffs: Cutoffs, reach: Int, other: Mask) -> Bool {
  other.width == erased.mask.width and other.height == erased.mask.height and every p: Point {
    if @is_in_any(erased.flaws, cutoffs, p.x, p.y) { erased.mask.agrees_around(other, p, reach) }
  }
}

spec fn Mask.agrees_around(self, other: Mask, middle: Point, reach: Int) -> Bool {
  every y in 0..@height {
    every x in 0..@width {
      if middle.is_within(reach, point(x, y)) { other.pixel(x, y) == @pixel(x, y) }
    }
  }
}

// Returns the erased mask, cleared where it's too far from every speck to hold a rim. Grainy haze
// can have millions of small areas, and this spares the search from measuring them all.
fn Mask.near_specks(self, erased: Step, reach: Int, _cutoffs: ProofOnly<Cutoffs>) -> Mask {
  proved require @has_mended(Sieve { kind: :speck, cutoffs: _cutoffs }, erased)
  proved require reach > 0
  claim never panics
  claim @is_alike_near(erased, _cutoffs, reach, result)

  if not @is_worth_windowing(erased.flaws.size, reach) { return erased.mask }

  proof flaws_are_inside(self, erased.flaws, _cutoffs)
  marks = erased.flaws.map(speck => {
    Stroke { piece: speck.bounds.piece().grown(u32(reach), @width, @height), opacity: 255 }
  })

  windows = @tiling().filled(0).painted(marks)
  prove every p: Point {
    every y in 0..@height {
      every x in 0..@width {
        if @is_in_any(erased.flaws, _cutoffs, p.x, p.y) and p.is_within(reach, point(x, y)) {
          windows.pixel(x, y) == 255
        }
      }
    }
  } by {
    prove any_bounds_hold(erased.flaws, p.x, p.y)
    prove any_paints(marks, point(x, y), 255)
  }

  erased.mask.blended(windows, :intersect)
}

// A speck's window goes `reach` to each side of it. Windows that add up to more than the picture
// could take longer to paint than they save.
fn Mask.is_worth_windowing(self, speck_count: Size, reach: Int) -> Bool {
  proved require reach > 0
  claim never panics
  claim if result { reach <= max_side }

  if reach > max_side { return false }

  window_side = i128(2 * reach)
  window_area = window_side * window_side
  speck_count * window_area <= @width * @height
}

inline fn Rect.piece(self) -> Piece {
  Piece { left: u32(@x), top: u32(@y), right: u32(@x + @width), bottom: u32(@y + @height) }
}
