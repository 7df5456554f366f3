// Erases specks, and then fills pinholes.

part of cutout

// A cleaned mask, and the flaws that were mended. Each is as its step found it, so a pinhole's area
// counts any speck that was erased from it.
pub data Cleaned { mask: Mask, flaws: List<Flaw> }

// Sets the pixels of each speck that `specks` would list to 0. Then each pinhole that `pinholes`
// would list in that result takes the least opacity among the pixels that touch it from outside.
pub fn Mask.clean(
  self,
  specks_smaller_than: Int,
  pinholes_smaller_than: Int,
  cutoffs: Cutoffs = default_cutoffs,
  least_strength: u8 = 0,
) -> Cleaned {
  erased = @mend(:speck, specks_smaller_than, cutoffs, least_strength)
  filled = erased.mask.mend(:pinhole, pinholes_smaller_than, cutoffs, least_strength)
  Cleaned { mask: filled.mask, flaws: erased.flaws + filled.flaws }
}

// Takes one of cleaning's two steps.
fn Mask.mend(
  self,
  kind: FlawKind,
  smaller_than: Int,
  cutoffs: Cutoffs,
  least_strength: u8,
) -> Cleaned {
  sieve = Sieve { kind, cutoffs }
  found = @find(Query { sieve, smaller_than, least_strength, wants_pieces: true })
  opacities = parallel.map(found.pieces, own => if kind is :speck {
    u8(0)
  } else {
    @least_around(own, cutoffs)
  })

  var marks = List<Stroke>()
  for at, own in found.pieces { strokes.add(edit marks, own, opacities[at]) }
  Cleaned { mask: @painted(marks), flaws: found.flaws }
}

// Returns the least opacity that touches a pinhole from outside. Its own pixels are below the solid
// cutoff, and those around it aren't, or they'd be part of it.
fn Mask.least_around(self, pinhole: [Piece], cutoffs: Cutoffs) -> u8 {
  255 - @peak(:transparency(cutoffs.solid), pinhole.map(piece => piece.with_neighbors()))
}
