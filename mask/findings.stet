// What a search keeps of the flaws that it finds. Listing keeps less, which saves time and memory.

part of cutout

// Flaws in reading order.
data Listed { flaws: List<Flaw> = [] }

// Flaws in reading order, and each one's own pixels. They're in two lists so that cleaning can
// return the flaws without copying them.
type Traced { flaws: List<Flaw> = [], pieces: List<List<Piece>> = [] }
  claim @pieces.size == @flaws.size

trait Findings: Owned {
  const needs_pieces: Bool
  spec all(self) -> [Flaw]

  // Says that any pieces that it keeps are their flaws' own pixels.
  spec is_right_in(self, field: Field) -> Bool

  with_room(count: Size) -> Self uses nothing

  add(edit self, flaw: Flaw, blob: Blob, field: ProofOnly<Field>) uses nothing
    proved require blob.is_area_in(field), not (Self.needs_pieces and blob.is_sampled)

  append(edit self, take later: Self) uses nothing
}

Listed is Findings {
  needs_pieces = false
  spec fn all(self) -> [Flaw] { @flaws }
  spec fn is_right_in(self, _field: Field) -> Bool { true }

  inline fn with_room(count: Size) -> Listed {
    var found = Listed {}
    found.flaws.reserve(count)
    found
  }

  inline fn add(edit self, flaw: Flaw, _blob: Blob, _field: ProofOnly<Field>) { @flaws.push(flaw) }
  inline fn append(edit self, take later: Listed) { @flaws.append(later.flaws) }
}

Traced is Findings {
  needs_pieces = true
  spec fn all(self) -> [Flaw] { @flaws }

  spec fn is_right_in(self, field: Field) -> Bool {
    every at in 0..@flaws.size { make_up_area(@pieces[at], field, @flaws[at].first()) }
  }

  inline fn with_room(count: Size) -> Traced {
    var found = Traced {}
    found.flaws.reserve(count)
    found.pieces.reserve(count)
    found
  }

  inline fn add(edit self, flaw: Flaw, blob: Blob, field: ProofOnly<Field>) {
    @push(flaw, blob.pieces(field))
  }

  inline fn append(edit self, take later: Traced) {
    @flaws.append(later.flaws)
    @pieces.append(later.pieces)
  }
}

inline fn Traced.push(edit self, flaw: Flaw, take own: List<Piece>) {
  @flaws.push(flaw)
  @pieces.push(own)
}
