// Says which opacities can be part of a speck or a pinhole.

part of cutout

// A speck's pixels are above `clear`, and a pinhole's are below `solid`. They're checked as they're
// made, so that listing flaws can't fail.
pub type Cutoffs { pub readonly clear: u8, pub readonly solid: u8 } where clear < solid

pub Cutoffs is Equal

// With these, every soft pixel counts.
pub const default_cutoffs: Cutoffs = Cutoffs { clear: 0, solid: 255 }

pub fn Cutoffs.new(clear: u8 = 0, solid: u8 = 255) -> Cutoffs fails Error {
  claim never panics
  claim terminates
  claim succeeds == (clear < solid)
  claim if succeeds { result.clear == clear and result.solid == solid }

  if clear >= solid { fail :bad_cutoffs(clear, solid) }
  Cutoffs { clear, solid }
}

// Picks out the pixels that could be part of one kind of flaw.
data Sieve { kind: FlawKind, cutoffs: Cutoffs }

spec fn Sieve.includes(self, opacity: u8) -> Bool {
  match @kind {
    :speck => opacity > @cutoffs.clear
    :pinhole => opacity < @cutoffs.solid
  }
}
