// The plain values that the package's users and its inner modules both speak of.

// Which way something faces, compared with the sequence that it's seen from.
pub type Direction = forward | reversed

// The direction that results from facing this way inside something that faces `outer`.
pub fn Direction.inside(self, outer: Direction) -> Direction {
  if self == outer { :forward } else { :reversed }
}

// Whether a gap's length is known, or is only an estimate.
pub type GapKind = known | estimated

// A gap's letter in AGP: N if it has a size, or U if its size is unknown.
pub type GapLetter = n | u

// What AGP says of a gap, apart from its length. Carrying and measuring ignore it.
pub data GapDescription {
  letter: GapLetter = :n,
  gap_type: Text = "scaffold",
  has_linkage: Bool = true,
  evidence: Text = "unspecified",
}

// What a gap has if it's given no description.
pub const default_description = GapDescription {}
