// Gives the package's own code one shape for a gap, where its callers have two.
//
// Other code looks at a gap only through `Part.view`, so a `:gap` and a `:described_gap` with the
// default description are the same to it, and it may make either. A caller is only ever shown the
// `:gap`, since `parts` lists what's in the trees, where the default description has no label.
part of scaffolds

data Gap { length: Int, kind: GapKind, description: read GapDescription }

// A part, with one case for every gap. It borrows from the part, so looking at one copies nothing.
type PartView = piece(read Span, Direction) | scaffold(Str, Direction) | gap(Gap)

fn Part.view(self) -> PartView {
  match self {
    :piece(span, direction) => :piece(span, direction)
    :scaffold(name, direction) => :scaffold(name, direction)
    :gap(length, kind) => :gap(Gap { length, kind, description: default_description })
    :described_gap(length, kind, description) => :gap(Gap { length, kind, description })
  }
}

// Returns a longer gap, which is written as the same case.
fn Part.lengthened(self, extra: Int) -> Part {
  match self {
    :gap(length, kind) => :gap(length + extra, kind)
    :described_gap(length, kind, description) => :described_gap(length + extra, kind, description)
    else => panic("only a gap is lengthened")
  }
}
