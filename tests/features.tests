import scaffolds {
  Assembly, CarriedFeature, Direction, Feature, Fragment, GapDescription, Position, Span,
}
import ./sample { piece, sample, segment, three_sources }

fn feature(name: Str, start: Int, end: Int, direction: Direction = :forward) -> Feature {
  Feature { span: Span(name, start, end), direction }
}

// Carries a feature that spans the estimated gap, from the sample to an edited copy of it.
fn across_the_gap(edited: Assembly) -> CarriedFeature {
  sample().lift_to(edited, :sequence("s")).feature(feature("s", 50, 80))
}

test "a feature changes strand when what holds it is reversed" {
  assembly = sample()
  up = assembly.lift(:top)
  expect up.feature(feature("a", 0, 10)) == :whole(feature("chr", 135, 145, :reversed))
  expect up.feature(feature("a", 0, 10, :reversed)) == :whole(feature("chr", 135, 145))
  expect up.feature(feature("b", 10, 20)) == :whole(feature("chr", 35, 45))
}

test "a feature stays whole when its gap is estimated again, closed or flipped with it" {
  var assembly = sample()
  assembly.replace(Span("s", 60, 70), [:gap(3, :known), :gap(20, :estimated)])
  expect across_the_gap(assembly) == :whole(feature("s", 50, 93))
  assembly.flip(Span("s", 0, 123))
  expect across_the_gap(assembly) == :whole(feature("s", 30, 73, :reversed))
  assembly.remove(Span("s", 40, 63))
  expect across_the_gap(assembly) == :whole(feature("s", 30, 50, :reversed))
}

test "a feature is broken when its sides are flipped, swapped or parted by new items" {
  var assembly = sample()
  second = match each(0..3) {
    0 => {
      assembly.flip(Span("s", 70, 80))
      feature("s", 70, 80, :reversed)
    }
    1 => {
      assembly.remove(Span("s", 0, 10))
      assembly.move(Span("s", 60, 70), Position("s", 40))
      feature("s", 40, 50)
    }
    else => {
      assembly.insert(Position("s", 65), [piece("b", 0, 1)])
      feature("s", 71, 81)
    }
  }

  fragments: List<Fragment> = [
    Fragment { origin: Span("s", 50, 60), feature: feature("s", 50, 60) },
    Fragment { origin: Span("s", 70, 80), feature: second },
  ]

  expect across_the_gap(assembly) == :broken(fragments, [segment("s", 60, 70, :gap(:estimated))])
}

test "a new gap breaks a feature, and leaves the part that spans an old one together" {
  var assembly = sample()
  assembly.insert(Position("s", 55), [:gap(1, :known)])
  fragments: List<Fragment> = [
    Fragment { origin: Span("s", 50, 55), feature: feature("s", 50, 55) },
    Fragment { origin: Span("s", 55, 80), feature: feature("s", 56, 81) },
  ]

  expect across_the_gap(assembly) == :broken(fragments, [])
}

test "a feature that loses items is never whole, even if the rest closes up" {
  var assembly = sample()
  assembly.remove(Span("s", 59, 60))
  :broken(_, missing) = across_the_gap(assembly) else panic("an item was removed")
  expect missing == [segment("s", 59, 60, :unplaced), segment("s", 60, 70, :gap(:estimated))]
}

test "a feature whose end has no counterpart is broken, and one with none at all is lost" {
  assembly = sample()
  expect assembly.lift(:sources).feature(feature("s", 50, 61)) == :broken(
    [Fragment { origin: Span("s", 50, 60), feature: feature("a", 50, 60) }],
    [segment("s", 60, 61, :gap(:estimated))],
  )

  expect assembly.lift(:top).feature(feature("a", 70, 80))
    == :lost([segment("a", 70, 80, :unplaced)])
  expect assembly.lift(:top).feature(feature("a", 5, 5)) fails :bad_length(0)
}

test "a feature that's all in a gap is carried within its revision, and lost in any other" {
  var assembly = three_sources()
  centromere = GapDescription { gap_type: "centromere", has_linkage: false, evidence: "na" }
  assembly.add_scaffold("s", [
    piece("a", 0, 400),
    :described_gap(50, :known, centromere),
    piece("b", 0, 300),
  ])
  assembly.add_scaffold("chr", [piece("c", 0, 200), :scaffold("s", :reversed)])
  in_gap = feature("s", 400, 450)
  expect assembly.lift(:top).feature(in_gap) == :whole(feature("chr", 500, 550, :reversed))

  unedited = assembly.revision()
  expect assembly.lift_to(unedited).feature(in_gap) == :lost([segment("s", 400, 450, :gap(:known))])
}
