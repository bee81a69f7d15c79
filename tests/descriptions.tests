import scaffolds { Assembly, GapDescription, Part, Position, Span }
import ./sample { piece, sample, segment, telomere }

const unsized = GapDescription { letter: :u }

test "a gap with the default description is listed as one that was given none" {
  var assembly = Assembly.new()
  usual = GapDescription {
    letter: :n,
    gap_type: "scaffold",
    has_linkage: true,
    evidence: "unspecified",
  }

  assembly.add_scaffold("s", [:described_gap(3, :known, usual), :gap(4, :known)])
  expect assembly.parts("s") == [:gap(7, :known)]
}

test "a description stays on both halves of a cut" {
  var assembly = sample()
  assembly.replace(Span("s", 60, 70), [:described_gap(10, :known, telomere)])
  assembly.flip(Span("s", 0, 64))
  expect assembly.parts("s")[..3] == [
    :described_gap(4, :known, telomere),
    piece("a", 0, 60, :reversed),
    :described_gap(6, :known, telomere),
  ]
}

test "neighboring gaps are one part only if their kinds and descriptions agree" {
  var assembly = Assembly.new()
  first = Part.described_gap(1, :estimated, telomere)
  other = each(
    Part.gap(2, :estimated),
    Part.described_gap(2, :known, telomere),
    Part.described_gap(2, :estimated, GapDescription { ..telomere, letter: :u }),
    Part.described_gap(2, :estimated, GapDescription { ..telomere, gap_type: "contig" }),
    Part.described_gap(2, :estimated, GapDescription { ..telomere, has_linkage: true }),
    Part.described_gap(2, :estimated, GapDescription { ..telomere, evidence: "map" }),
  )

  assembly.add_scaffold("s", [first, first, other])
  expect assembly.parts("s") == [:described_gap(2, :estimated, telomere), other]
}

test "carrying and measuring ignore descriptions" {
  var assembly = Assembly.new()
  assembly.add_scaffold("s", [:gap(2, :estimated), :described_gap(3, :estimated, unsized)])
  expect assembly.down(Span("s", 0, 5)) == [segment("s", 0, 5, :gap(:estimated))]
  expect assembly.length(Span("s", 2, 5)) == :uncertain(3)
}

test "a known gap can't be U, wherever it's made" {
  var assembly = sample()
  assembly.add_scaffold("t", [piece("b", 0, 10)])
  gap = Part.described_gap(5, :known, unsized)
  expect assembly.add_scaffold("u", [gap]) fails :known_gap_is_u
  expect assembly.insert(Position("t", 0), [gap]) fails :known_gap_is_u
  expect assembly.join("s", :described_gap(5, :known, unsized), "t") fails :known_gap_is_u

  assembly.join("s", :described_gap(5, :estimated, unsized), "t")
  expect assembly.parts("s")[3] == :described_gap(5, :estimated, unsized)
}
