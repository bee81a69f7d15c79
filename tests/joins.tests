import scaffolds { Placement, Position, Span }
import ./sample { found, piece, sample, segment, three_sources }

test "splitting a placed scaffold leaves both halves where they were" {
  var assembly = sample()
  assembly.split(Position("s", 40), "t")
  expect assembly.parts("s") == [piece("a", 0, 40)]
  expect assembly.placement("t") == Placement { span: Span("chr", 35, 105), direction: :reversed }
  expect assembly.placement("s") == Placement { span: Span("chr", 105, 145), direction: :reversed }
  expect assembly.down(Span("chr", 0, 145)) == sample().down(Span("chr", 0, 145))
}

test "a join undoes a split at any position" {
  var assembly = sample()
  assembly.split(Position("s", each(1..110)), "t")
  assembly.join("s", :touching, "t")
  expect assembly.scaffolds() == ["s", "chr"]
  for name in ["s", "chr"] { expect assembly.parts(name) == sample().parts(name) }
}

test "a scaffold is broken through a smaller one by splitting that first" {
  var assembly = sample()
  expect assembly.split(Position("chr", 105), "chr2") fails :inside_scaffold(Position("s", 40))
  assembly.split(Position("s", 40), "t")
  assembly.split(Position("chr", 105), "chr2")
  expect assembly.parts("chr2") == [:scaffold("s", :reversed)]
  expect assembly.placement("chr2") is none
}

test "a join puts its gap between the two, and frees the second's name" {
  var assembly = sample()
  assembly.add_scaffold("t", [piece("b", 0, 10)])
  assembly.join("chr", :gap(100, :estimated), "t")
  expect assembly.parts("chr")[3..] == [:gap(100, :estimated), piece("b", 0, 10)]
  assembly.add_source("t", 1)
}

test "a join goes by each scaffold's own direction, so it can swap the two in a larger one" {
  var assembly = three_sources()
  assembly.add_scaffold("s", [piece("a", 0, 400)])
  assembly.add_scaffold("t", [piece("b", 0, 300)])
  assembly.add_scaffold("chr", [:scaffold("s", :reversed), :scaffold("t", :reversed)])
  expect assembly.down(assembly.whole("chr")) == [
    segment("chr", 0, 400, found("a", 0, 400, :reversed)),
    segment("chr", 400, 700, found("b", 0, 300, :reversed)),
  ]

  assembly.join("s", :touching, "t")
  expect assembly.parts("chr") == [:scaffold("s", :reversed)]
  expect assembly.down(assembly.whole("chr")) == [
    segment("chr", 0, 300, found("b", 0, 300, :reversed)),
    segment("chr", 300, 700, found("a", 0, 400, :reversed)),
  ]
}

test "a dissolved scaffold leaves its parts to the larger one, or else frees them" {
  var assembly = sample()
  assembly.dissolve("s")
  expect assembly.parts("chr")[2..]
    == [piece("b", 10, 50), :gap(10, :estimated), piece("a", 0, 60, :reversed)]
  expect assembly.level("chr") == 1

  assembly.dissolve("chr")
  assembly.add_scaffold(
    "all",
    assembly.sources().map(name => piece(name, 0, assembly.whole(name).end)),
  )
  expect assembly.scaffolds() == ["all"]
}

test "splits and joins that would spoil a scaffold are refused" {
  var assembly = sample()
  assembly.add_scaffold("t", [:gap(Int.max_value() - 145, :known)])
  assembly.add_scaffold("u", [:scaffold("t", :forward)])
  expect assembly.split(Position("s", 0), "v") fails :would_be_empty("s")
  expect assembly.split(Position("s", 110), "v") fails :would_be_empty("v")
  expect assembly.split(Position("s", 5), "a") fails :name_taken("a")
  expect assembly.join("s", :touching, "s") fails :not_separate("s", "s")
  expect assembly.join("s", :touching, "chr") fails :not_separate("s", "chr")
  expect assembly.join("chr", :touching, "s") fails :not_separate("chr", "s")
  expect assembly.join("s", :touching, "t") fails :would_be_empty("u")
  expect assembly.join("s", :gap(0, :estimated), "u") fails :bad_length(0)
  expect assembly.join("s", :gap(1, :known), "u") fails :too_long
  expect assembly.dissolve("a") fails :not_a_scaffold("a")
  assembly.join("s", :touching, "u")
}

test "a join within one top scaffold needs room only for its gap" {
  var assembly = sample()
  assembly.add_scaffold("t", [:gap(Int.max_value() - 146, :known)])
  assembly.insert(Position("chr", 0), [:scaffold("t", :forward)])
  expect assembly.join("s", :gap(2, :known), "t") fails :too_long
  assembly.join("s", :gap(1, :known), "t")
  expect assembly.whole("chr").end == Int.max_value()
  expect assembly.whole("s").end == Int.max_value() - 35
}
