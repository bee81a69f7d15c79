import scaffolds { Assembly, Feature, Position, Span }
import ./sample { found, piece, sample, segment }

test "a range is carried to a later revision, and back" {
  var assembly = sample()
  first = assembly.revision()
  assembly.flip(Span("chr", 10, 30))
  assembly.remove(Span("chr", 0, 5))
  expect first.across(Span("chr", 0, 40), assembly) == [
    segment("chr", 0, 5, :unplaced),
    segment("chr", 5, 10, found("chr", 0, 5)),
    segment("chr", 10, 30, found("chr", 5, 25, :reversed)),
    segment("chr", 30, 35, :gap(:known)),
    segment("chr", 35, 40, found("chr", 30, 35)),
  ]

  expect assembly.across(Span("chr", 5, 25), first)
    == [segment("chr", 5, 25, found("chr", 10, 30, :reversed))]
}

test "two branches of a revision leave each other alone" {
  base = sample()
  var left = base.revision(), right = base.revision()
  left.add_scaffold("t", [piece("b", 0, 10)])
  right.add_scaffold("u", [piece("b", 0, 10, :reversed)])
  expect left.across(Span("t", 0, 4), right) == [segment("t", 0, 4, found("u", 6, 10, :reversed))]
  expect not base.has("t") and not right.has("t") and not left.has("u")
}

test "assemblies that were built separately are matched by their sources' names" {
  var other = Assembly.new()
  other.add_source("b", 50)
  other.add_source("a", 99)
  other.add_scaffold("c", [piece("b", 0, 50)])
  assembly = sample()
  lift = assembly.lift_to(other)
  expect lift.position(Position("chr", 35)) == found("c", 10, 11)
  expect lift.position(Position("chr", 0)) == :missing_source
  expect lift.position(Position("chr", 144)) fails :source_differs("a")
}

test "a source that grew or shrank isn't carried, even where both revisions have the position" {
  var other = Assembly.new()
  other.add_source("a", each(99, 101))
  other.add_scaffold("t", [piece("a", 0, 60)])
  assembly = sample()
  expect assembly.across(Span("s", 0, 10), other) fails :source_differs("a")
  expect other.across(Span("t", 0, 10), assembly) fails :source_differs("a")
  expect assembly.lift_to(other, :sources).position(Position("a", 0)) fails :source_differs("a")
  expect assembly.lift_to(other).feature(Feature { span: Span("a", 0, 10) }) fails :source_differs(
    "a"
  )
}

test "a scaffold doesn't stand in for a source of the same name and length" {
  var other = Assembly.new()
  other.add_source("b", 100)
  other.add_scaffold("a", [piece("b", 0, 100)])
  expect sample().across(Span("s", 0, 10), other) == [segment("s", 0, 10, :missing_source)]
}
