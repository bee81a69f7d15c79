import scaffolds { Counterpart, Position, Segment, Span }
import ./sample { found, piece, sample, segment }

test "a range is carried down to its pieces and gaps" {
  expect sample().down(Span("chr", 25, 90)) == [
    segment("chr", 25, 30, found("c", 25, 30)),
    segment("chr", 30, 35, :gap(:known)),
    segment("chr", 35, 75, found("b", 10, 50)),
    segment("chr", 75, 85, :gap(:estimated)),
    segment("chr", 85, 90, found("a", 55, 60, :reversed)),
  ]
}

test "a range is carried up, with the part that isn't placed" {
  expect sample().up(Span("a", 50, 70))
    == [segment("a", 50, 60, found("chr", 85, 95, :reversed)), segment("a", 60, 70, :unplaced)]
}

test "a scaffold is carried up in one segment, gaps and all" {
  expect sample().up(Span("s", 0, 100)) == [segment("s", 0, 100, found("chr", 45, 145, :reversed))]
}

test "a range is carried to a level in between" {
  assembly = sample()
  expect assembly.lift(:level(1)).range(Span("chr", 0, 145)) == [
    segment("chr", 0, 30, :elsewhere),
    segment("chr", 30, 35, :gap(:known)),
    segment("chr", 35, 145, found("s", 0, 110, :reversed)),
  ]

  expect assembly.lift(:sequence("s")).position(Position("b", 10))
    == found("s", 109, 110, :reversed)
}

test "an empty range has no segments, and one that's outside its sequence is refused" {
  assembly = sample()
  expect assembly.down(Span("s", 110, 110)) == []
  expect assembly.down(Span("s", 100, 111)) fails :out_of_range(Span("s", 100, 111))
  expect assembly.lift(:top).position(Position("s", 110)) fails :no_such_position(
    Position("s", 110)
  )
  expect assembly.lift(:top).position(Position("s", -1)) fails :no_such_position(Position("s", -1))
  expect assembly.up(Span("x", 0, 1)) fails :unknown_name("x")
  expect assembly.lift(:sequence("x")) fails :unknown_name("x")
}

test "the last position that an Int can count is carried up and down" {
  last = Int.max_value() - 1
  var assembly = scaffolds.Assembly.new()
  assembly.add_source("a", last + 1)
  assembly.add_scaffold("s", [piece("a", 0, last + 1, :reversed)])
  expect assembly.lift(:top).position(Position("a", 0)) == found("s", last, last + 1, :reversed)
  expect assembly.lift(:sources).position(Position("s", 0)) == found("a", last, last + 1, :reversed)
}
