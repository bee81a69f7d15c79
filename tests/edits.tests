import scaffolds { Position, Span }
import ./sample { found, piece, sample }

test "a flip can cut through pieces and gaps" {
  var assembly = sample()
  assembly.flip(Span("s", 40, 64))
  expect assembly.parts("s") == [
    piece("a", 0, 40),
    :gap(4, :estimated),
    piece("a", 40, 60, :reversed),
    :gap(6, :estimated),
    piece("b", 10, 50, :reversed),
  ]

  assembly.flip(Span("s", 40, 64))
  expect assembly.parts("s") == sample().parts("s")
}

test "a gap that's estimated again moves what follows it in the larger scaffold" {
  var assembly = sample()
  assembly.replace(Span("s", 60, 70), [:gap(25, :estimated)])
  expect assembly.whole("chr").end == 160
  expect assembly.lift(:top).position(Position("a", 0)) == found("chr", 159, 160, :reversed)
}

test "what's removed can be placed again, either way round" {
  var assembly = sample()
  assembly.remove(Span("chr", 20, 145))
  assembly.insert(Position("chr", 0), [piece("c", 25, 30, :reversed), :scaffold("s", :forward)])
  expect assembly.parts("chr")
    == [piece("c", 25, 30, :reversed), :scaffold("s", :forward), piece("c", 0, 20)]
}

test "an edit that would cut smaller scaffolds says where to split the smallest" {
  var assembly = sample()
  assembly.add_scaffold("genome", [:gap(100, :known), :scaffold("chr", :forward)])
  expect assembly.flip(Span("genome", 0, 136)) fails :inside_scaffold(Position("s", 109))
  expect assembly.remove(Span("genome", 135, 245)) fails :inside_scaffold(Position("chr", 35))
}

test "edits that would spoil a scaffold are refused" {
  var assembly = sample()
  expect assembly.flip(Span("a", 0, 10)) fails :not_a_scaffold("a")
  expect assembly.flip(Span("s", 0, 111)) fails :out_of_range(Span("s", 0, 111))
  expect assembly.remove(Span("s", 0, 110)) fails :would_be_empty("s")
  expect assembly.insert(Position("s", 0), [
    :scaffold("chr", :forward),
  ]) fails :would_contain_itself("chr")
}

test "it's the top scaffold whose length has to fit" {
  var assembly = sample()
  room = Int.max_value() - 145
  expect assembly.insert(Position("s", 0), [:gap(room + 1, :known)]) fails :too_long
  assembly.replace(Span("s", 60, 70), [:gap(room + 10, :known)])
  expect assembly.whole("chr").end == Int.max_value()
}

test "a range is moved within its scaffold, by positions from before the move" {
  var assembly = sample()
  assembly.move(Span("s", 0, 20), Position("s", 70), :reversed)
  expect assembly.parts("s") == [
    piece("a", 20, 60),
    :gap(10, :estimated),
    piece("a", 0, 20, :reversed),
    piece("b", 10, 50, :reversed),
  ]
}

test "a range is moved out to the larger scaffold, and back in" {
  var assembly = sample()
  assembly.move(Span("s", 0, 60), Position("chr", 145))
  expect assembly.parts("chr")[2..] == [:scaffold("s", :reversed), piece("a", 0, 60)]
  assembly.move(Span("chr", 85, 145), Position("s", 0))
  expect assembly.parts("s") == sample().parts("s")
}

test "a move can't put a range inside itself, empty its scaffold or make one too long" {
  var assembly = sample()
  expect assembly.move(Span("s", 0, 20), Position("s", 10)) fails :would_contain_itself("s")
  expect assembly.move(Span("chr", 35, 145), Position("s", 110)) fails :would_contain_itself("s")
  expect assembly.move(Span("s", 0, 110), Position("chr", 0)) fails :would_be_empty("s")
  assembly.add_scaffold("long", [:gap(Int.max_value(), :known)])
  expect assembly.move(Span("s", 0, 1), Position("long", 0)) fails :too_long
  assembly.move(Span("long", 0, 1), Position("long", 5))
}
