import scaffolds { Position, Span }
import ./sample { piece, sample, three_sources }

test "a length is uncertain if it has even one position of an estimated gap, at any level" {
  assembly = sample()
  expect assembly.length(Span("chr", 0, 75)) == :exact(75)
  expect assembly.length(Span("chr", 0, 76)) == :uncertain(76)
  expect assembly.length(Span("chr", 84, 145)) == :uncertain(61)
  expect assembly.length(Span("chr", 85, 145)) == :exact(60)
  expect assembly.length(Span("chr", 80, 80)) == :exact(0)
}

test "items of different sources are measured in the scaffold that holds them" {
  assembly = sample()
  expect assembly.distance(Position("c", 29), Position("b", 10)) == :exact(6)
  expect assembly.distance(Position("a", 59), Position("b", 49)) == :uncertain(11)
  expect assembly.distance(Position("s", 0), Position("chr", 144)) == :exact(0)
}

test "two items of one source are an uncertain distance apart once an estimate parts them" {
  var assembly = sample()
  assembly.insert(Position("s", 30), [:gap(7, :estimated)])
  expect assembly.distance(Position("a", 29), Position("a", 30)) == :uncertain(8)
}

test "positions that no scaffold has together have no distance" {
  var assembly = sample()
  assembly.split(Position("chr", 30), "chr2")
  expect assembly.distance(Position("c", 0), Position("a", 0)) is none
  expect assembly.distance(Position("a", 99), Position("a", 0)) is none
  expect assembly.distance(Position("a", 99), Position("a", 100)) fails :no_such_position(
    Position("a", 100)
  )
}

test "a distance in or across an estimated gap is uncertain, until the gap is removed" {
  var assembly = three_sources()
  assembly.add_scaffold("s", [piece("a", 0, 400), :gap(100, :estimated), piece("b", 0, 300)])
  expect assembly.distance(Position("a", 399), Position("b", 0)) == :uncertain(101)
  expect assembly.distance(Position("s", 450), Position("s", 450)) == :uncertain(0)
  assembly.remove(Span("s", 400, 500))
  expect assembly.distance(Position("a", 399), Position("b", 0)) == :exact(1)
}
