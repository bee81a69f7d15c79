// What it costs to edit a branch. A branch pays again for whatever its revision had put off, so a
// cost that's only small on average isn't enough.
import scaffolds { Assembly, Position, Span }
import sim
import ./histories { Edit, try_edit }
import ./sample { piece }

test "a split of a branch takes about as much memory with 4,096 names as with one fewer" {
  var assembly = Assembly.new()
  for n in 1..4_095 { assembly.add_source("contig{n}", 10) }
  assembly.add_scaffold("s", [piece("contig1", 0, 10)])
  var fewer = assembly.revision()
  assembly.add_source("last", 10)
  var branch = assembly.revision()

  usual = sim.bytes_allocated(() => fewer.split(Position("s", 5), "t"))
  expect sim.bytes_allocated(() => branch.split(Position("s", 5), "t")) <= 2 * usual
}

// An edit of each kind. Those to "s" are in its first and middle parts, of which it has `size`.
fn edits_for(size: Int) -> List<Edit> {
  middle = Span("s", 10 * (size / 2) + 2, 10 * (size / 2) + 7)
  [
    :add_source("new", 10),
    :add_scaffold("new", [piece("spare", 10, 20)]),
    :flip(middle),
    :replace(middle, [piece("spare", 10, 20)]),
    :move(middle, Position("s", 1), :reversed),
    :split(Position("s", middle.start), "new"),
    :join("s", :touching, "t"),
    :dissolve("t"),
  ]
}

// If a cost grows with the logarithm of the size, then squaring the size at most doubles it.
test "no edit of a branch takes more than logarithmic memory, at any size" {
  small = 64
  var assembly = Assembly.new(), most_when_small = edits_for(0).map(_ => 0)
  var too_costly = List<(Int, Edit)>()
  assembly.add_source("spare", 20)
  assembly.add_scaffold("s", [:gap(10, :known)])
  assembly.add_scaffold("t", [piece("spare", 0, 10)])
  for size in 2..=small * small {
    assembly.add_source("contig{size}", 10)
    assembly.insert(Position("s", assembly.whole("s").end), [piece("contig{size}", 0, 10)])
    for kind, next in edits_for(size) {
      var branch = assembly.revision()
      bytes = sim.bytes_allocated(() => { expect try_edit(edit branch, next) is none })
      if size <= small { most_when_small[kind] = max(most_when_small[kind], bytes) }
      if bytes > 2 * most_when_small[kind] { too_costly.push((size, next)) }
    }
  }

  expect too_costly == []
}
