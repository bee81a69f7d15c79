// What it costs to edit a branch. A branch pays again for whatever its revision had put off, so a
// cost that's only small on average isn't enough.
import scaffolds { Assembly, Position, Span }
import sim
import ./sample { piece }

test "a split of a branch takes about as much memory with 4,096 names as with one fewer" {
  var assembly = Assembly.new()
  for n in 1..4_095 { assembly.add_source("contig{n}", 10) }
  assembly.add_scaffold("s", [piece("contig1", 0, 10)])
  var fewer = assembly.revision()
  assembly.add_source("last", 10)
  var branch = assembly.revision()

  usual = sim.bytes_allocated(() => fewer.split(Position("s", 5), "t"))
  expect sim.bytes_allocated(() => branch.split(Position("s", 5), "t")) <= 2 * usual
}
