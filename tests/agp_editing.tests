// Reads a text, edits what it built, and looks at what's written.
import scaffolds { Position, Span }
import ./agp_sample { agp, scaffolders_text, three_sources_and }
import ./sample { piece, segment, three_sources }

test "a flip that cuts a gap writes its description on both halves" {
  var assembly = three_sources_and(scaffolders_text())
  assembly.flip(Span("s1", 300, 450))
  expect assembly.write_agp(:layered).ends_with(agp([
    "chr1 1 800 1 W s1 1 800 -",
    "chr1 801 900 2 U 100 contig no na",
    "chr1 901 1100 3 W c 1 200 +",
    "s1 1 300 1 W a 1 300 +",
    "s1 301 350 2 N 50 scaffold yes paired-ends;map",
    "s1 351 450 3 W a 301 400 -",
    "s1 451 600 4 N 150 scaffold yes paired-ends;map",
    "s1 601 800 5 W b 101 300 -",
  ]))
}

test "a split inside a gap leaves the flat text as it was" {
  var assembly = three_sources_and(scaffolders_text())
  before = assembly.write_agp(:flat)
  assembly.split(Position("s1", 450), "s2")
  expect assembly.write_agp(:flat) == before
  expect before.contains(agp(["chr1 201 400 2 N 200 scaffold yes paired-ends;map"]))
}

test "two unlike gaps that meet are two lines, and one segment" {
  var assembly = three_sources_and(scaffolders_text())
  assembly.remove(Span("s1", 0, 400))
  expect assembly.write_agp(:flat)
    == three_sources().write_agp(:flat) + agp([
      "chr1 1 200 1 W b 101 300 +",
      "chr1 201 400 2 N 200 scaffold yes paired-ends;map",
      "chr1 401 500 3 U 100 contig no na",
      "chr1 501 700 4 W c 1 200 +",
    ])

  expect assembly.down(Span("chr1", 200, 500)) == [segment("chr1", 200, 500, :gap(:estimated))]
}

test "a piece that was read can't be replaced with part of itself" {
  var assembly = three_sources_and(agp(["s 001 0400 01 F a 0001 400 ?"]))
  before = assembly.write_agp(:layered)
  assembly.replace(assembly.whole("s"), [piece("a", 100, 300)]) catch problem {
    expect "{problem}" == "a:100..300 is already placed"
  }

  expect assembly.write_agp(:layered) == before
}
