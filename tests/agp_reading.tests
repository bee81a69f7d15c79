import scaffolds { Assembly, GapDescription, Position, Span }
import ./agp_sample {
  agp, chr1_lines, chromosome, remark, s1_lines, scaffolders_text, three_sources_and,
}
import ./sample { found, piece, telomere, three_sources }

test "a text's sources and objects are added to what's there" {
  var assembly = chromosome()
  assembly.read_agp(agp([
    "t 1 10 1 W z 11 20 -",
    "##source z 20",
    "t 11 15 2 U 5 contig no na",
    "t 16 1565 3 W chr 1 1550 -",
    "##source a 1000",
    "##source y 1",
    "##source z 20",
  ]))

  contig = GapDescription { letter: :u, gap_type: "contig", has_linkage: false, evidence: "na" }
  expect assembly.sources() == ["a", "b", "spare", "z", "y"]
  expect assembly.scaffolds() == ["s", "chr", "t"]
  expect assembly.parts("t") == [
    piece("z", 10, 20, :reversed),
    :described_gap(5, :estimated, contig),
    :scaffold("chr", :reversed),
  ]
}

fn expect_scaffolders_answers(assembly: Assembly) {
  expect assembly.level("chr1") == 2
  up = assembly.lift(:top)
  expect up.position(Position("a", 0)) == found("chr1", 799, 800, :reversed)
  expect up.position(Position("b", 100)) == found("chr1", 0, 1)
  expect up.position(Position("c", 0)) == found("chr1", 900, 901)
  expect up.position(Position("b", 99)) == :unplaced
  expect assembly.distance(Position("a", 399), Position("b", 299)) == :uncertain(201)
}

test "an object may hold a later one, and they're listed in the text's order" {
  assembly = three_sources_and(scaffolders_text())
  expect assembly.scaffolds() == ["chr1", "s1"]
  expect_scaffolders_answers(assembly)
}

test "an object may hold one from an earlier text" {
  var assembly = three_sources_and(agp(s1_lines))
  assembly.read_agp(remark + agp(chr1_lines))
  expect assembly.scaffolds() == ["s1", "chr1"]
  expect_scaffolders_answers(assembly)
}

test "a name that was used before keeps its old place in the list" {
  var assembly = three_sources()
  assembly.add_scaffold("s", [piece("a", 0, 400)])
  assembly.add_scaffold("t", [piece("b", 0, 300)])
  assembly.dissolve("s")
  assembly.read_agp(agp(["u 1 200 1 W c 1 200 +", "s 1 400 1 W a 1 400 -"]))
  expect assembly.scaffolds() == ["s", "t", "u"]
}

test "a text may declare a source that the assembly has, with the same length" {
  expect_scaffolders_answers(three_sources_and(scaffolders_text() + agp(["##source a 400"])))
}

test "a component may have any of the letters, and only - is reversed" {
  (letter, sign) = (each("A", "D", "F", "G", "O", "P", "W"), each("+", "?", "0", "na", "-"))
  var assembly = chromosome()
  assembly.read_agp(agp(["t 1 5 1 {letter} spare 2 6 {sign}"]))
  expect assembly.parts("t")
    == [piece("spare", 1, 6, if sign == "-" { :reversed } else { :forward })]
}

test "leading zeros, a component's letter and an unknown orientation aren't kept" {
  assembly = three_sources_and(agp(["s 001 0400 01 F a 0001 400 ?"]))
  expect assembly.write_agp(:layered)
    == three_sources().write_agp(:layered) + agp(["s 1 400 1 W a 1 400 +"])
}

test "blank lines, comments and later columns are ignored, whatever ends the lines" {
  var assembly = Assembly.new()
  assembly.read_agp(
    "\u{feff}##agp-version\t1.1\r\n\r\n \t\n##source\ta\t9\r\n##sources\tb\n##source c 5\n"
      + "t\t1\t9\t1\tW\ta\t1\t9\t+\t\tmore\n#\t\t\n"
      + "t\t10\t11\t2\tN\t2\tscaffold\tyes\tunspecified\r"
  )

  expect assembly.sources() == ["a"]
  expect assembly.parts("t") == [piece("a", 0, 9), :gap(2, :estimated)]
}

test "the lines after the version line are read, whatever ends them" {
  objects: List<Text> = ["s 1 400 1 W a 1 400 +", "s 401 450 2 W d 1 50 -"]
  ending = each("\r", "\n", "\r\n", "\r\r\n")
  var assembly = three_sources()
  assembly.read_agp(agp(["##agp-version 2.1", "##source d 50"], ending) + agp(objects, ending))
  expect assembly.sources() == ["a", "b", "c", "d"]
  expect assembly.write_agp(:layered).ends_with(agp(["##source d 50"]) + agp(objects))
}

test "a carriage return ends a gap's line, and isn't part of its evidence" {
  var assembly = three_sources()
  assembly.read_agp(agp(["s 1 100 1 N 100 telomere no na", "s 101 500 2 W a 1 400 +"], "\r"))
  expect assembly.parts("s") == [:described_gap(100, :estimated, telomere), piece("a", 0, 400)]
}

test "a gap is known only if it's marked, before its line or after it" {
  var assembly = Assembly.new()
  assembly.read_agp(
    agp([
      "##known-gap t 1 1",
      "t 1 1 1 N 1 scaffold yes unspecified",
      "t 2 3 2 N 2 scaffold yes unspecified",
      "t 4 6 3 N 3 scaffold yes unspecified",
      "u 1 1 1 N 1 scaffold yes unspecified",
      "##known-gap t 4 6",
      "##known-gap t 4 6",
    ]) + "##known-gap u 1 1\n"
  )

  expect assembly.parts("t") == [:gap(1, :known), :gap(2, :estimated), :gap(3, :known)]
  expect assembly.parts("u") == [:gap(1, :estimated)]
}

test "a mark makes the distance across its gap exact" {
  assembly = three_sources_and(scaffolders_text() + agp(["##known-gap s1 401 600"]))
  expect assembly.distance(Position("a", 399), Position("b", 299)) == :exact(201)
}

test "layered text gives the same lengths and distances when it's read back" {
  var assembly = Assembly.new()
  assembly.read_agp(chromosome().write_agp(:layered))
  expect assembly.length(Span("chr", 0, 50)) == :exact(50)
  expect assembly.distance(Position("a", 899), Position("b", 499)) == :uncertain(101)
}

test "a word that writing would refuse may be read" {
  var assembly = Assembly.new()
  assembly.read_agp(agp(["t 1 2 1 N 2 #odd yes unspecified"]))
  expect assembly.parts("t") == [:described_gap(2, :estimated, GapDescription { gap_type: "#odd" })]
  expect assembly.write_agp(:layered) fails :unwritable("#odd")
}

test "an empty text changes nothing" {
  var assembly = chromosome()
  assembly.read_agp("")
  expect assembly.write_agp(:layered) == chromosome().write_agp(:layered)
}
