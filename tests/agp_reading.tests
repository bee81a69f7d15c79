import scaffolds { Assembly, GapDescription, Position, Span }
import ./agp_sample { agp, chromosome }
import ./sample { piece }

test "a text's sources and objects are added to what's there" {
  var assembly = chromosome()
  assembly.read_agp(agp([
    "t 1 10 1 W z 11 20 -",
    "##source z 20",
    "t 11 15 2 U 5 contig no na",
    "t 16 1565 3 W chr 1 1550 -",
    "##source a 1000",
    "##source y 1",
    "##source z 20",
  ]))

  contig = GapDescription { letter: :u, gap_type: "contig", has_linkage: false, evidence: "na" }
  expect assembly.sources() == ["a", "b", "spare", "z", "y"]
  expect assembly.scaffolds() == ["s", "chr", "t"]
  expect assembly.parts("t") == [
    piece("z", 10, 20, :reversed),
    :described_gap(5, :estimated, contig),
    :scaffold("chr", :reversed),
  ]
}

test "a component may have any of the letters, and only - is reversed" {
  (letter, sign) = (each("A", "D", "F", "G", "O", "P", "W"), each("+", "?", "0", "na", "-"))
  var assembly = chromosome()
  assembly.read_agp(agp(["t 1 5 1 {letter} spare 2 6 {sign}"]))
  expect assembly.parts("t")
    == [piece("spare", 1, 6, if sign == "-" { :reversed } else { :forward })]
}

test "blank lines, comments, later columns and carriage returns are ignored" {
  var assembly = Assembly.new()
  assembly.read_agp(
    "\u{feff}##agp-version\t1.1\r\n\r\n \t\n##source\ta\t9\r\n##sources\tb\n##source c 5\n"
      + "t\t1\t9\t1\tW\ta\t1\t9\t+\t\tmore\n#\t\t\n"
      + "t\t10\t11\t2\tN\t2\tscaffold\tyes\tunspecified\r"
  )

  expect assembly.sources() == ["a"]
  expect assembly.parts("t") == [piece("a", 0, 9), :gap(2, :estimated)]
}

test "a gap is known only if it's marked, before its line or after it" {
  var assembly = Assembly.new()
  assembly.read_agp(
    agp([
      "##known-gap t 1 1",
      "t 1 1 1 N 1 scaffold yes unspecified",
      "t 2 3 2 N 2 scaffold yes unspecified",
      "t 4 6 3 N 3 scaffold yes unspecified",
      "u 1 1 1 N 1 scaffold yes unspecified",
      "##known-gap t 4 6",
      "##known-gap t 4 6",
    ]) + "##known-gap u 1 1\n"
  )

  expect assembly.parts("t") == [:gap(1, :known), :gap(2, :estimated), :gap(3, :known)]
  expect assembly.parts("u") == [:gap(1, :estimated)]
}

test "layered text gives the same lengths and distances when it's read back" {
  var assembly = Assembly.new()
  assembly.read_agp(chromosome().write_agp(:layered))
  expect assembly.length(Span("chr", 0, 50)) == :exact(50)
  expect assembly.distance(Position("a", 899), Position("b", 499)) == :uncertain(101)
}

test "a word that writing would refuse may be read" {
  var assembly = Assembly.new()
  assembly.read_agp(agp(["t 1 2 1 N 2 #odd yes unspecified"]))
  expect assembly.parts("t") == [:described_gap(2, :estimated, GapDescription { gap_type: "#odd" })]
  expect assembly.write_agp(:layered) fails :unwritable("#odd")
}

test "an empty text changes nothing" {
  var assembly = chromosome()
  assembly.read_agp("")
  expect assembly.write_agp(:layered) == chromosome().write_agp(:layered)
}
