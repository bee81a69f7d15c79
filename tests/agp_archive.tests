import scaffolds { AgpForm, Assembly, GapDescription, GapKind, Part, Position, Span }
import ./agp_sample { agp, read_back }
import ./sample { piece, source_lengths, three_sources }

// The text of an assembly that has the three sources, and these lines.
fn text_of(lines: [Text]) -> Text {
  sources = source_lengths.map(((name, length)) => "##source {name} {length}")
  agp(["##agp-version 2.1"]) + agp(sources) + agp(lines)
}

// Makes a gap from its letter, type, linkage and evidence, with spaces between them.
fn gap(length: Int, words: Str, kind: GapKind = :estimated) -> Part {
  [letter, gap_type, linkage, evidence] = words.split(' ').list() else panic("four words")
  :described_gap(length, kind, GapDescription {
    letter: if letter == "U" { :u } else { :n },
    gap_type,
    has_linkage: linkage == "yes",
    evidence,
  })
}

// Scaffold s is all of a, these gaps, and all of b.
fn between_contigs(gaps: [Part]) -> Assembly {
  var assembly = three_sources()
  assembly.add_scaffold("s", [piece("a", 0, 400)] + gaps + [piece("b", 0, 300)])
  assembly
}

fn second_line(assembly: Assembly) -> Text {
  lines = assembly.write_agp(:archive).lines().filter(line => not line.starts_with("#"))
  lines[1].replace("\t", " ")
}

test "two U gaps that meet when a contig is removed are one N line" {
  text = text_of([
    "s 1 400 1 W a 1 400 +",
    "s 401 500 2 U 100 scaffold yes proximity_ligation",
    "s 501 800 3 W b 1 300 -",
    "s 801 900 4 U 100 scaffold yes proximity_ligation",
    "s 901 1100 5 W c 1 200 +",
  ])
  var assembly = read_back(text)
  expect assembly.write_agp(:archive) == text

  assembly.remove(Span("s", 500, 800))
  (form, letter) = each((AgpForm.flat, "U"), (AgpForm.archive, "N"))
  expect assembly.write_agp(form) == text_of([
    "s 1 400 1 W a 1 400 +",
    "s 401 600 2 {letter} 200 scaffold yes proximity_ligation",
    "s 601 800 3 W c 1 200 +",
  ])
}

test "a run may cross the edge of a smaller scaffold, which stays as it was" {
  (outer, merged) =
    each(("contig no na", "contig no na"), ("scaffold yes map", "scaffold yes paired-ends;map"))
  text = text_of([
    "s 1 200 1 N 200 scaffold yes paired-ends;map",
    "s 201 500 2 W b 1 300 -",
    "chr 1 500 1 W s 1 500 -",
    "chr 501 600 2 U 100 {outer}",
    "chr 601 800 3 W c 1 200 +",
  ])
  assembly = read_back(text)
  expect assembly.write_agp(:archive) == text_of([
    "chr 1 300 1 W b 1 300 +",
    "chr 301 600 2 N 300 {merged}",
    "chr 601 800 3 W c 1 200 +",
  ])

  expect assembly.write_agp(:layered) == text
}

test "of the longest gaps, the first in the object describes the run" {
  var assembly = between_contigs([gap(40, "N repeat yes strobe"), gap(40, "N scaffold yes map")])
  expect second_line(assembly) == "s 401 480 2 N 80 repeat yes strobe"
  assembly.add_scaffold("chr", [:scaffold("s", :reversed)])
  expect second_line(assembly) == "chr 301 380 2 N 80 scaffold yes map"
}

test "a `:gap` ties with a described one as any other gap would" {
  var assembly = between_contigs([:gap(30, :estimated), gap(30, "N repeat yes map")])
  expect second_line(assembly) == "s 401 460 2 N 60 scaffold yes unspecified"
  assembly.flip(assembly.whole("s"))
  expect second_line(assembly) == "s 301 360 2 N 60 repeat yes map"
}

test "a gap with no linkage describes the run, whether it's first or last" {
  var assembly = between_contigs([gap(40, "N contig no na"), gap(40, "N scaffold yes map")])
  expect second_line(assembly) == "s 401 480 2 N 80 contig no na"
  assembly.add_scaffold("chr", [:scaffold("s", :reversed)])
  expect second_line(assembly) == "chr 301 380 2 N 80 contig no na"
}

test "removing a contig doesn't link the one that had no linkage to it" {
  var assembly = three_sources()
  assembly.add_scaffold("s", [
    piece("a", 0, 400),
    gap(100, "U scaffold yes map"),
    piece("b", 0, 300),
    gap(100, "U contig no na"),
    piece("c", 0, 200),
  ])
  assembly.remove(Span("s", 500, 800))
  expect assembly.write_agp(:archive) == text_of([
    "s 1 400 1 W a 1 400 +",
    "s 401 600 2 N 200 contig no na",
    "s 601 800 3 W c 1 200 +",
  ])
}

test "if some gaps have no linkage, the first of the longest of those describes the run" {
  var assembly = between_contigs([
    gap(20, "N contig no na"),
    gap(500, "N scaffold yes map"),
    gap(30, "N repeat no na"),
    gap(30, "N centromere no na"),
  ])
  expect second_line(assembly) == "s 401 980 2 N 580 repeat no na"
  assembly.add_scaffold("chr", [:scaffold("s", :reversed)])
  expect second_line(assembly) == "chr 301 880 2 N 580 centromere no na"
}

test "a run of known gaps has one mark, and is read back as known" {
  text = between_contigs([
    gap(30, "N heterochromatin no na", :known),
    gap(50, "N centromere no na", :known),
  ]).write_agp(:archive)
  expect text == text_of([
    "##known-gap s 401 480",
    "s 1 400 1 W a 1 400 +",
    "s 401 480 2 N 80 centromere no na",
    "s 481 780 3 W b 1 300 +",
  ])

  expect read_back(text).distance(Position("a", 399), Position("b", 0)) == :exact(81)
}

test "a joint with the default description is one gap with a `:gap` that it meets" {
  var assembly = three_sources()
  assembly.add_scaffold("s", [piece("a", 0, 400), :gap(10, :known)])
  assembly.add_scaffold("t", [piece("b", 0, 300)])
  assembly.join("s", :described_gap(20, :known, GapDescription {}), "t")
  expect assembly.parts("s") == [piece("a", 0, 400), :gap(30, :known), piece("b", 0, 300)]
  expect assembly.write_agp(:archive) == text_of([
    "##known-gap s 401 430",
    "s 1 400 1 W a 1 400 +",
    "s 401 430 2 N 30 scaffold yes unspecified",
    "s 431 730 3 W b 1 300 +",
  ])
}

test "a run with any estimated gap has no mark, even if its longest gap is known" {
  (short_kind, long_kind) = each((GapKind.estimated, GapKind.known), (:known, :estimated))
  (short, long) = (gap(30, "N contig no na", short_kind), gap(50, "N centromere no na", long_kind))
  text = between_contigs(each([short, long], [long, short])).write_agp(:archive)
  expect text == text_of([
    "s 1 400 1 W a 1 400 +",
    "s 401 480 2 N 80 centromere no na",
    "s 481 780 3 W b 1 300 +",
  ])

  expect read_back(text).distance(Position("a", 399), Position("b", 0)) == :uncertain(81)
}

fn around_an_edge(last_gap: Part) -> Assembly {
  var assembly = three_sources()
  assembly.add_scaffold("s", [piece("a", 0, 400), gap(30, "U scaffold yes map")])
  assembly.add_scaffold("chr", [
    :scaffold("s", :forward),
    gap(30, "U scaffold yes map"),
    last_gap,
    piece("b", 0, 300),
  ])
  assembly
}

test "the longest is chosen among the flat lines, and U stays only if the total is 100" {
  assembly = around_an_edge(gap(40, "N scaffold yes paired-ends"))
  expect assembly.write_agp(:flat).contains(agp([
    "chr 401 460 2 U 60 scaffold yes map",
    "chr 461 500 3 N 40 scaffold yes paired-ends",
  ]))
  expect assembly.write_agp(:archive) == text_of([
    "chr 1 400 1 W a 1 400 +",
    "chr 401 500 2 U 100 scaffold yes map",
    "chr 501 800 3 W b 1 300 +",
  ])

  expect second_line(around_an_edge(gap(41, "N scaffold yes paired-ends")))
    == "chr 401 501 2 N 101 scaffold yes map"
}

test "a shorter gap with no linkage gives the run its letter too" {
  expect second_line(around_an_edge(gap(40, "N contig no na")))
    == "chr 401 500 2 N 100 contig no na"
  expect second_line(around_an_edge(gap(41, "N contig no na")))
    == "chr 401 501 2 N 101 contig no na"
  expect second_line(around_an_edge(gap(40, "U contig no na")))
    == "chr 401 500 2 U 100 contig no na"
}

test "a run stops at the end of its object, and a gap at either end stays" {
  var assembly = three_sources()
  assembly.add_scaffold("x", [piece("a", 0, 400), :gap(10, :estimated)])
  assembly.add_scaffold("y", [
    gap(5, "N contig no na"),
    gap(20, "U repeat no na"),
    gap(7, "N contig no na"),
  ])
  expect assembly.write_agp(:archive) == text_of([
    "x 1 400 1 W a 1 400 +",
    "x 401 410 2 N 10 scaffold yes unspecified",
    "y 1 32 1 N 32 repeat no na",
  ])
}

test "only a word that archive text would hold is refused" {
  short_odd = between_contigs([gap(10, "N #odd yes unspecified"), :gap(20, :estimated)])
  expect short_odd.write_agp(:flat) fails :unwritable("#odd")
  expect second_line(short_odd) == "s 401 430 2 N 30 scaffold yes unspecified"

  long_odd = between_contigs([gap(20, "N #odd yes unspecified"), :gap(10, :estimated)])
  expect long_odd.write_agp(each(:flat, :archive)) fails :unwritable("#odd")

  unlinked_odd = between_contigs([gap(10, "N #odd no na"), :gap(20, :estimated)])
  expect unlinked_odd.write_agp(:archive) fails :unwritable("#odd")
}

test "a run may be as long as an Int can count" {
  most = Int.max_value()
  var assembly = three_sources()
  assembly.add_scaffold("s", [:gap(1, :known), gap(most - 1, "U contig no na")])
  expect assembly.write_agp(:archive) == text_of(["s 1 {most} 1 N {most} contig no na"])
}
