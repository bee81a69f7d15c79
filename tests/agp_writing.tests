import scaffolds { AgpForm, Assembly, GapDescription, Position }
import ./agp_sample { agp, chromosome }

const comments: List<Text> = [
  "##agp-version 2.1",
  "##source a 1000",
  "##source b 500",
  "##source spare 30",
  "##known-gap chr 1 50",
]

test "layered text has a line for each part of each scaffold" {
  expect chromosome().write_agp(:layered)
    == agp(comments) + agp([
      "s 1 900 1 W a 1 900 +",
      "s 901 1000 2 N 100 scaffold yes unspecified",
      "s 1001 1500 3 W b 1 500 -",
      "chr 1 50 1 N 50 telomere no na",
      "chr 51 1550 2 W s 1 1500 -",
    ])
}

test "an empty assembly is just the version line" {
  expect Assembly.new().write_agp(:layered) == "##agp-version\t2.1\n"
}

test "known gaps are marked in the order of their lines, and estimated ones never are" {
  var assembly = Assembly.new()
  assembly.add_scaffold("t", [:gap(1, :known), :gap(2, :estimated), :gap(3, :known)])
  assembly.add_scaffold("s", [
    :described_gap(4, :estimated, GapDescription { letter: :u }),
    :gap(5, :known),
  ])
  expect assembly.write_agp(:layered) == agp([
    "##agp-version 2.1",
    "##known-gap t 1 1",
    "##known-gap t 4 6",
    "##known-gap s 5 9",
    "t 1 1 1 N 1 scaffold yes unspecified",
    "t 2 3 2 N 2 scaffold yes unspecified",
    "t 4 6 3 N 3 scaffold yes unspecified",
    "s 1 4 1 U 4 scaffold yes unspecified",
    "s 5 9 2 N 5 scaffold yes unspecified",
  ])
}

test "a name, type or evidence that wouldn't be read back is refused" {
  word = each("", "#", "#x", "x\ty", "x\r", "\nx")
  var assembly = chromosome()
  match each(0..4) {
    0 => assembly.add_source(word, 1)
    1 => assembly.add_scaffold(word, [:gap(1, :estimated)])
    2 => assembly.add_scaffold("t", [:described_gap(1, :known, GapDescription { gap_type: word })])
    else =>
      assembly.add_scaffold("t", [:described_gap(1, :known, GapDescription { evidence: word })])
  }

  expect assembly.write_agp(each(AgpForm.all)) fails :unwritable(word)
}

test "flat text spells out the top scaffolds, and needs no name for a smaller one" {
  expect chromosome(each("s", "#s")).write_agp(:flat)
    == agp(comments) + agp([
      "chr 1 50 1 N 50 telomere no na",
      "chr 51 550 2 W b 1 500 +",
      "chr 551 650 3 N 100 scaffold yes unspecified",
      "chr 651 1550 4 W a 1 900 -",
    ])

  expect chromosome("#s").write_agp(:layered) fails :unwritable("#s")
}

test "a piece or a gap that a smaller scaffold's edge divides is one line of flat text" {
  var assembly = chromosome()
  assembly.split(Position("s", each(1, 899, 900, 950, 1000, 1499)), "t")
  expect assembly.write_agp(:flat) == chromosome().write_agp(:flat)
}
