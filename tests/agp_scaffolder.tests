// A text as a scaffolder might write it, with a chromosome before the scaffold that it holds.
import scaffolds { AgpProblem, Assembly, Position, Span }
import ./agp_sample { agp, problem_reading, three_sources, three_sources_and }
import ./sample { found, segment }

const remark = "# from a scaffolder\n"

const chr1: List<Text> = [
  "chr1 1 800 1 W s1 1 800 -",
  "chr1 801 900 2 U 100 contig no na",
  "chr1 901 1100 3 F c 1 200 ?",
]

const s1: List<Text> = [
  "s1 1 400 1 W a 1 400 +",
  "s1 401 600 2 N 200 scaffold yes paired-ends;map",
  "s1 601 800 3 W b 101 300 -",
]

fn seven_lines() -> Text { remark + agp(chr1 + s1) }

fn expect_answers(assembly: Assembly) {
  expect assembly.level("chr1") == 2
  up = assembly.lift(:top)
  expect up.position(Position("a", 0)) == found("chr1", 799, 800, :reversed)
  expect up.position(Position("b", 100)) == found("chr1", 0, 1)
  expect up.position(Position("c", 0)) == found("chr1", 900, 901)
  expect up.position(Position("b", 99)) == :unplaced
  expect assembly.distance(Position("a", 399), Position("b", 299)) == :uncertain(201)
}

test "an object may hold a later one, and they're listed in the text's order" {
  assembly = three_sources_and(seven_lines())
  expect assembly.scaffolds() == ["chr1", "s1"]
  expect_answers(assembly)
}

test "an object may hold one from an earlier text" {
  var assembly = three_sources_and(agp(s1))
  assembly.read_agp(remark + agp(chr1))
  expect assembly.scaffolds() == ["s1", "chr1"]
  expect_answers(assembly)
}

test "a mark makes the distance across its gap exact" {
  assembly = three_sources_and(seven_lines() + agp(["##known-gap s1 401 600"]))
  expect assembly.distance(Position("a", 399), Position("b", 299)) == :exact(201)
}

test "a flip that cuts a gap writes its description on both halves" {
  var assembly = three_sources_and(seven_lines())
  assembly.flip(Span("s1", 300, 450))
  expect assembly.write_agp(:layered).ends_with(agp([
    "chr1 1 800 1 W s1 1 800 -",
    "chr1 801 900 2 U 100 contig no na",
    "chr1 901 1100 3 W c 1 200 +",
    "s1 1 300 1 W a 1 300 +",
    "s1 301 350 2 N 50 scaffold yes paired-ends;map",
    "s1 351 450 3 W a 301 400 -",
    "s1 451 600 4 N 150 scaffold yes paired-ends;map",
    "s1 601 800 5 W b 101 300 -",
  ]))
}

test "a split inside a gap leaves the flat text as it was" {
  var assembly = three_sources_and(seven_lines())
  before = assembly.write_agp(:flat)
  assembly.split(Position("s1", 450), "s2")
  expect assembly.write_agp(:flat) == before
  expect before.contains(agp(["chr1 201 400 2 N 200 scaffold yes paired-ends;map"]))
}

test "two unlike gaps that meet are two lines, and one segment" {
  var assembly = three_sources_and(seven_lines())
  assembly.remove(Span("s1", 0, 400))
  expect assembly.write_agp(:flat)
    == three_sources().write_agp(:flat) + agp([
      "chr1 1 200 1 W b 101 300 +",
      "chr1 201 400 2 N 200 scaffold yes paired-ends;map",
      "chr1 401 500 3 U 100 contig no na",
      "chr1 501 700 4 W c 1 200 +",
    ])

  expect assembly.down(Span("chr1", 200, 500)) == [segment("chr1", 200, 500, :gap(:estimated))]
}

// Returns the problem with the text, once this line has been changed or added.
fn problem_with(number: Int, line: Str) -> AgpProblem {
  var lines = chr1 + s1 + [""]
  lines[number - 2] = line
  problem_reading(three_sources(), remark + agp(lines))
}

test "one wrong line has the whole text refused" {
  expect problem_with(7, "s1 602 801 3 W b 101 300 -") == AgpProblem { line: 7, reason: :hole }
  expect problem_with(7, "s1 601 800 3 W z 101 300 -")
    == AgpProblem { line: 7, reason: :breaks_rule(:unknown_name("z")) }
  expect problem_with(7, "s1 601 800 3 W b 102 301 -")
    == AgpProblem { line: 7, reason: :breaks_rule(:out_of_range(Span("b", 101, 301))) }
  expect problem_with(7, "s1 601 800 3 W a 201 400 -")
    == AgpProblem { line: 7, reason: :breaks_rule(:already_placed(Span("a", 200, 400))) }
  expect problem_with(6, "s1 401 600 2 N 199 scaffold yes map")
    == AgpProblem { line: 6, reason: :lengths_disagree(200, 199) }
  expect problem_with(8, "##known-gap chr1 801 900")
    == AgpProblem { line: 8, reason: :unmatched_mark }
  expect problem_with(8, "##source a 401")
    == AgpProblem { line: 8, reason: :source_has_length("a", 400) }
  expect_answers(three_sources_and(seven_lines() + agp(["##source a 400"])))
}

test "a scaffold is placed only whole, and never inside itself" {
  assembly = three_sources_and(agp(s1))
  expect problem_reading(assembly, agp([each("x 1 799 1 W s1 2 800 +", "x 1 799 1 W s1 1 799 +")]))
    == AgpProblem { line: 1, reason: :breaks_rule(:not_a_source("s1")) }
  expect problem_reading(assembly, agp(["x 1 5 1 W y 1 5 +", "y 1 5 1 W x 1 5 +"]))
    == AgpProblem { line: 2, reason: :breaks_rule(:would_contain_itself("x")) }
}
