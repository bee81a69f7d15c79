import scaffolds { AgpProblem, AgpReason, Assembly, Span }
import ./agp_sample {
  agp, chr1_lines, chromosome, problem_reading, remark, s1_lines, three_sources_and,
}
import ./sample { piece, three_sources }

// Returns the reason that a text is refused, and expects its last line to be at fault.
fn reason_for(lines: [Text]) -> AgpReason {
  problem = problem_reading(chromosome(), agp(["# Every line counts.", ""]) + agp(lines))
  expect problem.line == 2 + lines.size
  problem.reason
}

// Returns the problem with the scaffolder's text, once this line has been changed or added.
fn problem_with(number: Int, line: Str) -> AgpProblem {
  var lines = chr1_lines + s1_lines + [""]
  lines[number - 2] = line
  problem_reading(three_sources(), remark + agp(lines))
}

test "one wrong line has the whole text refused" {
  expect problem_with(7, "s1 602 801 3 W b 101 300 -") == AgpProblem { line: 7, reason: :hole }
  expect problem_with(7, "s1 601 800 3 W z 101 300 -")
    == AgpProblem { line: 7, reason: :breaks_rule(:unknown_name("z")) }
  expect problem_with(7, "s1 601 800 3 W b 102 301 -")
    == AgpProblem { line: 7, reason: :breaks_rule(:out_of_range(Span("b", 101, 301))) }
  expect problem_with(7, "s1 601 800 3 W a 201 400 -")
    == AgpProblem { line: 7, reason: :breaks_rule(:already_placed(Span("a", 200, 400))) }
  expect problem_with(6, "s1 401 600 2 N 199 scaffold yes map")
    == AgpProblem { line: 6, reason: :lengths_disagree(200, 199) }
  expect problem_with(8, "##known-gap chr1 801 900")
    == AgpProblem { line: 8, reason: :unmatched_mark }
  expect problem_with(8, "##source a 401")
    == AgpProblem { line: 8, reason: :source_has_length("a", 400) }
}

test "a line needs all of its columns, and none may be empty" {
  expect reason_for(["t 1 5 1 W spare 1 5"]) == :wrong_column_count(9)
  expect reason_for(["t 1 5 1 N 5 contig no"]) == :wrong_column_count(9)
  expect reason_for([each("##source", "##source z", "##source z 1 1")]) == :wrong_column_count(3)
  expect reason_for(["##source  1"]) == :empty_column(2)

  var columns = each("t 1 5 1 W spare 1 5 +", "t 1 5 1 N 5 contig no na").split(' ').list()
  at = each(0..9)
  columns[at] = ""
  expect reason_for([columns.join(" ")]) == :empty_column(at + 1)
}

test "a number is digits, from 1 to the most that an Int can count" {
  bad = each("0", "-1", "+1", "1.0", "x", "9223372036854775808")
  expect reason_for(["##source z {bad}"]) == :bad_number(3)
  expect reason_for(["t {bad} 1 1 W spare 1 1 +"]) == :bad_number(2)
  expect reason_for(["t 1 {bad} 1 W spare 1 1 +"]) == :bad_number(3)
  expect reason_for(["t 1 1 {bad} W spare 1 1 +"]) == :bad_number(4)
  expect reason_for(["t 1 1 1 N {bad} contig no na"]) == :bad_number(6)
  expect reason_for(["t 1 1 1 W spare {bad} 1 +"]) == :bad_number(7)
  expect reason_for(["t 1 1 1 W spare 1 {bad} +"]) == :bad_number(8)
}

test "a letter, an orientation or a linkage has to be one of AGP's" {
  expect reason_for(["t 1 5 1 {each("w", "X", "WW")} spare 1 5 +"]) == :unknown_word(5)
  expect reason_for(["t 1 5 1 W spare 1 5 NA"]) == :unknown_word(9)
  expect reason_for(["t 1 5 1 N 5 contig Yes na"]) == :unknown_word(8)
}

test "a line's ranges run forward, and its lengths agree" {
  expect reason_for(["t 2 1 1 W spare 2 1 +"]) == :ends_before_start(3)
  expect reason_for(["t 1 5 1 W spare 5 1 -"]) == :ends_before_start(8)
  expect reason_for(["t 1 5 1 W spare 1 6 +"]) == :lengths_disagree(5, 6)
  expect reason_for(["t 1 5 1 U 4 contig no na"]) == :lengths_disagree(5, 4)
}

test "an object's lines are together, are numbered from 1, and cover it" {
  first: Text = "t 1 5 1 W spare 1 5 +"
  expect reason_for(["t 2 6 1 W spare 1 5 +"]) == :hole
  expect reason_for(["t 1 5 2 W spare 1 5 +"]) == :wrong_part_number(1)
  expect reason_for([first, "t 7 7 2 N 1 contig no na"]) == :hole
  expect reason_for([first, "t 5 5 2 N 1 contig no na"]) == :overlap
  expect reason_for([first, "t 6 6 {each(1, 3)} N 1 contig no na"]) == :wrong_part_number(2)
  expect reason_for([first, "u 1 1 1 N 1 contig no na", "t 6 6 2 N 1 contig no na"])
    == :object_apart("t")
}

test "an object can be as long as an Int can count, and nothing can follow that" {
  most = Int.max_value()
  longest = "t 1 {most} 1 N {most} contig no na"
  var assembly = Assembly.new()
  assembly.read_agp(agp([longest, "u 1 {most} 1 W t 1 {most} -"]))
  expect assembly.write_agp(:flat).ends_with(agp(["u 1 {most} 1 N {most} contig no na"]))
  expect reason_for([longest, "t {most} {most} 2 N 1 contig no na"]) == :overlap
}

test "a mark has to match one of the text's N lines exactly" {
  lines: List<Text> = [
    "t 1 5 1 W spare 1 5 +",
    "t 6 10 2 N 5 contig no na",
    "t 11 15 3 N 5 contig no na",
    "t 16 20 4 U 5 contig no na",
  ]

  place =
    each("t 1 5", "t 6 9", "t 7 10", "t 5 10", "t 6 15", "t 16 20", "t 21 25", "u 6 10", "chr 1 50")
  expect reason_for(lines + ["##known-gap {place}"]) == :unmatched_mark
  expect reason_for(lines + ["##known-gap t 6"]) == :wrong_column_count(4)
}

test "a name can't be given to two things" {
  expect reason_for(["##source a 999"]) == :source_has_length("a", 1000)
  expect reason_for(["##source z 1", "##source z 2"]) == :source_has_length("z", 1)
  expect reason_for(["##source s 1500"]) == :breaks_rule(:name_taken("s"))
  name = each("a", "chr", "z")
  expect reason_for(["##source z 1", "{name} 1 1 1 N 1 contig no na"])
    == :breaks_rule(:name_taken(name))
}

test "nothing is placed twice, by the assembly or by any two lines" {
  expect reason_for(["t 1 2 1 W a 900 901 +"]) == :breaks_rule(:already_placed(Span("a", 899, 900)))
  expect reason_for(["t 1 1500 1 W s 1 1500 +"])
    == :breaks_rule(:already_placed(Span("s", 0, 1500)))
  expect reason_for(["t 1 1550 1 W chr 1 1550 +", "t 1551 3100 2 W chr 1 1550 -"])
    == :breaks_rule(:already_placed(Span("chr", 0, 1550)))
}

test "the line at fault is one that overlaps, and not one of its neighbors" {
  text = agp([
    "t 1 4 1 W a 901 904 +",
    "t 5 6 2 W spare 5 6 +",
    "t 7 8 3 W spare 5 6 -",
    "t 9 10 4 W spare 7 8 +",
    "t 11 12 5 W spare 3 4 +",
  ])

  expect problem_reading(chromosome(), text)
    == AgpProblem { line: 3, reason: :breaks_rule(:already_placed(Span("spare", 4, 6))) }
}

test "a scaffold is placed only whole, and never inside itself" {
  assembly = three_sources_and(agp(s1_lines))
  expect problem_reading(assembly, agp([each("x 1 799 1 W s1 2 800 +", "x 1 799 1 W s1 1 799 +")]))
    == AgpProblem { line: 1, reason: :breaks_rule(:not_a_source("s1")) }
  expect problem_reading(assembly, agp(["x 1 5 1 W y 1 5 +", "y 1 5 1 W x 1 5 +"]))
    == AgpProblem { line: 2, reason: :breaks_rule(:would_contain_itself("x")) }
}

test "an object can't be inside itself, and the line at fault is one of the cycle" {
  expect reason_for(["x 1 5 1 W x 1 5 +"]) == :breaks_rule(:would_contain_itself("x"))
  text = agp([
    "outer 1 7 1 W x 1 7 +",
    "x 1 1 1 W leaf 1 1 +",
    "x 2 6 2 W y 1 5 +",
    "x 7 7 3 W spare 1 1 +",
    "leaf 1 1 1 N 1 contig no na",
    "y 1 5 1 W z 1 5 +",
    "z 1 5 1 W x 1 5 +",
  ])

  problem = problem_reading(chromosome(), text)
  expect problem.line is 3 | 6 | 7 and problem.reason is :breaks_rule(:would_contain_itself(_))
}

test "an object that's named after its own source is refused for its name" {
  expect reason_for(["spare 1 30 1 W spare 1 30 +"]) == :breaks_rule(:name_taken("spare"))
}

test "line numbers count every kind of ending" {
  text = "#one\r\n#two\r#three\n\r" + agp(["s 1 400 1 X a 1 400 +"], "")
  expect problem_reading(three_sources(), text) == AgpProblem { line: 5, reason: :unknown_word(5) }
}

test "a carriage return in the middle of a word ends the line there" {
  expect problem_reading(three_sources(), agp(["t 1 2 1 N 2 x\ry yes unspecified"]))
    == AgpProblem { line: 1, reason: :wrong_column_count(9) }
}

test "a refusal says what's wrong in words" {
  expect "{problem_reading(chromosome(), agp(["", "t 1 1 1 W z 1 1 +"]))}"
    == "line 2: no sequence is named z"
}

test "a line that doesn't fit its object is refused in words that say how" {
  (second, words) = each(
    ("s 402 701 2 W b 1 300 +", "its object has a hole before it"),
    ("s 401 700 3 W b 1 300 +", "its part number should be 2"),
    ("s 401 700 2 W b 1 299 +", "it covers 300 positions of its object, but its part has 299"),
    ("##known-gap s 1 400", "it doesn't match an N line of this text exactly"),
  )

  problem = problem_reading(three_sources(), agp(["s 1 400 1 W a 1 400 +", second]))
  expect "{problem}" == "line 2: {words}"
}

test "a range in the words counts from 1, but one in the reason still counts from 0" {
  problem = problem_reading(three_sources(), agp(["s 1 100 1 W a 302 401 +"]))
  expect "{problem}" == "line 1: a:302-401 isn't a range of a"
  expect "{problem.reason}" == "a:302-401 isn't a range of a"
  :breaks_rule(broken) = problem.reason else panic("only building can refuse it")
  expect broken == :out_of_range(Span("a", 301, 401))
}

test "the same piece is refused in words that count from 0, if it isn't from a text" {
  var assembly = three_sources()
  assembly.add_scaffold("s", [piece("a", 301, 401)]) catch problem {
    expect "{problem}" == "a:301..401 isn't a range of a"
  }

  expect not assembly.has("s")
}

test "what's placed twice is numbered as the text numbers it" {
  var assembly = three_sources()
  expect "{problem_reading(assembly, agp(["s 1 100 1 W a 1 100 +", "s 101 201 2 W a 100 200 +"]))}"
    == "line 2: a:100-100 is already placed"

  assembly.add_scaffold("s", [piece("b", 0, 300)])
  assembly.add_scaffold("t", [:scaffold("s", :forward)])
  expect "{problem_reading(assembly, agp(["x 1 300 1 W s 1 300 +"]))}"
    == "line 1: s:1-300 is already placed"
}

test "any range can be put in words, even at the limits of an Int" (span: Span) {
  expect "{AgpReason.breaks_rule(:out_of_range(span))}".ends_with("isn't a range of {span.name}")
}
