import scaffolds { AgpProblem }
import ./agp_sample { agp, problem_reading, three_sources }
import ./sample { piece, telomere }

test "the lines after the version line are read, whatever ends them" {
  objects: List<Text> = ["s 1 400 1 W a 1 400 +", "s 401 450 2 W d 1 50 -"]
  ending = each("\r", "\n", "\r\n", "\r\r\n")
  var assembly = three_sources()
  assembly.read_agp(agp(["##agp-version 2.1", "##source d 50"], ending) + agp(objects, ending))
  expect assembly.sources() == ["a", "b", "c", "d"]
  expect assembly.write_agp(:layered).ends_with(agp(["##source d 50"]) + agp(objects))
}

test "a carriage return ends a gap's line, and isn't part of its evidence" {
  var assembly = three_sources()
  assembly.read_agp(agp(["s 1 100 1 N 100 telomere no na", "s 101 500 2 W a 1 400 +"], "\r"))
  expect assembly.parts("s") == [:described_gap(100, :estimated, telomere), piece("a", 0, 400)]
}

test "line numbers count every kind of ending" {
  text = "#one\r\n#two\r#three\n\r" + agp(["s 1 400 1 X a 1 400 +"], "")
  expect problem_reading(three_sources(), text) == AgpProblem { line: 5, reason: :unknown_word(5) }
}

test "a carriage return in the middle of a word ends the line there" {
  expect problem_reading(three_sources(), agp(["t 1 2 1 N 2 x\ry yes unspecified"]))
    == AgpProblem { line: 1, reason: :wrong_column_count(9) }
}
