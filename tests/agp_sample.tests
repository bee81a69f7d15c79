import scaffolds { AgpProblem, Assembly }
import ./sample { piece, telomere }

// Makes a text of lines in which a space stands for a tab.
pub fn agp(lines: [Text], ending: Str = "\n") -> Text {
  lines.map(line => line.replace(" ", "\t") + ending).join("")
}

// Reads a text into an empty assembly.
pub fn read_back(text: Str) -> Assembly {
  var assembly = Assembly.new()
  assembly.read_agp(text)
  assembly
}

pub const source_lengths: List<(Text, Int)> = [("a", 400), ("b", 300), ("c", 200)]

pub fn three_sources() -> Assembly {
  var assembly = Assembly.new()
  for (name, length) in source_lengths { assembly.add_source(name, length) }
  assembly
}

// Reads a text into an assembly that already has the three sources.
pub fn three_sources_and(text: Str) -> Assembly {
  var assembly = three_sources()
  assembly.read_agp(text)
  assembly
}

// A chromosome of a telomere and one smaller scaffold, which has this name.
pub fn chromosome(inner: Str = "s") -> Assembly {
  var assembly = Assembly.new()
  assembly.add_source("a", 1000)
  assembly.add_source("b", 500)
  assembly.add_source("spare", 30)
  assembly.add_scaffold(inner, [
    piece("a", 0, 900),
    :gap(100, :estimated),
    piece("b", 0, 500, :reversed),
  ])

  assembly.add_scaffold("chr", [:described_gap(50, :known, telomere), :scaffold(inner, :reversed)])
  assembly
}

// Returns the problem with a text. It expects one, and that the assembly is left as it was.
pub fn problem_reading(before: Assembly, text: Str) -> AgpProblem {
  var assembly = before.revision()
  assembly.read_agp(text) catch problem {
    expect assembly.write_agp(:layered) == before.write_agp(:layered)
    return problem
  }

  panic("the text was read")
}
