import scaffolds { AgpProblem, Assembly }
import ./sample { piece, telomere, three_sources }

// Makes a text of lines in which a space stands for a tab.
pub fn agp(lines: [Text], ending: Str = "\n") -> Text {
  lines.map(line => line.replace(" ", "\t") + ending).join("")
}

// Reads a text into an empty assembly.
pub fn read_back(text: Str) -> Assembly {
  var assembly = Assembly.new()
  assembly.read_agp(text)
  assembly
}

// Reads a text into an assembly that already has the three sources.
pub fn three_sources_and(text: Str) -> Assembly {
  var assembly = three_sources()
  assembly.read_agp(text)
  assembly
}

pub const remark = "# from a scaffolder\n"

pub const chr1_lines: List<Text> = [
  "chr1 1 800 1 W s1 1 800 -",
  "chr1 801 900 2 U 100 contig no na",
  "chr1 901 1100 3 F c 1 200 ?",
]

pub const s1_lines: List<Text> = [
  "s1 1 400 1 W a 1 400 +",
  "s1 401 600 2 N 200 scaffold yes paired-ends;map",
  "s1 601 800 3 W b 101 300 -",
]

// A text as a scaffolder might write it, with a chromosome before the scaffold that it holds. Its
// components are the three sources, which it doesn't declare.
pub fn scaffolders_text() -> Text { remark + agp(chr1_lines + s1_lines) }

// A chromosome of a telomere and one smaller scaffold, which has this name.
pub fn chromosome(inner: Str = "s") -> Assembly {
  var assembly = Assembly.new()
  assembly.add_source("a", 1000)
  assembly.add_source("b", 500)
  assembly.add_source("spare", 30)
  assembly.add_scaffold(inner, [
    piece("a", 0, 900),
    :gap(100, :estimated),
    piece("b", 0, 500, :reversed),
  ])

  assembly.add_scaffold("chr", [:described_gap(50, :known, telomere), :scaffold(inner, :reversed)])
  assembly
}

// Returns the problem with a text. It expects one, and that the assembly is left as it was.
pub fn problem_reading(before: Assembly, text: Str) -> AgpProblem {
  var assembly = before.revision()
  assembly.read_agp(text) catch problem {
    expect assembly.write_agp(:layered) == before.write_agp(:layered)
    return problem
  }

  panic("the text was read")
}
