// Checks the archive text of random assemblies against the rules that must hold of it, and against
// flat text that's mended line by line.
import random
import scaffolds { Assembly, Direction, GapDescription, GapKind, Part }
import ./agp_sample { read_back }
import ./histories { history, pick }
import ./model { Cell, cells_of }
import ./sample { piece }

data Line { object: Text, start: Int, end: Int, columns: List<Text>, is_marked: Bool }

fn Line.is_gap(self) -> Bool { @columns[0] != "W" }

fn Line.length(self) -> Int { @end - @start + 1 }

fn number(word: Str) -> Int { word.to_int() else panic("it's a number") }

fn object_lines(text: Str) -> List<Line> {
  text.lines().filter(line => not line.starts_with("#")).map(line => {
    words: List<Text> = line.split('\t').map(word => copy word)
    Line {
      object: words[0],
      start: number(words[1]),
      end: number(words[2]),
      columns: copy words[4..],
      is_marked: text.contains("##known-gap\t{words[0]}\t{words[1]}\t{words[2]}\n"),
    }
  })
}

fn mended(flat: Str) -> Text {
  var runs = List<List<Line>>()
  for line in object_lines(flat) {
    if runs.last() is some(run)
        and run[0].object == line.object
        and run[0].is_gap()
        and line.is_gap() {
      runs[runs.size - 1].push(line)
    } else {
      runs.push([line])
    }
  }

  var comments = "", objects = "", counts = Map<Text, Int>()
  for line in flat.lines() {
    if line.starts_with("#") and not line.starts_with("##known-gap") { comments.add("{line}\n") }
  }

  for run in runs {
    unlinked = run.filter(line => line.is_gap() and line.columns[3] == "no")
    choices = if unlinked.is_empty() { run } else { unlinked }
    var longest = choices[0]
    for line in choices {
      if line.length() > longest.length() { longest = line }
    }

    (start, end) = (run[0].start, run[run.size - 1].end)
    var columns = copy longest.columns
    if longest.is_gap() { columns[1] = "{end - start + 1}" }
    if columns[0] == "U" and columns[1] != "100" { columns[0] = "N" }
    place = "{longest.object}\t{start}\t{end}"
    if run.all(line => line.is_marked) { comments.add("##known-gap\t{place}\n") }
    counts.increment(longest.object)
    objects.add("{place}\t{counts[longest.object]}\t{columns.join("\t")}\n")
  }

  comments + objects
}

fn check_archive(assembly: Assembly) {
  (flat, text) = (assembly.write_agp(:flat), assembly.write_agp(:archive))
  expect text == mended(flat)

  lines = object_lines(text)
  for at, line in lines {
    if line.columns[0] == "U" { expect line.columns[1] == "100" }
    if at > 0 and lines[at - 1].object == line.object {
      expect not (lines[at - 1].is_gap() and line.is_gap())
    }
  }

  // The round trips check that flat text has the assembly's own top scaffolds.
  (tops, back) = (read_back(flat), read_back(text))
  expect back.scaffolds() == tops.scaffolds()
  for name in tops.scaffolds() {
    (before, after) = (cells_of(tops.parts(name)), cells_of(back.parts(name)))
    expect after.size == before.size
    for at, cell in before {
      match cell {
        :gap(:estimated, _) => expect after[at] is :gap(:estimated, _)
        :gap(:known, _) => expect after[at] is :gap(_, _)
        else => expect after[at] == cell
      }

      if cell is :gap(_, GapDescription { has_linkage: false, .. }) {
        expect after[at] is :gap(_, GapDescription { has_linkage: false, .. })
      }
    }
  }
}

test "archive text keeps its rules through random edits" (seed: u32) {
  for twins in history(seed, 80) { check_archive(twins.assembly) }
}

// A history's gaps are short. These often tie, and often come to 100.
test "archive text keeps its rules with long runs, in nested scaffolds" (seed: u32) {
  var rng = random.new(seed), assembly = Assembly.new()
  assembly.add_source("a", 24)
  for level in 0..4 {
    var parts = List.filled_by(1 + rng.below(6), n => {
      if rng.chance(0.3) { return piece("a", level * 6 + n, level * 6 + n + 1) }
      kind = pick(edit rng, GapKind.all)
      Part.described_gap(pick(edit rng, [1, 25, 49, 50, 50, 100]), kind, GapDescription {
        letter: if kind is :estimated and rng.chance(0.7) { :u } else { :n },
        gap_type: if rng.chance(0.5) { "contig" } else { "scaffold" },
        has_linkage: rng.chance(0.7),
      })
    })

    if level > 0 and rng.chance(0.7) {
      parts.insert(
        rng.below(parts.size + 1),
        :scaffold("s{level - 1}", pick(edit rng, Direction.all)),
      )
    }

    assembly.add_scaffold("s{level}", parts)
    check_archive(assembly)
  }
}
