// Reads the texts of random histories, with their objects in any order, with any line endings and
// with mistakes in them.
import random { Rng }
import scaffolds { AgpProblem, Assembly }
import ./agp_model { read_plainly }
import ./agp_sample { agp, problem_reading }
import ./histories { Twins, history, pick }
import ./model { Model, cells_of }

const odd_words: List<Text> = ["", "#", "##source", "##known-gap", "0", "-", "N", "U", "no", "new"]
const endings: List<Text> = ["\n", "\r", "\r\n"]

fn lines_of(assembly: Assembly) -> List<Text> {
  assembly.write_agp(:layered).lines().map(line => line.replace("\t", " "))
}

// The source or the object that a line is about.
fn subject(line: Str) -> Text {
  columns = line.split(' ').list()
  if line.starts_with("#") { columns[1] } else { columns[0] }
}

fn with_column(line: Str, at: Int, word: Str) -> Text {
  var columns = line.split(' ').list()
  columns[at] = word
  columns.join(" ")
}

fn damage(edit rng: Rng, edit lines: List<Text>, names: [Text]) {
  at = rng.below(lines.size)
  columns: List<Text> = lines[at].split(' ').map(column => Text(column))
  column = rng.below(columns.size)
  match rng.below(10) {
    0 => lines.insert(rng.below(lines.size), lines[at])
    1 => lines.swap(at, rng.below(lines.size))
    2 => lines[at] = ""
    3 => lines[at] = columns[..column].join(" ")
    4 => lines[at] = with_column(lines[at], column, pick(edit rng, odd_words))
    5 => lines[at] = with_column(lines[at], column, "{rng.below(12)}")

    // The rest keep a line's form, so that only the rules for building can refuse it.
    6 if columns.size == 9 => lines.push("##known-gap {columns[..3].join(" ")}")
    7 if columns.size == 9 and (columns[6].to_int(), columns[7].to_int()) is (some(a), some(b)) => {
      shift = rng.below(7) - 3
      lines[at] = "{columns[..6].join(" ")} {a + shift} {b + shift} +"
    }
    8 if columns.size == 9 =>
      lines[at] = "{columns[..4].join(" ")} W {pick(edit rng, names)} 1 {columns[2]} -"
    _ if columns.size == 9 => lines[at] = with_column(lines[at], 5, pick(edit rng, names))
    else => {}
  }
}

// Makes a text of the lines, with one kind of ending or a mix. The last line may have none.
fn with_any_endings(edit rng: Rng, lines: [Text]) -> Text {
  kinds = if rng.chance(0.5) { endings } else { [pick(edit rng, endings)] }
  var text = ""
  for at, line in lines {
    text.add(agp([line], ""))
    if at == lines.size - 1 and rng.chance(0.5) { break }
    ending = pick(edit rng, kinds)

    // A newline can't end an empty line here, since it would be part of the ending before it.
    text.add(if ending == "\n" and text.ends_with("\r") { "\r\n" } else { ending })
  }

  text
}

// Any range in a message is of the component on the line at fault, and is numbered as that line
// numbers it. It's all of the line's range, unless it's the part that's placed twice.
fn check_ranges(problem: AgpProblem, line: Str) {
  columns = line.split(' ').list()
  for word in "{problem.reason}".words() {
    (name, some(range)) = word.cut(':') else continue
    expect name == columns[5]
    if problem.reason is :breaks_rule(:already_placed(twice)) {
      (first, last) = (twice.start + 1, twice.end)
      expect range == "{first}-{last}"
      expect (columns[6].to_int(), columns[7].to_int()) is (some(low), some(high))
        and low <= first <= last <= high
    } else {
      expect range == "{columns[6]}-{columns[7]}"
    }
  }
}

// Gives the model the lines and the assembly a text of them, and expects the two to agree.
fn read_both(edit rng: Rng, edit twins: Twins, lines: [Text]) {
  (faults, model) = read_plainly(twins.model, lines)
  text = with_any_endings(edit rng, lines)
  if not faults.is_empty() {
    problem = problem_reading(twins.assembly, text)
    expect (lines, faults.has(problem.line)) == (lines, true)
    expect problem == problem_reading(twins.assembly, agp(lines))
    check_ranges(problem, lines[problem.line - 1])
    return
  }

  twins.assembly.read_agp(text)
  twins.model = model
  expect model.is_sound()
  expect twins.assembly.sources() == model.sources.keys()
  expect twins.assembly.scaffolds() == model.scaffolds.keys()
  for name, length in model.sources { expect twins.assembly.whole(name).end == length }
  for name, cells in model.scaffolds { expect cells_of(twins.assembly.parts(name)) == cells }
}

test "a text is read as a plain reader reads it, or refused at a line that's at fault" (seed: u32) {
  var rng = random.new(seed)
  for Twins { assembly, model } in history(seed, 60) {
    var names = model.names()
    rng.shuffle(edit names)

    // The sequences below some level come in an earlier text.
    (all, level) = (lines_of(assembly), rng.below(3))
    var earlier = List<Text>(), lines: List<Text> = [all[0]]
    for name in names {
      own = all.filter(line => subject(line) == name)
      if model.level(name) < level { earlier.append(own) } else { lines.append(own) }
    }

    var twins = Twins { assembly: Assembly.new(), model: Model {} }
    read_both(edit rng, edit twins, earlier)
    for _ in 0..rng.below(3) { damage(edit rng, edit lines, names) }
    read_both(edit rng, edit twins, lines)
  }
}
