// A slow, plain reader of AGP, by the rules in README.md and NOTES.md. It finds every line that's
// at fault, and calls none of the package's functions. Its texts have a space for each tab, and
// small numbers.
import scaffolds { GapDescription, Part, Span }
import ./model { Cell, Model, cells_of }

type Entry = source(Text, Int) | mark(Span) | part(Row) | malformed | ignored

data Row { span: Span, number: Int, part: Part }

fn count(word: Str) -> Int? {
  number = try word.to_int()
  if word.bytes.all(byte => byte.is_digit()) and number > 0 { number } else { none }
}

fn span_of(name: Str, first: Str, last: Str) -> Span? {
  span = Span { name, start: (try count(first)) - 1, end: try count(last) }
  if span.start < span.end { span } else { none }
}

fn entry_of(line: Str) -> Entry? {
  columns = line.split(' ').list()
  if line.trim().is_empty() { return :ignored }
  if line.starts_with("#") and columns[0] is not "##source" | "##known-gap" { return :ignored }
  if columns.first_items(9).any(column => column.is_empty()) { return none }
  match columns {
    ["##source", name, length] => :source(name, try count(length))
    ["##known-gap", name, first, last] => :mark(try span_of(name, first, last))
    [name, first, last, number, _, _, _, _, _, ..] if not line.starts_with("#") => {
      (span, part) = (try span_of(name, first, last), try part_of(columns[4..9]))
      if cells_of([part]).size != span.end - span.start { return none }
      :part(Row { span, number: try count(number), part })
    }
    else => none
  }
}

fn part_of(columns: [Str]) -> Part? {
  match columns {
    ["A" | "D" | "F" | "G" | "O" | "P" | "W", name, first, last, sign]
      if sign is "+" | "-" | "?" | "0" | "na" =>
        :piece(try span_of(name, first, last), if sign == "-" { :reversed } else { :forward })
    [letter, length, gap_type, linkage, evidence]
      if letter is "N" | "U" and linkage is "yes" | "no" => :described_gap(
        try count(length),
        :estimated,
        GapDescription {
          letter: if letter == "N" { :n } else { :u },
          gap_type,
          has_linkage: linkage == "yes",
          evidence,
        },
      )
    else => none
  }
}

fn rows_in(entries: [Entry]) -> List<Row> {
  entries.filter_map(entry => if entry is :part(row) { some(row) } else { none })
}

// The assembly that a text would make if nothing in it were at fault.
fn built(before: Model, entries: [Entry]) -> Model {
  var model = before
  for entry in entries {
    if entry is :source(name, length) and not model.sources.has(name) {
      model.sources[name] = length
    }
  }

  for Row { span, part, .. } in rows_in(entries) {
    placed = match part {
      :piece(whole, way) if not model.sources.has(whole.name) => Part.scaffold(whole.name, way)
      :described_gap(length, _, description) if entries.has(:mark(span)) =>
        Part.described_gap(length, :known, description)
      else => part
    }

    model.scaffolds.get_or_insert(span.name, []).append(cells_of([placed]))
  }

  model
}

fn follows(earlier: [Row], row: Row) -> Bool {
  if earlier.last() is some(last) and last.span.name == row.span.name {
    return row.span.start == last.span.end and row.number == last.number + 1
  }

  row.span.start == 0 and row.number == 1 and earlier.all(other => other.span.name != row.span.name)
}

// Whether `inner` is `outer`, or is somewhere inside it. Unlike Model.holds, this allows for
// cycles.
fn reaches(model: Model, outer: Text, inner: Text) -> Bool {
  var names: List<Text> = [outer], done = 0
  while done < names.size {
    for cell in model.scaffolds.get(names[done]) else [] {
      if cell is :scaffold(name, _) { names.push_unique(name) }
    }

    done += 1
  }

  names.has(inner)
}

fn can_place(before: Model, after: Model, rows: [Row], object: Text, span: Span) -> Bool {
  cells = after.scaffolds.values().flat_map(own => own)
  if after.sources.get(span.name) is some(length) {
    uses = cells.filter_map(cell => {
      if cell is :item(name, at, _) and name == span.name and span.start <= at < span.end {
        some(at)
      } else {
        none
      }
    })

    return span.end <= length and uses.size == span.end - span.start
  }

  length = if before.scaffolds.has(span.name) {
    before.length(span.name)
  } else {
    rows.last_where(row => row.span.name == span.name)?.span.end else return false
  }

  (span.start, span.end) == (0, length)
    and cells.count(cell => cell is :scaffold(name, _) and name == span.name) == 1
    and not reaches(after, span.name, object)
}

// Returns the numbers of the lines that are at fault, and the assembly that results if none is.
pub fn read_plainly(before: Model, lines: [Text]) -> (List<Int>, Model) {
  entries = lines.map(line => entry_of(line) else :malformed)
  (rows, after) = (rows_in(entries), built(before, entries))
  var faults = List<Int>()
  for at, entry in entries {
    is_sound = match entry {
      :source(name, length) => after.sources[name] == length and not after.scaffolds.has(name)
      :mark(span) => rows.any(row => {
        row.span == span and row.part is :described_gap(_, _, GapDescription { letter: :n, .. })
      })
      :part(row) => follows(rows_in(entries[..at]), row)
        and not before.scaffolds.has(row.span.name)
        and not after.sources.has(row.span.name)
        and (row.part is not :piece(span, _) or can_place(before, after, rows, row.span.name, span))
      :malformed => false
      :ignored => true
    }

    if not is_sound { faults.push(at + 1) }
  }

  (faults, after)
}
