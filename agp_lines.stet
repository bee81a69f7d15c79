// Takes AGP text apart, and checks all that can be checked without an assembly.
part of scaffolds

// What a text says, in its own order.
data Document {
  sources: List<SourceLine> = [],
  objects: Map<Text, List<PartLine>> = Map(),
  marks: List<MarkLine> = [],
  last_object: Text = "",
}

data SourceLine { number: Int, name: Text, length: Int }

data MarkLine { number: Int, span: Span }

// A component is a `:piece` here, since the text alone may not say whether it's a scaffold.
data PartLine { number: Int, span: Span, part: Part }

fn parse_agp(text: Str) -> Document {
  var document = Document {}, number = 0
  for line in text.trim_prefix("\u{feff}").split('\n') {
    number += 1
    document.add_line(number, line.trim_suffix("\r")) catch reason {
      fail AgpProblem { line: number, reason }
    }
  }

  // A mark may come before its gap or after it, so every gap is estimated until now.
  for mark in document.marks { make_known(edit document.objects, mark) }
  document
}

fn make_known(edit objects: Map<Text, List<PartLine>>, mark: MarkLine) {
  unmatched = AgpProblem { line: mark.number, reason: :unmatched_mark }
  edit lines = objects.get(mark.span.name) else fail unmatched
  at = lines.partition_point(line => line.span.start < mark.span.start)
  if at == lines.size or lines[at].span != mark.span { fail unmatched }
  :described_gap(length, _, description) = lines[at].part else fail unmatched
  if description.letter is :u { fail unmatched }
  lines[at].part = :described_gap(length, :known, description)
}

fn Document.add_line(edit self, number: Int, line: Str) {
  if line.is_blank() { return }
  var row = Row { columns: line.split('\t').list() }
  if row.word(1) == "##source" {
    row.check_size(3)
    @sources.push(SourceLine { number, name: row.word(2), length: row.number(3) })
  } else if row.word(1) == "##known-gap" {
    row.check_size(4)
    @marks.push(MarkLine { number, span: row.span(2) })
  } else if not line.starts_with("#") {
    row.columns.truncate(9)
    row.check_size(9)
    @add_part_line(PartLine { number, span: row.span(1), part: row.part() }, row.number(4))
  }
}

fn Document.add_part_line(edit self, take line: PartLine, part_number: Int) {
  Span { name, start, end } = line.span
  length = match line.part {
    :piece(span, _) => span.end - span.start
    :gap(length, _) | :described_gap(length, _, _) => length
    :scaffold(_, _) => panic("a component is still a piece")
  }

  if length != end - start { fail AgpReason.lengths_disagree(end - start, length) }
  if @objects.has(name) and name != @last_object { fail AgpReason.object_apart(name) }
  edit lines = @objects.get_or_insert(name, [])
  covered = lines.last()?.span.end else 0
  if start > covered { fail AgpReason.hole }
  if start < covered { fail AgpReason.overlap }
  if part_number != lines.size + 1 { fail AgpReason.wrong_part_number(lines.size + 1) }
  @last_object = name
  lines.push(line)
}

// The columns of a line. They're counted from 1, as AGP counts them.
data Row { columns: List<Str> }

fn Row.check_size(self, size: Int) {
  if @columns.size != size { fail AgpReason.wrong_column_count(size) }
}

fn Row.word(self, column: Int) -> Str {
  word = @columns[column - 1]
  if word.is_empty() { fail AgpReason.empty_column(column) }
  word
}

fn Row.number(self, column: Int) -> Int {
  if @word(column).bytes.parse_digits(10) is some(number) and number >= 1 { return number }
  fail AgpReason.bad_number(column)
}

// Reads a name, a start and an end.
fn Row.span(self, column: Int) -> Span {
  (first, last) = (@number(column + 1), @number(column + 2))
  if last < first { fail AgpReason.ends_before_start(column + 2) }
  Span(@word(column), first - 1, last)
}

fn Row.part(self) -> Part {
  letter: GapLetter = match @word(5) {
    "A" | "D" | "F" | "G" | "O" | "P" | "W" => return :piece(@span(6), @orientation(9))
    "N" => :n
    "U" => :u
    else => fail AgpReason.unknown_word(5)
  }

  has_linkage = match @word(8) {
    "yes" => true
    "no" => false
    else => fail AgpReason.unknown_word(8)
  }

  description = GapDescription { letter, gap_type: @word(7), has_linkage, evidence: @word(9) }
  :described_gap(@number(6), :estimated, description)
}

fn Row.orientation(self, column: Int) -> Direction {
  match @word(column) {
    "+" | "?" | "0" | "na" => :forward
    "-" => :reversed
    else => fail AgpReason.unknown_word(column)
  }
}
