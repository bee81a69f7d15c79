// Takes AGP text apart, and checks all that can be checked without an assembly.
part of scaffolds

// What a text says, in its own order.
data Document {
  sources: List<SourceLine> = [],
  objects: Map<Text, List<PartLine>> = Map(),
  marks: List<MarkLine> = [],
  last_object: Text = "",
}

data SourceLine { number: Int, name: Text, length: Int }

data MarkLine { number: Int, span: Span }

// A component is a `:piece` here, since the text alone may not say whether it's a scaffold.
data PartLine { number: Int, span: Span, part: Part }

fn parse_agp(text: Str) -> Document {
  // No text can crash this.
  claim never panics
  claim if succeeds { knows_only_marked_gaps(result.objects, result.marks) }
  claim if succeeds {
    every _, lines in result.objects { cover_their_object(lines) }
  }

  var document = Document {}
  for at, line in lines_of(text.trim_prefix("\u{feff}")) {
    number = at + 1
    document.add_line(number, line) catch reason { fail AgpProblem { line: number, reason } }
  }

  // A mark may come before its gap or after it, so every gap is estimated until now.
  for mark in document.marks { make_known(edit document.objects, mark) }
  document
}

// A line ends at a newline, at a carriage return, or at the two together. `Str.lines` won't do,
// since it reads past a carriage return that's alone.
fn lines_of(text: Str) -> List<Str> {
  var lines = List<Str>()
  for up_to_newline in text.split('\n') {
    for line in up_to_newline.trim_suffix("\r").split('\r') { lines.push(line) }
  }

  lines
}

fn make_known(edit objects: Map<Text, List<PartLine>>, mark: MarkLine) {
  unmatched = AgpProblem { line: mark.number, reason: :unmatched_mark }
  edit lines = objects.get(mark.span.name) else fail unmatched
  at = lines.partition_point(line => line.span.start < mark.span.start)
  if at == lines.size or lines[at].span != mark.span { fail unmatched }
  :gap(gap) = lines[at].part.view() else fail unmatched
  if gap.description.letter is :u { fail unmatched }
  lines[at].part = :described_gap(gap.length, :known, gap.description)
}

fn Document.add_line(edit self, number: Int, line: Str) {
  if line.is_blank() { return }
  var row = Row { columns: line.split('\t').list() }
  if row.word(1) == "##source" {
    row.check_size(3)
    @sources.push(SourceLine { number, name: row.word(2), length: row.number(3) })
  } else if row.word(1) == "##known-gap" {
    row.check_size(4)
    @marks.push(MarkLine { number, span: row.span(2) })
  } else if not line.starts_with("#") {
    row.columns.truncate(9)
    row.check_size(9)
    span = row.span(1)
    @add_part_line(PartLine { number, span, part: row.part(span.end - span.start) }, row.number(4))
  }
}

fn Document.add_part_line(edit self, take line: PartLine, part_number: Int) {
  Span { name, start, .. } = line.span
  if @objects.has(name) and name != @last_object { fail AgpReason.object_apart(name) }
  edit lines = @objects.get_or_insert(name, [])
  covered = lines.last()?.span.end else 0
  if start > covered { fail AgpReason.hole }
  if start < covered { fail AgpReason.overlap }
  if part_number != lines.size + 1 { fail AgpReason.wrong_part_number(lines.size + 1) }
  @last_object = name
  lines.push(line)
}

// The columns of a line. They're counted from 1, as AGP counts them.
data Row { columns: List<Str> }

fn Row.check_size(self, size: Int) {
  if @columns.size != size { fail AgpReason.wrong_column_count(size) }
}

fn Row.word(self, column: Int) -> Str {
  word = @columns[column - 1]
  if word.is_empty() { fail AgpReason.empty_column(column) }
  word
}

fn Row.number(self, column: Int) -> Int {
  if @word(column).bytes.parse_digits(10) is some(number) and number >= 1 { return number }
  fail AgpReason.bad_number(column)
}

// Reads a name, a start and an end.
fn Row.span(self, column: Int) -> Span {
  (first, last) = (@number(column + 1), @number(column + 2))
  if last < first { fail AgpReason.ends_before_start(column + 2) }
  Span(@word(column), first - 1, last)
}

// Reads the part of a line that covers this many positions of its object.
fn Row.part(self, length: Int) -> Part {
  letter: GapLetter = match @word(5) {
    "A" | "D" | "F" | "G" | "O" | "P" | "W" => {
      span = @span(6)
      check_lengths_agree(length, span.end - span.start)
      return :piece(span, @orientation(9))
    }
    "N" => :n
    "U" => :u
    else => fail AgpReason.unknown_word(5)
  }

  has_linkage = match @word(8) {
    "yes" => true
    "no" => false
    else => fail AgpReason.unknown_word(8)
  }

  description = GapDescription { letter, gap_type: @word(7), has_linkage, evidence: @word(9) }
  check_lengths_agree(length, @number(6))
  :described_gap(length, :estimated, description)
}

fn check_lengths_agree(in_object: Int, of_part: Int) {
  if in_object != of_part { fail AgpReason.lengths_disagree(in_object, of_part) }
}

fn Row.orientation(self, column: Int) -> Direction {
  match @word(column) {
    "+" | "?" | "0" | "na" => :forward
    "-" => :reversed
    else => fail AgpReason.unknown_word(column)
  }
}

// Each known gap has a mark with its own object, start and end.
spec fn knows_only_marked_gaps(objects: Map<Text, List<PartLine>>, marks: [MarkLine]) -> Bool {
  every _, lines in objects {
    every line in lines {
      if line.part is :gap(_, :known) | :described_gap(_, :known, _) {
        any mark in marks { mark.span == line.span }
      }
    }
  }
}

// There's no hole or overlap, so each part will be built at the position that its line gives.
spec fn cover_their_object(lines: [PartLine]) -> Bool {
  lines.size > 0 and every at, line in lines {
    line.span.start == (if at == 0 { 0 } else { lines[at - 1].span.end })
      and line.span.start < line.span.end
      and line.span.end - line.span.start == length_of(line.part)
  }
}
