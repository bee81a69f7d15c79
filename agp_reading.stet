// Builds what an AGP text says, by the same calls that a user would make.
part of scaffolds

// Reads AGP 2.1 text into the assembly. It adds the sources that the text's `##source` lines
// declare, and then each of its objects as a scaffold. A component may be a range of any source, or
// all of any scaffold, that the assembly or the text has. A text that's refused changes nothing,
// and its problem names a line that's at fault. README.md has the rules for the text.
pub fn Assembly.read_agp(edit self, text: Str) fails AgpProblem {
  document = parse_agp(text)
  var draft = @revision()  // So that a text that's refused changes nothing.
  for source in document.sources { draft.declare(source) }
  for name, lines in document.objects { draft.reserve(name, lines[0].number) }
  for name in document.building_order() { draft.add_object(name, document.objects[name]) }
  self = draft
}

fn Assembly.declare(edit self, source: SourceLine) {
  claim @keeps_sources_of(old self)

  SourceLine { number, name, length } = source
  if @find_source(name) is some(id) {
    known = @node(id).length
    if known != length {
      fail AgpProblem { line: number, reason: :source_has_length(name, known) }
    }
  } else {
    @add_source(name, length) catch problem { fail broken_at(number, problem) }
  }
}

// Names are listed in the order that they were first used. So this gives an object its place in the
// text's order, whenever it's built.
fn Assembly.reserve(edit self, name: Str, line: Int) {
  claim @keeps_sources_of(old self)

  @check_unused(name) catch problem { fail broken_at(line, problem) }
  _ = @names.add(name)
}

// Lists the objects so that each comes after those that it holds.
fn Document.building_order(self) -> List<Text> {
  var holds = List<(Text, Text)>()
  for name, lines in @objects {
    for line in lines {
      if line.part is :piece(span, _) and @objects.has(span.name) { holds.push((name, span.name)) }
    }
  }

  match graph.dependency_order(@objects.keys(), holds) {
    :sorted(names) => names
    :cycle(names) => {
      (outer, inner) = (names[names.size - 1], names[0])
      line = @objects[outer].first_where(
        line => line.part is :piece(span, _) and span.name == inner
      ) else {
        panic("the last of a cycle holds the first")
      }

      fail broken_at(line.number, :would_contain_itself(inner))
    }
  }
}

fn Assembly.add_object(edit self, name: Str, lines: [PartLine]) {
  claim @keeps_sources_of(old self)

  var parts = List<Part>()
  for line in lines {
    parts.push(@resolve(line.part) catch problem { fail broken_at(line.number, problem) })
  }

  @add_scaffold(name, parts) catch problem {
    // The name is free, the length fits in an Int, and each line is sound by itself.
    :already_placed(twice) = problem else panic("only a clash between two lines is left")
    line = lines.last_where(line => line.places_any(twice)) else panic("those lines place it")
    fail broken_at(line.number, problem)
  }
}

// Returns the part that a line stands for, if that's free to be placed. `add_scaffold` will check
// it again, but can't say which of its parts was wrong. Checking each here finds the line at fault.
fn Assembly.resolve(self, written: Part) -> Part {
  var part = written
  if written is :piece(span, direction)
      and @find_source(span.name) is none
      and span == @whole(span.name) {
    part = :scaffold(span.name, direction)
  }

  _ = @check_part(part)
  part
}

fn PartLine.places_any(self, span: Span) -> Bool {
  @part is :piece(own, _)
    and own.name == span.name
    and own.start < span.end
    and span.start < own.end
}

fn broken_at(line: Int, take problem: Problem) -> AgpProblem {
  AgpProblem { line, reason: :breaks_rule(problem) }
}
