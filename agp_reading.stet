// Builds what an AGP text says, by the same calls that a user would make.
part of scaffolds

// Adds a text's sources, and then its objects as scaffolds.
pub fn Assembly.read_agp(edit self, text: Str) fails AgpProblem {
  document = parse_agp(text)
  var draft = @revision()  // So that a text that's refused changes nothing.
  for source in document.sources { draft.declare(source) }
  for name, lines in document.objects { draft.add_object(name, lines) }
  self = draft
}

fn Assembly.declare(edit self, source: SourceLine) {
  SourceLine { number, name, length } = source
  if @find_source(name) is some(id) {
    known = @node(id).length
    if known != length {
      fail AgpProblem { line: number, reason: :source_has_length(name, known) }
    }
  } else {
    @add_source(name, length) catch problem { fail broken_at(number, problem) }
  }
}

fn Assembly.add_object(edit self, name: Str, lines: [PartLine]) {
  var parts = List<Part>()
  for line in lines {
    parts.push(@resolve(line.part) catch problem { fail broken_at(line.number, problem) })
  }

  // Each line was sound by itself. So two of them want the same positions, or else the fault is the
  // whole object's, and its first line will do.
  @add_scaffold(name, parts) catch problem {
    clash = lines.last_where(line => problem is :already_placed(twice) and line.places_any(twice))
    fail broken_at(clash?.number else lines[0].number, problem)
  }
}

// Returns the part that a line stands for, if that's free to be placed.
fn Assembly.resolve(self, written: Part) -> Part {
  var part = written
  if written is :piece(span, direction)
      and @find_source(span.name) is none
      and span == @whole(span.name) {
    part = :scaffold(span.name, direction)
  }

  _ = @check_part(part)
  part
}

fn PartLine.places_any(self, span: Span) -> Bool {
  @part is :piece(own, _)
    and own.name == span.name
    and own.start < span.end
    and span.start < own.end
}

fn broken_at(line: Int, take problem: Problem) -> AgpProblem {
  AgpProblem { line, reason: :breaks_rule(problem) }
}
