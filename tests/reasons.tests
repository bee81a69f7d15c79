// Works out from the model every problem that's true of an edit. The spec doesn't say which comes
// first when there are several, so the package may give any one of them.
import scaffolds { Part, Position, Problem, Span }
import ./histories { Edit }
import ./model { Cell, Model, cells_of, parts_in }

// Expects a refusal exactly if the edit has a problem, and then that it names one of those.
pub fn check_reason(model: Model, next: Edit, given: Problem?) {
  problems = problems_with(model, next)
  true_reason = problems.first_where(problem => problem == given) else problems.first()
  expect (next, given) == (next, true_reason)
}

// It leaves out `:too_long`, since a model spells out every position and so can't be that long.
fn problems_with(model: Model, next: Edit) -> List<Problem> {
  match next {
    :add_source(name, length) => new_name_problems(model, name) + length_problems(length)
    :add_scaffold(name, parts) => new_name_problems(model, name)
      + only_if(parts.is_empty(), :would_be_empty(name))
      + parts_problems(model, parts)
    :flip(span) => cut_problems(model, span)
    :replace(span, parts) => replace_problems(model, span, parts)
    :move(span, to, _) => move_problems(model, span, to)
    :split(Position { name, at }, new_name) => cut_problems(model, Span(name, at, at))
      + new_name_problems(model, new_name)
      + only_if(at == 0, :would_be_empty(name))
      + only_if(is_whole(model, Span(name, 0, at)), :would_be_empty(new_name))
    :join(first, joint, second) =>
      join_problems(model, first, second) + parts_problems(model, parts_in(joint))
    :dissolve(name) => scaffold_problems(model, name)
  }
}

fn only_if(applies: Bool, problem: Problem) -> List<Problem> {
  if applies { [problem] } else { [] }
}

fn is_whole(model: Model, span: Span) -> Bool {
  model.scaffolds.has(span.name) and span.start == 0 and span.end == model.length(span.name)
}

fn length_problems(length: Int) -> List<Problem> { only_if(length < 1, :bad_length(length)) }

fn new_name_problems(model: Model, name: Str) -> List<Problem> {
  only_if(model.names().has(name), :name_taken(name))
}

fn scaffold_problems(model: Model, name: Str) -> List<Problem> {
  only_if(not model.names().has(name), :unknown_name(name))
    + only_if(model.sources.has(name), :not_a_scaffold(name))
}

fn span_problems(model: Model, span: Span) -> List<Problem> {
  if not model.names().has(span.name) { return [:unknown_name(span.name)] }
  only_if(not 0 <= span.start <= span.end <= model.length(span.name), :out_of_range(span))
}

// What stops a scaffold from being cut at both ends of a span.
fn cut_problems(model: Model, span: Span) -> List<Problem> {
  problems = scaffold_problems(model, span.name) + span_problems(model, span)
  if not problems.is_empty() { return problems }
  [span.start, span.end]
    .map(at => smallest_cut(model, Position(span.name, at)))
    .filter(cut => cut.name != span.name)
    .map(cut => Problem.inside_scaffold(cut))
}

// The same cut, in the smallest scaffold that it goes through.
fn smallest_cut(model: Model, cut: Position) -> Position {
  var start = 0
  for cell in model.cells(cut.name) {
    end = start + model.width(cell)
    if cell is :scaffold(inner, way) and start < cut.at < end {
      at = if way == :forward { cut.at - start } else { end - cut.at }
      return smallest_cut(model, Position(inner, at))
    }

    start = end
  }

  cut
}

fn part_problems(model: Model, part: Part) -> List<Problem> {
  match part {
    :piece(span, _) => span_problems(model, span)
      + only_if(model.scaffolds.has(span.name), :not_a_source(span.name))
      + only_if(span.start == span.end, :bad_length(0))
    :scaffold(name, _) => scaffold_problems(model, name)
    :gap(length, _) => length_problems(length)
    :described_gap(length, kind, description) => length_problems(length)
      + only_if(kind == :known and description.letter == :u, :known_gap_is_u)
  }
}

fn parts_problems(model: Model, parts: [Part]) -> List<Problem> {
  var problems = parts.flat_map(part => part_problems(model, part))
  valid = parts.filter(part => part_problems(model, part).is_empty())
  wanted = model.scaffolds.values().flat_map(cells => cells) + cells_of(valid)
  for part in valid {
    match part {
      :piece(span, _) => problems.append(clashes(wanted, span))
      :scaffold(name, _) => if wanted.count(cell => cell is :scaffold(other, _) and other == name)
          > 1 {
        problems.push(:already_placed(Span(name, 0, model.length(name))))
      }
      :gap(_, _) | :described_gap(_, _, _) => {}
    }
  }

  problems
}

// Each range of a piece in which every item is wanted more than once.
fn clashes(wanted: [Cell], piece: Span) -> List<Problem> {
  var problems = List<Problem>()
  for start in piece.start..piece.end {
    for last in start..piece.end {
      uses = wanted.count(cell => cell is :item(name, at, _) and name == piece.name and at == last)
      if uses < 2 { break }
      problems.push(:already_placed(Span(piece.name, start, last + 1)))
    }
  }

  problems
}

fn replace_problems(model: Model, span: Span, parts: [Part]) -> List<Problem> {
  var problems = cut_problems(model, span) + parts_problems(model, parts)
  if parts.is_empty() and is_whole(model, span) { problems.push(:would_be_empty(span.name)) }
  for part in parts {
    if part is :scaffold(name, _) and model.holds(name, span.name) {
      problems.push(:would_contain_itself(name))
    }
  }

  problems
}

fn move_problems(model: Model, span: Span, to: Position) -> List<Problem> {
  problems = cut_problems(model, span) + cut_problems(model, Span(to.name, to.at, to.at))
  if not problems.is_empty() { return problems }
  if to.name == span.name {
    return only_if(span.start < to.at < span.end, :would_contain_itself(to.name))
  }

  (_, range, _) = model.around(span) else panic("the span can be cut out")
  holds_destination = range.any(cell => cell is :scaffold(name, _) and model.holds(name, to.name))
  only_if(holds_destination, :would_contain_itself(to.name))
    + only_if(is_whole(model, span), :would_be_empty(span.name))
}

fn join_problems(model: Model, first: Str, second: Str) -> List<Problem> {
  problems = scaffold_problems(model, first) + scaffold_problems(model, second)
  if not problems.is_empty() { return problems }
  if model.holds(first, second) or model.holds(second, first) {
    return [:not_separate(first, second)]
  }

  parent = model.parent(second) else return []
  only_if(model.cells(parent).size == 1, :would_be_empty(parent))
}
