// Makes random edits to an assembly and to a model, side by side. The world is small, so that edits
// often run into each other.
import random { Rng }
import scaffolds {
  Assembly, Direction, GapDescription, GapKind, Joint, Part, Position, Problem, Span,
}
import ./model { Model, cells_of, facing, parts_in }
import ./reasons { check_reason }

pub type Edit =
  | add_source(Text, Int)
  | add_scaffold(Text, List<Part>)
  | flip(Span)
  | replace(Span, List<Part>)
  | move(Span, Position, Direction)
  | split(Position, Text)
  | join(Text, Joint, Text)
  | dissolve(Text)

pub data Twins { assembly: Assembly, model: Model }

const source_names: List<Text> = ["a", "b", "c", "d"]
const scaffold_names: List<Text> = ["p", "q", "r", "s", "t", "u"]

// Returns the revision after each of some edits. It checks that both accept the same ones, and
// that the reason for each refusal is true.
pub fn history(seed: u32, edits: Size) -> List<Twins> {
  var rng = random.new(seed), now = Twins { assembly: Assembly.new(), model: Model {} }
  var revisions = List<Twins>()
  for _ in 0..edits {
    next = random_edit(edit rng, now.model)
    expected = edited(now.model, next)
    problem = try_edit(edit now.assembly, next)
    expect (next, problem is none) == (next, expected is not none)
    check_reason(now.model, next, problem)
    if expected is some(model) { now.model = model }
    revisions.push(Twins { assembly: now.assembly.revision(), model: now.model })
  }

  revisions
}

// Makes an edit, and returns its problem if it's refused.
pub fn try_edit(edit assembly: Assembly, next: Edit) -> Problem? {
  {
    match next {
      :add_source(name, length) => assembly.add_source(name, length)
      :add_scaffold(name, parts) => assembly.add_scaffold(name, parts)
      :flip(span) => assembly.flip(span)
      :replace(span, parts) => assembly.replace(span, parts)
      :move(span, to, direction) => assembly.move(span, to, direction)
      :split(position, new_name) => assembly.split(position, new_name)
      :join(first, joint, second) => assembly.join(first, joint, second)
      :dissolve(name) => assembly.dissolve(name)
    }
  } catch problem {
    return problem
  }

  none
}

// Returns the model after an edit, or none if the edit should be refused.
pub fn edited(before: Model, next: Edit) -> Model? {
  var model = before
  match next {
    :add_source(name, length) => {
      if model.names().has(name) { return none }
      model.sources[name] = length
    }
    :add_scaffold(name, parts) => {
      if model.names().has(name) { return none }
      model.scaffolds[name] = cells_of(parts)
    }
    :flip(span) => {
      (head, range, tail) = try model.around(span)
      model.scaffolds[span.name] = head + facing(range, :reversed) + tail
    }
    :replace(span, parts) => {
      (head, range, tail) = try model.around(span)

      // The parts have to be free while the range is still there.
      model.scaffolds[span.name] = head + range + cells_of(parts) + tail
      if not model.is_sound() { return none }
      model.scaffolds[span.name] = head + cells_of(parts) + tail
    }
    :move(span, to, direction) => {
      (head, range, tail) = try model.around(span)
      var index = try model.index_at(to.name, to.at)
      if to.name == span.name and index > head.size {
        if index < head.size + range.size { return none }
        index -= range.size
      }

      model.scaffolds[span.name] = head + tail
      rest = model.cells(to.name)
      model.scaffolds[to.name] = rest[..index] + facing(range, direction) + rest[index..]
    }
    :split(Position { name, at }, new_name) => {
      if model.names().has(new_name) { return none }
      (head, _, tail) = try model.around(Span(name, at, at))
      model.substitute(name, [:scaffold(name, :forward), :scaffold(new_name, :forward)])
      model.scaffolds[name] = head
      model.scaffolds[new_name] = tail
    }
    :join(first, joint, second) => {
      if model.holds(first, second) or model.holds(second, first) { return none }
      model.scaffolds[first] += cells_of(parts_in(joint)) + before.cells(second)
      model.substitute(second, [])
      _ = model.scaffolds.swap_remove(second)
    }
    :dissolve(name) => {
      model.substitute(name, before.cells(name))
      _ = model.scaffolds.swap_remove(name)
    }
  }

  if model.is_sound() { model } else { none }
}

pub fn random_edit(edit rng: Rng, model: Model) -> Edit {
  if model.sources.is_empty() or rng.chance(0.1) {
    return :add_source(pick(edit rng, source_names), 1 + rng.below(16))
  }

  new_name = pick(edit rng, scaffold_names)
  if model.scaffolds.is_empty() or rng.chance(0.25) {
    return :add_scaffold(new_name, random_parts(edit rng, model, 1 + rng.below(4)))
  }

  name = pick(edit rng, model.scaffolds.keys())
  span = random_span(edit rng, model, name)
  other = pick(edit rng, model.scaffolds.keys())
  position = Position(other, rng.below(model.length(other) + 1))
  match rng.below(12) {
    0..=1 => :flip(span)
    2..=4 => :move(span, position, pick(edit rng, Direction.all))
    5..=6 => :split(position, new_name)
    7 => :join(name, random_joint(edit rng), other)
    8 => :dissolve(name)
    else => :replace(span, random_parts(edit rng, model, rng.below(4)))
  }
}

fn random_joint(edit rng: Rng) -> Joint {
  kind = pick(edit rng, GapKind.all)
  match rng.below(4) {
    0 => :gap(2, kind)
    1 => :described_gap(2, kind, random_description(edit rng))
    else => :touching
  }
}

// Each field usually has its default, so that two descriptions often agree, or differ in just one.
fn random_description(edit rng: Rng) -> GapDescription {
  GapDescription {
    letter: if rng.chance(0.25) { :u } else { :n },
    gap_type: if rng.chance(0.25) { "contig" } else { "scaffold" },
    has_linkage: rng.chance(0.75),
    evidence: if rng.chance(0.25) { "map" } else { "unspecified" },
  }
}

fn random_parts(edit rng: Rng, model: Model, count: Size) -> List<Part> {
  List.filled_by(count, _ => random_part(edit rng, model))
}

fn random_part(edit rng: Rng, model: Model) -> Part {
  direction = pick(edit rng, Direction.all)
  match rng.below(4) {
    0 if rng.chance(0.5) => :gap(1 + rng.below(3), pick(edit rng, GapKind.all))
    0 => :described_gap(1 + rng.below(3), pick(edit rng, GapKind.all), random_description(edit rng))
    1 if not model.scaffolds.is_empty() =>
      :scaffold(pick(edit rng, model.scaffolds.keys()), direction)
    else => {
      name = pick(edit rng, model.sources.keys())
      start = rng.below(model.length(name))
      :piece(Span(name, start, min(start + 1 + rng.below(5), model.length(name))), direction)
    }
  }
}

pub fn random_span(edit rng: Rng, model: Model, name: Str) -> Span {
  (a, b) = (rng.below(model.length(name) + 1), rng.below(model.length(name) + 1))
  Span(name, min(a, b), max(a, b))
}

pub fn pick<T: Copy>(edit rng: Rng, choices: [T]) -> T { choices[rng.below(choices.size)] }
