// Edits that the random histories never try, since they get a name or a number wrong.
import random { Rng }
import scaffolds { Joint, Part, Position, Span }
import ./histories { Edit, Twins, history, pick, random_edit, try_edit }
import ./model { Model }
import ./reasons { check_reason }

// Each of these usually returns what it's given, so that a mistake often stands alone.
fn misnamed(edit rng: Rng, model: Model, name: Str) -> Text {
  if rng.chance(0.8) { name } else { pick(edit rng, model.names() + ["missing", ""]) }
}

fn miscounted(edit rng: Rng, n: Int) -> Int {
  if rng.chance(0.8) { n } else { pick(edit rng, [Int.min_value(), -1, 0, n + 1, n + 8]) }
}

fn spoiled_span(edit rng: Rng, model: Model, span: Span) -> Span {
  name = misnamed(edit rng, model, span.name)
  Span(name, miscounted(edit rng, span.start), miscounted(edit rng, span.end))
}

fn spoiled_position(edit rng: Rng, model: Model, position: Position) -> Position {
  Position(misnamed(edit rng, model, position.name), miscounted(edit rng, position.at))
}

fn spoiled_parts(edit rng: Rng, model: Model, parts: [Part]) -> List<Part> {
  if rng.chance(0.1) { return [] }
  parts.map(part => match part {
    :piece(span, way) => Part.piece(spoiled_span(edit rng, model, span), way)
    :scaffold(name, way) => Part.scaffold(misnamed(edit rng, model, name), way)
    :gap(length, kind) => Part.gap(miscounted(edit rng, length), kind)
    :described_gap(length, kind, description) =>
      Part.described_gap(miscounted(edit rng, length), kind, description)
  })
}

fn spoiled_joint(edit rng: Rng, joint: Joint) -> Joint {
  match joint {
    :touching => joint
    :gap(length, kind) => :gap(miscounted(edit rng, length), kind)
    :described_gap(length, kind, description) =>
      :described_gap(miscounted(edit rng, length), kind, description)
  }
}

fn spoiled(edit rng: Rng, model: Model, next: Edit) -> Edit {
  match next {
    :add_source(name, length) =>
      :add_source(misnamed(edit rng, model, name), miscounted(edit rng, length))
    :add_scaffold(name, parts) =>
      :add_scaffold(misnamed(edit rng, model, name), spoiled_parts(edit rng, model, parts))
    :flip(span) => :flip(spoiled_span(edit rng, model, span))
    :replace(span, parts) =>
      :replace(spoiled_span(edit rng, model, span), spoiled_parts(edit rng, model, parts))
    :move(span, to, way) =>
      :move(spoiled_span(edit rng, model, span), spoiled_position(edit rng, model, to), way)
    :split(position, name) =>
      :split(spoiled_position(edit rng, model, position), misnamed(edit rng, model, name))
    :join(first, joint, second) => :join(
      misnamed(edit rng, model, first),
      spoiled_joint(edit rng, joint),
      misnamed(edit rng, model, second),
    )
    :dissolve(name) => :dissolve(misnamed(edit rng, model, name))
  }
}

test "an edit with a wrong name or number is refused, for a reason that's true" (seed: u32) {
  var rng = random.new(seed)
  for Twins { assembly, model } in history(seed, 40) {
    for _ in 0..4 {
      next = spoiled(edit rng, model, random_edit(edit rng, model))
      var branch = assembly.revision()
      check_reason(model, next, try_edit(edit branch, next))
    }
  }
}
