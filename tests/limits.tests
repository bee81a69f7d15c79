// Random histories at the limit of what an Int can count. Each cell of the model stands for so many
// positions of the assembly that a scaffold has room for only a few cells.
import random
import scaffolds { Assembly, Part, Position, Problem, Span }
import ./histories { Edit, edited, random_edit, try_edit }
import ./model { Model }

const room = 16
const unit = Int.max_value() / room

fn scaled_span(span: Span) -> Span { Span(span.name, span.start * unit, span.end * unit) }

fn scaled_position(position: Position) -> Position { Position(position.name, position.at * unit) }

fn scaled_part(part: Part) -> Part {
  match part {
    :piece(span, way) => :piece(scaled_span(span), way)
    :scaffold(_, _) => part
    :gap(length, kind) => :gap(length * unit, kind)
    :described_gap(length, kind, description) => :described_gap(length * unit, kind, description)
  }
}

fn scaled(next: Edit) -> Edit {
  match next {
    :add_source(name, length) => :add_source(name, length * unit)
    :add_scaffold(name, parts) => :add_scaffold(name, parts.map(scaled_part))
    :flip(span) => :flip(scaled_span(span))
    :replace(span, parts) => :replace(scaled_span(span), parts.map(scaled_part))
    :move(span, to, way) => :move(scaled_span(span), scaled_position(to), way)
    :split(position, name) => :split(scaled_position(position), name)
    :join(first, :gap(length, kind), second) => :join(first, :gap(length * unit, kind), second)
    :join(first, :described_gap(length, kind, description), second) =>
      :join(first, :described_gap(length * unit, kind, description), second)
    :join(_, :touching, _) | :dissolve(_) => next
  }
}

test "an edit is too long exactly when a scaffold wouldn't fit afterward" (seed: u32) {
  var rng = random.new(seed), assembly = Assembly.new(), model = Model {}
  for _ in 0..300 {
    next = random_edit(edit rng, model)
    after = edited(model, next) else continue
    fits = after.names().all(name => after.length(name) <= room)
    expected: Problem? = if fits { none } else { :too_long }
    expect (next, try_edit(edit assembly, scaled(next))) == (next, expected)
    if fits { model = after }
    for name in model.names() { expect assembly.whole(name).end == model.length(name) * unit }
  }
}
