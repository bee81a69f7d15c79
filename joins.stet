// Edits that make one scaffold into two, two into one, or one into none.
part of scaffolds

// What goes between two scaffolds that are joined.
pub type Joint = touching | gap(Int, GapKind) | described_gap(Int, GapKind, GapDescription)

fn Joint.parts(self) -> List<Part> {
  match self {
    :touching => []
    :gap(length, kind) => [:gap(length, kind)]
    :described_gap(length, kind, description) => [:described_gap(length, kind, description)]
  }
}

// Breaks a scaffold before a position. The rest becomes a new scaffold. If the scaffold is placed
// in a larger one, both halves stay there, so no position of the larger one changes.
pub fn Assembly.split(edit self, before: Position, new_name: Str) fails Problem {
  claim @has_items_of(old self) by { items_are_kept(old self, self) }

  label = @check_editable(Span(before.name, before.at, before.at))
  @check_unused(new_name)
  if before.at == 0 { fail Problem.would_be_empty(before.name) }
  if before.at == @layout.node_of(label).length { fail Problem.would_be_empty(new_name) }
  @layout.split(label, before.at, @names.add(new_name))
}

// Adds the parts of `second` to the end of `first`. Then `second` no longer exists, and so is gone
// from any scaffold that it was placed in. To join other ends, flip one of them first.
pub fn Assembly.join(edit self, first: Str, joint: Joint, second: Str) fails Problem {
  claim @has_items_of(old self) by { items_are_kept(old self, self) }

  (kept, taken) = (@scaffold_label(first), @scaffold_label(second))
  if @position_in(kept, taken, 0) is not none or @position_in(taken, kept, 0) is not none {
    fail Problem.not_separate(first, second)
  }

  taken_length = @layout.node_of(taken).length
  if @placement(second) is some(placement) { @check_leaves_some(placement.span) }
  between = @check_parts(joint.parts())
  top = @top_of(kept)
  total = add_lengths(@node(top).length, between.length)
  if top != @top_of(taken) { _ = add_lengths(total, taken_length) }
  @layout.join(kept, between.placings, taken)
}

// Ends a scaffold. If it's placed in a larger one, its parts take its place there. Otherwise
// they're free to be placed again.
pub fn Assembly.dissolve(edit self, name: Str) fails Problem {
  claim if (old self).id_named(name) is some(id) and (old self).forest().parent(id) is not none {
    @has_items_of(old self)
  } by {
    items_are_kept(old self, self)
  }

  @layout.dissolve(@scaffold_label(name))
}
