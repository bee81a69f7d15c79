// Edits to scaffolds. Each makes all of its checks first, so one that's refused changes nothing.
//
// An edit may cut a piece or a gap anywhere. It never cuts a smaller scaffold, since each half
// would need a name.
part of scaffolds

// Reverses a range of a scaffold, and everything that's in it.
pub fn Assembly.flip(edit self, span: Span) fails Problem {
  claim @has_items_of(old self) by { items_are_kept(old self, self) }

  @layout.flip(@check_editable(span), span.start, span.end)
}

// Puts parts in a scaffold, before the given position. That may be the scaffold's length.
pub fn Assembly.insert(edit self, before: Position, parts: [Part]) fails Problem {
  @replace(Span(before.name, before.at, before.at), parts)
}

// Takes a range out of a scaffold. The pieces and scaffolds in it can then be placed again.
pub fn Assembly.remove(edit self, span: Span) fails Problem { @replace(span, []) }

// Removes a range and puts parts where it was, as when a gap is filled or estimated again. The
// parts have to be free before the call.
pub fn Assembly.replace(edit self, span: Span, parts: [Part]) fails Problem {
  label = @check_editable(span)
  if parts.is_empty() { @check_leaves_some(span) }
  CheckedParts { placings, length } = @check_parts(parts)
  top = @top_of(label)
  if placings.any(part => part is :scaffold(placed, _) and @layout.id_of(placed) == top) {
    fail Problem.would_contain_itself(@name_of(top))
  }

  _ = add_lengths(@node(top).length - (span.end - span.start), length)
  @layout.replace(label, span.start, span.end, placings)
}

// Moves a range to before a position, in the same scaffold or another one. Both are counted as they
// are before the move.
pub fn Assembly.move(edit self, span: Span, before: Position, direction: Direction = :forward)
    fails Problem {
  claim @has_items_of(old self) by { items_are_kept(old self, self) }

  origin = @check_editable(span)
  destination = @check_editable(Span(before.name, before.at, before.at))
  length = span.end - span.start
  if length == 0 { return }
  if origin == destination and (before.at == span.start or before.at == span.end) {
    if direction is :reversed { @layout.flip(origin, span.start, span.end) }
    return
  }

  // A smaller scaffold is wholly in the span or wholly out of it, so its first position will do.
  is_inside = if origin == destination {
    span.start < before.at < span.end
  } else {
    @position_in(origin, destination, 0) is some(at) and span.start <= at < span.end
  }

  if is_inside { fail Problem.would_contain_itself(before.name) }

  @check_leaves_some(span)
  top = @top_of(destination)
  if top != @top_of(origin) { _ = add_lengths(@node(top).length, length) }

  // Taking the range out shortens each scaffold that holds it.
  is_shifted = @position_in(destination, origin, span.start) is some(at) and at < before.at
  landing = if is_shifted { before.at - length } else { before.at }
  @layout.move(origin, span.start, span.end, destination, landing, direction)
}

// Where a position of `inner` is in `outer`, if that's the same scaffold or one that holds it.
fn Assembly.position_in(self, outer: Label, inner: Label, at: Int) -> Int? {
  spot = Spot { id: @layout.id_of(inner), at }
  walk.climb(@layout.forest, spot, :sequence(@layout.id_of(outer)))?.at
}

// Returns the label of the span's scaffold, if that can be cut at both ends of the span.
fn Assembly.check_editable(self, span: Span) -> Label {
  label = @scaffold_label(span.name)
  _ = @check_span(span)
  for at in [span.start, span.end] {
    if @smallest_scaffold_cut(@layout.id_of(label), at) is some(position) {
      fail Problem.inside_scaffold(position)
    }
  }

  label
}

// If a cut before `at` would go through smaller scaffolds, says where it would cut the smallest.
fn Assembly.smallest_scaffold_cut(self, scaffold: Id, at: Int) -> Position? {
  if at == @node(scaffold).length { return none }
  var after_cut = Spot { id: scaffold, at }
  loop {
    part = walk.part_at(@layout.forest, after_cut)
    is_cut = walk.length_ahead(@layout.forest, part) < @node(part.id).length
    if not is_cut or @node(part.id).shape is not :sequence(_, _) { break }
    after_cut = part
  }

  if after_cut.id == scaffold { return none }
  own_at = if after_cut.direction is :forward { after_cut.at } else { after_cut.at + 1 }
  Position(@name_of(after_cut.id), own_at)
}

fn Assembly.check_leaves_some(self, removed: Span) {
  if removed.end - removed.start == @node_named(removed.name).length {
    fail Problem.would_be_empty(removed.name)
  }
}

// The top scaffold that holds this one, which may be itself.
fn Assembly.top_of(self, scaffold: Label) -> Id {
  start = Spot { id: @layout.id_of(scaffold), at: 0 }
  walk.climb(@layout.forest, start, :top)?.id else panic("every scaffold has a top")
}
