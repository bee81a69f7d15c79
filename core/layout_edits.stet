// The edits of a layout. Callers check an edit before they begin it.
//
// An edit of a scaffold has three steps. It opens the scaffold, which takes a node or a range out
// as a tree of its own and leaves a hole. It changes that tree. Then it fills the hole.
part of layout

pub fn Layout.add_source(edit self, label: Label, length: Int) {
  claim @forest.trades(old @forest, [], [])
  claim @source(label) == Extent { source: label, start: 0, end: length }
  claim @has_other_sources_of(old self, label)
  claim @forest.places_same_items(old @forest)

  _ = @wrap(Cover { label }, @forest.add_stretch(length, proof_only(Item { source: label, at: 0 })))
}

pub fn Layout.add_scaffold(edit self, label: Label, parts: [Placing]) {
  proved require @forest.has_no_strips()
  claim @forest.trades(old @forest, [], [])
  claim @has_sources_of(old self)

  _ = @wrap(Cover { label }, @place_all(parts) else panic("a scaffold has parts"))
}

pub fn Layout.flip(edit self, label: Label, start: Int, end: Int) {
  proved require @source(label) is none
  proved require @forest.has_no_strips()
  claim @forest.trades(old @forest, [], [])
  claim @has_sources_of(old self)
  claim @forest.places_same_items(old @forest)

  (hole, range) = @open_range(label, start, end)
  if range is some(id) { @forest.turn(id, :reversed) }
  @fill(hole, range)
}

pub fn Layout.replace(edit self, label: Label, start: Int, end: Int, parts: [Placing]) {
  proved require @source(label) is none
  proved require @forest.has_no_strips()
  claim @forest.trades(old @forest, [], [])
  claim @has_sources_of(old self)

  (hole, range) = @open_range(label, start, end)
  @release(range)
  @fill(hole, @place_all(parts))
}

// `at` is counted once the range has been taken out.
pub fn Layout.move(
  edit self,
  origin: Label,
  start: Int,
  end: Int,
  destination: Label,
  at: Int,
  direction: Direction,
) {
  proved require @source(origin) is none and @source(destination) is none
  proved require @forest.has_no_strips()
  claim @forest.trades(old @forest, [], [])
  claim @has_sources_of(old self)
  claim @forest.places_same_items(old @forest)

  (left_behind, range) = @open_range(origin, start, end)
  @fill(left_behind, none)
  if range is some(id) { @forest.turn(id, direction) }
  @fill(@open_range(destination, at, at).0, range)
}

pub fn Layout.split(edit self, label: Label, at: Int, new_label: Label) {
  proved require @source(label) is none
  proved require @forest.has_no_strips()
  claim @forest.trades(old @forest, [], [])
  claim @has_sources_of(old self)
  claim @forest.places_same_items(old @forest)

  (hole, cover, body) = @open_contents(label)
  (some(head), some(tail)) = @cut_loose_tree(body, at) else panic("neither half is empty")
  first = @wrap(cover, head)
  second = @wrap(Cover { ..cover, label: new_label }, tail)
  if hole.is_at_top() { return }
  (left, right) = if cover.direction is :forward { (first, second) } else { (second, first) }
  @fill(hole, @forest.link(left, right))
}

pub fn Layout.join(edit self, first: Label, between: [Placing], second: Label) {
  proved require @source(first) is none and @source(second) is none
  proved require @forest.has_no_strips()
  claim @forest.trades(old @forest, [], [])
  claim @has_sources_of(old self)
  claim if between.all(part => part is :gap(_, _, _)) { @forest.places_same_items(old @forest) }

  (hole, _, body) = @open_contents(second)
  @fill(hole, none)
  gap = @place_all(between)
  added = concat_optional(edit @forest, gap, body)
  end = @node_of(first).length
  @fill(@open_range(first, end, end).0, added)
}

pub fn Layout.dissolve(edit self, label: Label) {
  proved require @source(label) is none
  proved require @forest.has_no_strips()
  claim @forest.trades(old @forest, [], [])
  claim @has_sources_of(old self)
  claim if (old self).sequence_with(label) is some(id) and (old @forest).parent(id) is not none {
    @forest.places_same_items(old @forest)
  }

  (hole, cover, body) = @open_contents(label)
  if hole.is_at_top() { return @release(body) }
  @forest.turn(body, cover.direction)
  @fill(hole, body)
}
