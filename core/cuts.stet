// The four cuts. The first two take a loose tree, which no sequence holds, and return loose halves.
// The other two take a stretch that's in its source, and leave all of it there.
part of layout

// Parts a tree into its first `at` positions and the rest.
// allow(may-not-terminate): each call goes one pair further down a balanced tree
fn Layout.cut_loose_tree(edit self, tree: Id?, at: Int) -> (Id?, Id?) {
  proved require tree is none or @forest.strip_of(tree) is not none or @forest.has_no_strips()
  claim @forest.trades(old @forest, [tree], [result.0, result.1])
  claim @has_sources_of(old self)
  claim if tree is none { result == (none, none) and at == 0 }
  claim @forest.has_cut((old @forest).strip_of(tree), at, result.0, result.1)
  claim @forest.places_same_items(old @forest)

  if at == 0 { return (none, tree) }
  id = tree else panic("a cut is inside its tree")
  if at == @forest.node(id).length { return (id, none) }
  if @forest.node(id).shape is not :pair(_, _) {
    (first, second) = @cut_loose_leaf(id, at)
    return (first, second)
  }

  (left, right) = @forest.unlink(id)
  middle = @forest.node(left).length
  if at <= middle {
    (head, rest) = @cut_loose_tree(left, at)
    (head, concat_optional(edit @forest, rest, right))
  } else {
    (rest, tail) = @cut_loose_tree(right, at - middle)
    (concat_optional(edit @forest, left, rest), tail)
  }
}

// The same for a leaf, at a position inside it. Cutting a piece also cuts the stretch that it
// places.
// allow(may-not-terminate): only a piece calls this again, and for a stretch
fn Layout.cut_loose_leaf(edit self, leaf: Id, at: Int) -> (Id, Id) {
  proved require @forest.strip(leaf) is not none or @forest.has_no_strips()
  claim @forest.trades(old @forest, [leaf], [result.0, result.1])
  claim @has_sources_of(old self)
  claim @forest.has_cut((old @forest).strip(leaf), at, result.0, result.1)
  claim @forest.places_same_items(old @forest)
  claim if (old @forest).strip(leaf) is not none {
    @forest.stretch(result.0) is not none and @forest.stretch(result.1) is not none
  }

  Node { shape, length, direction, origin, .. } = @forest.node(leaf)
  own_at = if direction is :forward { at } else { length - at }
  @forest.drop_leaf(leaf)
  (first, second) = match shape {
    :gap(kind, description) => (
      @forest.add_gap(own_at, kind, description),
      @forest.add_gap(length - own_at, kind, description),
    )
    :stretch(_) => (
      @forest.add_stretch(own_at, origin),
      @forest.add_stretch(length - own_at, proof_only(origin.ahead(own_at))),
    )
    :piece(stretch) => {
      // Twins are the same length, so the source is cut at the same place.
      (low, high) = @cut_stretch_in_two(stretch, own_at)
      (@forest.add_piece(low), @forest.add_piece(high))
    }
    else => panic("no cut is inside a smaller scaffold")
  }

  @forest.turn(first, direction)
  @forest.turn(second, direction)
  if direction is :forward { (first, second) } else { (second, first) }
}

// Cuts a stretch in two, and leaves both halves in its source.
// allow(may-not-terminate): a stretch is cut without calling this again
fn Layout.cut_stretch_in_two(edit self, stretch: Id, at: Int) -> (Id, Id) {
  proved require @forest.has_no_strips()
    and @forest.extent(stretch) is not none
    and @forest.heading(stretch) is none
  claim @forest.trades(old @forest, [], [])
  claim @has_sources_of(old self)
  claim @forest.places_same_items(old @forest)
  claim (old @forest).extent(stretch) is some(whole)
    and @forest.stretch(result.0)?.items == whole.head(at)
    and @forest.stretch(result.1)?.items == whole.tail(at)
    and 0 <= at <= whole.end - whole.start

  hole = @open(stretch)
  spec opened = @forest
  (low, high) = @cut_loose_leaf(stretch, at)
  halves = @forest.link(low, high)
  proof strip_exchanged(opened, @forest, hole.layers, stretch, halves)
  @fill(hole, halves)
  (low, high)
}

// Makes a range of a stretch into a stretch of its own, which stays in its source.
fn Layout.cut_stretch_to_range(edit self, stretch: Id, start: Int, end: Int) -> Id {
  require @forest.node(stretch).shape is :stretch(none)
  proved require @forest.has_no_strips()
  claim @forest.trades(old @forest, [], [])
  claim @has_sources_of(old self)

  hole = @open(stretch)
  spec opened = @forest
  (rest, tail) = @cut_loose_tree(stretch, end)
  (head, some(middle)) = @cut_loose_tree(rest, start) else panic("a piece has a position")
  front = concat_optional(edit @forest, head, middle)
  whole = concat_optional(edit @forest, front, tail)
  proof if whole is some(strip) {
    strip_exchanged(opened, @forest, hole.layers, stretch, strip)
  }

  @fill(hole, whole)
  middle
}
