// Places parts, by making a tree of them, and frees them again, by taking a tree apart.
part of layout

// One part of a scaffold that's about to be placed.
pub type Placing =
  | piece(Label, Int, Int, Direction)
  | scaffold(Label, Direction)
  | gap(Int, GapKind, GapDescription)

// Returns a tree of the parts. No sequence may be open that holds one of them.
fn Layout.place_all(edit self, parts: [Placing]) -> Id? {
  proved require @forest.has_no_strips()
  claim @forest.trades(old @forest, [], [result])
  claim @has_sources_of(old self)
  claim @forest.has_no_strips()
  claim if parts.all(part => part is :gap(_, _, _)) { @forest.has_stretches_of(old @forest) }

  var leaves = List<Id>()
  for part in parts {
    invariant @forest.trades(old @forest, [], leaves.map(leaf => some(leaf)))

    leaves.push(@place(part))
  }

  concat_all(edit @forest, leaves)
}

fn Layout.place(edit self, part: Placing) -> Id {
  proved require @forest.has_no_strips()
  claim @forest.trades(old @forest, [], [result])
  claim @has_sources_of(old self)
  claim @forest.has_no_strips()
  claim if part is :gap(_, _, _) { @forest.has_stretches_of(old @forest) }

  (leaf, direction) = match part {
    :piece(source, start, end, direction) => (@add_piece(source, start, end), direction)
    :scaffold(label, direction) => (@id_of(label), direction)
    :gap(length, kind, description) =>
      (@forest.add_gap(length, kind, @descriptions.add(description)), Direction.forward)
  }

  @forest.turn(leaf, direction)
  leaf
}

fn Layout.add_piece(edit self, source: Label, start: Int, end: Int) -> Id {
  require @node_of(source).in_source
  proved require @forest.has_no_strips()
  claim @forest.trades(old @forest, [], [result])
  claim @has_sources_of(old self)
  claim @forest.has_no_strips()

  // The range is usually within one stretch, and cutting that rebuilds only the path down to it.
  first = walk.descend(@forest, Spot { id: @id_of(source), at: start })
  if end - start <= walk.length_ahead(@forest, first) {
    return @forest.add_piece(@cut_stretch_to_range(first.id, first.at, first.at + (end - start)))
  }

  // It may be several stretches, if it has been placed before, so they're replaced with one.
  (hole, unplaced) = @open_range(source, start, end)
  spec opened = @forest
  @release(unplaced)
  stretch = @forest.add_stretch(end - start, proof_only(Item { source, at: start }))
  proof if unplaced is some(strip) {
    strip_exchanged(opened, @forest, hole.layers, strip, stretch)
  }

  @fill(hole, stretch)
  @forest.add_piece(stretch)
}

// Takes a tree apart. Its pieces and scaffolds are then free to be placed again.
// allow(may-not-terminate): each call goes one pair further down a balanced tree
fn Layout.release(edit self, tree: Id?) {
  claim @forest.trades(old @forest, [tree], [])
  claim @has_sources_of(old self)

  id = tree else return
  node = @forest.node(id)
  match node.shape {
    :pair(_, _) => {
      (left, right) = @forest.unlink(id)
      @release(left)
      @release(right)
    }
    // Turning it the way that it already faces leaves it forward.
    :sequence(_, _) => @forest.turn(id, node.direction)
    else => @forest.drop_leaf(id)
  }
}
