// Opens a sequence, which takes a node or a range out as a tree of its own and leaves a hole, and
// fills the hole again, which rebuilds everything above it, up through the larger scaffolds.
part of layout

// What was taken apart to reach a node, from the top down.
type Hole { layers: List<Layer> }
type Layer = after(Id) | before(Id) | within(Cover)

fn Hole.is_at_top(self) -> Bool { @layers.is_empty() }

// Makes a node a tree of its own, facing as it did in the sequence that held it. This and `fill`
// are loops, since scaffolds can be nested to any depth.
fn Layout.open(edit self, id: Id) -> Hole {
  proved require @forest.has_no_strips()
  claim result.is_closed() and result.accounts_for(@forest, old @forest, id)
  claim result.restores(self, old self, id)
  claim result.is_at_top() == ((old @forest).parent(id) is none)
  claim @forest.has_stretches_of(old @forest) and @forest.heading(id) == (old @forest).heading(id)
  claim if result.is_at_top() {
    identical(self, old self) and @forest.heading(id) is not none
  } else {
    @forest.strip(id) == (old @forest).extent(id)
  }

  var path: List<Id> = [id], hole = Hole { layers: [] }
  while @forest.node(path[path.size - 1]).parent is some(parent) { path.push(parent) }
  if @forest.node(path[path.size - 1]).shape is not :sequence(_, _) {
    panic("a sequence holds what's opened")
  }

  for at in reverse 1..path.size {
    invariant every step in 1..at { @forest.parent(path[step - 1]) == path[step] }

    // Filling the hole with what's left would bring back every source.
    invariant hole.restores(self, old self, path[at - 1])
    invariant @forest.extent(id) == (old @forest).extent(id)
      and @forest.heading(id) == (old @forest).heading(id)
    invariant if hole.is_at_top() {
      identical(self, old self) and at == path.size
    } else {
      @forest.strip(path[at - 1]) == @forest.extent(path[at - 1])
    }

    @peel(edit hole, path[at], path[at - 1], proof_only(old self))
  }

  hole
}

// Takes a root apart, and adds all of it to the hole but for one child. `first` is the layout as it
// was before the hole was begun.
fn Layout.peel(edit self, edit hole: Hole, root: Id, child: Id, first: ProofOnly<Layout>) {
  proved require @forest.parent(child) == root
  proved require hole.is_closed() and hole.accounts_for(@forest, first.forest, root)
  proved require hole.restores(self, first, root)
  proved require if hole.is_at_top() {
    @forest.heading(root) is not none
  } else {
    @forest.strip(root) == @forest.extent(root)
  }

  claim not hole.is_at_top()
    and hole.is_closed()
    and hole.accounts_for(@forest, first.forest, child)
  claim hole.restores(self, first, child)
  claim @forest.has_stretches_of(old @forest) and @forest.strip(child) == @forest.extent(child)
  claim (old @forest).parent(root) is none
  claim every id: Id {
    if id != root {
      @forest.extent(id) == (old @forest).extent(id)
        and @forest.heading(id) == (old @forest).heading(id)
        and ((old @forest).parent(id) == root or @forest.parent(id) == (old @forest).parent(id))
    }
  }

  if @forest.node(root).shape is :pair(_, _) {
    (left, right) = @forest.unlink(root)
    layer: Layer = if left == child { :before(right) } else { :after(left) }
    proof if (old @forest).strip(root) is not none {
      layer_added(old @forest, @forest, hole.layers, root, layer, child)
    }

    hole.layers.push(layer)
  } else {
    (cover, _) = @unwrap(root)
    proof source_opened(@forest, hole.layers, cover, child)
    hole.layers.push(:within(cover))
  }
}

// Takes a sequence out of whatever holds it, and then takes its contents out of it.
fn Layout.open_contents(edit self, label: Label) -> (Hole, Cover, Id) {
  proved require @forest.has_no_strips()
  claim result.0.is_closed()
  claim result.0.accounts_for(@forest, old @forest, result.2)
  claim result.1.label == label and @forest.can_wrap(result.1, result.2)
  claim @forest.strip(result.2) == (old self).source(label) and @source(label) is none
  claim every id: Id { id == result.2 or @forest.strip(id) is none }
  claim @has_other_sources_of(old self, label)
    and (result.0.is_at_top() or (old self).source(label) is none)
  claim @forest.has_stretches_of(old @forest)
  claim (old self).sequence_with(label) is some(id)
    and result.0.is_at_top() == ((old @forest).parent(id) is none)

  sequence = @id_of(label)
  hole = @open(sequence)
  (cover, body) = @unwrap(sequence)
  (hole, cover, body)
}

// Takes a range out of a sequence. Neither of its ends may be inside a smaller scaffold.
fn Layout.open_range(edit self, label: Label, start: Int, end: Int) -> (Hole, Id?) {
  proved require @forest.has_no_strips()
  claim result.0.is_closed() and not result.0.is_at_top()
  claim result.0.accounts_for(@forest, old @forest, result.1)
  claim @forest.places_same_items(old @forest)
  claim if start == end { result.1 is none }
  claim if (old self).source(label) is none {
    @forest.has_no_strips() and @has_sources_of(old self)
  }

  claim if (old self).source(label) is not none and start < end {
    @forest.strip_of(result.1) == Extent { source: label, start, end }
      and result.0.restores(self, old self, result.1)
  }

  (outer, cover, body) = @open_contents(label)
  var hole = outer
  proof source_opened(@forest, hole.layers, cover, body)
  hole.layers.push(:within(cover))
  spec whole = @forest
  (rest, tail) = @cut_loose_tree(body, end)
  proof if rest is some(inner) and whole.strip(body) is not none {
    if tail is some(id) {
      layer_added(whole, @forest, hole.layers, body, :before(id), inner)
    } else {
      strip_exchanged(whole, @forest, hole.layers, body, inner)
    }
  }

  if tail is some(id) { hole.layers.push(:before(id)) }
  spec shortened = @forest
  (head, range) = if start == end { (rest, none) } else { @cut_loose_tree(rest, start) }
  proof if rest is some(tree) and range is some(inner) and whole.strip(body) is not none {
    if head is some(id) {
      layer_added(shortened, @forest, hole.layers, tree, :after(id), inner)
    } else {
      strip_exchanged(shortened, @forest, hole.layers, tree, inner)
    }
  }

  if head is some(id) { hole.layers.push(:after(id)) }
  (hole, range)
}

fn Layout.fill(edit self, take hole: Hole, contents: Id?) {
  proved require hole.is_closed() and fits(@forest, hole.layers, contents)
  claim @forest.has_stretches_of(old @forest) and @forest.has_no_strips()
  claim every id: Id {
    if @forest.is_loose(id) {
      (old @forest).is_loose(id)
        and not (old hole).holds(id)
        and (id != contents or (old hole).is_at_top())
    }
  }

  claim match source_from(old @forest, (old hole).layers, contents) {
    some(whole) => @source(whole.source) == whole and @has_other_sources_of(old self, whole.source)
    none => @has_sources_of(old self)
  }

  var tree = contents
  for at, layer in reverse hole.layers {
    invariant every id: Id {
      if @forest.is_loose(id) and id != tree {
        (old @forest).is_loose(id)
          and id != contents
          and every done in at..hole.layers.size { hole.layers[done].tree() != id }
      }
    }

    // The outermost layer is a sequence, so nothing is loose at the end.
    invariant if at == 0 and not hole.is_at_top() {
      tree is some(top) and not @forest.is_loose(top)
    }

    // If a source is open, the layers that are left still make that source.
    invariant fits(@forest, hole.layers[..at], tree)
    invariant match source_from(old @forest, hole.layers, contents) {
      some(whole) if at == 0 =>
        @source(whole.source) == whole and @has_other_sources_of(old self, whole.source)
      other => @has_sources_of(old self) and source_from(@forest, hole.layers[..at], tree) == other
    }

    spec (before, inner) = (@forest, tree)
    tree = match layer {
      :after(left) => concat_optional(edit @forest, left, tree)
      :before(right) => concat_optional(edit @forest, tree, right)
      :within(cover) => @wrap(cover, tree else panic("no edit leaves a sequence empty"))
    }

    proof if inner is some(strip)
        and before.strip(strip) is not none
        and layer is not :within(_)
        and tree is some(pair) {
      layer_removed(before, @forest, hole.layers[..at + 1], strip, pair)
    }
  }
}
