// The sequences of a revision, by their labels, and the means to cut into them.
//
// Every edit has the same three steps. It opens a sequence, which takes a node or a range out as a
// tree of its own and leaves a hole. It changes that tree. Then it fills the hole, which rebuilds
// everything above it, up through the larger scaffolds. Callers check an edit before they begin it.
part holes

import ./balance { concat_all, concat_optional }
import ./descriptions { Descriptions }
import ./forest { Cover, Extent, Forest, Id, Item, Node }
import ./names { Label }
import ./shared_list { SharedList }
import ./terms { Direction, GapDescription, GapKind }
import ./walk { Spot }

// A sequence gets a new node whenever it's rebuilt, so anything that outlasts an edit holds a
// label.
pub type Layout {
  pub readonly forest: Forest,
  pub readonly descriptions: Descriptions,
  sequences: SharedList<Id?>,
}
  // A label leads to the one sequence that has it.
  claim every label: Label {
    if @sequence_with(label) is some(id) { @forest.heading(id)?.label == label }
  }
  claim every id: Id {
    if @forest.heading(id) is some(heading) { @sequence_with(heading.label) == id }
  }

// One part of a scaffold that's about to be placed.
pub type Placing =
  | piece(Label, Int, Int, Direction)
  | scaffold(Label, Direction)
  | gap(Int, GapKind, GapDescription)

// What was taken apart to reach a node, from the top down.
type Hole { layers: List<Layer> }
type Layer = after(Id) | before(Id) | within(Cover)

fn Hole.is_at_top(self) -> Bool { @layers.is_empty() }

pub fn Layout.new() -> Layout {
  Layout { forest: Forest.new(), descriptions: Descriptions.new(), sequences: SharedList.new() }
}

pub spec fn Layout.sequence_with(self, label: Int) -> Id? { try @sequences.items.get(label) }

pub fn Layout.find(self, label: Label) -> Id? {
  claim result == @sequence_with(label)

  if label < @sequences.size { @sequences.get(label) } else { none }
}

pub fn Layout.id_of(self, label: Label) -> Id { @find(label) else panic("the sequence exists") }

pub fn Layout.node_of(self, label: Label) -> read Node { @forest.node(@id_of(label)) }

pub fn Layout.add_source(edit self, label: Label, length: Int) {
  claim @forest.trades(old @forest, [], [])
  claim @source(label) == Extent { source: label, start: 0, end: length }
  claim @has_other_sources_of(old self, label)
  claim @forest.places_same_items(old @forest)

  _ = @wrap(Cover { label }, @forest.add_stretch(length, proof_only(Item { source: label, at: 0 })))
}

pub fn Layout.add_scaffold(edit self, label: Label, parts: [Placing]) {
  proved require @forest.has_no_strips()
  claim @forest.trades(old @forest, [], [])
  claim @has_sources_of(old self)

  _ = @wrap(Cover { label }, @place_all(parts) else panic("a scaffold has parts"))
}

pub fn Layout.flip(edit self, label: Label, start: Int, end: Int) {
  proved require @source(label) is none
  proved require @forest.has_no_strips()
  claim @forest.trades(old @forest, [], [])
  claim @has_sources_of(old self)
  claim @forest.places_same_items(old @forest)

  (hole, range) = @open_range(label, start, end)
  if range is some(id) { @forest.turn(id, :reversed) }
  @fill(hole, range)
}

pub fn Layout.replace(edit self, label: Label, start: Int, end: Int, parts: [Placing]) {
  proved require @source(label) is none
  proved require @forest.has_no_strips()
  claim @forest.trades(old @forest, [], [])
  claim @has_sources_of(old self)

  (hole, range) = @open_range(label, start, end)
  @release(range)
  @fill(hole, @place_all(parts))
}

// `at` is counted once the range has been taken out.
pub fn Layout.move(
  edit self,
  origin: Label,
  start: Int,
  end: Int,
  destination: Label,
  at: Int,
  direction: Direction,
) {
  proved require @source(origin) is none and @source(destination) is none
  proved require @forest.has_no_strips()
  claim @forest.trades(old @forest, [], [])
  claim @has_sources_of(old self)
  claim @forest.places_same_items(old @forest)

  (left_behind, range) = @open_range(origin, start, end)
  @fill(left_behind, none)
  if range is some(id) { @forest.turn(id, direction) }
  @fill(@open_range(destination, at, at).0, range)
}

pub fn Layout.split(edit self, label: Label, at: Int, new_label: Label) {
  proved require @source(label) is none
  proved require @forest.has_no_strips()
  claim @forest.trades(old @forest, [], [])
  claim @has_sources_of(old self)
  claim @forest.places_same_items(old @forest)

  (hole, cover, body) = @open_contents(label)
  (some(head), some(tail)) = @cut(body, at) else panic("neither half is empty")
  first = @wrap(cover, head)
  second = @wrap(Cover { ..cover, label: new_label }, tail)
  if hole.is_at_top() { return }
  (left, right) = if cover.direction is :forward { (first, second) } else { (second, first) }
  @fill(hole, @forest.link(left, right))
}

pub fn Layout.join(edit self, first: Label, between: [Placing], second: Label) {
  proved require @source(first) is none and @source(second) is none
  proved require @forest.has_no_strips()
  claim @forest.trades(old @forest, [], [])
  claim @has_sources_of(old self)
  claim if between.all(part => part is :gap(_, _, _)) { @forest.places_same_items(old @forest) }

  (hole, _, body) = @open_contents(second)
  @fill(hole, none)
  gap = @place_all(between)
  added = concat_optional(edit @forest, gap, body)
  end = @node_of(first).length
  @fill(@open_range(first, end, end).0, added)
}

pub fn Layout.dissolve(edit self, label: Label) {
  proved require @source(label) is none
  proved require @forest.has_no_strips()
  claim @forest.trades(old @forest, [], [])
  claim @has_sources_of(old self)
  claim if (old self).sequence_with(label) is some(id) and (old @forest).parent(id) is not none {
    @forest.places_same_items(old @forest)
  }

  (hole, cover, body) = @open_contents(label)
  if hole.is_at_top() { return @release(body) }
  @forest.turn(body, cover.direction)
  @fill(hole, body)
}

fn Layout.wrap(edit self, cover: Cover, body: Id) -> Id {
  require @find(cover.label) is none
  proved require @forest.can_wrap(cover, body)
  claim @forest.trades(old @forest, [body], [])
  claim @source(cover.label) == (old @forest).strip(body) and (old self).source(cover.label) is none
  claim @has_other_sources_of(old self, cover.label)
  claim @forest.has_stretches_of(old @forest)

  while @sequences.size <= cover.label { @sequences.push(none) }
  sequence = @forest.wrap(cover, body)
  @sequences.set(cover.label, sequence)
  sequence
}

fn Layout.unwrap(edit self, sequence: Id) -> (Cover, Id) {
  claim @forest.trades(old @forest, [], [result.1])
  claim (old @forest).heading(sequence)?.label == result.0.label
  claim (old self).source(result.0.label) == @forest.strip(result.1)
    and @source(result.0.label) is none
  claim @has_other_sources_of(old self, result.0.label) and @forest.can_wrap(result.0, result.1)
  claim @forest.has_stretches_of(old @forest)
  claim @forest.has_freed(old @forest, sequence, result.1, result.1)
  claim every id: Id {
    id == sequence or @forest.heading(id) == (old @forest).heading(id)
  }

  (cover, body) = @forest.unwrap(sequence)
  @sequences.set(cover.label, none)
  (cover, body)
}

// Returns a tree of the parts. No sequence may be open that holds one of them.
fn Layout.place_all(edit self, parts: [Placing]) -> Id? {
  proved require @forest.has_no_strips()
  claim @forest.trades(old @forest, [], [result])
  claim @has_sources_of(old self)
  claim @forest.has_no_strips()
  claim if parts.all(part => part is :gap(_, _, _)) { @forest.has_stretches_of(old @forest) }

  var leaves = List<Id>()
  for part in parts {
    invariant @forest.trades(old @forest, [], leaves.map(leaf => some(leaf)))

    leaves.push(@place(part))
  }

  concat_all(edit @forest, leaves)
}

fn Layout.place(edit self, part: Placing) -> Id {
  proved require @forest.has_no_strips()
  claim @forest.trades(old @forest, [], [result])
  claim @has_sources_of(old self)
  claim @forest.has_no_strips()
  claim if part is :gap(_, _, _) { @forest.has_stretches_of(old @forest) }

  (leaf, direction) = match part {
    :piece(source, start, end, direction) => (@add_piece(source, start, end), direction)
    :scaffold(label, direction) => (@id_of(label), direction)
    :gap(length, kind, description) =>
      (@forest.add_gap(length, kind, @descriptions.add(description)), Direction.forward)
  }

  @forest.turn(leaf, direction)
  leaf
}

fn Layout.add_piece(edit self, source: Label, start: Int, end: Int) -> Id {
  require @node_of(source).in_source
  proved require @forest.has_no_strips()
  claim @forest.trades(old @forest, [], [result])
  claim @has_sources_of(old self)
  claim @forest.has_no_strips()

  // The range is usually within one stretch, and cutting that rebuilds only the path down to it.
  first = walk.descend(@forest, Spot { id: @id_of(source), at: start })
  if end - start <= walk.length_ahead(@forest, first) {
    return @forest.add_piece(@cut_out(first.id, first.at, first.at + (end - start)))
  }

  // It may be several stretches, if it has been placed before, so they're replaced with one.
  (hole, unplaced) = @open_range(source, start, end)
  spec opened = @forest
  @release(unplaced)
  stretch = @forest.add_stretch(end - start, proof_only(Item { source, at: start }))
  proof if unplaced is some(strip) {
    strip_exchanged(opened, @forest, hole.layers, strip, stretch)
  }

  @fill(hole, stretch)
  @forest.add_piece(stretch)
}

// Makes a range of a stretch into a stretch of its own, which stays in its source.
fn Layout.cut_out(edit self, stretch: Id, start: Int, end: Int) -> Id {
  require @forest.node(stretch).shape is :stretch(none)
  proved require @forest.has_no_strips()
  claim @forest.trades(old @forest, [], [])
  claim @has_sources_of(old self)

  hole = @open(stretch)
  spec opened = @forest
  (rest, tail) = @cut(stretch, end)
  (head, some(middle)) = @cut(rest, start) else panic("a piece has a position")
  front = concat_optional(edit @forest, head, middle)
  whole = concat_optional(edit @forest, front, tail)
  proof if whole is some(strip) {
    strip_exchanged(opened, @forest, hole.layers, stretch, strip)
  }

  @fill(hole, whole)
  middle
}

// Takes a tree apart. Its pieces and scaffolds are then free to be placed again.
// allow(may-not-terminate): each call goes one pair further down a balanced tree
fn Layout.release(edit self, tree: Id?) {
  claim @forest.trades(old @forest, [tree], [])
  claim @has_sources_of(old self)

  id = tree else return
  node = @forest.node(id)
  match node.shape {
    :pair(_, _) => {
      (left, right) = @forest.unlink(id)
      @release(left)
      @release(right)
    }
    // Turning it the way that it already faces leaves it forward.
    :sequence(_, _) => @forest.turn(id, node.direction)
    else => @forest.drop_leaf(id)
  }
}

// Makes a node a tree of its own, facing as it did in the sequence that held it. This and `fill`
// are loops, since scaffolds can be nested to any depth.
fn Layout.open(edit self, id: Id) -> Hole {
  proved require @forest.has_no_strips()
  claim result.is_closed() and result.accounts_for(@forest, old @forest, id)
  claim result.restores(self, old self, id)
  claim result.is_at_top() == ((old @forest).parent(id) is none)
  claim @forest.has_stretches_of(old @forest) and @forest.heading(id) == (old @forest).heading(id)
  claim if result.is_at_top() {
    identical(self, old self) and @forest.heading(id) is not none
  } else {
    @forest.strip(id) == (old @forest).extent(id)
  }

  var path: List<Id> = [id], hole = Hole { layers: [] }
  while @forest.node(path[path.size - 1]).parent is some(parent) { path.push(parent) }
  if @forest.node(path[path.size - 1]).shape is not :sequence(_, _) {
    panic("a sequence holds what's opened")
  }

  for at in reverse 1..path.size {
    invariant every step in 1..at { @forest.parent(path[step - 1]) == path[step] }

    // Filling the hole with what's left would bring back every source.
    invariant hole.restores(self, old self, path[at - 1])
    invariant @forest.extent(id) == (old @forest).extent(id)
      and @forest.heading(id) == (old @forest).heading(id)
    invariant if hole.is_at_top() {
      identical(self, old self) and at == path.size
    } else {
      @forest.strip(path[at - 1]) == @forest.extent(path[at - 1])
    }

    @peel(edit hole, path[at], path[at - 1], proof_only(old self))
  }

  hole
}

// Takes a root apart, and adds all of it to the hole but for one child. `first` is the layout as it
// was before the hole was begun.
fn Layout.peel(edit self, edit hole: Hole, root: Id, child: Id, first: ProofOnly<Layout>) {
  proved require @forest.parent(child) == root
  proved require hole.is_closed() and hole.accounts_for(@forest, first.forest, root)
  proved require hole.restores(self, first, root)
  proved require if hole.is_at_top() {
    @forest.heading(root) is not none
  } else {
    @forest.strip(root) == @forest.extent(root)
  }

  claim not hole.is_at_top()
    and hole.is_closed()
    and hole.accounts_for(@forest, first.forest, child)
  claim hole.restores(self, first, child)
  claim @forest.has_stretches_of(old @forest) and @forest.strip(child) == @forest.extent(child)
  claim (old @forest).parent(root) is none
  claim every id: Id {
    if id != root {
      @forest.extent(id) == (old @forest).extent(id)
        and @forest.heading(id) == (old @forest).heading(id)
        and ((old @forest).parent(id) == root or @forest.parent(id) == (old @forest).parent(id))
    }
  }

  if @forest.node(root).shape is :pair(_, _) {
    (left, right) = @forest.unlink(root)
    layer: Layer = if left == child { :before(right) } else { :after(left) }
    proof if (old @forest).strip(root) is not none {
      layer_added(old @forest, @forest, hole.layers, root, layer, child)
    }

    hole.layers.push(layer)
  } else {
    (cover, _) = @unwrap(root)
    proof source_opened(@forest, hole.layers, cover, child)
    hole.layers.push(:within(cover))
  }
}

// Takes a sequence out of whatever holds it, and then takes its contents out of it.
fn Layout.open_contents(edit self, label: Label) -> (Hole, Cover, Id) {
  proved require @forest.has_no_strips()
  claim result.0.is_closed()
  claim result.0.accounts_for(@forest, old @forest, result.2)
  claim result.1.label == label and @forest.can_wrap(result.1, result.2)
  claim @forest.strip(result.2) == (old self).source(label) and @source(label) is none
  claim every id: Id { id == result.2 or @forest.strip(id) is none }
  claim @has_other_sources_of(old self, label)
    and (result.0.is_at_top() or (old self).source(label) is none)
  claim @forest.has_stretches_of(old @forest)
  claim (old self).sequence_with(label) is some(id)
    and result.0.is_at_top() == ((old @forest).parent(id) is none)

  sequence = @id_of(label)
  hole = @open(sequence)
  (cover, body) = @unwrap(sequence)
  (hole, cover, body)
}

// Takes a range out of a sequence. Neither of its ends may be inside a smaller scaffold.
fn Layout.open_range(edit self, label: Label, start: Int, end: Int) -> (Hole, Id?) {
  proved require @forest.has_no_strips()
  claim result.0.is_closed() and not result.0.is_at_top()
  claim result.0.accounts_for(@forest, old @forest, result.1)
  claim @forest.places_same_items(old @forest)
  claim if start == end { result.1 is none }
  claim if (old self).source(label) is none {
    @forest.has_no_strips() and @has_sources_of(old self)
  }

  claim if (old self).source(label) is not none and start < end {
    @forest.strip_of(result.1) == Extent { source: label, start, end }
      and result.0.restores(self, old self, result.1)
  }

  (outer, cover, body) = @open_contents(label)
  var hole = outer
  proof source_opened(@forest, hole.layers, cover, body)
  hole.layers.push(:within(cover))
  spec whole = @forest
  (rest, tail) = @cut(body, end)
  proof if rest is some(inner) and whole.strip(body) is not none {
    if tail is some(id) {
      layer_added(whole, @forest, hole.layers, body, :before(id), inner)
    } else {
      strip_exchanged(whole, @forest, hole.layers, body, inner)
    }
  }

  if tail is some(id) { hole.layers.push(:before(id)) }
  spec shortened = @forest
  (head, range) = if start == end { (rest, none) } else { @cut(rest, start) }
  proof if rest is some(tree) and range is some(inner) and whole.strip(body) is not none {
    if head is some(id) {
      layer_added(shortened, @forest, hole.layers, tree, :after(id), inner)
    } else {
      strip_exchanged(shortened, @forest, hole.layers, tree, inner)
    }
  }

  if head is some(id) { hole.layers.push(:after(id)) }
  (hole, range)
}

fn Layout.fill(edit self, take hole: Hole, contents: Id?) {
  proved require hole.is_closed() and fits(@forest, hole.layers, contents)
  claim @forest.has_stretches_of(old @forest) and @forest.has_no_strips()
  claim every id: Id {
    if @forest.is_loose(id) {
      (old @forest).is_loose(id)
        and not (old hole).holds(id)
        and (id != contents or (old hole).is_at_top())
    }
  }

  claim match source_from(old @forest, (old hole).layers, contents) {
    some(whole) => @source(whole.source) == whole and @has_other_sources_of(old self, whole.source)
    none => @has_sources_of(old self)
  }

  var tree = contents
  for at, layer in reverse hole.layers {
    invariant every id: Id {
      if @forest.is_loose(id) and id != tree {
        (old @forest).is_loose(id)
          and id != contents
          and every done in at..hole.layers.size { hole.layers[done].tree() != id }
      }
    }

    // The outermost layer is a sequence, so nothing is loose at the end.
    invariant if at == 0 and not hole.is_at_top() {
      tree is some(top) and not @forest.is_loose(top)
    }

    // If a source is open, the layers that are left still make that source.
    invariant fits(@forest, hole.layers[..at], tree)
    invariant match source_from(old @forest, hole.layers, contents) {
      some(whole) if at == 0 =>
        @source(whole.source) == whole and @has_other_sources_of(old self, whole.source)
      other => @has_sources_of(old self) and source_from(@forest, hole.layers[..at], tree) == other
    }

    spec (before, inner) = (@forest, tree)
    tree = match layer {
      :after(left) => concat_optional(edit @forest, left, tree)
      :before(right) => concat_optional(edit @forest, tree, right)
      :within(cover) => @wrap(cover, tree else panic("no edit leaves a sequence empty"))
    }

    proof if inner is some(strip)
        and before.strip(strip) is not none
        and layer is not :within(_)
        and tree is some(pair) {
      layer_removed(before, @forest, hole.layers[..at + 1], strip, pair)
    }
  }
}

// Parts a tree into its first `at` positions and the rest.
// allow(may-not-terminate): each call goes one pair further down a balanced tree
fn Layout.cut(edit self, tree: Id?, at: Int) -> (Id?, Id?) {
  proved require tree is none or @forest.strip_of(tree) is not none or @forest.has_no_strips()
  claim @forest.trades(old @forest, [tree], [result.0, result.1])
  claim @has_sources_of(old self)
  claim if tree is none { result == (none, none) and at == 0 }
  claim @forest.has_cut((old @forest).strip_of(tree), at, result.0, result.1)
  claim @forest.places_same_items(old @forest)

  if at == 0 { return (none, tree) }
  id = tree else panic("a cut is inside its tree")
  if at == @forest.node(id).length { return (id, none) }
  if @forest.node(id).shape is not :pair(_, _) {
    (first, second) = @cut_leaf(id, at)
    return (first, second)
  }

  (left, right) = @forest.unlink(id)
  middle = @forest.node(left).length
  if at <= middle {
    (head, rest) = @cut(left, at)
    (head, concat_optional(edit @forest, rest, right))
  } else {
    (rest, tail) = @cut(right, at - middle)
    (concat_optional(edit @forest, left, rest), tail)
  }
}

// allow(may-not-terminate): only a piece calls this again, and for a stretch
fn Layout.cut_leaf(edit self, leaf: Id, at: Int) -> (Id, Id) {
  proved require @forest.strip(leaf) is not none or @forest.has_no_strips()
  claim @forest.trades(old @forest, [leaf], [result.0, result.1])
  claim @has_sources_of(old self)
  claim @forest.has_cut((old @forest).strip(leaf), at, result.0, result.1)
  claim @forest.places_same_items(old @forest)
  claim if (old @forest).strip(leaf) is not none {
    @forest.stretch(result.0) is not none and @forest.stretch(result.1) is not none
  }

  Node { shape, length, direction, origin, .. } = @forest.node(leaf)
  own_at = if direction is :forward { at } else { length - at }
  @forest.drop_leaf(leaf)
  (first, second) = match shape {
    :gap(kind, description) => (
      @forest.add_gap(own_at, kind, description),
      @forest.add_gap(length - own_at, kind, description),
    )
    :stretch(_) => (
      @forest.add_stretch(own_at, origin),
      @forest.add_stretch(length - own_at, proof_only(origin.ahead(own_at))),
    )
    :piece(stretch) => {
      // Twins are the same length, so the source is cut at the same place.
      (low, high) = @cut_in_source(stretch, own_at)
      (@forest.add_piece(low), @forest.add_piece(high))
    }
    else => panic("no cut is inside a smaller scaffold")
  }

  @forest.turn(first, direction)
  @forest.turn(second, direction)
  if direction is :forward { (first, second) } else { (second, first) }
}

// Cuts a stretch in two, and leaves both halves in its source.
// allow(may-not-terminate): a stretch is cut without calling this again
fn Layout.cut_in_source(edit self, stretch: Id, at: Int) -> (Id, Id) {
  proved require @forest.has_no_strips()
    and @forest.extent(stretch) is not none
    and @forest.heading(stretch) is none
  claim @forest.trades(old @forest, [], [])
  claim @has_sources_of(old self)
  claim @forest.places_same_items(old @forest)
  claim (old @forest).extent(stretch) is some(whole)
    and @forest.stretch(result.0)?.items == whole.head(at)
    and @forest.stretch(result.1)?.items == whole.tail(at)
    and 0 <= at <= whole.end - whole.start

  hole = @open(stretch)
  spec opened = @forest
  (low, high) = @cut_leaf(stretch, at)
  halves = @forest.link(low, high)
  proof strip_exchanged(opened, @forest, hole.layers, stretch, halves)
  @fill(hole, halves)
  (low, high)
}
