// The sequences of a revision, by their labels, and the means to cut into them.
//
// Every edit has the same three steps. It opens a sequence, which takes a node or a range out as a
// tree of its own and leaves a hole. It changes that tree. Then it fills the hole, which rebuilds
// everything above it, up through the larger scaffolds. Callers check an edit before they begin it.
part holes

import ./balance { concat_all, concat_optional }
import ./forest { Cover, Forest, Id, Node }
import ./names { Label }
import ./shared_list { SharedList }
import ./terms { Direction, GapKind }

// A sequence gets a new node whenever it's rebuilt, so anything that outlasts an edit holds a
// label.
pub type Layout { pub readonly forest: Forest, sequences: SharedList<Id?> }
  // A label leads to the one sequence that has it.
  claim every label: Label {
    if @sequence_with(label) is some(id) { @forest.heading(id)?.label == label }
  }
  claim every id: Id {
    if @forest.heading(id) is some(heading) { @sequence_with(heading.label) == id }
  }

// One part of a scaffold that's about to be placed.
pub type Placing =
  | piece(Label, Int, Int, Direction)
  | scaffold(Label, Direction)
  | gap(Int, GapKind)

// What was taken apart to reach a node, from the top down.
type Hole { layers: List<Layer> }
type Layer = after(Id) | before(Id) | within(Cover)

fn Hole.is_at_top(self) -> Bool { @layers.is_empty() }

pub fn Layout.new() -> Layout { Layout { forest: Forest.new(), sequences: SharedList.new() } }

pub spec fn Layout.sequence_with(self, label: Int) -> Id? { try @sequences.items.get(label) }

pub fn Layout.find(self, label: Label) -> Id? {
  claim result == @sequence_with(label)

  if label < @sequences.size { @sequences.get(label) } else { none }
}

pub fn Layout.id_of(self, label: Label) -> Id { @find(label) else panic("the sequence exists") }

pub fn Layout.node_of(self, label: Label) -> read Node { @forest.node(@id_of(label)) }

pub fn Layout.add_source(edit self, label: Label, length: Int) {
  claim @forest.trades(old @forest, [], [])

  _ = @wrap(Cover { label }, @forest.add_stretch(length))
}

pub fn Layout.add_scaffold(edit self, label: Label, parts: [Placing]) {
  claim @forest.trades(old @forest, [], [])

  _ = @wrap(Cover { label }, @place_all(parts) else panic("a scaffold has parts"))
}

pub fn Layout.flip(edit self, label: Label, start: Int, end: Int) {
  claim @forest.trades(old @forest, [], [])

  (hole, range) = @open_range(label, start, end)
  if range is some(id) { @forest.turn(id, :reversed) }
  @fill(hole, range)
}

pub fn Layout.replace(edit self, label: Label, start: Int, end: Int, parts: [Placing]) {
  claim @forest.trades(old @forest, [], [])

  (hole, range) = @open_range(label, start, end)
  @release(range)
  @fill(hole, @place_all(parts))
}

// `at` is counted once the range has been taken out.
pub fn Layout.move(
  edit self,
  origin: Label,
  start: Int,
  end: Int,
  destination: Label,
  at: Int,
  direction: Direction,
) {
  claim @forest.trades(old @forest, [], [])

  (left_behind, range) = @open_range(origin, start, end)
  @fill(left_behind, none)
  if range is some(id) { @forest.turn(id, direction) }
  @fill(@open_range(destination, at, at).0, range)
}

pub fn Layout.split(edit self, label: Label, at: Int, new_label: Label) {
  claim @forest.trades(old @forest, [], [])

  (hole, cover, body) = @open_contents(label)
  (some(head), some(tail)) = @cut(body, at) else panic("neither half is empty")
  first = @wrap(cover, head)
  second = @wrap(Cover { ..cover, label: new_label }, tail)
  if hole.is_at_top() { return }
  (left, right) = if cover.direction is :forward { (first, second) } else { (second, first) }
  @fill(hole, @forest.link(left, right))
}

pub fn Layout.join(edit self, first: Label, between: [Placing], second: Label) {
  claim @forest.trades(old @forest, [], [])

  (hole, _, body) = @open_contents(second)
  @fill(hole, none)
  gap = @place_all(between)
  added = concat_optional(edit @forest, gap, body)
  end = @node_of(first).length
  @fill(@open_range(first, end, end).0, added)
}

pub fn Layout.dissolve(edit self, label: Label) {
  claim @forest.trades(old @forest, [], [])

  (hole, cover, body) = @open_contents(label)
  if hole.is_at_top() { return @release(body) }
  @forest.turn(body, cover.direction)
  @fill(hole, body)
}

fn Layout.wrap(edit self, cover: Cover, body: Id) -> Id {
  require @find(cover.label) is none
  claim @forest.trades(old @forest, [body], [])

  while @sequences.size <= cover.label { @sequences.push(none) }
  sequence = @forest.wrap(cover, body)
  @sequences.set(cover.label, sequence)
  sequence
}

fn Layout.unwrap(edit self, sequence: Id) -> (Cover, Id) {
  claim @forest.trades(old @forest, [], [result.1])

  (cover, body) = @forest.unwrap(sequence)
  @sequences.set(cover.label, none)
  (cover, body)
}

// Returns a tree of the parts. No sequence may be open that holds one of them.
fn Layout.place_all(edit self, parts: [Placing]) -> Id? {
  claim @forest.trades(old @forest, [], [result])

  var leaves = List<Id>()
  for part in parts {
    invariant @forest.trades(old @forest, [], leaves.map(leaf => some(leaf)))

    leaves.push(@place(part))
  }

  concat_all(edit @forest, leaves)
}

fn Layout.place(edit self, part: Placing) -> Id {
  claim @forest.trades(old @forest, [], [result])

  (leaf, direction) = match part {
    :piece(source, start, end, direction) => (@add_piece(source, start, end), direction)
    :scaffold(label, direction) => (@id_of(label), direction)
    :gap(length, kind) => (@forest.add_gap(length, kind), Direction.forward)
  }

  @forest.turn(leaf, direction)
  leaf
}

// The range may be several stretches, if it has been placed before, so they're replaced with one.
fn Layout.add_piece(edit self, source: Label, start: Int, end: Int) -> Id {
  claim @forest.trades(old @forest, [], [result])

  (hole, unplaced) = @open_range(source, start, end)
  @release(unplaced)
  stretch = @forest.add_stretch(end - start)
  @fill(hole, stretch)
  @forest.add_piece(stretch)
}

// Takes a tree apart. Its pieces and scaffolds are then free to be placed again.
// allow(may-not-terminate): each call goes one pair further down a balanced tree
fn Layout.release(edit self, tree: Id?) {
  claim @forest.trades(old @forest, [tree], [])

  id = tree else return
  node = @forest.node(id)
  match node.shape {
    :pair(_, _) => {
      (left, right) = @forest.unlink(id)
      @release(left)
      @release(right)
    }
    // Turning it the way that it already faces leaves it forward.
    :sequence(_, _) => @forest.turn(id, node.direction)
    else => @forest.drop_leaf(id)
  }
}

// Makes a node a tree of its own, facing as it did in the sequence that held it. This and `fill`
// are loops, since scaffolds can be nested to any depth.
fn Layout.open(edit self, id: Id) -> Hole {
  claim result.is_closed() and if result.is_at_top() { (old @forest).heading(id) is not none }
  claim result.accounts_for(@forest, old @forest, id)

  var path: List<Id> = [id], layers = List<Layer>()
  while @forest.node(path[path.size - 1]).parent is some(parent) { path.push(parent) }
  if @forest.node(path[path.size - 1]).shape is not :sequence(_, _) {
    panic("a sequence holds what's opened")
  }

  for at in reverse 1..path.size {
    invariant every step in 1..at { @forest.is_parent(path[step], path[step - 1]) }
    invariant Hole { layers }.accounts_for(@forest, old @forest, path[at - 1])
    invariant Hole { layers }.is_closed()
      and if layers.is_empty() { identical(@forest, old @forest) and at == path.size }

    if @forest.node(path[at]).shape is :pair(_, _) {
      (left, right) = @forest.unlink(path[at])
      layers.push(if left == path[at - 1] { :before(right) } else { :after(left) })
    } else {
      layers.push(:within(@unwrap(path[at]).0))
    }
  }

  Hole { layers }
}

// Takes a sequence out of whatever holds it, and then takes its contents out of it.
fn Layout.open_contents(edit self, label: Label) -> (Hole, Cover, Id) {
  claim result.0.is_closed()
  claim result.0.accounts_for(@forest, old @forest, result.2)

  sequence = @id_of(label)
  hole = @open(sequence)
  (cover, body) = @unwrap(sequence)
  (hole, cover, body)
}

// Takes a range out of a sequence. Neither of its ends may be inside a smaller scaffold.
fn Layout.open_range(edit self, label: Label, start: Int, end: Int) -> (Hole, Id?) {
  claim result.0.is_closed() and not result.0.is_at_top()
  claim result.0.accounts_for(@forest, old @forest, result.1)
  claim if start == end { result.1 is none }

  (outer, cover, body) = @open_contents(label)
  var hole = outer
  hole.layers.push(:within(cover))
  (rest, tail) = @cut(body, end)
  (head, range) = if start == end { (rest, none) } else { @cut(rest, start) }
  if tail is some(id) { hole.layers.push(:before(id)) }
  if head is some(id) { hole.layers.push(:after(id)) }
  (hole, range)
}

fn Layout.fill(edit self, take hole: Hole, contents: Id?) {
  proved require hole.is_closed()
  claim every id: Id {
    if @forest.is_loose(id) {
      (old @forest).is_loose(id)
        and not (old hole).holds(id)
        and (id != contents or (old hole).is_at_top())
    }
  }

  var tree = contents
  for at, layer in reverse hole.layers {
    invariant every id: Id {
      if @forest.is_loose(id) and id != tree {
        (old @forest).is_loose(id)
          and id != contents
          and every done in at..hole.layers.size { hole.layers[done].tree() != id }
      }
    }

    invariant if at == 0 and not hole.is_at_top() {
      tree is some(top) and not @forest.is_loose(top)
    }

    invariant if at == hole.layers.size { tree == contents }

    tree = match layer {
      :after(left) => concat_optional(edit @forest, left, tree)
      :before(right) => concat_optional(edit @forest, tree, right)
      :within(cover) => @wrap(cover, tree else panic("no edit leaves a sequence empty"))
    }
  }
}

// Parts a tree into its first `at` positions and the rest.
// allow(may-not-terminate): each call goes one pair further down a balanced tree
fn Layout.cut(edit self, tree: Id?, at: Int) -> (Id?, Id?) {
  claim @forest.trades(old @forest, [tree], [result.0, result.1])

  if at == 0 { return (none, tree) }
  id = tree else panic("a cut is inside its tree")
  if at == @forest.node(id).length { return (id, none) }
  if @forest.node(id).shape is not :pair(_, _) {
    (first, second) = @cut_leaf(id, at)
    return (first, second)
  }

  (left, right) = @forest.unlink(id)
  middle = @forest.node(left).length
  if at <= middle {
    (head, rest) = @cut(left, at)
    (head, concat_optional(edit @forest, rest, right))
  } else {
    (rest, tail) = @cut(right, at - middle)
    (concat_optional(edit @forest, left, rest), tail)
  }
}

// allow(may-not-terminate): only a piece calls this again, and for a stretch
fn Layout.cut_leaf(edit self, leaf: Id, at: Int) -> (Id, Id) {
  claim @forest.trades(old @forest, [leaf], [result.0, result.1])

  Node { shape, length, direction, .. } = @forest.node(leaf)
  own_at = if direction is :forward { at } else { length - at }
  @forest.drop_leaf(leaf)
  (first, second) = match shape {
    :gap(kind) => (@forest.add_gap(own_at, kind), @forest.add_gap(length - own_at, kind))
    :stretch(_) => (@forest.add_stretch(own_at), @forest.add_stretch(length - own_at))
    :piece(stretch) => {
      // Twins are the same length, so the source is cut at the same place.
      hole = @open(stretch)
      (low, high) = @cut_leaf(stretch, own_at)
      @fill(hole, @forest.link(low, high))
      (@forest.add_piece(low), @forest.add_piece(high))
    }
    else => panic("no cut is inside a smaller scaffold")
  }

  @forest.turn(first, direction)
  @forest.turn(second, direction)
  if direction is :forward { (first, second) } else { (second, first) }
}
