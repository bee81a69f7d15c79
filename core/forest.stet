// Every sequence of a revision, as binary trees whose nodes also point to their parents.
//
// A source's leaves are its stretches. A scaffold's are pieces, gaps and smaller scaffolds. A
// stretch that's placed and the piece that shows it are twins, which point to each other. So a
// position is carried either way by descending to a leaf, crossing to its twin, and climbing.
//
// Only the few small edits in this file can change a node, and they join and part whole trees at
// their roots. So the links, the totals and the twins agree after each one. The module layout
// builds the larger edits out of them.
part changes

import ./names { Label }
import ./shared_list { SharedList }
import ./terms { Direction, GapKind }

pub type Id = u32

pub type Shape =
  // Part of a source, with the piece that places it, if any.
  | stretch(Id?)
  // Part of a scaffold, with the stretch that it places.
  | piece(Id)
  // Positions with no items, and the label of their description, unless that's the default.
  | gap(GapKind, Label?)
  | pair(Id, Id)
  // A whole source or scaffold, with the root of its contents.
  | sequence(Label, Id)
  // A slot to reuse, with the next such slot.
  | vacant(Id?)

pub data Node {
  shape: Shape,
  length: Int,
  // Whether the node belongs to a source, and not to a scaffold. A tree never has both kinds.
  in_source: Bool = false,
  // Whether any of the node's positions is an item, and not in a gap.
  has_items: Bool = false,
  // How many of the node's positions are in estimated gaps.
  estimated: Int = 0,
  // How many sequences deep the node goes, counting itself.
  depth: u32 = 0,
  // How many pairs deep the node goes, without entering another sequence.
  height: u8 = 0,
  parent: Id? = none,
  // Which way the node faces in its parent. Flipping a range only has to change this in one node.
  direction: Direction = :forward,
  // The first item of a node that's in a source. Only proofs keep it.
  origin: ProofOnly<Item> = proof_only(Item { source: 0, at: 0 }),
}

// A position of a source.
pub spec data Item { source: Label, at: Int }

pub type Forest { slots: Slots = Slots {} }
  claim every id in 0..@slots.nodes.items.size { is_sound(@slots.nodes.items, id) }
  claim every id in 0..@slots.nodes.items.size { is_in_order(@slots.nodes.items, id) }

// The nodes, apart from the claim, which an edit breaks between its first write and its last.
type Slots { nodes: SharedList<Node> = SharedList.new(), first_vacant: Id? = none }

pub fn Forest.new() -> Forest { Forest {} }

pub fn Forest.node(self, id: Id) -> read Node {
  claim id < @nodes().size and result == @nodes()[id]

  @slots.nodes.get(id)
}

// The number of nodes that there's memory for, including the vacant ones.
pub fn Forest.capacity(self) -> Size { @slots.nodes.size }

fn Forest.is_root(self, id: Id) -> Bool {
  id < @capacity() and @node(id).parent is none and @node(id).shape is not :vacant(_)
}

fn Forest.is_source(self, id: Id) -> Bool {
  @node(id).in_source and @node(id).shape is :sequence(_, _)
}

pub fn Forest.add_stretch(edit self, length: Int, origin: ProofOnly<Item>) -> Id {
  require length >= 1
  claim @has_headings_of(old self)
  claim @trades(old self, [], [result])
  claim @strip(result) == origin.extent(length)
  claim (old self).stretch(result) is none and @stretch(result)?.is_placed == false
  claim @has_other_stretches_of(old self, result) and @places_same_items(old self)

  @slots.store(Node { shape: :stretch(none), length, in_source: true, has_items: true, origin })
}

pub fn Forest.add_gap(edit self, length: Int, kind: GapKind, description: Label? = none) -> Id {
  require length >= 1
  claim @has_headings_of(old self)
  claim @trades(old self, [], [result])
  claim @strip(result) is none
  claim @has_stretches_of(old self)

  @slots.store(Node {
    shape: :gap(kind, description),
    length,
    estimated: if kind is :estimated { length } else { 0 },
  })
}

// Returns a new piece that places the stretch.
pub fn Forest.add_piece(edit self, stretch: Id) -> Id {
  require stretch < @capacity() and @node(stretch).shape is :stretch(none)
  claim @has_headings_of(old self)
  claim @trades(old self, [], [result])
  claim @strip(result) is none
  claim @has_other_stretches_of(old self, stretch) and @places_also(old self, stretch)

  piece =
    @slots.store(Node { shape: :piece(stretch), length: @node(stretch).length, has_items: true })
  @slots.set_shape(stretch, :stretch(piece))
  piece
}

// Drops a gap, a stretch that isn't placed, or a piece, whose stretch is then no longer placed.
pub fn Forest.drop_leaf(edit self, leaf: Id) {
  require @is_root(leaf) and @node(leaf).shape is :gap(_, _) | :stretch(none) | :piece(_)
  claim @has_headings_of(old self)
  claim @trades(old self, [leaf], [])
  claim match (old self).nodes()[leaf].shape {
    :piece(stretch) => (old self).places_also(self, stretch)
    else => @places_same_items(old self)
  }

  if @node(leaf).shape is :piece(stretch) { @slots.set_shape(stretch, :stretch(none)) }
  @slots.vacate(leaf)
}

pub fn Forest.turn(edit self, id: Id, direction: Direction) {
  require @is_root(id), direction is :forward or not @node(id).in_source
  claim @has_headings_of(old self)
  claim @trades(old self, [], [])
  claim @has_stretches_of(old self)

  @slots.set_parent(id, none, direction)
}

// Returns a new pair of two trees.
pub fn Forest.link(edit self, left: Id, right: Id) -> Id {
  require left != right, @is_root(left), @is_root(right)
  require @node(left).in_source == @node(right).in_source
  require not @is_source(left) and not @is_source(right)
  proved require @can_link(left, right)
  claim @has_headings_of(old self)
  claim @trades(old self, [left, right], [result])
  claim @strip(result) == (old self).joined_strip(left, right)
  claim @has_stretches_of(old self)

  (first, second) = (@node(left), @node(right))
  pair = @slots.store(Node {
    shape: :pair(left, right),
    length: first.length + second.length,
    in_source: first.in_source,
    has_items: first.has_items or second.has_items,
    estimated: first.estimated + second.estimated,
    depth: max(first.depth, second.depth),
    height: max(first.height, second.height) + 1,
    origin: first.origin,
  })

  @slots.set_parent(left, pair, :forward)
  @slots.set_parent(right, pair, :forward)
  pair
}

// Drops a pair, and returns its halves in the order and the directions that it showed them.
pub fn Forest.unlink(edit self, pair: Id) -> (Id, Id) {
  require @is_root(pair)
  claim @has_headings_of(old self)
  claim @trades(old self, [pair], [result.0, result.1])
  claim @can_link(result.0, result.1)
  claim (old self).strip(pair) == @joined_strip(result.0, result.1)
  claim @has_freed(old self, pair, result.0, result.1)
  claim @has_stretches_of(old self)

  node = @node(pair)
  :pair(left, right) = node.shape else panic("only a pair can be unlinked")
  @slots.set_parent(left, none, node.direction)
  @slots.set_parent(right, none, node.direction)
  @slots.vacate(pair)
  if node.direction is :forward { (left, right) } else { (right, left) }
}

// What a sequence's node says, apart from its contents.
pub data Cover { label: Label, direction: Direction = :forward }

// Returns a new sequence that has a tree as its contents.
pub fn Forest.wrap(edit self, cover: Cover, body: Id) -> Id {
  require @is_root(body), not @is_source(body)
  proved require @can_wrap(cover, body)
  claim (old self).heading(result) is none and @heading(result)?.label == cover.label
  claim every id: Id { id == result or @heading(id) == (old self).heading(id) }
  claim @trades(old self, [body], [])
  claim @heading(result) is some(heading) and heading.extent() == (old self).strip(body)
  claim @has_stretches_of(old self)

  contents = @node(body)
  sequence = @slots.store(Node {
    shape: :sequence(cover.label, body),
    length: contents.length,
    in_source: contents.in_source,
    has_items: contents.has_items,
    estimated: contents.estimated,
    depth: contents.depth + 1,
    direction: cover.direction,
    origin: contents.origin,
  })

  @slots.set_parent(body, sequence, :forward)
  sequence
}

// Drops a sequence's node, and returns what `wrap` needs to make it again.
pub fn Forest.unwrap(edit self, sequence: Id) -> (Cover, Id) {
  require @is_root(sequence)
  claim (old self).heading(sequence)?.label == result.0.label and @heading(sequence) is none
  claim every id: Id { id == sequence or @heading(id) == (old self).heading(id) }
  claim @trades(old self, [], [result.1])
  claim (old self).heading(sequence) is some(heading) and heading.extent() == @strip(result.1)
  claim @can_wrap(result.0, result.1)
  claim @has_freed(old self, sequence, result.1, result.1)
  claim @has_stretches_of(old self)

  node = @node(sequence)
  :sequence(label, body) = node.shape else panic("only a sequence is wrapped")
  @slots.set_parent(body, none, :forward)
  @slots.vacate(sequence)
  (Cover { label, direction: node.direction }, body)
}

// Gives a node another parent, and flips it if `turn` is `:reversed`.
fn Slots.set_parent(edit self, id: Id, parent: Id?, turn: Direction) {
  node = @nodes.get(id)
  @nodes.set(id, Node { ..node, parent, direction: node.direction.inside(turn) })
}

fn Slots.set_shape(edit self, id: Id, shape: Shape) {
  @nodes.set(id, Node { ..@nodes.get(id), shape })
}

fn Slots.store(edit self, node: Node) -> Id {
  id = @first_vacant else {
    @nodes.push(node)
    return Id(@nodes.size - 1)
  }

  :vacant(next) = @nodes.get(id).shape else panic("the chain has only vacant slots")
  @first_vacant = next
  @nodes.set(id, node)
  id
}

fn Slots.vacate(edit self, id: Id) {
  @nodes.set(id, Node { shape: :vacant(@first_vacant), length: 0 })
  @first_vacant = id
}

// The rest of this file says what the forest's claims mean, and is never compiled.

pub spec fn Forest.nodes(self) -> [Node] { @slots.nodes.items }

// A node agrees with its parent, its children and its twin.
pub spec fn is_sound(nodes: [Node], id: Int) -> Bool {
  node = nodes.get(id) else return false
  if node.parent is some(parent) and not (parent < nodes.size and has_child(nodes[parent], id)) {
    return false
  }

  if node.shape is :vacant(_) { return node.parent is none and node.length == 0 }
  node.length >= 1 and match node.shape {
    :stretch(twin) => node.in_source
      and node.has_items
      and node.depth == 0
      and node.estimated == 0
      and if twin is some(piece) {
        piece < nodes.size and nodes[piece].shape is :piece(back) and back == id
      } else {
        true
      }
    :piece(stretch) => not node.in_source
      and node.has_items
      and node.depth == 0
      and node.estimated == 0
      and stretch < nodes.size
      and nodes[stretch].length == node.length
      and nodes[stretch].shape is :stretch(some(back))
      and back == id
    :gap(kind, _) => not node.in_source
      and not node.has_items
      and node.depth == 0
      and node.estimated == if kind is :estimated { node.length } else { 0 }
    :pair(left, right) => left != right
      and is_child(nodes, left, id)
      and is_child(nodes, right, id)
      and node.length == nodes[left].length + nodes[right].length
      and node.has_items == (nodes[left].has_items or nodes[right].has_items)
      and node.estimated == nodes[left].estimated + nodes[right].estimated
      and node.depth == max(nodes[left].depth, nodes[right].depth)
    :sequence(_, body) => is_child(nodes, body, id)
      and node.length == nodes[body].length
      and node.has_items == nodes[body].has_items
      and node.estimated == nodes[body].estimated
      and node.depth == nodes[body].depth + 1
    :vacant(_) => true
  }
}

// A source's nodes face forward, and their origins count its items from 0, in order. Nothing holds
// a source.
spec fn is_in_order(nodes: [Node], id: Int) -> Bool {
  node = nodes.get(id) else return false
  if not node.in_source { return true }
  node.direction is :forward and match node.shape {
    :pair(left, right) => nodes.get(left) is some(first)
      and nodes.get(right) is some(second)
      and first.origin == node.origin
      and second.origin == node.origin.ahead(first.length)
    :sequence(label, body) => node.parent is none
      and node.origin == Item { source: label, at: 0 }
      and nodes.get(body) is some(contents)
      and contents.origin == node.origin
    else => true
  }
}

pub spec fn Item.ahead(self, steps: Int) -> Item { Item { source: @source, at: @at + steps } }

spec fn has_child(node: Node, id: Int) -> Bool {
  match node.shape {
    :pair(left, right) => id == left or id == right
    :sequence(_, body) => id == body
    else => false
  }
}

spec fn is_child(nodes: [Node], child: Id, id: Int) -> Bool {
  child < nodes.size
    and nodes[child].parent is some(parent)
    and parent == id
    and parent < nodes.size
    and nodes[child].in_source == nodes[parent].in_source
}
