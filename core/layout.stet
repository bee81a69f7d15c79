// The sequences of a revision, by their labels. This file has the table of labels, and its parts
// have the edits and the steps that those are made of. Begin with layout_edits.stet.
part layout_edits, layout_parts, holes, cuts, holes_meaning

import ./balance { concat_all, concat_optional }
import ./descriptions { Descriptions }
import ./forest { Cover, Extent, Forest, Id, Item, Node }
import ./names { Label }
import ./shared_list { SharedList }
import ./terms { Direction, GapDescription, GapKind }
import ./walk { Spot }

// A sequence gets a new node whenever it's rebuilt, so anything that outlasts an edit holds a
// label.
pub type Layout {
  pub readonly forest: Forest,
  pub readonly descriptions: Descriptions,
  sequences: SharedList<Id?>,
}
  // A label leads to the one sequence that has it.
  claim every label: Label {
    if @sequence_with(label) is some(id) { @forest.heading(id)?.label == label }
  }
  claim every id: Id {
    if @forest.heading(id) is some(heading) { @sequence_with(heading.label) == id }
  }

pub fn Layout.new() -> Layout {
  Layout { forest: Forest.new(), descriptions: Descriptions.new(), sequences: SharedList.new() }
}

pub spec fn Layout.sequence_with(self, label: Int) -> Id? { try @sequences.items.get(label) }

pub fn Layout.find(self, label: Label) -> Id? {
  claim result == @sequence_with(label)

  if label < @sequences.size { @sequences.get(label) } else { none }
}

pub fn Layout.id_of(self, label: Label) -> Id { @find(label) else panic("the sequence exists") }

pub fn Layout.node_of(self, label: Label) -> read Node { @forest.node(@id_of(label)) }

fn Layout.wrap(edit self, cover: Cover, body: Id) -> Id {
  require @find(cover.label) is none
  proved require @forest.can_wrap(cover, body)
  claim @forest.trades(old @forest, [body], [])
  claim @source(cover.label) == (old @forest).strip(body) and (old self).source(cover.label) is none
  claim @has_other_sources_of(old self, cover.label)
  claim @forest.has_stretches_of(old @forest)

  while @sequences.size <= cover.label { @sequences.push(none) }
  sequence = @forest.wrap(cover, body)
  @sequences.set(cover.label, sequence)
  sequence
}

fn Layout.unwrap(edit self, sequence: Id) -> (Cover, Id) {
  claim @forest.trades(old @forest, [], [result.1])
  claim (old @forest).heading(sequence)?.label == result.0.label
  claim (old self).source(result.0.label) == @forest.strip(result.1)
    and @source(result.0.label) is none
  claim @has_other_sources_of(old self, result.0.label) and @forest.can_wrap(result.0, result.1)
  claim @forest.has_stretches_of(old @forest)
  claim @forest.has_freed(old @forest, sequence, result.1, result.1)
  claim every id: Id {
    id == sequence or @forest.heading(id) == (old @forest).heading(id)
  }

  (cover, body) = @forest.unwrap(sequence)
  @sequences.set(cover.label, none)
  (cover, body)
}

// The rest of this file says what the claims about sources mean, and is never compiled.

// The items of the source that has a label.
pub spec fn Layout.source(self, label: Label) -> Extent? {
  claim if result is some(whole) { whole.source == label and whole.start == 0 }

  (try @forest.heading(try @sequence_with(label))).extent()
}

// The same sources are there, with the same lengths.
pub spec fn Layout.has_sources_of(self, other: Layout) -> Bool {
  every label: Label { @source(label) == other.source(label) }
}

pub spec fn Layout.has_other_sources_of(self, other: Layout, changed: Label) -> Bool {
  every label: Label { label == changed or @source(label) == other.source(label) }
}
