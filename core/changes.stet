// Says what an edit of a forest changes and what it leaves alone, for the claims on the edits.
// None of this is compiled.
part of forest

// What stays the same about a sequence for as long as it has its node.
pub spec data Heading { label: Label, length: Int, is_source: Bool }

pub spec fn Forest.heading(self, id: Id) -> Heading? {
  opaque
  node = try @nodes().get(id)
  :sequence(label, _) = node.shape else return none
  Heading { label, length: node.length, is_source: node.in_source }
}

pub spec fn Forest.has_headings_of(self, other: Forest) -> Bool {
  every id: Id { @heading(id) == other.heading(id) }
}

// A loose tree is one that no sequence holds. An edit makes some, and whatever is in one when the
// edit ends is lost.
pub spec fn Forest.is_loose(self, id: Id) -> Bool {
  opaque
  @nodes().get(id) is some(node)
    and node.parent is none
    and node.shape is not :vacant(_) | :sequence(_, _)
}

// Since `before`, the trees in `taken` have been used up, and only those in `made` have come loose.
pub spec fn Forest.trades(self, before: Forest, taken: [Id?], made: [Id?]) -> Bool {
  every id: Id {
    if @is_loose(id) { made.has(id) or (before.is_loose(id) and not taken.has(id)) }
  }
}

pub spec fn Forest.is_tidy(self) -> Bool {
  every id: Id { not @is_loose(id) }
}

pub spec fn Forest.is_parent(self, parent: Id, child: Id) -> Bool {
  @nodes().get(child) is some(node) and node.parent == parent
}
