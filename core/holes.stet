// Says what a hole holds, for the claims in layout.stet. None of this is compiled.
part of layout

spec fn Hole.holds(self, id: Id) -> Bool {
  any layer in @layers { layer.tree() == id }
}

// Each tree that has come loose since `before` is in the hole, or is the one that was taken out.
spec fn Hole.accounts_for(self, forest: Forest, before: Forest, taken_out: Id?) -> Bool {
  every id: Id {
    if forest.is_loose(id) { before.is_loose(id) or @holds(id) or id == taken_out }
  }
}

spec fn Layer.tree(self) -> Id? {
  match self {
    :after(id) | :before(id) => id
    :within(_) => none
  }
}

// Filling the hole ends with a sequence, and not with a loose tree.
spec fn Hole.is_closed(self) -> Bool { @layers.first() is none | some(:within(_)) }
