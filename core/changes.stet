// Says what an edit of a forest changes and what it leaves alone, for the claims on the edits.
// None of this is compiled.
part of forest

// What stays the same about a sequence for as long as it has its node.
pub spec data Heading { label: Label, length: Int, is_source: Bool }

pub spec fn Forest.heading(self, id: Id) -> Heading? {
  opaque
  node = try @nodes().get(id)
  :sequence(label, _) = node.shape else return none
  Heading { label, length: node.length, is_source: node.in_source }
}

pub spec fn Forest.has_headings_of(self, other: Forest) -> Bool {
  every id: Id { @heading(id) == other.heading(id) }
}

// A loose tree is one that no sequence holds. An edit makes some, and whatever is in one when the
// edit ends is lost.
pub spec fn Forest.is_loose(self, id: Id) -> Bool {
  opaque
  @nodes().get(id) is some(node)
    and node.parent is none
    and node.shape is not :vacant(_) | :sequence(_, _)
}

// Since `before`, the trees in `taken` have been used up, and only those in `made` have come loose.
// Every other strip is as it was.
pub spec fn Forest.trades(self, before: Forest, taken: [Id?], made: [Id?]) -> Bool {
  every id: Id {
    if made.has(id) {
      taken.has(id) or before.strip(id) is none
    } else if taken.has(id) {
      not @is_loose(id) and @strip(id) is none
    } else {
      (before.is_loose(id) or not @is_loose(id)) and @strip(id) == before.strip(id)
    }
  }
}

pub spec fn Forest.is_tidy(self) -> Bool {
  every id: Id { not @is_loose(id) }
}

pub spec fn Forest.parent(self, id: Id) -> Id? { (try @nodes().get(id)).parent }

// A range of a source.
pub spec data Extent { source: Label, start: Int, end: Int }

pub spec fn Item.extent(self, length: Int) -> Extent {
  Extent { source: @source, start: @at, end: @at + length }
}

pub spec fn Extent.head(self, at: Int) -> Extent { Extent { ..self, end: @start + at } }

pub spec fn Extent.tail(self, at: Int) -> Extent { Extent { ..self, start: @start + at } }

pub spec fn Extent.has(self, item: Item) -> Bool {
  item.source == @source and @start <= item.at < @end
}

pub spec fn Extent.is_just_before(self, next: Extent) -> Bool {
  @source == next.source and @end == next.start
}

// All of a sequence's items, if it's a source.
pub spec fn Heading.extent(self) -> Extent? {
  if @is_source { Extent { source: @label, start: 0, end: @length } } else { none }
}

// The items of a node that's in a source.
pub spec fn Forest.extent(self, id: Id) -> Extent? {
  node = try @nodes().get(id)
  if node.in_source and node.shape is not :vacant(_) {
    node.origin.extent(node.length)
  } else {
    none
  }
}

// A strip is a loose part of a source. This returns its items.
pub spec fn Forest.strip(self, id: Id) -> Extent? {
  opaque

  claim if result is some(strip) { @is_loose(id) and strip.start < strip.end }

  if @is_loose(id) { @extent(id) } else { none }
}

pub spec fn Forest.strip_of(self, tree: Id?) -> Extent? { @strip(try tree) }

pub spec fn Forest.has_no_strips(self) -> Bool {
  every id: Id { @strip(id) is none }
}

// A strip may only be put before the strip that follows it in its source.
pub spec fn Forest.can_link(self, left: Id, right: Id) -> Bool {
  match (@strip(left), @strip(right)) {
    (some(first), some(second)) => first.is_just_before(second)
    (none, none) => true
    else => false
  }
}

// The items of two trees together, if they're strips.
pub spec fn Forest.joined_strip(self, left: Id, right: Id) -> Extent? {
  Extent { ..try @strip(left), end: (try @strip(right)).end }
}

// A strip may only become the source that it's from, and has to begin with that source's first
// item.
pub spec fn Forest.can_wrap(self, cover: Cover, body: Id) -> Bool {
  if @strip(body) is some(strip) {
    cover == Cover { label: strip.source } and strip.start == 0
  } else {
    true
  }
}

// `head` has the first `at` items of a strip, and `tail` has the rest. If what was cut wasn't a
// strip, neither is.
pub spec fn Forest.has_cut(self, strip: Extent?, at: Int, head: Id?, tail: Id?) -> Bool {
  whole = strip else return @strip_of(head) is none and @strip_of(tail) is none
  @holds(head, whole.head(at)) and @holds(tail, whole.tail(at))
}

spec fn Forest.holds(self, tree: Id?, items: Extent) -> Bool {
  if tree is some(id) { @strip(id) == items } else { items.start == items.end }
}

// A root has been dropped, so that its children are roots. Nothing further down has changed.
pub spec fn Forest.has_freed(self, before: Forest, root: Id, first: Id, last: Id) -> Bool {
  @strip(first) == @extent(first) and @strip(last) == @extent(last) and every id: Id {
    if id == root {
      before.parent(id) is none
    } else {
      @extent(id) == before.extent(id)
        and if before.parent(id) == root {
          id == first or id == last
        } else {
          @parent(id) == before.parent(id)
        }
    }
  }
}

pub spec data Stretch { items: Extent, is_placed: Bool }

pub spec fn Forest.stretch(self, id: Id) -> Stretch? {
  opaque

  claim if result is some(stretch) { @extent(id) == stretch.items }

  :stretch(twin) = (try @nodes().get(id)).shape else return none
  Stretch { items: try @extent(id), is_placed: twin is not none }
}

pub spec fn Forest.has_stretches_of(self, other: Forest) -> Bool {
  every id: Id { @stretch(id) == other.stretch(id) }
}

pub spec fn Forest.has_other_stretches_of(self, other: Forest, changed: Id) -> Bool {
  every id: Id { id == changed or @stretch(id) == other.stretch(id) }
}

// Whether an item is in a stretch that a piece shows.
pub spec fn Forest.is_placed(self, item: Item) -> Bool {
  any id: Id {
    @stretch(id) is some(stretch) and stretch.is_placed and stretch.items.has(item)
  }
}

// The same items are placed, though their stretches may have been cut.
pub spec fn Forest.places_same_items(self, other: Forest) -> Bool {
  every item: Item { @is_placed(item) == other.is_placed(item) }
}

// This forest places the items that the other does, and those of one of the other's stretches.
pub spec fn Forest.places_also(self, other: Forest, id: Id) -> Bool {
  other.stretch(id) is some(added) and every item: Item {
    @is_placed(item) == (other.is_placed(item) or added.items.has(item))
  }
}
