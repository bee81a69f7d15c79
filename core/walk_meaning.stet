// Says what a position in a forest shows, for the claims in walk.stet. None of this is compiled.
part of walk

// A position in a node, with no direction.
pub spec data Site { id: Id, at: Int }

pub spec fn Spot.site(self) -> Site { Site { id: @id, at: @at } }

pub spec fn exists(forest: Forest, site: Site) -> Bool {
  site.id < forest.nodes().size and 0 <= site.at < forest.nodes()[site.id].length
}

// The position one step down that this one shows. A pair shows its left half and then its right,
// and a reversed child is shown from its last position to its first.
pub spec fn below(forest: Forest, site: Site) -> Site? {
  claim if result is some(lower) {
    exists(forest, site) and exists(forest, lower) and is_smaller(forest, lower.id, site.id)
  }

  if not exists(forest, site) { return none }
  match forest.nodes()[site.id].shape {
    :sequence(_, body) => in_child(forest, body, site.at)
    :pair(left, right) => {
      middle = forest.nodes()[left].length
      if site.at < middle {
        in_child(forest, left, site.at)
      } else {
        in_child(forest, right, site.at - middle)
      }
    }
    else => none
  }
}

spec fn in_child(forest: Forest, id: Id, at: Int) -> Site {
  child = forest.nodes().get(id) else return Site { id, at }
  Site { id, at: if child.direction is :reversed { child.length - 1 - at } else { at } }
}

// Each step down makes this smaller, which is why no tree has a cycle.
pub spec fn rank(forest: Forest, id: Id) -> Int {
  claim result >= 0

  node = forest.nodes().get(id) else return 0
  node.depth + max(node.length, 0)
}

spec fn is_smaller(forest: Forest, id: Id, other: Id) -> Bool {
  rank(forest, id) < rank(forest, other)
}

// The position in a leaf that this one shows.
pub spec fn leaf_of(forest: Forest, site: Site) -> Site {
  decreases rank(forest, site.id)
  claim below(forest, result) is none
  claim if exists(forest, site) { exists(forest, result) }

  lower = below(forest, site) else return site
  leaf_of(forest, lower)
}

// Whether a position shows its leaf through an odd number of reversals.
pub spec fn is_turned(forest: Forest, site: Site) -> Bool {
  decreases rank(forest, site.id)

  lower = below(forest, site) else return false
  is_turned(forest, lower) != (forest.nodes()[lower.id].direction is :reversed)
}

// What a position shows: an item in a stretch of a source, or a position in a gap.
pub spec fn content(forest: Forest, site: Site) -> Site {
  leaf = leaf_of(forest, site)
  if forest.nodes().get(leaf.id)?.shape is some(:piece(stretch)) {
    Site { id: stretch, at: leaf.at }
  } else {
    leaf
  }
}

// The kind of gap that a position is in, if any.
pub spec fn gap_at(forest: Forest, site: Site) -> GapKind? {
  if forest.nodes().get(leaf_of(forest, site).id)?.shape is some(:gap(kind, _)) {
    kind
  } else {
    none
  }
}

// Whether a spot faces the same way as the source or the gap that it shows.
pub spec fn faces_forward(forest: Forest, spot: Spot) -> Bool {
  (spot.direction is :forward) != is_turned(forest, spot.site())
}

// Whether two spots show the same thing, and face the same way along it.
pub spec fn is_same(forest: Forest, a: Spot, b: Spot) -> Bool {
  content(forest, a.site()) == content(forest, b.site())
    and faces_forward(forest, a) == faces_forward(forest, b)
}

// Whether `low` is `high`, or is on the way down from it.
pub spec fn is_over(forest: Forest, high: Site, low: Site) -> Bool {
  decreases rank(forest, high.id)

  high == low or (below(forest, high) is some(lower) and is_over(forest, lower, low))
}

// Whether the way down from a position starts in a node, or passes through it.
pub spec fn reaches(forest: Forest, high: Site, id: Id) -> Bool {
  decreases rank(forest, high.id)

  high.id == id or (below(forest, high) is some(lower) and reaches(forest, lower, id))
}

// Whether a node is one of the sequences that a goal asks for.
pub spec fn is_wanted(forest: Forest, id: Id, goal: Goal) -> Bool {
  node = forest.nodes().get(id) else return false
  if node.shape is not :sequence(_, _) { return false }
  match goal {
    :nearest => true
    :top => not node.in_source and node.parent is none
    :level(level) => if node.in_source { level == 0 } else { level == node.depth }
    :sequence(wanted) => id == wanted
  }
}

// Whether `low` is one step down from `high`, and faces the same way.
pub spec fn is_step(forest: Forest, high: Spot, low: Spot) -> Bool {
  below(forest, high.site()) == low.site()
    and (high.direction == low.direction) == (forest.nodes()[low.id].direction is :forward)
}

pub spec fn has_same_leaf(forest: Forest, a: Spot, b: Spot) -> Bool {
  exists(forest, b.site())
    and leaf_of(forest, a.site()) == leaf_of(forest, b.site())
    and faces_forward(forest, a) == faces_forward(forest, b)
}

pub spec fn is_inside(forest: Forest, range: Range) -> Bool {
  forest.nodes().get(range.id) is some(node) and 0 <= range.start <= range.end <= node.length
}

// Whether any position of a range is in an estimated gap.
pub spec fn crosses_estimate(forest: Forest, range: Range) -> Bool {
  any at in range.start..range.end { gap_at(forest, Site { id: range.id, at }) == :estimated }
}

// Whether any position of a range isn't in a gap.
pub spec fn shows_an_item(forest: Forest, range: Range) -> Bool {
  any at in range.start..range.end { gap_at(forest, Site { id: range.id, at }) is none }
}

// The position that's some steps on from a spot, the way that it faces.
pub spec fn Spot.ahead(self, steps: Int) -> Site {
  Site { id: @id, at: if @direction is :forward { @at + steps } else { @at - steps } }
}

// From `low` to the end of its node, each position shows the leaf that `high` shows as far ahead.
pub spec fn runs_under(forest: Forest, low: Spot, high: Spot) -> Bool {
  every steps: Int {
    if steps >= 0 and exists(forest, low.ahead(steps)) {
      exists(forest, high.ahead(steps))
        and leaf_of(forest, low.ahead(steps)) == leaf_of(forest, high.ahead(steps))
        and faces_alike_ahead(forest, low, high, steps)
    }
  }
}

spec fn faces_alike_ahead(forest: Forest, a: Spot, b: Spot, steps: Int) -> Bool {
  (a.direction == b.direction)
    == (is_turned(forest, a.ahead(steps)) == is_turned(forest, b.ahead(steps)))
}

// Some steps on, two spots show the same thing, and face the same way along it.
pub spec fn is_same_ahead(forest: Forest, a: Spot, b: Spot, steps: Int) -> Bool {
  exists(forest, b.ahead(steps))
    and content(forest, a.ahead(steps)) == content(forest, b.ahead(steps))
    and faces_alike_ahead(forest, a, b, steps)
}

// No sequence that's wanted shows what this position does, and the reason that's given is true.
pub spec fn is_missing(forest: Forest, site: Site, goal: Goal, reason: Landing) -> Bool {
  is_true = match reason {
    :gap(kind) => gap_at(forest, site) == kind
    :unplaced => forest.stretch(content(forest, site).id)?.is_placed == false
    :elsewhere => forest.stretch(content(forest, site).id)?.is_placed == true
    :found(_) => false
  }

  is_true and every other: Site {
    if exists(forest, other) and is_wanted(forest, other.id, goal) {
      content(forest, other) != content(forest, site)
    }
  }
}
