// The facts about trees that the proofs of walk.stet and of its callers rest on.
part of walk

proof fn over_shows_the_same(forest: Forest, high: Site, low: Site) {
  require is_over(forest, high, low)
  decreases rank(forest, high.id)
  claim leaf_of(forest, high) == leaf_of(forest, low)
  claim high == low
    or (is_smaller(forest, low.id, high.id) and exists(forest, high) and exists(forest, low))
  claim high == low or forest.nodes()[low.id].parent is not none
  claim high == low or forest.nodes()[high.id].in_source == forest.nodes()[low.id].in_source

  if high != low and below(forest, high) is some(lower) { over_shows_the_same(forest, lower, low) }
}

proof fn is_over_its_leaf(forest: Forest, site: Site) {
  decreases rank(forest, site.id)
  claim is_over(forest, site, leaf_of(forest, site))

  if below(forest, site) is some(lower) { is_over_its_leaf(forest, lower) }
}

// Only one position is a step above another, so every way down to that other passes through it.
proof fn passes_through(forest: Forest, high: Site, above: Site, low: Site) {
  require is_over(forest, high, low), high != low, below(forest, above) == low
  decreases rank(forest, high.id)
  claim is_over(forest, high, above)

  if below(forest, high) is some(lower) and lower != low {
    passes_through(forest, lower, above, low)
  }
}

proof fn one_is_over_the_other(forest: Forest, a: Site, b: Site, low: Site) {
  require is_over(forest, a, low), is_over(forest, b, low)
  decreases rank(forest, a.id)
  claim is_over(forest, a, b) or is_over(forest, b, a)

  if a != low and below(forest, a) is some(lower) {
    one_is_over_the_other(forest, lower, b, low)
    if not is_over(forest, lower, b) { passes_through(forest, b, a, lower) }
  }
}

proof fn reaches_its_leaf(forest: Forest, site: Site) {
  decreases rank(forest, site.id)
  claim reaches(forest, site, leaf_of(forest, site).id)

  if below(forest, site) is some(lower) { reaches_its_leaf(forest, lower) }
}

proof fn reaches_the_parent(forest: Forest, high: Site, id: Id) {
  decreases rank(forest, high.id)
  claim if reaches(forest, high, id) and high.id != id {
    forest.parent(id) is some(parent) and reaches(forest, high, parent)
  }

  if below(forest, high) is some(lower) { reaches_the_parent(forest, lower, id) }
}

// Every way down to a node passes through its parent.
proof fn only_way_up(forest: Forest, id: Id) {
  claim every high: Site {
    if reaches(forest, high, id) and high.id != id {
      forest.parent(id) is some(parent) and reaches(forest, high, parent)
    }
  } by {
    reaches_the_parent(forest, high, id)
  }
}

// Two positions on the same side that show the same thing are the same, or one is over the other.
proof fn same_content_is_in_line(forest: Forest, a: Site, b: Site) {
  require exists(forest, a), exists(forest, b), content(forest, a) == content(forest, b)
  require forest.nodes()[a.id].in_source == forest.nodes()[b.id].in_source
  claim a == b or is_smaller(forest, a.id, b.id) or is_smaller(forest, b.id, a.id)
  claim a == b or forest.nodes()[a.id].parent is not none or forest.nodes()[b.id].parent is not none

  // A stretch and its piece are on opposite sides, so these two leaves are the same one.
  is_over_its_leaf(forest, a)
  is_over_its_leaf(forest, b)
  over_shows_the_same(forest, a, leaf_of(forest, a))
  over_shows_the_same(forest, b, leaf_of(forest, b))
  one_is_over_the_other(forest, a, b, leaf_of(forest, a))
  if is_over(forest, a, b) {
    over_shows_the_same(forest, a, b)
  } else {
    over_shows_the_same(forest, b, a)
  }
}

// No other position of the same node shows what this one does.
pub proof fn shown_once(forest: Forest, site: Site) {
  require exists(forest, site)
  claim every other: Site {
    if exists(forest, other)
        and other.id == site.id
        and content(forest, other) == content(forest, site) {
      other == site
    }
  } by {
    if exists(forest, other)
        and other.id == site.id
        and content(forest, other) == content(forest, site) {
      same_content_is_in_line(forest, other, site)
    }
  }
}

// No other position of any top scaffold shows what this one does.
pub proof fn on_top_once(forest: Forest, site: Site) {
  require exists(forest, site), is_wanted(forest, site.id, :top)
  claim every other: Site {
    if exists(forest, other)
        and is_wanted(forest, other.id, :top)
        and content(forest, other) == content(forest, site) {
      other == site
    }
  } by {
    if exists(forest, other)
        and is_wanted(forest, other.id, :top)
        and content(forest, other) == content(forest, site) {
      same_content_is_in_line(forest, other, site)
    }
  }
}

// How many positions of its node come before this one and are in estimated gaps, by the totals.
spec fn estimated_before(forest: Forest, site: Site) -> Int {
  decreases rank(forest, site.id)

  node = forest.nodes().get(site.id) else return 0
  lower = below(forest, site)
    else return if node.shape is :gap(:estimated, _) { site.at } else { 0 }
  child = forest.nodes()[lower.id]
  inside = if child.direction is :forward {
    estimated_before(forest, lower)
  } else {
    child.estimated - estimated_before(forest, lower) - estimated_here(forest, lower)
  }

  if node.shape is :pair(left, right) and lower.id == right {
    forest.nodes()[left].estimated + inside
  } else {
    inside
  }
}

spec fn estimated_here(forest: Forest, site: Site) -> Int {
  if gap_at(forest, site) == :estimated { 1 } else { 0 }
}

// What `estimated_behind` works out.
spec fn count_behind(forest: Forest, spot: Spot) -> Int {
  node = forest.nodes().get(spot.id) else return 0
  before = estimated_before(forest, spot.site())
  if spot.direction is :forward {
    before
  } else {
    node.estimated - before - estimated_here(forest, spot.site())
  }
}

// The count starts at 0, goes up by one past each estimated position, and ends at the node's total.
proof fn count_steps(forest: Forest, id: Id, at: Int) {
  spec site = Site { id, at }

  require exists(forest, Site { id, at })
  decreases rank(forest, id)

  claim if at == 0 { estimated_before(forest, site) == 0 }
  claim estimated_before(forest, site) + estimated_here(forest, site)
    == if at + 1 == forest.nodes()[id].length {
      forest.nodes()[id].estimated
    } else {
      estimated_before(forest, Site { id, at: at + 1 })
    }

  if below(forest, site) is some(lower) {
    count_steps(forest, lower.id, lower.at)
    if lower.at > 0 { count_steps(forest, lower.id, lower.at - 1) }
  }

  if below(forest, Site { id, at: at + 1 }) is some(next) { count_steps(forest, next.id, next.at) }
}

proof fn count_finds_estimates(forest: Forest, range: Range) {
  require is_inside(forest, range), range.start < range.end
  decreases range.end - range.start

  spec (first, last) =
    (Site { id: range.id, at: range.start }, Site { id: range.id, at: range.end - 1 })
  spec count =
    estimated_before(forest, last) + estimated_here(forest, last) - estimated_before(forest, first)
  claim count >= 0 and (count > 0) == crosses_estimate(forest, range)

  if first != last {
    count_finds_estimates(forest, Range { ..range, end: range.end - 1 })
    count_steps(forest, range.id, last.at - 1)
  }
}

// A child shows an item in a range exactly if its parent does there. `offset` is where it starts.
proof fn child_shows_alike(
  forest: Forest,
  parent: Id,
  child: Id,
  offset: Int,
  start: Int,
  end: Int,
) {
  require parent < forest.nodes().size, child < forest.nodes().size
  require 0 <= start <= end <= forest.nodes()[child].length
  require 0 <= offset, offset + forest.nodes()[child].length <= forest.nodes()[parent].length
  require match forest.nodes()[parent].shape {
    :sequence(_, body) => child == body and offset == 0
    :pair(left, right) =>
      (child == left and offset == 0) or (child == right and offset == forest.nodes()[left].length)
    else => false
  }

  claim shows_an_item(forest, Range { id: parent, start: offset + start, end: offset + end })
    == shows_an_item(forest, child_range(forest, child, start, end))

  prove every at in offset + start..offset + end {
    gap_at(forest, Site { id: parent, at }) == gap_at(forest, in_child(forest, child, at - offset))
  }

  spec seen = child_range(forest, child, start, end)
  prove every at in seen.start..seen.end {
    gap_at(forest, Site { id: child, at })
      == gap_at(forest, Site { id: parent, at: offset + in_child(forest, child, at).at })
  }
}

// A range shows an item exactly if its share of one of the node's children does.
proof fn items_are_below(forest: Forest, range: Range) {
  require is_inside(forest, range)

  spec (start, end) = (range.start, range.end)
  claim shows_an_item(forest, range) == match forest.nodes()[range.id].shape {
    :sequence(_, body) => shows_an_item(forest, child_range(forest, body, start, end))
    :pair(left, right) => {
      middle = forest.nodes()[left].length
      (start < middle and shows_an_item(forest, child_range(forest, left, start, min(end, middle))))
        or (middle < end
          and shows_an_item(
            forest,
            child_range(forest, right, max(start, middle) - middle, end - middle),
          ))
    }
    :gap(_, _) => false
    else => start < end
  }

  match forest.nodes()[range.id].shape {
    :sequence(_, body) => child_shows_alike(forest, range.id, body, 0, start, end)
    :pair(left, right) => {
      middle = forest.nodes()[left].length
      if start < middle {
        child_shows_alike(forest, range.id, left, 0, start, min(end, middle))
      }

      if middle < end {
        child_shows_alike(
          forest,
          range.id,
          right,
          middle,
          max(start, middle) - middle,
          end - middle,
        )
      }
    }
    else => {}
  }
}

// A node's flag says whether any of its positions is an item.
proof fn flag_finds_items(forest: Forest, id: Id) {
  require id < forest.nodes().size
  decreases rank(forest, id)

  spec node = forest.nodes()[id]
  claim if node.length > 0 {
    node.has_items == shows_an_item(forest, Range { id, start: 0, end: node.length })
  }

  items_are_below(forest, Range { id, start: 0, end: node.length })
  match node.shape {
    :sequence(_, body) => flag_finds_items(forest, body)
    :pair(left, right) => {
      flag_finds_items(forest, left)
      flag_finds_items(forest, right)
    }
    else => {}
  }
}

proof fn step_runs_under(forest: Forest, high: Spot, low: Spot) {
  require is_step(forest, high, low)
  claim runs_under(forest, low, high)
  claim every steps: Int {
    if steps >= 0 and exists(forest, low.ahead(steps)) {
      below(forest, high.ahead(steps)) == low.ahead(steps)
    }
  }

  prove every steps: Int {
    if steps >= 0 and exists(forest, low.ahead(steps)) {
      below(forest, high.ahead(steps)) == low.ahead(steps)
    }
  }
}
