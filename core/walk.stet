// Carries a position from one sequence of a forest to another.
part walk_meaning, walk_items, walk_lemmas

import ./forest { Forest, Id, Item, Node }
import ./terms { Direction, GapKind }

// A position in a node, counted as if the node weren't reversed in its parent, and a way to face.
pub data Spot { id: Id, at: Int, direction: Direction = :forward }

// Some positions of a node, counted as a Spot's is. It includes its start but not its end.
pub data Range { id: Id, start: Int, end: Int }

// The sequences that a position may be carried to.
pub type Goal = nearest | top | level(Int) | sequence(Id)

pub type Landing = found(Spot) | gap(GapKind) | unplaced | elsewhere

// Where a spot lands, and how many positions go with it, counting from the spot the way it faces.
pub data Run { landing: Landing, length: Int }

// Finds the same item, or the same position of a gap, in a sequence that meets the goal.
pub fn carry(forest: Forest, spot: Spot, goal: Goal) -> Run {
  // What's found is in a sequence that was asked for, shows the same thing and faces the same way.
  claim if exists(forest, spot.site()) and result.landing is :found(found) {
    exists(forest, found.site())
      and is_wanted(forest, found.id, goal)
      and is_same(forest, spot, found)
  }

  // The run stays inside the spot's node.
  claim if exists(forest, spot.site()) {
    result.length >= 1 and every steps in 0..result.length { exists(forest, spot.ahead(steps)) }
  }

  // Each later position of the run is as far along from what was found, and faces the same way.
  claim if exists(forest, spot.site()) and result.landing is :found(found) {
    every steps in 0..result.length { is_same_ahead(forest, spot, found, steps) }
  }

  // If nothing is found, then no such sequence shows any of the run, and the reason is true of it.
  claim if exists(forest, spot.site()) and result.landing is not :found(_) {
    every steps in 0..result.length { is_missing(forest, spot.ahead(steps), goal, result.landing) }
  }

  if climb(forest, spot, goal) is some(above) {
    return Run { landing: :found(above), length: length_ahead(forest, spot) }
  }

  leaf = descend(forest, spot)
  Run { landing: carry_leaf(forest, leaf, goal), length: length_ahead(forest, leaf) }
}

fn carry_leaf(forest: Forest, leaf: Spot, goal: Goal) -> Landing {
  spec is_leaf = exists(forest, leaf.site()) and below(forest, leaf.site()) is none
  claim if is_leaf and result is :found(found) {
    is_wanted(forest, found.id, goal) and every steps: Int {
      if steps >= 0 and exists(forest, leaf.ahead(steps)) {
        is_same_ahead(forest, leaf, found, steps)
      }
    }
  }

  claim if is_leaf and result is not :found(_) {
    every site: Site {
      if exists(forest, site) and leaf_of(forest, site).id == leaf.id {
        is_missing(forest, site, goal, result)
      }
    }
  } by {
    prove every other: Site { reaches(forest, other, leaf_of(forest, other).id) } by {
      reaches_its_leaf(forest, other)
    }
  }

  if climb(forest, leaf, goal) is some(above) { return :found(above) }
  twin = match forest.node(leaf.id).shape {
    :piece(other) | :stretch(some(other)) => other
    :gap(kind, _) => return :gap(kind)
    else => return :unplaced
  }

  :found(climb(forest, Spot { ..leaf, id: twin }, goal) else return :elsewhere)
}

// Returns the same position in the lowest sequence that holds it and meets the goal.
pub fn climb(forest: Forest, start: Spot, goal: Goal) -> Spot? {
  claim if exists(forest, start.site()) and result is some(found) {
    is_wanted(forest, found.id, goal)
      and has_same_leaf(forest, start, found)
      and runs_under(forest, start, found)
  }

  claim if exists(forest, start.site()) and result is none {
    every high: Site {
      if reaches(forest, high, start.id) { not is_wanted(forest, high.id, goal) }
    }
  }

  var spot = start
  while not meets(forest.node(spot.id), spot.id, goal) {
    // Climbing changes the coordinates, and never what they show.
    invariant if exists(forest, start.site()) {
      has_same_leaf(forest, start, spot) and runs_under(forest, start, spot)
    }

    // No sequence that's wanted has been passed.
    invariant if exists(forest, start.site()) {
      every high: Site {
        if reaches(forest, high, start.id) and is_wanted(forest, high.id, goal) {
          reaches(forest, high, spot.id)
        }
      }
    }

    proof only_way_up(forest, spot.id)
    above = try step_up(forest, spot)
    proof if exists(forest, spot.site()) { step_runs_under(forest, above, spot) }
    spot = above
  }

  spot
}

// Returns the same position in the leaf that holds it.
pub fn descend(forest: Forest, start: Spot) -> Spot {
  claim if exists(forest, start.site()) {
    result.site() == leaf_of(forest, start.site())
      and has_same_leaf(forest, start, result)
      and runs_under(forest, result, start)
  }

  var spot = start
  while step_down(forest, spot) is some(lower) {
    invariant if exists(forest, start.site()) {
      has_same_leaf(forest, start, spot) and runs_under(forest, spot, start)
    }

    proof if exists(forest, spot.site()) { step_runs_under(forest, spot, lower) }
    spot = lower
  }

  spot
}

pub fn step_up(forest: Forest, spot: Spot) -> Spot? {
  claim if exists(forest, spot.site()) {
    (result is none) == (forest.nodes()[spot.id].parent is none)
      and if result is some(above) { is_step(forest, above, spot) }
  }

  node = forest.node(spot.id)
  parent = try node.parent
  start = match forest.node(parent).shape {
    :pair(left, right) if right == spot.id => forest.node(left).length
    else => 0
  }

  Spot {
    id: parent,
    at: start + oriented(node, spot.at),
    direction: spot.direction.inside(node.direction),
  }
}

pub fn step_down(forest: Forest, spot: Spot) -> Spot? {
  claim if exists(forest, spot.site()) {
    if result is some(lower) {
      is_step(forest, spot, lower)
    } else {
      below(forest, spot.site()) is none
    }
  }

  (child, at) = match forest.node(spot.id).shape {
    :sequence(_, body) => (body, spot.at)
    :pair(left, right) => {
      middle = forest.node(left).length
      if spot.at < middle { (left, spot.at) } else { (right, spot.at - middle) }
    }
    else => return none
  }

  node = forest.node(child)
  Spot { id: child, at: oriented(node, at), direction: spot.direction.inside(node.direction) }
}

// Converts a position between a node's own counting and its parent's view of it, either way.
fn oriented(node: Node, at: Int) -> Int {
  if node.direction is :forward { at } else { node.length - 1 - at }
}

// How many positions its node has from the spot on, the way that it faces.
pub fn length_ahead(forest: Forest, spot: Spot) -> Int {
  if spot.direction is :forward { forest.node(spot.id).length - spot.at } else { spot.at + 1 }
}

// A source is at level 0, and a scaffold is one level above the highest thing in it.
pub fn level_of(sequence: Node) -> Int {
  if sequence.in_source { 0 } else { sequence.depth }
}

fn meets(node: Node, id: Id, goal: Goal) -> Bool {
  node.shape is :sequence(_, _) and match goal {
    :nearest => true
    :top => node.parent is none and not node.in_source
    :level(level) => level_of(node) == level
    :sequence(wanted) => id == wanted
  }
}

// Returns the same position in the piece, gap or smaller scaffold that a sequence has there.
pub fn part_at(forest: Forest, in_sequence: Spot) -> Spot {
  var spot = in_sequence
  while step_down(forest, spot) is some(lower) {
    spot = lower
    if forest.node(spot.id).shape is :sequence(_, _) { break }
  }

  spot
}

// Whether any position of a range is in an estimated gap.
pub fn has_estimate(forest: Forest, range: Range) -> Bool {
  claim if is_inside(forest, range) { result == crosses_estimate(forest, range) } by {
    if range.start < range.end { count_finds_estimates(forest, range) }
  }

  Range { id, start, end } = range
  if start == end { return false }
  before = estimated_behind(forest, Spot { id, at: start })
  after = estimated_behind(forest, Spot { id, at: end - 1, direction: :reversed })
  before + after < forest.node(id).estimated
}

// Counts the positions of the spot's node that are behind the spot and in estimated gaps.
fn estimated_behind(forest: Forest, start: Spot) -> Int {
  claim if exists(forest, start.site()) { result == count_behind(forest, start) }

  var spot = start, count = 0
  while step_down(forest, spot) is some(lower) {
    invariant if exists(forest, start.site()) {
      exists(forest, spot.site())
        and count + count_behind(forest, spot) == count_behind(forest, start)
    }

    if forest.node(spot.id).shape is :pair(left, right) {
      behind = if spot.direction is :forward { left } else { right }
      if lower.id != behind { count += forest.node(behind).estimated }
    }

    spot = lower
  }

  leaf = forest.node(spot.id)
  if leaf.shape is :gap(:estimated, _) { count += leaf.length - length_ahead(forest, spot) }
  count
}

// Whether any position of a range is an item, and not in a gap. This only enters the nodes that an
// end of the range cuts, so it takes no longer than descending to those two ends. It's a loop,
// since scaffolds can be nested to any depth.
pub fn has_items(forest: Forest, whole: Range) -> Bool {
  claim if is_inside(forest, whole) { result == shows_an_item(forest, whole) }

  var pending: List<Range> = [whole]
  while pending.pop() is some(range) {
    invariant if is_inside(forest, whole) {
      pending.all(part => is_inside(forest, part))
        and shows_an_item(forest, whole) == pending.any(part => shows_an_item(forest, part))
    }

    Range { id, start, end } = range
    proof if is_inside(forest, whole) {
      flag_finds_items(forest, id)
      items_are_below(forest, range)
    }

    node = forest.node(id)
    if start == end or not node.has_items { continue }
    if end - start == node.length { return true }
    match node.shape {
      :sequence(_, body) => pending.push(child_range(forest, body, start, end))
      :pair(left, right) => {
        middle = forest.node(left).length
        if start < middle {
          pending.push(child_range(forest, left, start, min(end, middle)))
        }

        if middle < end {
          pending.push(child_range(forest, right, max(start, middle) - middle, end - middle))
        }
      }
      else => return true
    }
  }

  false
}

// Converts a range from a parent's view of a node to the node's own counting.
fn child_range(forest: Forest, id: Id, start: Int, end: Int) -> Range {
  node = forest.node(id)
  if node.direction is :forward { return Range { id, start, end } }
  Range { id, start: node.length - end, end: node.length - start }
}
