// The facts about trees that the proofs of walk.stet and its laws rest on.
part of walk

proof fn over_shows_the_same(forest: Forest, high: Site, low: Site) {
  require is_over(forest, high, low)
  decreases rank(forest, high.id)
  claim leaf_of(forest, high) == leaf_of(forest, low)
  claim high == low
    or (is_smaller(forest, low.id, high.id) and exists(forest, high) and exists(forest, low))
  claim high == low or forest.nodes()[low.id].parent is not none
  claim high == low or forest.nodes()[high.id].in_source == forest.nodes()[low.id].in_source

  if high != low and below(forest, high) is some(lower) { over_shows_the_same(forest, lower, low) }
}

proof fn is_over_its_leaf(forest: Forest, site: Site) {
  decreases rank(forest, site.id)
  claim is_over(forest, site, leaf_of(forest, site))

  if below(forest, site) is some(lower) { is_over_its_leaf(forest, lower) }
}

// Only one position is a step above another, so every way down to that other passes through it.
proof fn passes_through(forest: Forest, high: Site, above: Site, low: Site) {
  require is_over(forest, high, low), high != low, below(forest, above) == low
  decreases rank(forest, high.id)
  claim is_over(forest, high, above)

  if below(forest, high) is some(lower) and lower != low {
    passes_through(forest, lower, above, low)
  }
}

proof fn one_is_over_the_other(forest: Forest, a: Site, b: Site, low: Site) {
  require is_over(forest, a, low), is_over(forest, b, low)
  decreases rank(forest, a.id)
  claim is_over(forest, a, b) or is_over(forest, b, a)

  if a != low and below(forest, a) is some(lower) {
    one_is_over_the_other(forest, lower, b, low)
    if not is_over(forest, lower, b) { passes_through(forest, b, a, lower) }
  }
}

proof fn only_way_up(forest: Forest, low: Site) {
  claim every high: Site {
    if is_over(forest, high, low) and high != low {
      exists(forest, low) and forest.nodes()[low.id].parent is not none
    }
  } by {
    if is_over(forest, high, low) { over_shows_the_same(forest, high, low) }
  }

  claim every high: Site {
    every above: Site {
      if is_over(forest, high, low) and high != low and below(forest, above) == low {
        is_over(forest, high, above)
      }
    }
  } by {
    if is_over(forest, high, low) and high != low and below(forest, above) == low {
      passes_through(forest, high, above, low)
    }
  }
}

// Two positions on the same side that show the same thing are the same, or one is over the other.
proof fn same_content_is_in_line(forest: Forest, a: Site, b: Site) {
  require exists(forest, a), exists(forest, b), content(forest, a) == content(forest, b)
  require forest.nodes()[a.id].in_source == forest.nodes()[b.id].in_source
  claim a == b or is_smaller(forest, a.id, b.id) or is_smaller(forest, b.id, a.id)
  claim a == b or forest.nodes()[a.id].parent is not none or forest.nodes()[b.id].parent is not none

  is_over_its_leaf(forest, a)
  is_over_its_leaf(forest, b)
  over_shows_the_same(forest, a, leaf_of(forest, a))
  over_shows_the_same(forest, b, leaf_of(forest, b))
  one_is_over_the_other(forest, a, b, leaf_of(forest, a))
  if is_over(forest, a, b) {
    over_shows_the_same(forest, a, b)
  } else {
    over_shows_the_same(forest, b, a)
  }
}

// No other position of the same node shows what this one does.
proof fn shown_once(forest: Forest, site: Site) {
  require exists(forest, site)
  claim every other: Site {
    if exists(forest, other)
        and other.id == site.id
        and content(forest, other) == content(forest, site) {
      other == site
    }
  } by {
    if exists(forest, other)
        and other.id == site.id
        and content(forest, other) == content(forest, site) {
      same_content_is_in_line(forest, other, site)
    }
  }
}
