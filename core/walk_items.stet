// Says which item of which source a position shows, and proves that this is the only place where
// the item can be. None of this is compiled.
part of walk

// The item that a position shows, or none in a gap.
pub spec fn item_at(forest: Forest, site: Site) -> Item? {
  shown = content(forest, site)
  stretch = try forest.stretch(shown.id)
  Item { source: stretch.items.source, at: stretch.items.start + shown.at }
}

// The same position, one step up.
spec fn above(forest: Forest, site: Site) -> Site? {
  claim if result is some(higher) { below(forest, higher) == site }
  claim if exists(forest, site) and result is none { forest.parent(site.id) is none }

  if not exists(forest, site) { return none }
  parent = try forest.parent(site.id)
  start = match (try forest.nodes().get(parent)).shape {
    :pair(left, right) if right == site.id => (try forest.nodes().get(left)).length
    else => 0
  }

  Site { id: parent, at: start + in_child(forest, site.id, site.at).at }
}

// The same position, in the root of its tree.
pub spec fn root_of(forest: Forest, site: Site) -> Site {
  decreases (1 << 64) - rank(forest, site.id)
  claim if exists(forest, site) {
    exists(forest, result)
      and forest.parent(result.id) is none
      and leaf_of(forest, result) == leaf_of(forest, site)
      and forest.nodes()[result.id].in_source == forest.nodes()[site.id].in_source
  }

  higher = above(forest, site) else return site
  root_of(forest, higher)
}

// Each position in a source shows its own item, facing forward.
pub proof fn shows_its_own_item(forest: Forest, site: Site) {
  require exists(forest, site), forest.nodes()[site.id].in_source
  decreases rank(forest, site.id)
  claim item_at(forest, site) == forest.nodes()[site.id].origin.ahead(site.at)
  claim not is_turned(forest, site) and content(forest, site) == leaf_of(forest, site)

  if below(forest, site) is some(lower) { shows_its_own_item(forest, lower) }
}

// The position of a source that has what this one shows.
pub spec fn in_its_source(forest: Forest, site: Site) -> Site {
  root_of(forest, content(forest, site))
}

// What isn't in a gap is an item, and is at its own position of its own source.
pub proof fn is_in_its_source(forest: Forest, site: Site) {
  require forest.is_tidy(), exists(forest, site)

  spec home = in_its_source(forest, site)
  claim (item_at(forest, site) is none) == (gap_at(forest, site) is not none)
  claim if item_at(forest, site) is some(item) {
    exists(forest, home)
      and content(forest, home) == content(forest, site)
      and home.at == item.at
      and forest.heading(home.id) is some(heading)
      and heading.is_source
      and heading.label == item.source
  }

  if item_at(forest, site) is not none {
    prove not forest.is_loose(home.id)
    shows_its_own_item(forest, home)
  }
}

// Whether a position of a top scaffold shows what this one does.
pub spec fn is_in_a_scaffold(forest: Forest, site: Site) -> Bool {
  any top: Site {
    exists(forest, top)
      and is_wanted(forest, top.id, :top)
      and content(forest, top) == content(forest, site)
  }
}

// An item is in a top scaffold exactly if its stretch has a piece.
pub proof fn twin_is_in_a_scaffold(forest: Forest, site: Site) {
  require forest.is_tidy(), exists(forest, site)

  spec shown = content(forest, site)
  claim if forest.stretch(shown.id) is some(stretch) {
    stretch.is_placed == is_in_a_scaffold(forest, site)
  }

  prove exists(forest, shown)
  if forest.nodes()[shown.id].shape is :stretch(some(piece)) {
    top = root_of(forest, Site { id: piece, at: shown.at })
    prove exists(forest, top) and not forest.is_loose(top.id) and content(forest, top) == shown
    prove is_wanted(forest, top.id, :top)
  }

  prove every top: Site {
    if exists(forest, top) and not forest.nodes()[top.id].in_source {
      not forest.nodes()[leaf_of(forest, top).id].in_source
    }
  } by {
    is_over_its_leaf(forest, top)
    over_shows_the_same(forest, top, leaf_of(forest, top))
  }
}
