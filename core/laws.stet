// The spec's rules about carrying, for every forest that any edits could make.
part of walk

// No item is placed twice: if two positions of top scaffolds are carried to one position of a
// source, or of any other sequence, then they're the same position.
pub proof fn nothing_is_placed_twice(forest: Forest, a: Spot, b: Spot, goal: Goal) {
  require exists(forest, a.site()), is_wanted(forest, a.id, :top)
  require exists(forest, b.site()), is_wanted(forest, b.id, :top)
  claim if carry(forest, a, goal) returns Run { landing: :found(from_a), .. }
      and carry(forest, b, goal) returns Run { landing: :found(from_b), .. }
      and from_a.site() == from_b.site() {
    a.site() == b.site()
  }

  if content(forest, a.site()) == content(forest, b.site()) {
    same_content_is_in_line(forest, a.site(), b.site())
  }
}

// A position of any sequence that's carried anywhere comes back exactly, facing as it did.
pub proof fn there_and_back(forest: Forest, start: Spot, goal: Goal) {
  require exists(forest, start.site()), is_wanted(forest, start.id, :nearest)
  claim if carry(forest, start, goal) returns Run { landing: :found(there), .. }
      and carry(forest, there, :sequence(start.id)) returns back {
    back.landing == :found(start)
  }

  shown_once(forest, start.site())
}

// A position in a gap is never carried to a source, and nothing outside a gap is carried into one.
pub proof fn gaps_stay_gaps(forest: Forest, start: Spot, goal: Goal) {
  require exists(forest, start.site())
  claim if carry(forest, start, goal) returns Run { landing: :found(there), .. } {
    gap_at(forest, there.site()) == gap_at(forest, start.site())
      and (gap_at(forest, start.site()) is none or not forest.nodes()[there.id].in_source)
  }

  prove every site: Site {
    if exists(forest, site) and forest.nodes()[site.id].in_source { gap_at(forest, site) is none }
  } by {
    is_over_its_leaf(forest, site)
    over_shows_the_same(forest, site, leaf_of(forest, site))
  }
}
