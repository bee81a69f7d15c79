// Takes what's proved of the trees and the labels over to a caller's names and positions.
part of scaffolds

// What the forest calls placed is what a caller finds in a top scaffold.
proof fn placed_means_shown(assembly: Assembly, position: Position) {
  spec forest = assembly.forest()
  claim assembly.places(position)
    == (assembly.names.label_of(position.name) is some(label)
      and label <= Label.max_value()
      and forest.is_placed(Item { source: Label(label), at: position.at }))

  if assembly.names.label_of(position.name) is some(label) and label <= Label.max_value() {
    item = Item { source: Label(label), at: position.at }
    if assembly.source_length(position.name) is not none
        and assembly.site(position.name, position.at) is some(site) {
      walk.shows_its_own_item(forest, site)
      walk.twin_is_in_a_scaffold(forest, site)
      prove walk.item_at(forest, site) == item
      prove if assembly.places(position) { forest.is_placed(item) }
    }

    prove every id: Id {
      if forest.stretch(id) is some(stretch) and stretch.is_placed and stretch.items.has(item) {
        assembly.places(position)
      }
    } by {
      if forest.stretch(id) is some(stretch) and stretch.is_placed and stretch.items.has(item) {
        inside = Site { id, at: item.at - stretch.items.start }
        prove walk.exists(forest, inside) and walk.content(forest, inside) == inside
        walk.is_in_its_source(forest, inside)
        walk.twin_is_in_a_scaffold(forest, inside)
        prove assembly.site(position.name, position.at) == walk.in_its_source(forest, inside)
      }
    }
  }
}

// Each name has the label that it had before, and a new name has a new label.
spec fn Assembly.has_labels_of(self, before: Assembly) -> Bool {
  every name: Text {
    match before.names.label_of(name) {
      some(label) => @names.label_of(name) == label
      none => if @names.label_of(name) is some(label) {
        label >= before.names.all().size
      } else {
        true
      }
    }
  }
}

proof fn sources_are_kept(before: Assembly, after: Assembly) {
  require after.has_labels_of(before), after.layout.has_sources_of(before.layout)
  claim after.has_sources_of(before)

  prove every name: Text { after.source_length(name) == before.source_length(name) } by {
    if after.names.label_of(name) is some(label) and label <= Label.max_value() {
      prove after.layout.source(Label(label)) == before.layout.source(Label(label))
    }
  }
}

proof fn items_are_kept(before: Assembly, after: Assembly) {
  require after.has_labels_of(before), after.layout.has_sources_of(before.layout)
  require after.forest().places_same_items(before.forest())
  claim after.has_items_of(before)

  sources_are_kept(before, after)
  prove every item: Position { after.places(item) == before.places(item) } by {
    placed_means_shown(before, item)
    placed_means_shown(after, item)
    prove after.source_length(item.name) == before.source_length(item.name)
  }
}
