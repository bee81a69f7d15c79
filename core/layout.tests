import ./walk { Spot }

const source: Label = 0
const inner: Label = 1
const outer: Label = 2

// `inner` is items 2 to 5 of the source, reversed. `outer` is a gap, and then `inner`.
fn sample() -> Layout {
  var layout = Layout.new()
  layout.add_source(source, 8)
  layout.add_scaffold(inner, [:piece(source, 2, 6, :reversed)])
  layout.add_scaffold(outer, [
    :gap(1, :known, terms.default_description),
    :scaffold(inner, :forward),
  ])
  layout
}

// Returns the item at each position of a sequence, or none for a gap.
fn items_of(layout: Layout, label: Label) -> List<Int?> {
  List.filled_by(layout.node_of(label).length, at => {
    run = walk.carry(layout.forest, Spot { id: layout.id_of(label), at }, :level(0))
    if run.landing is :found(item) { some(item.at) } else { none }
  })
}

test "scaffolds show the items that were placed in them" {
  expect items_of(sample(), outer) == [none, 5, 4, 3, 2]
}

test "opening any range and putting it back changes nothing" {
  var layout = sample()
  start = each(0..=4)
  (hole, range) = layout.open_range(inner, start, each(start..=4))
  layout.fill(hole, range)
  expect items_of(layout, outer) == [none, 5, 4, 3, 2]
}

test "what's released from a scaffold shortens the larger one, and can be placed again" {
  var layout = sample()
  (hole, range) = layout.open_range(inner, 0, 2)
  layout.release(range)
  layout.fill(hole, none)
  layout.add_scaffold(3, [:piece(source, 4, 7, :forward)])
  expect items_of(layout, outer) == [none, 3, 2] and items_of(layout, 3) == [4, 5, 6]
}
