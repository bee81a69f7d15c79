import ./forest { Cover, Item }

// The source has 10 items. Its first 6 are reversed in `inner`, after a gap of 2. `outer` has a gap
// of 3, and then `inner` reversed.
data Sample { forest: Forest, source: Id, inner: Id, outer: Id }

fn sample() -> Sample {
  var forest = Forest.new()
  placed = forest.add_stretch(6, proof_only(Item { source: 0, at: 0 }))
  source = forest.wrap(
    Cover { label: 0 },
    forest.link(placed, forest.add_stretch(4, proof_only(Item { source: 0, at: 6 }))),
  )
  piece = forest.add_piece(placed)
  forest.turn(piece, :reversed)
  contents = forest.link(forest.add_gap(2, :known), piece)
  inner = forest.wrap(Cover { label: 1, direction: :reversed }, contents)
  outer = forest.wrap(Cover { label: 2 }, forest.link(forest.add_gap(3, :estimated), inner))
  Sample { forest, source, inner, outer }
}

test "an item is carried up to each level, and down again" {
  Sample { forest, source, inner, outer } = sample()
  item = Spot { id: source, at: 1 }
  in_inner = Spot { id: inner, at: 6, direction: :reversed }
  in_outer = Spot { id: outer, at: 4 }
  expect carry(forest, item, :level(1)) == Run { landing: :found(in_inner), length: 5 }
  expect carry(forest, item, :top) == Run { landing: :found(in_outer), length: 5 }
  expect carry(forest, in_outer, :sequence(inner)).landing == :found(in_inner)
  expect carry(forest, in_inner, :level(0)).landing == :found(item)
}

test "a position with no counterpart says why" {
  Sample { forest, source, inner, outer } = sample()
  expect carry(forest, Spot { id: source, at: 7 }, :top) == Run { landing: :unplaced, length: 3 }
  expect carry(forest, Spot { id: source, at: 0 }, :level(3)).landing == :elsewhere
  expect carry(forest, Spot { id: outer, at: 2 }, :level(1)).landing == :gap(:estimated)
  expect carry(forest, Spot { id: inner, at: 0 }, :level(0)).landing == :gap(:known)
}

test "a gap is carried between the scaffolds that share it" {
  Sample { forest, inner, outer, .. } = sample()
  in_outer = Spot { id: outer, at: 10, direction: :reversed }
  expect carry(forest, Spot { id: inner, at: 0 }, :top)
    == Run { landing: :found(in_outer), length: 8 }
  expect carry(forest, in_outer, :level(1)).landing == :found(Spot { id: inner, at: 0 })
}

test "a range has items exactly if it has a position of the piece" {
  Sample { forest, outer, .. } = sample()
  start = each(0..=11)
  end = each(start..=11)
  expect has_items(forest, Range { id: outer, start, end }) == (max(start, 3) < min(end, 9))
}

test "a range has an estimate exactly if it has a position of the estimated gap" {
  Sample { forest, outer, .. } = sample()
  start = each(0..=11)
  end = each(start..=11)
  expect has_estimate(forest, Range { id: outer, start, end }) == (start < min(end, 3))
}
