test "a pair has the totals of its halves" {
  var forest = Forest.new()
  pair = forest.link(forest.add_gap(3, :known), forest.add_gap(4, :estimated))
  expect forest.node(pair).length == 7 and forest.node(pair).estimated == 4
}

test "a reversed pair comes apart with its halves swapped and reversed" {
  var forest = Forest.new()
  (left, right) = (forest.add_gap(3, :known), forest.add_gap(4, :known))
  forest.turn(right, :reversed)
  pair = forest.link(left, right)
  forest.turn(pair, :reversed)
  expect forest.unlink(pair) == (right, left)
  expect forest.node(left).direction == :reversed and forest.node(right).direction == :forward
}

test "a stretch is placed for as long as its piece lasts" {
  var forest = Forest.new()
  stretch = forest.add_stretch(5, proof_only(Item { source: 0, at: 0 }))
  piece = forest.add_piece(stretch)
  expect forest.node(stretch).shape == :stretch(piece) and forest.node(piece).length == 5
  forest.drop_leaf(piece)
  expect forest.node(stretch).shape == :stretch(none)
}

test "a sequence is unwrapped to what it was made of, and its slot is used again" (cover: Cover) {
  var forest = Forest.new()
  body = forest.add_stretch(5, proof_only(Item { source: cover.label, at: 0 }))
  for _ in 0..3 {
    expect forest.unwrap(forest.wrap(cover, body)) == (cover, body)
  }

  expect forest.capacity() == 2
}
