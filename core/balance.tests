// Takes a tree of gaps apart, checking its balance, and returns their lengths in order.
fn lengths_in(edit forest: Forest, tree: Id) -> List<Int> {
  if forest.node(tree).shape is :gap(_, _) { return [forest.node(tree).length] }
  (left, right) = forest.unlink(tree)
  expect (height(forest, left) - height(forest, right)).abs() <= 1
  lengths_in(edit forest, left) + lengths_in(edit forest, right)
}

data Addition { leaves: u8, at_front: Bool, then_flip: Bool }

test "trees of any sizes are joined in order, and stay balanced" (additions: List<Addition>) {
  var forest = Forest.new(), tree: Id? = none, model = List<Int>()
  for addition in additions {
    lengths = List.filled_by(addition.leaves, n => model.size + n + 1)
    leaves = lengths.map(length => forest.add_gap(length, :known))
    added = concat_all(edit forest, leaves)
    if addition.at_front {
      tree = concat_optional(edit forest, added, tree)
      model = lengths + model
    } else {
      tree = concat_optional(edit forest, tree, added)
      model = model + lengths
    }

    if addition.then_flip and tree is some(root) {
      forest.turn(root, :reversed)
      model.reverse()
    }
  }

  if tree is some(root) {
    expect lengths_in(edit forest, root) == model
  } else {
    expect model.is_empty()
  }
}
