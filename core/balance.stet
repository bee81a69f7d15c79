// Joins trees so that they stay balanced, as AVL trees are: the heights of a pair's halves differ
// by at most one.
import ./forest { Forest, Id }

// Joins two trees, in time that grows with the difference in their heights.
// allow(may-not-terminate): each call goes one pair further down a balanced tree
pub fn concat(edit forest: Forest, left: Id, right: Id) -> Id {
  proved require forest.can_link(left, right)
  claim forest.has_headings_of(old forest)
  claim forest.trades(old forest, [left, right], [result])
  claim forest.strip(result) == (old forest).joined_strip(left, right)
  claim forest.has_stretches_of(old forest)

  if is_much_taller(forest, left, right) {
    (outer, inner) = forest.unlink(left)
    joined = concat(edit forest, inner, right)
    rotate_and_link(edit forest, outer, joined)
  } else if is_much_taller(forest, right, left) {
    (inner, outer) = forest.unlink(right)
    joined = concat(edit forest, left, inner)
    rotate_and_link(edit forest, joined, outer)
  } else {
    forest.link(left, right)
  }
}

// The same, where none stands for nothing.
pub fn concat_optional(edit forest: Forest, left: Id?, right: Id?) -> Id? {
  proved require if (left, right) is (some(first), some(second)) { forest.can_link(first, second) }
  claim forest.has_headings_of(old forest)
  claim forest.trades(old forest, [left, right], [result])
  claim match (left, right) {
    (some(first), some(second)) =>
      result is some(pair) and forest.strip(pair) == (old forest).joined_strip(first, second)
    else => result == (left else right) and identical(forest, old forest)
  }

  claim forest.has_stretches_of(old forest)

  concat(edit forest, left else return right, right else return left)
}

// Joins leaves, in time that grows with their number.
// allow(may-not-terminate): each call has half of the leaves
pub fn concat_all(edit forest: Forest, leaves: [Id]) -> Id? {
  proved require forest.has_no_strips()
  claim forest.has_headings_of(old forest)
  claim forest.trades(old forest, leaves.map(leaf => some(leaf)), [result])
  claim forest.has_no_strips()
  claim forest.has_stretches_of(old forest)

  if leaves.size <= 1 { return leaves.first() }
  left = concat_all(edit forest, leaves[..leaves.size / 2])
  right = concat_all(edit forest, leaves[leaves.size / 2..])
  concat_optional(edit forest, left, right)
}

// Links two trees whose heights differ by at most two.
fn rotate_and_link(edit forest: Forest, left: Id, right: Id) -> Id {
  proved require forest.can_link(left, right)
  claim forest.has_headings_of(old forest)
  claim forest.trades(old forest, [left, right], [result])
  claim forest.strip(result) == (old forest).joined_strip(left, right)
  claim forest.has_stretches_of(old forest)

  if is_much_taller(forest, left, right) {
    (outer, inner) = forest.unlink(left)
    if height(forest, inner) <= height(forest, outer) {
      return forest.link(outer, forest.link(inner, right))
    }

    (first, second) = forest.unlink(inner)
    forest.link(forest.link(outer, first), forest.link(second, right))
  } else if is_much_taller(forest, right, left) {
    (inner, outer) = forest.unlink(right)
    if height(forest, inner) <= height(forest, outer) {
      return forest.link(forest.link(left, inner), outer)
    }

    (first, second) = forest.unlink(inner)
    forest.link(forest.link(left, first), forest.link(second, outer))
  } else {
    forest.link(left, right)
  }
}

fn height(forest: Forest, id: Id) -> Int { forest.node(id).height }

fn is_much_taller(forest: Forest, id: Id, other: Id) -> Bool {
  height(forest, id) > height(forest, other) + 1
}
