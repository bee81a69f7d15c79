type Step = push(u8) | set(u16, u8) | keep_copy

fn items_of(list: SharedList<u8>) -> List<u8> { List.filled_by(list.size, at => list.get(at)) }

test "it behaves like a List, and its copies never change" (steps: List<Step>) {
  // It starts just short of a second shelf.
  var list = SharedList<u8>.filled(shelf_size - 2, 7), model = List.filled(shelf_size - 2, u8(7))
  var copies = List<(SharedList<u8>, List<u8>)>()
  for step in steps {
    match step {
      :push(item) => {
        list.push(item)
        model.push(item)
      }
      :set(pick, item) => {
        list.set(Int(pick) % list.size, item)
        model[Int(pick) % model.size] = item
      }
      :keep_copy => copies.push((list, model))
    }
  }

  expect items_of(list) == model
  for (kept, items) in copies { expect items_of(kept) == items }
}

test "every position has a slot of its own" {
  var list = SharedList<Int>.new()
  for n in 0..3 * shelf_size { list.push(n) }
  for n in 0..3 * shelf_size { expect list.get(n) == n }
}
