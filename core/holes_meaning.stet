// Says what a hole holds, for the claims on opening and filling one, and has the lemmas that those
// need. None of this is compiled.
part of layout

spec fn Hole.holds(self, id: Id) -> Bool {
  any layer in @layers { layer.tree() == id }
}

// Each tree that has come loose since `before` is in the hole, or is the one that was taken out.
spec fn Hole.accounts_for(self, forest: Forest, before: Forest, taken_out: Id?) -> Bool {
  every id: Id {
    if forest.is_loose(id) { before.is_loose(id) or @holds(id) or id == taken_out }
  }
}

spec fn Layer.tree(self) -> Id? {
  match self {
    :after(id) | :before(id) => id
    :within(_) => none
  }
}

// Filling the hole ends with a sequence, and not with a loose tree.
spec fn Hole.is_closed(self) -> Bool { @layers.first() is none | some(:within(_)) }

// The source that these layers make when they're put around some items, if they make one in order.
spec fn rebuilt(forest: Forest, layers: [Layer], inside: Extent) -> Extent? {
  claim if result is some(whole) { whole.source == inside.source }

  last = try layers.last()
  rest = layers[..layers.size - 1]
  if last is :within(cover) {
    is_whole = rest.is_empty() and cover == Cover { label: inside.source } and inside.start == 0
    return if is_whole { inside } else { none }
  }

  strip = try forest.strip_of(last.tree())
  if any layer in rest { layer.tree() == last.tree() } { return none }
  touches = if last is :after(_) {
    strip.is_just_before(inside)
  } else {
    inside.is_just_before(strip)
  }

  if touches { rebuilt(forest, rest, last.around(strip, inside)) } else { none }
}

spec fn Layer.around(self, strip: Extent, inside: Extent) -> Extent {
  if self is :after(_) {
    Extent { ..inside, start: strip.start }
  } else {
    Extent { ..inside, end: strip.end }
  }
}

// The source that these layers make around a tree, if any.
spec fn source_from(forest: Forest, layers: [Layer], tree: Id?) -> Extent? {
  rebuilt(forest, layers, try forest.strip_of(tree))
}

// Putting the layers around the tree would leave no strips. Either there are none, or those in the
// layers and the tree are all of them, and make one source.
spec fn fits(forest: Forest, layers: [Layer], tree: Id?) -> Bool {
  if forest.strip_of(tree) is none { return forest.has_no_strips() }
  source_from(forest, layers, tree) is not none and every id: Id {
    if forest.strip(id) is not none {
      (id == tree) != any layer in layers { layer.tree() == id }
    }
  }
}

// Filling the hole would bring back the sources that there were `before`.
spec fn Hole.restores(self, layout: Layout, before: Layout, contents: Id?) -> Bool {
  fits(layout.forest, @layers, contents) and match source_from(layout.forest, @layers, contents) {
    some(whole) =>
      before.source(whole.source) == whole and layout.has_other_sources_of(before, whole.source)
    none => layout.has_sources_of(before)
  }
}

// Layers that make a source hold only strips, and depend on nothing else.
proof fn rebuilt_alike(before: Forest, after: Forest, layers: [Layer], inside: Extent) {
  claim if rebuilt(before, layers, inside) is not none {
    every layer in layers {
      if layer.tree() is some(id) { before.strip(id) is not none }
    }
  }

  claim if every layer in layers {
    after.strip_of(layer.tree()) == before.strip_of(layer.tree())
  } {
    rebuilt(after, layers, inside) == rebuilt(before, layers, inside)
  }

  if layers.last() is some(last) and before.strip_of(last.tree()) is some(strip) {
    rebuilt_alike(before, after, layers[..layers.size - 1], last.around(strip, inside))
  }
}

// Taking a sequence's contents out of it makes a hole that they fit.
proof fn source_opened(forest: Forest, layers: [Layer], cover: Cover, body: Id) {
  require forest.can_wrap(cover, body), forest.strip(body) is none or layers.is_empty()
  require every id: Id { id == body or forest.strip(id) is none }
  claim fits(forest, layers + [:within(cover)], body)
  claim source_from(forest, layers + [:within(cover)], body) == forest.strip(body)
}

// A strip can be exchanged for another that has the same items.
proof fn strip_exchanged(before: Forest, after: Forest, layers: [Layer], taken: Id, made: Id) {
  require fits(before, layers, taken), after.trades(before, [taken], [made])
  require before.strip(taken) is not none, after.strip(made) == before.strip(taken)
  claim fits(after, layers, made)
  claim source_from(after, layers, made) == source_from(before, layers, taken)

  if before.strip(taken) is some(inside) { rebuilt_alike(before, after, layers, inside) }
}

// Taking a pair of strips apart adds a layer to a hole, and changes nothing else about it.
proof fn layer_added(
  before: Forest,
  after: Forest,
  layers: [Layer],
  pair: Id,
  layer: Layer,
  inner: Id,
) {
  require fits(before, layers, pair), before.strip(pair) is not none
  require layer.halves(inner) is some((left, right))
    and after.trades(before, [pair], [left, right])
    and after.can_link(left, right)
    and before.strip(pair) == after.joined_strip(left, right)
  claim fits(after, layers + [layer], inner)
  claim source_from(after, layers + [layer], inner) == source_from(before, layers, pair)

  if before.strip(pair) is some(inside) { rebuilt_alike(before, after, layers, inside) }
  prove (layers + [layer])[..layers.size] == layers
}

// Linking them again takes the layer away.
proof fn layer_removed(before: Forest, after: Forest, layers: [Layer], inner: Id, pair: Id) {
  require fits(before, layers, inner), before.strip(inner) is not none, layers.size > 0
  require layers[layers.size - 1].halves(inner) is some((left, right))
    and after.trades(before, [left, right], [pair])
    and after.strip(pair) == before.joined_strip(left, right)
  claim fits(after, layers[..layers.size - 1], pair)
  claim source_from(after, layers[..layers.size - 1], pair) == source_from(before, layers, inner)

  if after.strip(pair) is some(inside) {
    rebuilt_alike(before, after, layers[..layers.size - 1], inside)
  }
}

// The left and right halves of the pair that a layer makes with a tree.
spec fn Layer.halves(self, inner: Id) -> (Id, Id)? {
  match self {
    :after(left) => (left, inner)
    :before(right) => (inner, right)
    :within(_) => none
  }
}
