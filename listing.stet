// Lists the parts that a scaffold has, and says where it's placed.
part of scaffolds

// Lists what a scaffold holds, one level down. Neighbors that continue each other are listed as one
// part, so the list doesn't depend on where earlier edits happened to cut.
pub fn Assembly.parts(self, name: Str) -> List<Part> fails Problem {
  id = @layout.id_of(@scaffold_label(name))
  length = @node(id).length
  var parts = List<Part>(), at = 0
  while at < length {
    spot = walk.part_at(@layout.forest, Spot { id, at })
    node = @node(spot.id)
    add_part(edit parts, @part_from(spot, node))
    at += node.length
  }

  parts
}

// Where a scaffold is in the larger one that it's placed in.
pub data Placement { span: Span, direction: Direction }

// Returns none for a top scaffold.
pub fn Assembly.placement(self, name: Str) -> Placement? fails Problem {
  id = @layout.id_of(@scaffold_label(name))
  above = try walk.step_up(@layout.forest, Spot { id, at: 0 })
  start = walk.climb(@layout.forest, above, :nearest) else panic("every tree is in a sequence")
  Placement { span: @span_from(start, @node(id).length), direction: start.direction }
}

// Describes the part that begins at a spot.
fn Assembly.part_from(self, spot: Spot, node: Node) -> Part {
  match node.shape {
    :sequence(_, _) => :scaffold(@name_of(spot.id), spot.direction)
    :piece(stretch) => {
      item = walk.climb(@layout.forest, Spot { ..spot, id: stretch }, :nearest) else {
        panic("every stretch is in a source")
      }

      :piece(@span_from(item, node.length), item.direction)
    }
    :gap(kind, none) => :gap(node.length, kind)
    :gap(kind, some(label)) => :described_gap(node.length, kind, @layout.descriptions.get(label))
    else => panic("a scaffold's parts are pieces, gaps and scaffolds")
  }
}

// Adds a part, or lengthens the last one if the new one continues it.
fn add_part(edit parts: List<Part>, take part: Part) {
  if parts.last() is some(last) and joined_part(last, part) is some(joined) {
    parts[parts.size - 1] = joined
  } else {
    parts.push(part)
  }
}

// Returns one part for two, if the second continues the first. Gaps are compared by what they are,
// and not by which case they're written as.
fn joined_part(first: Part, second: Part) -> Part? {
  if (first, second) is (:piece(a, way), :piece(b, other)) {
    return if way == other { :piece(try joined_span(a, b, way), way) } else { none }
  }

  :gap(gap) = first.view() else return none
  :gap(next) = second.view() else return none
  if gap.kind != next.kind or gap.description != next.description { return none }
  first.lengthened(next.length)
}

// Returns one span for two, if the second carries on from the first in this direction.
fn joined_span(first: Span, second: Span, direction: Direction) -> Span? {
  if first.name != second.name { return none }
  match direction {
    :forward if first.end == second.start => Span(first.name, first.start, second.end)
    :reversed if second.end == first.start => Span(first.name, second.start, first.end)
    else => none
  }
}
