// Checks the parts that a caller wants to place.
part of scaffolds

// Parts that are all free to be placed, and their total length.
data CheckedParts { placings: List<Placing>, length: Int }

fn Assembly.check_parts(self, parts: [Part]) -> CheckedParts {
  var placings = List<Placing>(), total = 0
  for part in parts {
    (placing, length) = @check_part(part)
    placings.push(placing)
    total = add_lengths(total, length)
  }

  @check_no_overlap(placings)
  CheckedParts { placings, length: total }
}

fn Assembly.check_part(self, part: Part) -> (Placing, Int) {
  match part.view() {
    :piece(span, direction) => {
      source = @check_span(span)
      if not @layout.node_of(source).in_source { fail Problem.not_a_source(span.name) }
      if span.start == span.end { fail Problem.bad_length(0) }
      @check_unplaced(source, span)
      (:piece(source, span.start, span.end, direction), span.end - span.start)
    }
    :scaffold(name, direction) => {
      label = @scaffold_label(name)
      node = @layout.node_of(label)
      if node.parent is not none { fail Problem.already_placed(Span(name, 0, node.length)) }
      (:scaffold(label, direction), node.length)
    }
    :gap(Gap { length, kind, description }) => {
      if length < 1 { fail Problem.bad_length(length) }
      if kind is :known and description.letter is :u { fail Problem.known_gap_is_u }
      (:gap(length, kind, description), length)
    }
  }
}

fn Assembly.check_unplaced(self, source: Label, span: Span) {
  var at = span.start
  while at < span.end {
    stretch = walk.descend(@layout.forest, Spot { id: @layout.id_of(source), at })
    end = min(span.end, at + walk.length_ahead(@layout.forest, stretch))
    if @node(stretch.id).shape is :stretch(some(_)) {
      fail Problem.already_placed(Span(span.name, at, end))
    }

    at = end
  }
}

// Each part was free by itself, but two of them may still want the same positions.
fn Assembly.check_no_overlap(self, placings: [Placing]) {
  var wanted = List<(Label, Int, Int)>()
  for placing in placings {
    match placing {
      :piece(source, start, end, _) => wanted.push((source, start, end))
      :scaffold(label, _) => wanted.push((label, 0, @layout.node_of(label).length))
      :gap(_, _, _) => {}
    }
  }

  wanted.sort()
  for at in 1..wanted.size {
    (earlier, _, earlier_end) = wanted[at - 1]
    (label, start, end) = wanted[at]
    if label == earlier and start < earlier_end {
      fail Problem.already_placed(Span(@names.text(label), start, min(end, earlier_end)))
    }
  }
}

fn add_lengths(a: Int, b: Int) -> Int { a.checked_add(b) else fail Problem.too_long }
