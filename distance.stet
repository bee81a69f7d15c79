// Measures lengths and distances, and marks those that rest on an estimate.
part of scaffolds

pub type Distance = exact(Int) | uncertain(Int)

Distance is Shown {
  fn text(self) -> Text {
    match self {
      :exact(length) => "{length}"
      :uncertain(length) => "about {length}"
    }
  }
}

// The number of positions in a span. It's uncertain if any of them is in an estimated gap.
pub fn Assembly.length(self, span: Span) -> Distance fails Problem {
  id = @layout.id_of(@check_span(span))
  length = span.end - span.start
  if length == 0 { return :exact(0) }
  marked(length, walk.has_estimate(@layout.forest, id, span.start, span.end - 1))
}

// How far apart two positions of any sequences are in the top scaffold that holds them both, so
// that neighbors are 1 apart. It's uncertain if either, or a position between them, is in an
// estimated gap. Returns none if no scaffold holds them both.
pub fn Assembly.distance(self, one: Position, other: Position) -> Distance? fails Problem {
  spots = (@spot_of(one), @spot_of(other))
  :found(a) = walk.carry(@layout.forest, spots.0, :top).landing else return none
  :found(b) = walk.carry(@layout.forest, spots.1, :top).landing else return none
  if a.id != b.id { return none }
  (first, last) = (min(a.at, b.at), max(a.at, b.at))
  marked(last - first, walk.has_estimate(@layout.forest, a.id, first, last))
}

fn marked(length: Int, has_estimate: Bool) -> Distance {
  if has_estimate { :uncertain(length) } else { :exact(length) }
}
