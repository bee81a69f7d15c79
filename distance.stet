// Measures lengths and distances, and says which of them rest on an estimate.
part of scaffolds

pub type Distance = exact(Int) | uncertain(Int)

Distance is Shown {
  fn text(self) -> Text {
    match self {
      :exact(length) => "{length}"
      :uncertain(length) => "about {length}"
    }
  }
}

// The number of positions in a span. It's uncertain if any of them is in an estimated gap.
pub fn Assembly.length(self, span: Span) -> Distance fails Problem {
  claim succeeds == @has_span(span)
  claim if succeeds {
    @id_named(span.name) is some(id) and @is_measured(result, span.end - span.start, Range {
      id,
      start: span.start,
      end: span.end,
    })
  }

  id = @layout.id_of(@check_span(span))
  @measure(span.end - span.start, Range { id, start: span.start, end: span.end })
}

// How far apart two positions of any sequences are in the top scaffold that holds them both, so
// that neighbors are 1 apart. It's uncertain if either, or a position between them, is in an
// estimated gap. Returns none if no scaffold holds them both.
pub fn Assembly.distance(self, one: Position, other: Position) -> Distance? fails Problem {
  claim succeeds == (@has_position(one) and @has_position(other))

  // If a top scaffold has them both, the result is their distance there.
  claim if succeeds {
    every a: Site {
      every b: Site {
        if @is_on_top(one, a) and @is_on_top(other, b) and a.id == b.id {
          result is some(distance) and @is_measured(distance, (a.at - b.at).abs(), Range {
            id: a.id,
            start: min(a.at, b.at),
            end: max(a.at, b.at) + 1,
          })
        }
      }
    }
  }

  // Otherwise there's none.
  claim if succeeds and result is not none {
    any a: Site {
      any b: Site { @is_on_top(one, a) and @is_on_top(other, b) and a.id == b.id }
    }
  }

  (some(a), some(b)) = (@in_top(one), @in_top(other)) else return none
  if a.id != b.id { return none }
  (first, last) = (min(a.at, b.at), max(a.at, b.at))
  @measure(last - first, Range { id: a.id, start: first, end: last + 1 })
}

fn Assembly.in_top(self, position: Position) -> Spot? {
  claim succeeds == @has_position(position)
  claim if succeeds and result is some(spot) { @is_on_top(position, spot.site()) }
  claim if succeeds {
    every top: Site {
      if @is_on_top(position, top) { result is some(spot) and spot.site() == top }
    }
  }

  :found(spot) = walk.carry(@layout.forest, @spot_of(position), :top).landing else return none
  proof walk.on_top_once(@forest(), spot.site())
  spot
}

// Returns a length, which is uncertain if the range that it covers has an estimate.
fn Assembly.measure(self, length: Int, covered: Range) -> Distance {
  if walk.has_estimate(@layout.forest, covered) { :uncertain(length) } else { :exact(length) }
}

// The distance has this length, and is uncertain exactly if the range has an estimated position.
spec fn Assembly.is_measured(self, distance: Distance, length: Int, covered: Range) -> Bool {
  crosses = walk.crosses_estimate(@layout.forest, covered)
  match distance {
    :exact(n) => n == length and not crosses
    :uncertain(n) => n == length and crosses
  }
}
