// Measures lengths and distances, and marks those that rest on an estimate.
part of scaffolds

pub type Distance = exact(Int) | uncertain(Int)

Distance is Shown {
  fn text(self) -> Text {
    match self {
      :exact(length) => "{length}"
      :uncertain(length) => "about {length}"
    }
  }
}

// The number of positions in a span. It's uncertain if any of them is in an estimated gap.
pub fn Assembly.length(self, span: Span) -> Distance fails Problem {
  claim succeeds == @has_span(span)
  claim if succeeds {
    @id_named(span.name) is some(id)
      and @is_marked(result, span.end - span.start, id, span.start, span.end - 1)
  }

  id = @layout.id_of(@check_span(span))
  length = span.end - span.start
  if length == 0 { return :exact(0) }
  marked(length, walk.has_estimate(@layout.forest, id, span.start, span.end - 1))
}

// How far apart two positions of any sequences are in the top scaffold that holds them both, so
// that neighbors are 1 apart. It's uncertain if either, or a position between them, is in an
// estimated gap. Returns none if no scaffold holds them both.
pub fn Assembly.distance(self, one: Position, other: Position) -> Distance? fails Problem {
  claim succeeds == (@has_position(one) and @has_position(other))

  // If a top scaffold has them both, the result is their distance there.
  claim if succeeds {
    every a: Site {
      every b: Site {
        if @is_on_top(one, a) and @is_on_top(other, b) and a.id == b.id {
          result is some(distance)
            and @is_marked(distance, (a.at - b.at).abs(), a.id, min(a.at, b.at), max(a.at, b.at))
        }
      }
    }
  }

  // Otherwise there's none.
  claim if succeeds and result is not none {
    any a: Site {
      any b: Site { @is_on_top(one, a) and @is_on_top(other, b) and a.id == b.id }
    }
  }

  (some(a), some(b)) = (@in_top(one), @in_top(other)) else return none
  if a.id != b.id { return none }
  (first, last) = (min(a.at, b.at), max(a.at, b.at))
  marked(last - first, walk.has_estimate(@layout.forest, a.id, first, last))
}

fn Assembly.in_top(self, position: Position) -> Spot? {
  claim succeeds == @has_position(position)
  claim if succeeds and result is some(spot) { @is_on_top(position, spot.site()) }
  claim if succeeds {
    every top: Site {
      if @is_on_top(position, top) { result is some(spot) and spot.site() == top }
    }
  }

  :found(spot) = walk.carry(@layout.forest, @spot_of(position), :top).landing else return none
  proof walk.on_top_once(@forest(), spot.site())
  spot
}

fn marked(length: Int, has_estimate: Bool) -> Distance {
  if has_estimate { :uncertain(length) } else { :exact(length) }
}

// The distance has this length, and is uncertain exactly if the positions include an estimated one.
spec fn Assembly.is_marked(
  self,
  distance: Distance,
  length: Int,
  id: Id,
  first: Int,
  last: Int,
) -> Bool {
  crosses = walk.crosses_estimate(@layout.forest, id, first, last)
  match distance {
    :exact(n) => n == length and not crosses
    :uncertain(n) => n == length and crosses
  }
}
