// Carries positions and ranges from one sequence to others, in the same revision or another.
part of scaffolds

// Where to carry things.
pub type Target =
  | sources
  // The scaffolds that aren't placed in larger ones.
  | top
  // The sequences for which `Assembly.level` gives this number.
  | level(Int)
  | sequence(Text)

// What a position or a range becomes, or why it has no counterpart.
pub type Counterpart =
  // If the direction is `:reversed`, the range's first position is the span's last.
  | found(Span, Direction)
  // It's in a gap that the target doesn't have. Another revision never has the same gap.
  | gap(GapKind)
  // Its items aren't placed in any scaffold.
  | unplaced
  // Its items are placed, but not in the target.
  | elsewhere
  // The other revision doesn't have the source that its items are from.
  | missing_source

Counterpart is Shown {
  fn text(self) -> Text {
    match self {
      :found(span, direction) => "{span}, {direction}"
      :gap(:known) => "in a known gap"
      :gap(:estimated) => "in an estimated gap"
      :unplaced => "not placed"
      :elsewhere => "placed elsewhere"
      :missing_source => "from a source that the other revision doesn't have"
    }
  }
}

// Part of a range that was carried, and what it became.
pub data Segment { span: Span, counterpart: Counterpart }

// A way from any sequence of a revision to a target, which may be in another revision.
pub type Lift { origin: read Assembly, other: read Assembly?, goal: Goal }

pub fn Assembly.lift(self, target: Target) -> Lift fails Problem {
  from self
  claim succeeds == (@goal_of(target) is not none)
  claim if succeeds {
    identical(result.origin, self) and result.other is none and result.goal == @goal_of(target)
  }

  Lift { origin: self, other: none, goal: @goal_for(target) }
}

// The other revision may be earlier, later or built separately. Their sources are matched by name.
pub fn Assembly.lift_to(self, other: Assembly, target: Target = :top) -> Lift fails Problem {
  from self, other
  claim succeeds == (other.goal_of(target) is not none)
  claim if succeeds {
    identical(result.origin, self)
      and result.other is some(revision)
      and identical(revision, other)
      and result.goal == other.goal_of(target)
  }

  Lift { origin: self, other, goal: other.goal_for(target) }
}

// Carries a range to the top scaffolds.
pub fn Assembly.up(self, span: Span) -> List<Segment> fails Problem {
  claim succeeds == @has_span(span)
  claim if succeeds {
    Lift { origin: self, other: none, goal: :top }.accounts_for(span, result)
  }

  @lift(:top).range(span)
}

// Carries a range to the sources.
pub fn Assembly.down(self, span: Span) -> List<Segment> fails Problem {
  claim succeeds == @has_span(span)
  claim if succeeds {
    Lift { origin: self, other: none, goal: :level(0) }.accounts_for(span, result)
  }

  @lift(:sources).range(span)
}

// Carries a range to the top scaffolds of another revision.
pub fn Assembly.across(self, span: Span, other: Assembly) -> List<Segment> fails Problem {
  spec lift = Lift { origin: self, other, goal: :top }
  claim succeeds == (@has_span(span) and not lift.disagrees_on(span))
  claim if succeeds { lift.accounts_for(span, result) }

  @lift_to(other).range(span)
}

// Returns segments that cover the span exactly, in its order. Each is as long as it can be.
pub fn Lift.range(self, span: Span) -> List<Segment> fails Problem {
  claim succeeds == (@origin.has_span(span) and not @disagrees_on(span))
  claim if succeeds { @accounts_for(span, result) }

  id = @origin.layout.id_of(@origin.check_span(span))
  var segments = List<Segment>(), at = span.start
  while at < span.end {
    invariant @accounts_for(Span { ..span, end: at }, segments) and span.start <= at <= span.end

    (counterpart, length) = @carry_run(Spot { id, at }, span.end - at)
    proof run_is_a_segment(self, Spot { id, at }, span.name, counterpart, length)
    next = Segment { span: Span(span.name, at, at + length), counterpart }
    spec (before, added) = (segments, next)
    add_segment(edit segments, next)
    proof segment_is_added(self, Span { ..span, end: at }, before, added, segments)
    at += length
  }

  segments
}

// Carries one position. If it's found, its span has that one position.
pub fn Lift.position(self, position: Position) -> Counterpart fails Problem {
  claim succeeds
    == (@origin.site(position.name, position.at) is some(here) and not @disagrees_at(here))
  claim if succeeds {
    @origin.site(position.name, position.at) is some(here)
      and is_as_long(result, 1)
      and @is_right(here, :forward, nth(result, 0))
  }

  @carry_run(@origin.spot_of(position), 1).0
}

// Carries the positions from a spot on that go together, up to a limit, and says how many they are.
fn Lift.carry_run(self, spot: Spot, limit: Int) -> (Counterpart, Int) {
  proved require walk.exists(@origin.forest(), spot.site())
    and spot.direction is :forward
    and limit >= 1
  claim fails == @disagrees_at(spot.site())
  claim if succeeds {
    1 <= result.1 <= limit and @carries_run(spot, result.0, result.1)
  }

  claim if succeeds {
    every steps in 0..result.1 { not @disagrees_at(spot.ahead(steps)) }
  }

  match @other {
    none => @origin.carry_within(spot, @goal, limit)
    some(other) => @carry_across(other, spot, limit)
  }
}

// Carries a run to another revision. Two revisions have only their sources in common, so it goes
// down to its source here, over to the source of that name there, and on to the goal.
fn Lift.carry_across(self, other: Assembly, spot: Spot, limit: Int) -> (Counterpart, Int) {
  proved require @other is some(revision) and identical(revision, other)
  proved require walk.exists(@origin.forest(), spot.site())
    and spot.direction is :forward
    and limit >= 1
  claim fails == @disagrees_at(spot.site())
  claim if succeeds {
    1 <= result.1 <= limit and @carries_run_across(spot, result.0, result.1)
  }

  down = walk.carry(@origin.layout.forest, spot, :level(0))
  length = min(down.length, limit)
  item = match down.landing {
    :found(item) => item
    :gap(kind) => return (:gap(kind), length)
    else => panic("every position is an item of a source, or is in a gap")
  }

  name = @origin.name_of(item.id)
  proof run_shows_items(@origin, spot, item, name, 0)
  id = other.find_source(name) else {
    proof run_has_no_source(self, other, spot, item, name, length)
    return (:missing_source, length)
  }

  if other.node(id).length != @origin.node(item.id).length { fail Problem.source_differs(name) }
  (counterpart, carried) = other.carry_within(Spot { ..item, id }, @goal, length)
  proof run_crosses_by_its_source(self, other, spot, item, name, id, counterpart, carried)
  (counterpart, carried)
}

// Carries a run to a goal in the same revision. It's inline, since every run passes through it.
inline fn Assembly.carry_within(self, spot: Spot, goal: Goal, limit: Int) -> (Counterpart, Int) {
  proved require walk.exists(@forest(), spot.site()) and limit >= 1
  claim 1 <= result.1 <= limit
    and Lift { origin: self, other: none, goal }.carries_run(spot, result.0, result.1)

  run = walk.carry(@layout.forest, spot, goal)
  length = min(run.length, limit)
  counterpart: Counterpart = match run.landing {
    :found(start) => :found(@span_from(start, length), start.direction)
    :gap(kind) => :gap(kind)
    :unplaced => :unplaced
    :elsewhere => :elsewhere
  }

  spec lift = Lift { origin: self, other: none, goal }
  prove every steps in 0..length {
    lift.is_right(spot.ahead(steps), spot.direction, nth(counterpart, steps))
  } by {
    if run.landing is not :found(_) {
      reason_is_right(lift, spot.ahead(steps), spot.direction, run.landing, counterpart)
    }
  }

  (counterpart, length)
}

fn Assembly.goal_for(self, target: Target) -> Goal {
  match target {
    :sources => :level(0)
    :top => :top
    :level(level) => :level(level)
    :sequence(name) => :sequence(@layout.id_of(@label_of(name)))
  }
}

// Adds a segment, or lengthens the last one if the new one continues it.
fn add_segment(edit segments: List<Segment>, take next: Segment) {
  claim is_added(old segments, old next, segments)

  if edit segments.last() is some(last)
      and joined_counterpart(last.counterpart, next.counterpart) is some(joined) {
    last.span.end = next.span.end
    last.counterpart = joined
  } else {
    segments.push(next)
  }
}

fn joined_counterpart(first: Counterpart, second: Counterpart) -> Counterpart? {
  claim if result is some(joined) { is_joined(first, second, joined) }

  if (first, second) is (:found(a, way), :found(b, other)) {
    if way == other { :found(try joined_span(a, b, way), way) } else { none }
  } else {
    if first == second { first } else { none }
  }
}
