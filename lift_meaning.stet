// Says what it is to carry something rightly, for the claims in lift.stet. None of this is
// compiled.
part of scaffolds

spec fn Assembly.goal_of(self, target: Target) -> Goal? {
  match target {
    :sources => Goal.level(0)
    :top => Goal.top
    :level(level) => Goal.level(level)
    :sequence(name) => Goal.sequence(try @id_named(name))
  }
}

spec fn Lift.destination(self) -> Assembly { @other else @origin }

// The segments cover the span in its order, with nothing left out or repeated, and each is right.
spec fn Lift.accounts_for(self, span: Span, segments: [Segment]) -> Bool {
  covers(segments, span.start, span.end)
    and every segment in segments { segment.span.name == span.name and @carries(segment) }
}

spec fn covers(segments: [Segment], start: Int, end: Int) -> Bool {
  last = segments.last() else return start == end
  segments[0].span.start == start
    and last.span.end == end
    and every at in 1..segments.size { segments[at - 1].span.end == segments[at].span.start }
}

// The segment isn't empty, and its counterpart is right for each of its positions.
spec fn Lift.carries(self, segment: Segment) -> Bool {
  opaque

  Span { name, start, end } = segment.span
  id = @origin.id_named(name) else return false
  start < end and is_as_long(segment.counterpart, end - start) and every at in start..end {
    @is_right(Site { id, at }, :forward, nth(segment.counterpart, at - start))
  }
}

spec fn is_as_long(counterpart: Counterpart, length: Int) -> Bool {
  if counterpart is :found(span, _) { span.end - span.start == length } else { true }
}

// What one position becomes.
spec type Answer = found(Text, Int, Direction) | missing(Counterpart)

// What a counterpart says of one of its range's positions.
spec fn nth(counterpart: Counterpart, steps: Int) -> Answer {
  match counterpart {
    :found(span, :forward) => :found(span.name, span.start + steps, :forward)
    :found(span, :reversed) => :found(span.name, span.end - 1 - steps, :reversed)
    else => :missing(counterpart)
  }
}

// What's found is in the target and shows the same thing, and its direction says whether it shows
// that the same way round. Nothing is missing that the target has, and the reason is true.
spec fn Lift.is_right(self, here: Site, facing: Direction, answer: Answer) -> Bool {
  opaque

  walk.exists(@origin.forest(), here) and match answer {
    :found(name, at, direction) => @destination().site(name, at) is some(there)
      and @finds(here, there, @goal)
      and (direction == facing)
        == (walk.is_turned(@origin.forest(), here)
          == walk.is_turned(@destination().forest(), there))
    :missing(reason) => not @finds_any(here, @goal) and @is_reason(here, reason)
  }
}

spec fn Lift.is_reason(self, here: Site, reason: Counterpart) -> Bool {
  item = @origin.item_at(here)
    else return reason is :gap(kind) and walk.gap_at(@origin.forest(), here) == kind
  match reason {
    :missing_source => @destination().source_length(item.source) is none
    :unplaced =>
      @destination().source_length(item.source) == item.source_length and not @finds_any(here, :top)
    :elsewhere => @finds_any(here, :top)
    :gap(_) | :found(_, _) => false
  }
}

// Whether `there` is in a sequence that a goal asks for, and shows the same thing as `here`.
// Another revision can have the same item, but never the same gap.
spec fn Lift.finds(self, here: Site, there: Site, goal: Goal) -> Bool {
  forest = @destination().forest()
  walk.exists(forest, there)
    and walk.is_wanted(forest, there.id, goal)
    and if @other is some(other) {
      @origin.item_at(here) is some(item) and other.item_at(there) == item
    } else {
      walk.content(forest, here) == walk.content(forest, there)
    }
}

spec fn Lift.finds_any(self, here: Site, goal: Goal) -> Bool {
  any there: Site { @finds(here, there, goal) }
}

// Whether the span has an item whose source is of another length in the other revision.
spec fn Lift.disagrees_on(self, span: Span) -> Bool {
  @origin.id_named(span.name) is some(id)
    and any at in span.start..span.end { @disagrees_at(Site { id, at }) }
}

spec fn Lift.disagrees_at(self, here: Site) -> Bool {
  opaque

  @other is some(other)
    and @origin.item_at(here) is some(item)
    and other.source_length(item.source) is some(length)
    and length != item.source_length
}

// The counterpart is right for some positions from a spot on, the way that it faces.
spec fn Lift.carries_run(self, spot: Spot, counterpart: Counterpart, length: Int) -> Bool {
  is_as_long(counterpart, length) and every steps in 0..length {
    @is_right(spot.ahead(steps), spot.direction, nth(counterpart, steps))
  }
}

// The same, where the two revisions also agree on the length of the run's source.
spec fn Lift.carries_run_across(self, spot: Spot, counterpart: Counterpart, length: Int) -> Bool {
  @carries_run(spot, counterpart, length)
    and every steps in 0..length { not @disagrees_at(spot.ahead(steps)) }
}

// `next` has been put at the end, or joined to the segment that was last.
spec fn is_added(before: [Segment], next: Segment, after: [Segment]) -> Bool {
  after == before + [next]
    or (before.last() is some(last)
      and after.last() is some(joined)
      and after == before.with_item_at(before.size - 1, joined)
      and joined.span == Span { ..last.span, end: next.span.end }
      and is_joined(last.counterpart, next.counterpart, joined.counterpart))
}

// The second counterpart carries on from the first, and `joined` is the two together.
spec fn is_joined(first: Counterpart, second: Counterpart, joined: Counterpart) -> Bool {
  (:found(a, way), :found(b, other)) =
    (first, second) else return first == second and joined == first
  (low, high) = if way is :forward { (a, b) } else { (b, a) }
  way == other
    and a.name == b.name
    and low.end == high.start
    and joined == :found(Span { ..low, end: high.end }, way)
}
