// Carries features, which have a direction of their own and should arrive in one piece.
part of scaffolds

// A range with a direction, such as a gene on one strand. It has at least one position.
pub data Feature { span: Span, direction: Direction = :forward }

// Part of a feature that stayed together: where it came from, and what it became.
pub data Fragment { origin: Span, feature: Feature }

pub type CarriedFeature =
  // Both of its ends and all of its items arrived together. Its gaps may have changed in length.
  | whole(Feature)
  // What arrived and what didn't, each in the order of the feature's span.
  | broken(List<Fragment>, List<Segment>)
  // Nothing arrived, for these reasons.
  | lost(List<Segment>)

pub fn Lift.feature(self, feature: Feature) -> CarriedFeature fails Problem {
  segments = @range(feature.span)
  if segments.is_empty() { fail Problem.bad_length(0) }
  var fragments = List<Fragment>(), missing = List<Segment>()
  var skipped = List<Segment>()  // What has had no counterpart since the last fragment.
  for segment in take segments {
    :found(span, way) = segment.counterpart else {
      skipped.push(segment)
      continue
    }

    next = Feature { span, direction: feature.direction.inside(way) }
    crosses_gap = not skipped.is_empty() and skipped.all(part => part.counterpart is :gap(_))
    if crosses_gap
        and edit fragments.last() is some(last)
        and @bridge(last.feature, next, way) is some(bridged) {
      last.origin.end = segment.span.end
      last.feature = bridged
    } else {
      missing.extend(skipped)
      fragments.push(Fragment { origin: segment.span, feature: next })
    }

    skipped.clear()
  }

  missing.append(skipped)
  if fragments.is_empty() { return :lost(missing) }
  if fragments.size == 1 and missing.is_empty() { return :whole(fragments[0].feature) }
  :broken(fragments, missing)
}

// Makes one feature of two that had only a gap between them, if `next` still follows `last` in the
// direction `way`, with no item between them.
fn Lift.bridge(self, last: Feature, next: Feature, way: Direction) -> Feature? {
  if last.span.name != next.span.name or last.direction != next.direction { return none }
  (low, high) = if way is :forward { (last.span, next.span) } else { (next.span, last.span) }
  destination = @other else @origin
  if low.end > high.start or not destination.is_all_gaps(Span(low.name, low.end, high.start)) {
    return none
  }

  Feature { span: Span(low.name, low.start, high.end), direction: next.direction }
}

fn Assembly.is_all_gaps(self, span: Span) -> Bool {
  id = @layout.id_of(@find(span.name) else panic("the span is one that was found"))
  not walk.has_items(@layout.forest, Range { id, start: span.start, end: span.end })
}
