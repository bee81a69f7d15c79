// Works out what a feature should become, one position at a time, by the rules in README.md and
// NOTES.md.
import random { Rng }
import scaffolds { CarriedFeature, Counterpart, Direction, Feature, Fragment, Segment, Span }
import ./histories { Twins, history, pick, random_span }
import ./model { Atlas, opposite, targets_in }

// Whether two positions that arrived belong to one fragment, given what was between them before.
fn stay_together(
  first: Counterpart,
  between: [Counterpart],
  second: Counterpart,
  destination: Atlas,
) -> Bool {
  (:found(a, way), :found(b, other_way)) = (first, second) else panic("both arrived")
  steps = if way == :forward { b.start - a.start } else { a.start - b.start }
  if a.name != b.name or way != other_way or steps < 1 { return false }

  lost_an_item = between.any(counterpart => counterpart is not :gap(_))
  gained_a_gap = between.is_empty() and steps > 1
  low = min(a.start, b.start)
  gained_an_item =
    List.filled_by(steps - 1, n => destination.row(a.name, low + 1 + n).gap).has(none)
  not (lost_an_item or gained_a_gap or gained_an_item)
}

// `counterparts` has one entry for each position of the feature.
fn expected_arrival(
  feature: Feature,
  counterparts: [Counterpart],
  destination: Atlas,
) -> CarriedFeature {
  Span { name, start, .. } = feature.span
  var fragments = List<Fragment>(), previous: Int? = none
  for n, counterpart in counterparts {
    :found(span, way) = counterpart else continue
    if previous is some(p)
        and stay_together(counterparts[p], counterparts[p + 1..n], counterpart, destination) {
      edit last = fragments[fragments.size - 1]
      last.origin.end = start + n + 1
      last.feature.span.start = min(last.feature.span.start, span.start)
      last.feature.span.end = max(last.feature.span.end, span.end)
    } else {
      direction = if way == :forward { feature.direction } else { opposite(feature.direction) }
      fragments.push(Fragment {
        origin: Span(name, start + n, start + n + 1),
        feature: Feature { span, direction },
      })
    }

    previous = n
  }

  var missing = List<Segment>()
  for n, counterpart in counterparts {
    at = start + n
    if fragments.any(fragment => fragment.origin.start <= at < fragment.origin.end) { continue }
    if edit missing.last() is some(last)
        and last.span.end == at
        and last.counterpart == counterpart {
      last.span.end += 1
    } else {
      missing.push(Segment { span: Span(name, at, at + 1), counterpart })
    }
  }

  match fragments[..] {
    [] => :lost(missing)
    [only] if only.origin == feature.span => :whole(only.feature)
    else => :broken(fragments, missing)
  }
}

// Some features of each sequence, starting with one that covers all of it.
fn features_in(edit rng: Rng, twins: Twins) -> List<Feature> {
  var features = List<Feature>()
  for name in twins.model.names() {
    for span in [
      Span(name, 0, twins.model.length(name)),
      random_span(edit rng, twins.model, name),
    ] {
      if span.start < span.end {
        features.push(Feature { span, direction: pick(edit rng, Direction.all) })
      }
    }
  }

  features
}

test "a feature arrives whole, broken or lost in another revision, as the model says" (seed: u32) {
  var rng = random.new(seed)
  revisions = history(seed, 60)
  atlases = revisions.map(twins => twins.model.atlas())
  for at, origin in revisions {
    other = (at + rng.below(9) - 4).clamp(0, revisions.size - 1)
    target = if rng.chance(0.5) { :top } else { pick(edit rng, targets_in(revisions[other].model)) }
    lift = origin.assembly.lift_to(revisions[other].assembly, target)
    for feature in features_in(edit rng, origin) {
      Span { name, start, end } = feature.span
      counterparts = List.filled_by(
        end - start,
        n => atlases[at].across(name, start + n, atlases[other], target),
      )
      expect lift.feature(feature) == expected_arrival(feature, counterparts, atlases[other])
    }
  }
}

test "a feature arrives whole, broken or lost at another level, as the model says" (seed: u32) {
  var rng = random.new(seed)
  for twins in history(seed, 60) {
    atlas = twins.model.atlas()
    for feature in features_in(edit rng, twins) {
      Span { name, start, end } = feature.span
      target = pick(edit rng, targets_in(twins.model))
      counterparts = List.filled_by(end - start, n => atlas.counterpart(name, start + n, target))
      expect twins.assembly.lift(target).feature(feature)
        == expected_arrival(feature, counterparts, atlas)
    }
  }
}
