// Every revision of a history is checked only after the whole history is made. So these also test
// that later edits leave it alone, and that a refused edit changes nothing.
import random
import scaffolds { Counterpart, Direction, Distance, Feature, Fragment, Position, Segment, Span }
import ./histories { Twins, history, pick, random_span }
import ./model { Atlas, Cell, cells_of, facing, targets_in }

// Returns the counterpart of each position. It checks that the segments cover the span exactly,
// and that no two of them could have been one.
fn spelled_out(span: Span, segments: [Segment]) -> List<Counterpart> {
  var counterparts = List<Counterpart>()
  for segment in segments {
    length = segment.span.end - segment.span.start
    expect segment.span.name == span.name and segment.span.start == span.start + counterparts.size
    expect length > 0
    if segment.counterpart is :found(to, _) { expect to.end - to.start == length }
    if counterparts.last() is some(last) { expect successor(last) != nth(segment.counterpart, 0) }
    for n in 0..length { counterparts.push(nth(segment.counterpart, n)) }
  }

  counterparts
}

fn nth(counterpart: Counterpart, n: Int) -> Counterpart {
  :found(span, direction) = counterpart else return counterpart
  at = if direction == :forward { span.start + n } else { span.end - 1 - n }
  :found(Span(span.name, at, at + 1), direction)
}

fn successor(counterpart: Counterpart) -> Counterpart { nth(counterpart, 1) }

test "every revision has the model's sequences" (seed: u32) {
  for Twins { assembly, model } in history(seed, 80) {
    expect assembly.sources().sorted() == model.sources.keys().sorted()
    expect assembly.scaffolds().sorted() == model.scaffolds.keys().sorted()
    for name, cells in model.scaffolds {
      expect cells_of(assembly.parts(name)) == cells
      expect assembly.placement(name) == model.placement(name)
    }

    for name in model.names() {
      expect assembly.whole(name).end == model.length(name)
      expect assembly.level(name) == model.level(name)
    }
  }
}

test "ranges are carried to any target as the model carries each of their positions" (seed: u32) {
  var rng = random.new(seed)
  for Twins { assembly, model } in history(seed, 40) {
    atlas = model.atlas()
    for name in model.names() {
      span = random_span(edit rng, model, name)
      target = pick(edit rng, targets_in(model))
      expect spelled_out(span, assembly.lift(target).range(span)) == List.filled_by(
        span.end - span.start,
        n => atlas.counterpart(name, span.start + n, target),
      )
    }
  }
}

test "a position that's carried to any sequence and back is where it started" (seed: u32) {
  Twins { assembly, model } = history(seed, 60)[59]
  for name in model.names() {
    for target in targets_in(model) {
      for at in 0..model.length(name) {
        :found(there, direction) = assembly.lift(target).position(Position(name, at)) else continue
        expect assembly.lift(:sequence(name)).position(Position(there.name, there.start))
          == :found(Span(name, at, at + 1), direction)
      }
    }
  }
}

test "ranges are carried between any two revisions as the model carries them" (seed: u32) {
  var rng = random.new(seed)
  revisions = history(seed, 60)
  for _ in 0..15 {
    (origin, other) = (pick(edit rng, revisions), pick(edit rng, revisions))
    (atlas, other_atlas) = (origin.model.atlas(), other.model.atlas())
    for name in origin.model.names() {
      span = random_span(edit rng, origin.model, name)
      target = pick(edit rng, targets_in(other.model))
      expected = List.filled_by(
        span.end - span.start,
        n => atlas.across(name, span.start + n, other_atlas, target),
      )
      expect spelled_out(span, origin.assembly.lift_to(other.assembly, target).range(span))
        == expected
    }
  }
}

fn expected_distance(atlas: Atlas, length: Int, covered: Span) -> Distance {
  gaps =
    List.filled_by(covered.end - covered.start, n => atlas.row(covered.name, covered.start + n).gap)
  if gaps.has(:estimated) { :uncertain(length) } else { :exact(length) }
}

test "lengths and distances are uncertain exactly when the model finds an estimate" (seed: u32) {
  var rng = random.new(seed)
  for Twins { assembly, model } in history(seed, 40) {
    atlas = model.atlas()
    for name in model.names() {
      span = random_span(edit rng, model, name)
      expect assembly.length(span) == expected_distance(atlas, span.end - span.start, span)

      other_name = pick(edit rng, model.names())
      one = Position(name, rng.below(model.length(name)))
      other = Position(other_name, rng.below(model.length(other_name)))
      tops = (atlas.counterpart(name, one.at, :top), atlas.counterpart(other_name, other.at, :top))
      if tops is (:found(a, _), :found(b, _)) and a.name == b.name {
        covered = Span(a.name, min(a.start, b.start), max(a.end, b.end))
        expect assembly.distance(one, other)
          == expected_distance(atlas, (a.start - b.start).abs(), covered)
      } else {
        expect assembly.distance(one, other) is none
      }
    }
  }
}

// The items that a feature reads, in its own direction, leaving out its gaps.
fn reading(atlas: Atlas, feature: Feature) -> List<Cell> {
  Span { name, start, end } = feature.span
  var items = List<Cell>()
  for at in start..end {
    if atlas.counterpart(name, at, :sources) is :found(item, way) {
      items.push(:item(item.name, item.start, way))
    }
  }

  facing(items, feature.direction)
}

test "what arrives of a feature reads the same items, and the rest is reported" (seed: u32) {
  var rng = random.new(seed)
  revisions = history(seed, 60)
  for _ in 0..15 {
    at = rng.below(55)
    (origin, other) = (revisions[at], revisions[at + rng.below(6)])
    (atlas, other_atlas) = (origin.model.atlas(), other.model.atlas())
    for name in origin.model.names() {
      span = random_span(edit rng, origin.model, name)
      if span.start == span.end { continue }
      feature = Feature { span, direction: pick(edit rng, Direction.all) }
      var fragments = List<Fragment>(), missing = List<Segment>()
      match origin.assembly.lift_to(other.assembly).feature(feature) {
        :whole(arrived) => fragments.push(Fragment { origin: span, feature: arrived })
        :broken(arrived, rest) => (fragments, missing) = (arrived, rest)
        :lost(rest) => missing = rest
      }

      for fragment in fragments {
        expect reading(other_atlas, fragment.feature)
          == reading(atlas, Feature { ..feature, span: fragment.origin })
      }

      expect missing.all(segment => segment.counterpart is not :found(_, _))
      parts = fragments.map(fragment => fragment.origin) + missing.map(segment => segment.span)
      covered = parts.flat_map(part => List.filled_by(part.end - part.start, n => part.start + n))
      expect covered.sorted() == List.filled_by(span.end - span.start, n => span.start + n)
    }
  }
}
