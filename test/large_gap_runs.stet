// Carries a short feature onto runs of 200,000 gaps, and checks the answers and the times.
import scaffolds {
  Assembly, CarriedFeature, Direction, Feature, Fragment, GapDescription, Part, Position, Segment,
  Span,
}
import ./checking { check }

const gap_count = 200_000

fn piece(name: Str, length: Int) -> Part { :piece(Span(name, 0, length), :forward) }

fn feature(start: Int, end: Int) -> Feature { Feature { span: Span("s", start, end) } }

// Scaffold s is all of a, a gap at 400..410, and all of b.
fn with_one_gap() -> Assembly {
  var assembly = Assembly.new()
  assembly.add_source("a", 400)
  assembly.add_source("b", 300)
  assembly.add_source("c", 200)
  assembly.add_scaffold("s", [piece("a", 400), :gap(10, :estimated), piece("b", 300)])
  assembly
}

fn unlike_gap(n: Int) -> Part {
  :described_gap(100, :estimated, GapDescription {
    evidence: if n % 2 == 0 { "map" } else { "paired-ends" },
  })
}

fn carry_often(assembly: Assembly, expected: CarriedFeature, job: Str) {
  kept = with_one_gap()
  start = Clock.monotonic()
  for _ in 0..10_000 {
    check(kept.lift_to(assembly).feature(feature(395, 415)) == expected, "it arrives {job}")
    check(Clock.monotonic() - start <= 1s, "10,000 features take at most a second")
  }

  Console.print("{(Clock.monotonic() - start).ms()} ms: 10,000 features that arrive {job}")
}

fn run_unlike_gaps() {
  var assembly = with_one_gap()
  assembly.replace(Span("s", 400, 410), List.filled_by(gap_count, unlike_gap))
  carry_often(assembly, :whole(feature(395, 20_000_405)), "whole")

  assembly.insert(Position("s", 10_000_400), [piece("c", 1)])
  fragments: List<Fragment> = [
    Fragment { origin: Span("s", 395, 400), feature: feature(395, 400) },
    Fragment { origin: Span("s", 410, 415), feature: feature(20_000_401, 20_000_406) },
  ]

  gap = Segment { span: Span("s", 400, 410), counterpart: :gap(:estimated) }
  carry_often(assembly, :broken(fragments, [gap]), "broken")
}

// The ways that a run can be made.
type Run = alike | unlike | mixed_kinds | each_in_a_scaffold | nested

// Where a run has an item, if anywhere.
type ItemPlace = nowhere | first | middle | last

// Puts a run of this many parts in place of the one gap.
fn with_run(run: Run, count: Size, item_place: ItemPlace) -> Assembly {
  var assembly = with_one_gap()
  var parts = List.filled_by(count, n => match run {
    :unlike => unlike_gap(n)
    :mixed_kinds if n % 2 == 0 => Part.gap(100, :known)
    else => Part.gap(100, :estimated)
  })

  match item_place {
    :nowhere => {}
    :first => parts[0] = piece("c", 1)
    :middle => parts[count / 2] = piece("c", 1)
    :last => parts[count - 1] = piece("c", 1)
  }

  if run is :each_in_a_scaffold | :nested {
    for n in 0..count {
      inner = if run is :nested and n > 0 { parts[n - 1..n + 1] } else { parts[n..n + 1] }
      assembly.add_scaffold("inner{n}", inner)
      parts[n] = :scaffold("inner{n}", if n % 3 == 0 { :reversed } else { :forward })
    }
  }

  assembly.replace(Span("s", 400, 410), if run is :nested { parts[count - 1..] } else { parts[..] })
  assembly
}

// Returns the best of many tries, so that a busy machine doesn't count.
fn time_to_carry(run: Run, count: Size, item_place: ItemPlace, direction: Direction) -> Duration {
  kept = with_one_gap()
  var assembly = with_run(run, count, item_place)
  if direction is :reversed { assembly.flip(assembly.whole("s")) }
  times = List.filled_by(20, _ => {
    start = Clock.monotonic()
    for _ in 0..10 {
      is_whole = kept.lift_to(assembly).feature(feature(395, 415)) is :whole(_)
      check(is_whole == (item_place is :nowhere), "only an item in the run breaks the feature")
    }

    Clock.monotonic() - start
  })

  times.min() else panic("there were tries")
}

// With 1,000 times the gaps, the logarithm is under 3 times as large. The rest is room for noise.
fn run_every_kind() {
  for run in Run.all {
    for item_place in ItemPlace.all {
      for direction in Direction.all {
        few = time_to_carry(run, gap_count / 1_000, item_place, direction)
        many = time_to_carry(run, gap_count, item_place, direction)
        job = "{run.name}, item {item_place.name}, {direction.name}"
        Console.print("{few} with 200 gaps, {many} with 200,000: 10 features, {job}")
        check(many <= few * 10, "1,000 times the gaps take at most 10 times as long")
      }
    }
  }
}

fn main() {
  run_every_kind()
  run_unlike_gaps()
}
