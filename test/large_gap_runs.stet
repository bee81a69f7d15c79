// Carries a short feature onto a run of 200,000 gaps, and checks the answers and the times.
import scaffolds {
  Assembly, CarriedFeature, Feature, Fragment, GapDescription, Part, Position, Segment, Span,
}

const gap_count = 200_000

fn check(holds: Bool, rule: Str) {
  if not holds { panic("broken: {rule}") }
}

fn piece(name: Str, length: Int) -> Part { :piece(Span(name, 0, length), :forward) }

fn feature(start: Int, end: Int) -> Feature { Feature { span: Span("s", start, end) } }

// Scaffold s is all of a, a gap at 400..410, and all of b.
fn with_one_gap() -> Assembly {
  var assembly = Assembly.new()
  assembly.add_source("a", 400)
  assembly.add_source("b", 300)
  assembly.add_source("c", 200)
  assembly.add_scaffold("s", [piece("a", 400), :gap(10, :estimated), piece("b", 300)])
  assembly
}

fn unlike_gap(n: Int) -> Part {
  :described_gap(100, :estimated, GapDescription {
    evidence: if n % 2 == 0 { "map" } else { "paired-ends" },
  })
}

fn carry_often(assembly: Assembly, expected: CarriedFeature, job: Str) {
  kept = with_one_gap()
  start = Clock.monotonic()
  for _ in 0..10_000 {
    check(kept.lift_to(assembly).feature(feature(395, 415)) == expected, "it arrives {job}")
    check(Clock.monotonic() - start <= 1s, "10,000 features take at most a second")
  }

  Console.print("{(Clock.monotonic() - start).ms()} ms: 10,000 features that arrive {job}")
}

fn run_unlike_gaps() {
  var assembly = with_one_gap()
  assembly.replace(Span("s", 400, 410), List.filled_by(gap_count, unlike_gap))
  carry_often(assembly, :whole(feature(395, 20_000_405)), "whole")

  assembly.insert(Position("s", 10_000_400), [piece("c", 1)])
  fragments: List<Fragment> = [
    Fragment { origin: Span("s", 395, 400), feature: feature(395, 400) },
    Fragment { origin: Span("s", 410, 415), feature: feature(20_000_401, 20_000_406) },
  ]

  gap = Segment { span: Span("s", 400, 410), counterpart: :gap(:estimated) }
  carry_often(assembly, :broken(fragments, [gap]), "broken")
}

fn main() { run_unlike_gaps() }
