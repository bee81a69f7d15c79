// Runs every kind of call on an assembly of a genome's size, checks the answers and prints the
// times.
import random { Rng }
import scaffolds { Assembly, Direction, Feature, Part, Position, Span }
import ./checking { check }

const contig_count = 1_000_000
const contig_length = 3_000
const contigs_in_scaffold = 100
const chromosome_count = 20
const scaffold_count = contig_count / contigs_in_scaffold

fn report(edit since: MonotonicTime, job: Str) {
  now = Clock.monotonic()
  Console.print("{(now - since).ms()} ms: {job}")
  since = now
}

fn any_direction(edit rng: Rng) -> Direction {
  if rng.chance(0.5) { :forward } else { :reversed }
}

fn any_position(edit rng: Rng, assembly: Assembly, name: Str) -> Position {
  Position(name, rng.below(assembly.whole(name).end))
}

fn any_item(edit rng: Rng) -> Position {
  Position("contig{rng.below(contig_count)}", rng.below(contig_length))
}

fn genome(edit rng: Rng) -> Assembly {
  var assembly = Assembly.new(), chromosomes = List.filled(chromosome_count, List<Part>())
  for scaffold in 0..scaffold_count {
    var parts = List<Part>()
    for n in 0..contigs_in_scaffold {
      name = "contig{scaffold * contigs_in_scaffold + n}"
      assembly.add_source(name, contig_length)
      if n > 0 { parts.push(:gap(100, :estimated)) }
      parts.push(:piece(Span(name, 0, contig_length), any_direction(edit rng)))
    }

    assembly.add_scaffold("scaffold{scaffold}", parts)
    chromosomes[scaffold % chromosome_count].push(
      :scaffold("scaffold{scaffold}", any_direction(edit rng))
    )
  }

  for n, parts in chromosomes { assembly.add_scaffold("chr{n}", parts) }
  assembly
}

// Flips a range of a scaffold, moves one to another scaffold, or breaks and rejoins a scaffold.
fn revise(edit rng: Rng, edit assembly: Assembly) {
  name = "scaffold{rng.below(scaffold_count)}"
  (a, b) = (any_position(edit rng, assembly, name).at, any_position(edit rng, assembly, name).at)
  span = Span(name, min(a, b), max(a, b))
  other = "scaffold{rng.below(scaffold_count)}"
  match rng.below(3) {
    0 if other != name => assembly.move(span, any_position(edit rng, assembly, other))
    1 if a > 0 => {
      assembly.split(Position(name, a), "tail")
      assembly.join(name, :gap(50, :estimated), "tail")
    }
    else => assembly.flip(span)
  }
}

fn check_trip(item: Position, origin: Assembly, other: Assembly) {
  :found(up, _) = origin.lift(:top).position(item) else panic("every item is placed")
  :found(over, _) = origin.lift_to(other).position(Position(up.name, up.start)) else {
    panic("no edit loses an item")
  }

  back = other.lift(:sources).position(Position(over.name, over.start))
  check(back is :found(span, _) and Position(span.name, span.start) == item, "an item comes back")
}

fn run_genome() {
  var rng = random.new(1), since = Clock.monotonic()
  first = genome(edit rng)
  report(edit since, "build 1,000,000 contigs into 10,000 scaffolds and 20 chromosomes")

  var assembly = first.revision(), revisions = List<Assembly>()
  for _ in 0..100_000 { revise(edit rng, edit assembly) }
  report(edit since, "100,000 edits")

  for _ in 0..5_000 {
    revise(edit rng, edit assembly)
    revisions.push(assembly.revision())
  }

  report(edit since, "5,000 edits, each kept as a revision")

  for _ in 0..100_000 {
    check_trip(any_item(edit rng), revisions[rng.below(revisions.size)], first)
  }

  report(edit since, "100,000 positions carried up, across and down")

  for _ in 0..100_000 {
    start = any_position(edit rng, first, "chr0").at
    span = Span("chr0", max(0, start - 10_000), start + 1)
    _ = first.lift_to(assembly).feature(Feature { span })
    check(first.length(span) is :uncertain(_) or start < 10_000, "a span of 3 contigs has a gap")
  }

  report(edit since, "100,000 features of 10,000 positions carried across, and measured")

  var items = 0
  for n in 0..chromosome_count {
    for segment in assembly.across(assembly.whole("chr{n}"), first) {
      if segment.counterpart is :found(span, _) { items += span.end - span.start }
    }
  }

  check(items == contig_count * contig_length, "every item is there once")
  report(edit since, "the whole genome carried across")
}

// A greedy scaffolder grows one scaffold at both ends, here from pieces of a single source.
fn run_joins() {
  var rng = random.new(2), since = Clock.monotonic(), assembly = Assembly.new()
  assembly.add_source("strip", 100_000 * 10)
  assembly.add_scaffold("all", [:piece(Span("strip", 0, 10), :forward)])
  for n in 1..100_000 {
    assembly.add_scaffold("next", [:piece(Span("strip", n * 10, n * 10 + 10), :forward)])
    if rng.chance(0.5) { assembly.flip(assembly.whole("all")) }
    assembly.join("all", :gap(1, :known), "next")
  }

  check(assembly.parts("all").size == 2 * 100_000 - 1, "every piece and gap is listed")
  check(assembly.up(assembly.whole("strip")).size == 100_000, "every piece is placed")
  assembly.dissolve("all")
  report(edit since, "100,000 joins and 50,000 flips of one scaffold")
}

fn run_levels() {
  var since = Clock.monotonic(), assembly = Assembly.new()
  assembly.add_source("a", 10)
  assembly.add_scaffold("level1", [:piece(Span("a", 0, 10), :forward)])
  for n in 2..=200_001 {
    assembly.add_scaffold("level{n}", [:scaffold("level{n - 1}", :reversed)])
  }

  assembly.flip(Span("level1", 0, 4))
  up = assembly.lift(:top).position(Position("a", 0))
  check(up == :found(Span("level200001", 3, 4), :reversed), "an edit shows at the top")
  check(assembly.down(assembly.whole("level200001")).size == 2, "the top has both pieces")
  report(edit since, "scaffolds nested 200,000 deep")
}

fn main() {
  run_genome()
  run_joins()
  run_levels()
}
