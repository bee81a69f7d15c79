// Writes and reads 200,000 pieces as AGP, in several shapes, checks the texts and prints the times.
import scaffolds { AgpForm, Assembly, GapDescription, Part, Span }
import ./checking { check }

const piece_count = 200_000

fn new_piece(edit assembly: Assembly, n: Int) -> Part {
  assembly.add_source("contig{n}", 3_000)
  :piece(Span("contig{n}", 0, 3_000), if n % 3 == 0 { :reversed } else { :forward })
}

fn genome() -> Assembly {
  var assembly = Assembly.new(), chromosomes = List.filled(20, List<Part>())
  for scaffold in 0..piece_count / 50 {
    var parts = List<Part>()
    for n in 0..50 {
      if n > 0 { parts.push(:gap(100, :estimated)) }
      parts.push(new_piece(edit assembly, scaffold * 50 + n))
    }

    assembly.add_scaffold("scaffold{scaffold}", parts)
    chromosomes[scaffold % 20].push(
      :scaffold("scaffold{scaffold}", if scaffold % 3 == 0 { :reversed } else { :forward })
    )
  }

  for n, parts in chromosomes { assembly.add_scaffold("chr{n}", parts) }
  assembly
}

// One scaffold of pieces from all over one source. Each gap has a mark and a description of its
// own.
fn strip() -> Assembly {
  var assembly = Assembly.new(), parts = List<Part>()
  assembly.add_source("strip", piece_count * 10)
  for n in 0..piece_count {
    start = n * 7_919 % piece_count * 10
    parts.push(:piece(Span("strip", start, start + 9), :forward))
    parts.push(:described_gap(5, :known, GapDescription { evidence: "survey{n}" }))
  }

  assembly.add_scaffold("all", parts)
  assembly
}

// Each scaffold holds a piece and the next scaffold, which is listed after it.
fn nest() -> Assembly {
  var text = "", assembly = Assembly.new()
  for n in reverse 1..=piece_count {
    text.add("##source\tcontig{n}\t1\nlevel{n}\t1\t1\t1\tW\tcontig{n}\t1\t1\t+\n")
    if n > 1 {
      text.add("level{n}\t2\t{n}\t2\tW\tlevel{n - 1}\t1\t{n - 1}\t-\n")
    }
  }

  assembly.read_agp(text)
  assembly
}

fn round_trip(shape: Str, assembly: Assembly) {
  for form in AgpForm.all {
    start = Clock.monotonic()
    text = assembly.write_agp(form)
    written = Clock.monotonic()
    var back = Assembly.new()
    back.read_agp(text)
    reading = Clock.monotonic() - written
    check(
      text.count("\tW\tcontig") + text.count("\tW\tstrip") == piece_count,
      "each piece has a line",
    )
    check(back.write_agp(form) == text, "it's written again as the same text")
    Console.print(
      "{(written - start).ms()} ms to write, {reading.ms()} ms to read: {shape}, {form.name}"
    )
  }
}

fn refuse_ring() {
  var text = "", assembly = Assembly.new()
  for n in 0..piece_count {
    text.add("s{n}\t1\t1\t1\tW\ts{(n + 1) % piece_count}\t1\t1\t+\n")
  }

  start = Clock.monotonic()
  assembly.read_agp(text) catch problem {
    check(problem.reason is :breaks_rule(:would_contain_itself(_)), "a ring is inside itself")
    Console.print("{(Clock.monotonic() - start).ms()} ms to refuse a ring of 200,000 objects")
    return
  }

  panic("broken: a ring is refused")
}

fn main() {
  round_trip("4,000 scaffolds in 20 chromosomes", genome())
  round_trip("one source in one scaffold", strip())
  round_trip("scaffolds nested 200,000 deep", nest())
  refuse_ring()
}
