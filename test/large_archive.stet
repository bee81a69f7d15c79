// Writes 200,000 pieces and 600,000 gaps for an archive, checks the text and prints the times.
import scaffolds { AgpForm, Assembly, GapDescription, Part, Span }
import ./checking { check }

const piece_count = 200_000

// Each piece is followed by two U gaps, and the scaffold ends with 200,000 gaps that all differ.
fn runs() -> Assembly {
  var assembly = Assembly.new(), parts = List<Part>()
  for n in 0..piece_count {
    assembly.add_source("contig{n}", 3_000)
    parts.push(:piece(Span("contig{n}", 0, 3_000), if n % 3 == 0 { :reversed } else { :forward }))
    for evidence in ["map", "strobe"] {
      parts.push(:described_gap(100, :estimated, GapDescription { letter: :u, evidence }))
    }
  }

  for n in 1..=piece_count {
    parts.push(:described_gap(n, :known, GapDescription { evidence: "survey{n}" }))
  }

  assembly.add_scaffold("all", parts)
  assembly
}

fn timed_text(assembly: Assembly, form: AgpForm) -> Text {
  start = Clock.monotonic()
  text = assembly.write_agp(form)
  Console.print("{(Clock.monotonic() - start).ms()} ms to write: 600,000 gaps in runs, {form.name}")
  check(text.count("\tW\tcontig") == piece_count, "each piece has a line")
  text
}

fn main() {
  assembly = runs()
  _ = timed_text(assembly, :flat)
  text = timed_text(assembly, :archive)
  check(text.count("\tN\t") == piece_count, "each run has one line")
  check(not text.contains("\tU\t") and not text.contains("##known-gap"), "none is U or known")

  var back = Assembly.new()
  back.read_agp(text)
  check(back.whole("all") == assembly.whole("all"), "it's read back with the same length")
  check(back.write_agp(:archive) == text, "it's written again as the same text")
}
