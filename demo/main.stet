// Assembles three contigs into a chromosome, mends a scaffold that was put together wrongly, and
// carries two genes over to the mended revision.
import scaffolds { Assembly, Feature, Fragment, Position, Span }

// The package never holds the items. They stay wherever the program keeps them.
const contigs: Map<Text, Text> =
  Map.of_pairs([("a", "ATGGCCAAAT"), ("b", "GGGTTACC"), ("c", "CATTAG")])

fn first_draft() -> Assembly {
  var assembly = Assembly.new()
  for name, bases in contigs { assembly.add_source(name, bases.size) }
  assembly.add_scaffold("s1", [
    :piece(Span("a", 0, 10), :forward),
    :gap(3, :estimated),
    :piece(Span("b", 0, 8), :reversed),
  ])

  assembly.add_scaffold("chr", [
    :piece(Span("c", 0, 6), :forward),
    :gap(2, :known),
    :scaffold("s1", :forward),
  ])
  assembly
}

table complement(base: u8) -> Str {
  'A'  => "T"
  'C'  => "G"
  'G'  => "C"
  'T'  => "A"
  else => "N"
}

// Reads a span's bases, by carrying it down to the contigs.
fn spell(assembly: Assembly, span: Span) -> Text {
  var bases = ""
  for segment in assembly.down(span) {
    match segment.counterpart {
      :found(piece, :forward) => bases.add(contigs[piece.name][piece.start..piece.end])
      :found(piece, :reversed) => for at in reverse piece.start..piece.end {
        bases.add(complement(contigs[piece.name][at]))
      }
      // On the way down, only a gap has no counterpart.
      else => bases.add("N".repeat(segment.span.end - segment.span.start))
    }
  }

  bases
}

fn show(title: Str, assembly: Assembly) {
  chromosome = assembly.whole("chr")
  Console.print("{title}: {spell(assembly, chromosome)}, length {assembly.length(chromosome)}")
  if assembly.distance(Position("c", 0), Position("b", 0)) is some(distance) {
    Console.print("  from c:0 to b:0 is {distance}")
  }
}

fn main() {
  var assembly = first_draft()
  draft = assembly.revision()

  // b faces the wrong way, and belongs at the front. So break it off, flip it and move it there.
  assembly.split(Position("s1", 13), "s2")
  assembly.flip(assembly.whole("s2"))
  assembly.move(Span("chr", 21, 29), Position("chr", 0))
  assembly.remove(Span("s1", 10, 13))

  show("draft", draft)
  show("mended", assembly)

  lift = draft.lift_to(assembly)
  for gene in [Feature { span: Span("chr", 22, 28) }, Feature { span: Span("chr", 14, 24) }] {
    match lift.feature(gene) {
      :whole(moved) => Console.print("gene {gene.span} is now {moved.span}, {moved.direction}")
      :broken(fragments, missing) => {
        Console.print("gene {gene.span} is broken")
        for Fragment { origin, feature } in fragments {
          Console.print("  {origin} is now {feature.span}, {feature.direction}")
        }

        for segment in missing {
          Console.print("  {segment.span} has no counterpart: {segment.counterpart}")
        }
      }
      :lost(_) => Console.print("gene {gene.span} is lost")
    }
  }
}
