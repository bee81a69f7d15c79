import scaffolds { Assembly, Feature, Span }

// What a scaffolder wrote. It put the contig b in backward.
const scaffolders_text = """
  chr1\t1\t400\t1\tW\ta\t1\t400\t+
  chr1\t401\t500\t2\tU\t100\tscaffold\tyes\tproximity_ligation
  chr1\t501\t800\t3\tW\tb\t1\t300\t+
  """

fn main() {
  // AGP doesn't say how long its contigs are, so declare them before reading it.
  var assembly = Assembly.new()
  assembly.add_source("a", 400)
  assembly.add_source("b", 300)
  assembly.read_agp(scaffolders_text)

  // Keep the draft, and then mend it. Outside the text, positions count from 0.
  draft = assembly.revision()
  assembly.flip(Span("chr1", 500, 800))

  // Carry a gene that was found on the draft to the mended revision.
  gene = Feature { span: Span("chr1", 550, 600) }
  match draft.lift_to(assembly).feature(gene) {
    :whole(moved) => Console.print("The gene is now at {moved.span}, {moved.direction}.")
    :broken(fragments, _) => Console.print("The gene is broken, into {fragments.size} fragments.")
    :lost(_) => Console.print("The gene is lost.")
  }

  Console.print(assembly.write_agp(:archive).trim_end())
}
