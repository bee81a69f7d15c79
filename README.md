# scaffolds

This Stet package builds long sequences from forward or reversed pieces of shorter ones, with gaps
between them, as a genome assembler builds chromosomes from contigs. You can break, flip, join and
reorder the pieces, keep any revision, and find out where a position, a range or a feature such as a
gene ended up. It reads and writes AGP, the text format in which scaffolders and archives describe
an assembly.

A *source* is a sequence that you start with, such as a contig, and an *item* is what's at one of
its positions, such as a base. A *scaffold* is a row of pieces of sources, gaps and smaller
scaffolds, and a *top scaffold* is one that isn't in a larger one. An `Assembly` is one revision of
all of those. It holds only names and coordinates, so the items stay wherever you keep them.

## Mending a scaffolder's AGP

This program reads a scaffolder's text, mends it, carries a gene to the mended revision, and writes
that revision out. To run it, make a project with `stet new mend tool empty`, and go into its
folder. Add the package with `stet add PATH_TO_THIS_FOLDER local/scaffolds`, save the program as
src/main.stet, and run `stet run`.

```stet
import local/scaffolds { Assembly, Feature, Span }

// What a scaffolder wrote. It put the contig b in backward.
const scaffolders_text = """
  chr1\t1\t400\t1\tW\ta\t1\t400\t+
  chr1\t401\t500\t2\tU\t100\tscaffold\tyes\tproximity_ligation
  chr1\t501\t800\t3\tW\tb\t1\t300\t+
  """

fn main() {
  // AGP doesn't say how long its contigs are, so declare them before reading it.
  var assembly = Assembly.new()
  assembly.add_source("a", 400)
  assembly.add_source("b", 300)
  assembly.read_agp(scaffolders_text)

  // Keep the draft, and then mend it. Outside the text, positions count from 0.
  draft = assembly.revision()
  assembly.flip(Span("chr1", 500, 800))

  // Carry a gene that was found on the draft to the mended revision.
  gene = Feature { span: Span("chr1", 550, 600) }
  match draft.lift_to(assembly).feature(gene) {
    :whole(moved) => Console.print("The gene is now at {moved.span}, {moved.direction}.")
    :broken(fragments, _) => Console.print("The gene is broken, into {fragments.size} fragments.")
    :lost(_) => Console.print("The gene is lost.")
  }

  Console.print(assembly.write_agp(:archive).trim_end())
}
```
```text
The gene is now at chr1:700..750, reversed.
##agp-version	2.1
##source	a	400
##source	b	300
chr1	1	400	1	W	a	1	400	+
chr1	401	500	2	U	100	scaffold	yes	proximity_ligation
chr1	501	800	3	W	b	1	300	-
```

## Building an assembly by hand

You don't need a text to begin with. This program puts one scaffold inside another, and then carries
a range and measures a distance.

```stet
import local/scaffolds { Assembly, Position, Span }

fn main() {
  var assembly = Assembly.new()
  assembly.add_source("a", 1000)
  assembly.add_source("b", 500)
  assembly.add_scaffold("s", [
    :piece(Span("a", 0, 900), :forward),
    :gap(100, :estimated),
    :piece(Span("b", 0, 500), :reversed),
  ])

  assembly.add_scaffold("chr", [:gap(50, :known), :scaffold("s", :forward)])
  draft = assembly.revision()
  assembly.flip(Span("s", 1000, 1500))

  for segment in draft.across(Span("chr", 900, 1100), assembly) {
    match segment.counterpart {
      :found(span, direction) => Console.print("{segment.span} is now {span}, {direction}")
      else => Console.print("{segment.span} has no counterpart: {segment.counterpart}")
    }
  }

  if assembly.distance(Position("a", 899), Position("b", 0)) is some(distance) {
    Console.print("from a to b is {distance}")
  }
}
```
```text
chr:900..950 is now chr:900..950, forward
chr:950..1050 has no counterpart: in an estimated gap
chr:1050..1100 is now chr:1500..1550, reversed
from a to b is about 101
```

demo/main.stet is a longer program, which also spells a chromosome's bases and carries genes over.

## The calls

Positions count from 0, and a `Span` includes its start but not its end. Sources and scaffolds share
one set of names. A call that's refused fails with a `Problem`, or `read_agp` with an `AgpProblem`.

| To build and edit | |
|-|-|
| `add_source(name, length)` | Declares a source. |
| `add_scaffold(name, parts)` | Makes a scaffold of pieces of sources, whole scaffolds and gaps. |
| `insert(position, parts)`, `remove(span)`, `replace(span, parts)` | Change what's placed, or fill or resize a gap. |
| `flip(span)` | Reverses a range. |
| `move(span, position, direction)` | Moves a range within its scaffold, or to another. |
| `split(position, new_name)` | Breaks a scaffold in two. Both halves stay in any larger scaffold. |
| `join(first, joint, second)` | Adds the second scaffold's parts to the first, touching or after a gap. |
| `dissolve(name)` | Ends a scaffold, and leaves its parts to the larger one, if any. |
| `revision()` | Returns the assembly as it is now. Edit that too, if you want a branch. |

An edit to a scaffold shows in every larger one that holds it. An edit may cut a piece or a gap
anywhere. If it would cut a smaller scaffold, it fails with `:inside_scaffold(position)`, and that's
the position to `split` first. A scaffold is also placed only whole, so split it to place a part.

- **Taking something out leaves its neighbors touching, at an exact distance.** That goes for `remove`
  and `move`, and for a `join` that takes its second scaffold out of a larger one. If you don't know
  that they touch, put an estimated gap between them.
- **`join` and `move` go by a scaffold's own direction,** and not by how it faces in a larger one. If
  chr is s reversed and then t reversed, `join("s", :touching, "t")` swaps their order in chr. A range
  that's moved `:forward` from s into chr changes its strand there.

| To carry and measure | |
|-|-|
| `up(span)`, `down(span)` | Carry a range to the top scaffolds, or to the sources. |
| `across(span, other)` | Carries a range to the top scaffolds of another revision. |
| `lift(target)`, `lift_to(other, target)` | Return a `Lift` to `:sources`, `:top`, `:level(n)` or `:sequence(name)`. |
| `Lift.range(span)` | Returns segments that cover the span. Each is `:found`, with a span and a direction, or says why not. |
| `Lift.position(position)` | The same for one position. |
| `Lift.feature(feature)` | Returns it `:whole` with its new strand, `:broken` into fragments, or `:lost`. |
| `length(span)`, `distance(one, other)` | Return `:exact(n)`, or `:uncertain(n)` if an estimated gap is involved. |
| `sources()`, `scaffolds()`, `has`, `whole`, `level`, `parts`, `placement` | Describe what's there. |

Two revisions match their sources by name, so they may have been built separately.

- **A feature that's all in a gap is `:lost` in any other revision,** even an unedited one. So a
  centromere that's marked on a gap can't be carried over.
- **A feature whose inner gap was resized or closed arrives `:whole`, at its new length,** which may be
  far from its old one.

## AGP text

| To load and save AGP 2.1 | |
|-|-|
| `read_agp(text)` | Adds the text's sources, and then its objects as scaffolds. |
| `write_agp(:layered)` | Writes every scaffold, with a line for each of its own parts. |
| `write_agp(:flat)` | Writes only the top scaffolds, spelled out in pieces of sources and gaps. |
| `write_agp(:archive)` | Writes the flat text as an archive wants it, with one line for each run of gaps. |

In the text, tabs separate columns, and positions count from 1 and include both ends. This is the
layered text of the `draft` that was built by hand above:

```text
##agp-version	2.1
##source	a	1000
##source	b	500
##known-gap	chr	1	50
s	1	900	1	W	a	1	900	+
s	901	1000	2	N	100	scaffold	yes	unspecified
s	1001	1500	3	W	b	1	500	-
chr	1	50	1	N	50	scaffold	yes	unspecified
chr	51	1550	2	W	s	1	1500	+
```

- **A source's length is never guessed.** Give it by a `##source` line, or by `add_source` before you
  read. A component may be any source or whole scaffold of the assembly, or of any line of the text.
- **A gap is read as estimated,** unless a `##known-gap` line matches its N line exactly.
- Orientation `-` is reversed, and `+`, `?`, `0` and `na` are forward. A component's letter isn't kept.
  So **an unknown orientation is written back as `+`, and every component as `W`.**
- A line ends at a newline, at a carriage return, or at a carriage return and then a newline, which are
  one ending. A text may mix them, and line numbers count them all. Written lines end in a newline.
- Blank lines, other comments and columns after the ninth are ignored. A `##source` or `##known-gap`
  line with spaces in place of tabs is an ordinary comment, so it declares no source and marks no gap.
- An object can't have the name of a source, even of its own contig. Rename one before you read.
- A text that's refused changes nothing. Its `AgpProblem` has a `reason`, and a `line` that's at fault.
  When either the problem or its reason is put in words, a range counts from 1 and includes both ends,
  as in "line 1: a:302-401 isn't a range of a". A `Span` that you take out of the reason counts from 0.
- Writing fails with `:unwritable(word)` if it would have to write a name, type or evidence that's
  empty, begins with #, or holds a tab, carriage return or newline. Reading may accept a word that
  writing would refuse, such as the gap type `#odd`.

Each gap has a `GapDescription`: its letter, type, linkage and evidence. A `:gap` has the default,
which is N, scaffold, yes, unspecified. To give another, among parts or as a joint, write
`:described_gap(50, :known, GapDescription { gap_type: "telomere", has_linkage: false, evidence: "na" })`.
`parts` lists a gap as a `:described_gap` unless its description is the default, so match both cases.
A known gap can't have the letter `:u`. Carrying and measuring ignore descriptions.

**Archive text** is the flat text with two changes, made in this order. The assembly doesn't change.

1. Gap lines that are next to each other in one object become one line, of their total length. It has
   the letter, type, linkage and evidence of the longest, or of the first in the object if several are
   longest. But **if any of them have the linkage no, the choice is among only those.** The line is
   marked as known **only if every gap of the run is,** since one estimate makes the total an estimate.
2. A U line whose length isn't 100 is written with N.

Part numbers count the lines that are written, and a gap at an object's start or end stays. A word
that isn't written, such as the type of a gap that wasn't chosen, is never refused.

## What it costs

An edit, a distance or a position takes time that grows with the logarithm of the number of parts,
for each level that it passes through. Carrying a range, and placing or freeing parts, take that for
each part. A feature costs about what its own range does. If it arrives around a run of gaps, that
adds only the logarithm of their number. Revisions share their memory, and these costs hold for each
branch too.

- **A cut stays, even after its edit is undone.** `parts` lists the two sides as one, but they still
  cost as two. After 100,000 flips at random positions were each flipped back, carrying the one
  piece took 0.3 s. To try an edit, make it on a `revision()`, and drop that.
- **Nesting each join in a new scaffold makes whole ranges quadratic,** since each part passes
  through every level above it. At 8,000 levels, carrying the top scaffold down took 2 s. `join`
  adds no level.
- **A name that's no longer used is never freed,** and takes about 100 bytes. It can be used again.
  Nor is a description, though the gaps that have the same one share it.

With 3 billion positions in a million pieces, building took 3 s and about 600 MB. Then an edit took
about 40 µs, carrying a position about 6 µs, and keeping a revision after each edit about 45 KB.
test/large.stet prints the times. Carrying a short feature onto a run of 200,000 gaps took about 1 µs
(test/large_gap_runs.stet).

Writing 200,000 pieces as AGP took about 0.3 s, and reading them 0.8 s, or 3.5 s if they were all cut
from one source. Archive text takes about as long as flat text. test/large_agp.stet and
test/large_archive.stet print those times.

## What's proved, and what's only tested

Each rule is listed once, with how it's checked. A proof holds whatever edits were made, for any
call that ends without a panic. **That calls end, and don't panic, is only tested,** apart from one
proof that parsing a text doesn't panic.

An edit checks its own steps on every call, for example that a new name isn't in use, and the proofs
about edits rely on those checks. So if a bug let a bad edit through, such as a move of a range into
itself, the call might panic. It couldn't return with a proved rule broken.

### Building and editing

- **No position of a source appears at two positions of the top scaffolds.** This is proved, whether
  edits or a text built them (laws.stet).
- **Rearranging neither loses nor gains an item.** It's proved that the top scaffolds between them
  hold the same items after `flip`, `move`, `split` or `join`, or `dissolve` of a scaffold that's in
  a larger one (edits.stet and joins.stet).
- **No edit or text removes or resizes a source.** This is proved (scaffolds.stet).
- **An edit or a text that's refused changes nothing.** This is proved (scaffolds.stet).
- **An edit makes the arrangement that you asked for.** This is only tested. It includes the place
  and direction of each piece, just which items `insert`, `remove`, `replace` and `add_scaffold`
  place or free, and each gap's place, kind and description. The proofs about carrying and measuring
  are about the assembly as it stands.
- **An edit is refused only when it should be.** This is only tested, and so is which problem any
  refused call gives.
- **Later edits leave a kept revision alone.** This is only tested.
- **The calls that describe what's there are right,** such as `parts` and `placement`. This is only
  tested.

### Carrying and measuring

The rules for carrying cover `up`, `down`, `across`, `Lift.range` and `Lift.position`, within a
revision or between any two.

- **A range's segments cover it in order,** with no position left out or repeated. This is proved
  (lift.stet). That each segment is as long as it can be is only tested.
- **A position that's found holds the same item,** or the same position of a gap. It's in a sequence
  of the target, and its direction says whether it faces the same way. This is proved, and so is
  that `:level(n)` means the sequences for which `level` gives n (lift.stet and scaffolds.stet).
- **A position is found whenever the target has it,** and otherwise the reason that's given is true.
  This is proved (lift.stet).
- **Carrying is refused exactly when it has to be,** which is when the span or position doesn't
  exist, or has an item whose source is of another length in the other revision. This is proved
  (lift.stet).
- **A position comes back exactly.** If it's carried anywhere, even to another revision, and back to
  its own sequence, it's the same position, facing the same way. This is proved (laws.stet).
- **A position in a gap is never carried to a source or to another revision,** and every other
  position goes down to a source. This is proved (laws.stet).
- **A feature arrives whole, broken or lost as it should,** with the right fragments. This is only
  tested. Just one step of it is proved, the search that says whether a range has any item
  (core/walk.stet).
- **Two positions have a distance exactly when one top scaffold holds both,** and it's how far apart
  they are there. This is proved (distance.stet).
- **A length or a distance is uncertain exactly when it includes a position of an estimated gap.**
  This is proved (distance.stet).

### Reading and writing AGP

Reading parses the text, and then builds the scaffolds. Writing for an archive lists an object's
pieces and gaps, merges the gaps, and then writes the lines. The proofs here cover only the parsing
(agp_lines.stet) and the merging (agp_archive.stet). It's only tested that the merging is given the
right list, with no empty part, and that the lines are written rightly.

- **No text makes reading panic.** This is proved of parsing, and only tested of building.
- **A text builds what it says.** It's proved that the parsed lines of an object leave no hole and
  don't overlap, and that each is as long as its component or gap. It's only tested that parsing
  skips no line, whatever the line endings, that it reads each column rightly, and that building
  follows the lines.
- **A text is refused only when it should be.** This is only tested, and so are the reason, line and
  words that are given.
- **What's written is read back the same,** apart from the archive's two changes. This is only
  tested.
- **An estimated gap is never read back as known.** As a whole this is only tested, but two steps
  are proved. Parsing takes a gap as known only if a `##known-gap` line has its object, start and
  end. After merging, a position that was in an estimated gap is still in one.
- **Archive text has no two gap lines in a row, and every U line has the length 100.** This is
  proved of the merging.
- **Archive text moves nothing.** It's proved that merging leaves an object with the same length and
  the same pieces, at the same positions and facing the same way.
- **Archive text never makes up linkage.** It's proved that after merging, a position that was in a
  gap with no linkage is still in one.
- **The right gap describes a run.** This is only tested, and so is that a run of known gaps stays
  known, and a run of linked gaps linked.

### Costs

No cost is proved. It's tested that the trees stay balanced, that an edit's memory grows only with
the logarithm of the number of parts, and that a feature's time grows only with the logarithm of the
number of gaps that it's carried onto.

### How the tests work

The tests compare random histories with a model that spells out every position (tests/model.tests).
The model also says which problems are true of an edit, and what each feature should become. Some
histories are scaled up until their scaffolds reach the longest that an Int can count.

The revisions of those histories are also written as AGP and read back. Their texts are shuffled,
damaged and given any line endings, and compared with a plain reader that finds every line at fault
(tests/agp_model.tests). Their archive text is compared with flat text that's mended line by line
(tests/agp_archive_model.tests).

## Working on the package

Start at the top of scaffolds.stet, which says how the code and its proofs are laid out. NOTES.md
has the rules that must always hold, and the finer ones that this page leaves out. Before you commit
a change, run `stet prove --thorough`, and then `stet test --thorough --scripts`.
