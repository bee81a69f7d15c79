// Writes an assembly as AGP 2.1 text, whose positions count from 1 and include both ends.
part of scaffolds

// Writes every source, then a mark for each known gap, and then the scaffolds.
pub fn Assembly.write_agp(self) -> Text fails Problem {
  var comments = "##agp-version\t2.1\n", objects = ""
  for name in @sources() {
    comments.add("##source\t{writable(name)}\t{@node_named(name).length}\n")
  }

  for name in @scaffolds() {
    var at = 0
    for index, part in @parts(name) {
      (length, columns) = @columns_for(part)
      place = "{writable(name)}\t{at + 1}\t{at + length}"
      if part is :gap(_, :known) | :described_gap(_, :known, _) {
        comments.add("##known-gap\t{place}\n")
      }

      objects.add("{place}\t{index + 1}\t{columns}\n")
      at += length
    }
  }

  comments + objects
}

// Returns a part's length, and the last five columns of its line.
fn Assembly.columns_for(self, part: Part) -> (Int, Text) {
  match part {
    :piece(span, direction) => component_columns(span, direction)
    :scaffold(name, direction) => component_columns(@whole(name), direction)
    :gap(length, _) => (length, gap_columns(length, terms.default_description))
    :described_gap(length, _, description) => (length, gap_columns(length, description))
  }
}

fn component_columns(span: Span, direction: Direction) -> (Int, Text) {
  sign = if direction is :forward { "+" } else { "-" }
  (span.end - span.start, "W\t{writable(span.name)}\t{span.start + 1}\t{span.end}\t{sign}")
}

fn gap_columns(length: Int, description: GapDescription) -> Text {
  GapDescription { letter, gap_type, has_linkage, evidence } = description
  capital = if letter is :n { "N" } else { "U" }
  linkage = if has_linkage { "yes" } else { "no" }
  "{capital}\t{length}\t{writable(gap_type)}\t{linkage}\t{writable(evidence)}"
}

const separators = ascii_set("\t\r\n")

// Returns the word, unless a reader could take it for a comment, or for more or less than a column.
fn writable(word: Str) -> Str {
  if word.is_empty() or word.starts_with("#") or word.find_in(separators) is not none {
    fail Problem.unwritable(word)
  }

  word
}
