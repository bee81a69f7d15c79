// Writes an assembly as AGP 2.1 text, whose positions count from 1 and include both ends.
part of scaffolds

pub type AgpForm =
  // Every scaffold, with a line for each of its own parts.
  | layered
  // Only the top scaffolds, spelled out in pieces of sources and gaps.
  | flat
  // As flat, but each run of gaps is one line, and a U line that isn't 100 long is written with N.
  // That line is described as the run's longest gap with no linkage is, or if there's none, as its
  // longest is. It's marked as known only if the whole run is.
  | archive

// Writes every source, then a mark for each known gap, and then the scaffolds.
pub fn Assembly.write_agp(self, form: AgpForm) -> Text fails Problem {
  var comments = "##agp-version\t2.1\n", objects = ""
  for name in @sources() {
    comments.add("##source\t{writable(name)}\t{@node_named(name).length}\n")
  }

  for name in @objects_in(form) {
    parts = match form {
      :layered => @parts(name)
      :flat => @flat_parts(name)
      :archive => archive_parts(@flat_parts(name))
    }

    var at = 0
    for index, part in parts {
      (length, columns) = @columns_for(part)
      place = "{writable(name)}\t{at + 1}\t{at + length}"
      if part.view() is :gap(gap) and gap.kind is :known { comments.add("##known-gap\t{place}\n") }
      objects.add("{place}\t{index + 1}\t{columns}\n")
      at += length
    }
  }

  comments + objects
}

// The names of the scaffolds that a text of this form has as its objects.
fn Assembly.objects_in(self, form: AgpForm) -> List<Text> {
  match form {
    :layered => @scaffolds()
    :flat | :archive => @names_where(node => not node.in_source and node.parent is none)
  }
}

// Lists a scaffold's pieces and gaps, from every level. It's a loop, since scaffolds can be nested
// to any depth.
fn Assembly.flat_parts(self, name: Str) -> List<Part> {
  var parts = List<Part>()
  var pending: List<Part> = [:scaffold(name, :forward)]  // The last of these comes next.
  while pending.pop() is some(part) {
    match part {
      :scaffold(inner, :forward) => pending.append(@parts(inner).reversed())
      :scaffold(inner, :reversed) => pending.append(@parts(inner).map(turned))
      else => add_part(edit parts, part)
    }
  }

  parts
}

fn turned(part: Part) -> Part {
  match part.view() {
    :piece(span, direction) => :piece(span, direction.inside(:reversed))
    :scaffold(name, direction) => :scaffold(name, direction.inside(:reversed))
    :gap(_) => part
  }
}

// Returns a part's length, and the last five columns of its line.
fn Assembly.columns_for(self, part: Part) -> (Int, Text) {
  match part.view() {
    :piece(span, direction) => component_columns(span, direction)
    :scaffold(name, direction) => component_columns(@whole(name), direction)
    :gap(gap) => gap_columns(gap)
  }
}

fn component_columns(span: Span, direction: Direction) -> (Int, Text) {
  sign = if direction is :forward { "+" } else { "-" }
  (span.end - span.start, "W\t{writable(span.name)}\t{span.start + 1}\t{span.end}\t{sign}")
}

fn gap_columns(gap: Gap) -> (Int, Text) {
  GapDescription { letter, gap_type, has_linkage, evidence } = gap.description
  capital = if letter is :n { "N" } else { "U" }
  linkage = if has_linkage { "yes" } else { "no" }
  (gap.length, "{capital}\t{gap.length}\t{writable(gap_type)}\t{linkage}\t{writable(evidence)}")
}

const separators = ascii_set("\t\r\n")

// Returns the word, unless a reader could take it for a comment, or for more or less than a column.
fn writable(word: Str) -> Str {
  if word.is_empty() or word.starts_with("#") or word.find_in(separators) is not none {
    fail Problem.unwritable(word)
  }

  word
}
