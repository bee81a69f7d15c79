part of scaffolds

// Why a text was refused, and a line that's at fault. Lines and columns count from 1.
pub data AgpProblem { line: Int, reason: AgpReason }

AgpProblem is Shown {
  fn text(self) -> Text { "line {@line}: {@reason}" }
}

pub type AgpReason =
  | wrong_column_count(needed: Int)
  | empty_column(Int)
  // The column isn't digits, or they come to 0 or to more than an Int can count.
  | bad_number(column: Int)
  // The column isn't one of AGP's letters, orientations or linkages.
  | unknown_word(column: Int)
  | ends_before_start(column: Int)
  | lengths_disagree(in_object: Int, of_part: Int)
  // Another object's lines come between this line and the rest of its own.
  | object_apart(Text)
  | hole
  | overlap
  | wrong_part_number(expected: Int)
  // A `##known-gap` line doesn't have the object, start and end of one of the text's N lines.
  | unmatched_mark
  // The assembly or an earlier line has this source, with this other length.
  | source_has_length(Text, Int)
  // The line breaks a rule for building scaffolds. Its spans count from 0, as every Span does, but
  // in words they're numbered as the text would number them.
  | breaks_rule(Problem)

AgpReason is Shown {
  fn text(self) -> Text {
    match self {
      :wrong_column_count(needed) => "it needs {needed} columns, with tabs between them"
      :empty_column(column) => "column {column} is empty"
      :bad_number(column) => "column {column} isn't a number from 1 to {Int.max_value()}"
      :unknown_word(column) => "column {column} isn't a word that AGP allows there"
      :ends_before_start(column) => "the end in column {column} is before its start"
      :lengths_disagree(in_object, of_part) =>
        "it covers {in_object} positions of its object, but its part has {of_part}"
      :object_apart(name) => "the lines of {name} aren't together"
      :hole => "its object has a hole before it"
      :overlap => "it overlaps an earlier line of its object"
      :wrong_part_number(expected) => "its part number should be {expected}"
      :unmatched_mark => "it doesn't match an N line of this text exactly"
      :source_has_length(name, length) => "the source {name} already has the length {length}"
      :breaks_rule(problem) => problem.in_words(agp_range_text)
    }
  }
}

// Counts from 1 and includes both ends, as the text does. A caller can make a reason with any span,
// even one that starts at the largest Int, so adding 1 needs a wider type.
fn agp_range_text(span: Span) -> Text { "{span.name}:{i128(span.start) + 1}-{span.end}" }
