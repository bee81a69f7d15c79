part of scaffolds

// Why a call was refused. A call that fails changes nothing.
pub type Problem =
  | unknown_name(Text)
  | name_taken(Text)
  | not_a_source(Text)
  | not_a_scaffold(Text)
  // The span isn't inside its sequence, or it ends before it starts.
  | out_of_range(Span)
  | no_such_position(Position)
  // A source, a piece or a gap would have fewer than one position.
  | bad_length(Int)
  // The letter U says that a gap's size is unknown.
  | known_gap_is_u
  // These positions of a source, or this whole scaffold, would be placed twice.
  | already_placed(Span)
  | would_be_empty(Text)
  | would_contain_itself(Text)
  // Two scaffolds can't be joined, since they're the same one, or one holds the other.
  | not_separate(Text, Text)
  // The edit would cut this smaller scaffold, before this position of it. Split it there first.
  | inside_scaffold(Position)
  // A scaffold would have more positions than an Int can count.
  | too_long
  // Two revisions give this source different lengths, so its positions can't be the same items.
  | source_differs(Text)
  // This name, type or evidence is empty, begins with #, or has a tab, carriage return or newline.
  | unwritable(Text)

Problem is Shown {
  fn text(self) -> Text { @in_words(span => "{span}") }
}

// The caller says how to write a range, since AGP text numbers its positions differently.
fn Problem.in_words(self, range_text: fn(Span) -> Text) -> Text {
  match self {
    :unknown_name(name) => "no sequence is named {name}"
    :name_taken(name) => "a sequence is already named {name}"
    :not_a_source(name) => "{name} is a scaffold, so it can only be placed whole"
    :not_a_scaffold(name) => "{name} is a source, not a scaffold"
    :out_of_range(span) => "{range_text(span)} isn't a range of {span.name}"
    :no_such_position(position) => "{position.name} has no position {position.at}"
    :bad_length(length) => "a length has to be at least 1, but this one is {length}"
    :known_gap_is_u => "a known gap can't have the letter U"
    :already_placed(span) => "{range_text(span)} is already placed"
    :would_be_empty(name) => "{name} would be left empty"
    :would_contain_itself(name) => "{name} would be put inside itself"
    :not_separate(first, second) => "{first} and {second} aren't separate scaffolds"
    :inside_scaffold(cut) =>
      "the edit would cut {cut.name}, which has to be split at {cut.at} first"
    :too_long => "a scaffold would have more than {Int.max_value()} positions"
    :source_differs(name) => "the revisions have different lengths for the source {name}"
    :unwritable(word) => "\"{word}\" can't be written as a column of AGP"
  }
}
