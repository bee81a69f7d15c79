// Keeps the words of gaps' descriptions out of the trees, whose nodes are copied all the time and
// so hold only plain values.
import ./names { Label, Names }
import ./terms { GapDescription, GapLetter }

// A description, with labels in place of its words.
pub data Note { letter: GapLetter, gap_type: Label, has_linkage: Bool, evidence: Label }

pub type Descriptions { words: Names }

pub fn Descriptions.new() -> Descriptions { Descriptions { words: Names.new() } }

pub fn Descriptions.add(edit self, description: GapDescription) -> Note {
  Note {
    letter: description.letter,
    gap_type: @words.add(description.gap_type),
    has_linkage: description.has_linkage,
    evidence: @words.add(description.evidence),
  }
}

pub fn Descriptions.get(self, note: Note) -> GapDescription {
  GapDescription {
    letter: note.letter,
    gap_type: @words.text(note.gap_type),
    has_linkage: note.has_linkage,
    evidence: @words.text(note.evidence),
  }
}
