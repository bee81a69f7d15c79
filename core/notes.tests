import ./descriptions { Note }

// For the gaps of a forest that's tested alone, where nothing reads their notes.
pub const note = Note { letter: :n, gap_type: 0, has_linkage: true, evidence: 0 }
