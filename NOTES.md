# Notes

## Rules that must always hold
1. No edit or text places a position of a source twice in a revision.
2. A position that I carry up and back down is the one that I started with, facing the same way.
3. A position inside a gap never maps to an item of a source.
4. A distance that crosses an estimated gap is always marked as uncertain.
5. When I carry a range, every position of it is accounted for once: it has a counterpart that
   holds the same item, or I'm told why it has none.
6. Breaking, flipping, joining and reordering never lose an item.
7. An edit or a text that's refused changes nothing.
8. A revision that I've kept never changes, whatever I edit afterward.
9. No text, however wrong, crashes the program.
10. Any AGP text that's written can be read into an empty assembly. Layered text then gives the same
    sources, scaffolds and parts, and is written again as the same text. Flat text gives the same top
    scaffolds, position for position. Archive text gives each top scaffold the same length, with
    every item at the same position and facing the same way.
11. Writing never makes a gap more certain than it was. One that was estimated is never read back as
    known, and archive text never says that there's linkage across a position whose gap had none.
12. In archive text, no object has two gap lines in a row, and every U line has the length 100.
13. Whichever line endings a text has, it's read as the same assembly, or it's refused for all of
    them. No line is ever swallowed by the one before it.
14. A range in the message for a refused text is numbered as the text would number it.

## Other rules
- A source, a piece, a gap and a scaffold each have at least one position. To get rid of a whole
  scaffold, dissolve it. A scaffold may begin or end with a gap.
- A source is at level 0, and a scaffold is one above the highest thing in it, so an edit can change
  its level. A piece that's placed straight in a scaffold of level 2 has no counterpart at level 1.
- Within a revision, a position in a gap is carried between the scaffolds that share that gap.
- A gap keeps its kind and its description through every edit, and on both halves of a cut.
- `replace` needs its parts to be free before the call, even if they're in the range that it removes.
- `move` counts its destination as it was before the move.
- If an edit or a text has several problems, any one of them may be the one that's given.
- `parts` and carried ranges merge neighbors that continue each other. Two gaps are one part only if
  their kinds and descriptions agree, and one segment if their kinds do.
- A distance is measured along the top scaffold even between two positions of one source, and it
  includes both of them. So one with either end in an estimated gap is uncertain.
- A feature is broken if it gains a new gap or any item, loses an item, has its parts rearranged, or
  has an end with no counterpart.

## Other rules of AGP text
- A text's sources and its objects are each listed in the text's order, but a name that the assembly
  has used before keeps its old place.
- An object can't have the name of a scaffold that the assembly already has.
- A number is decimal digits with no sign, and has to fit in an Int.
- A `##source` or `##known-gap` line has exactly its own columns, and may be anywhere in the text,
  even among an object's lines. A mark may be repeated.
- A line of only whitespace is blank. A byte order mark at the start of the text is ignored, and
  so is the version line, whatever it says.
- A gap's type and evidence may be any words, and a U gap may have any length.
