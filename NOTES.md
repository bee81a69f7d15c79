# Notes

## Open questions about the spec
- **Does a gap have a counterpart in another revision?** Taken as no. A gap holds no items, so
  nothing says which gap of the other revision it would be.
- **Can part of a scaffold be placed in a larger one?** Taken as no. The spec places "parts of"
  sources, but whole scaffolds. To place a part, split the scaffold first.
- **Can a gap be estimated at zero or less, for pieces that may overlap?** Taken as no. Such a gap
  would have no position, so a distance could cross it without being marked. It's refused.
- **Should taking something out of a scaffold leave a gap?** Taken as no. After `remove`, `move`, or
  a `join` that takes a scaffold out of a larger one, what was on either side touches. So the
  distance between those two is exact, even if what was taken out had an estimated gap.

## Rules that must always hold
1. No position of a source is placed twice in a revision.
2. A position that I carry up and back down is the one that I started with, facing the same way.
3. A position inside a gap never maps to an item of a source.
4. A distance that crosses an estimated gap is always marked as uncertain.
5. When I carry a range, every position of it is accounted for once: it has a counterpart that
   holds the same item, or I'm told why it has none.
6. Breaking, flipping, joining and reordering never lose an item, and an edit that's refused
   changes nothing.
7. A revision that I've kept never changes, whatever I edit afterward.

## Other rules
- A source, a piece, a gap and a scaffold each have at least one position. To get rid of a whole
  scaffold, dissolve it. A scaffold may begin or end with a gap.
- A source can't be removed or resized. Revisions match sources by name, and carrying an item fails
  if they disagree on its source's length.
- A source is at level 0, and a scaffold is one above the highest thing in it, so an edit can change
  its level. `:level(n)` means exactly that level: a piece that's placed straight in a scaffold of
  level 2 has no counterpart at level 1.
- Within a revision, a position in a gap is carried between the scaffolds that share that gap.
- Cutting an estimated gap leaves two estimated gaps.
- `replace` needs its parts to be free before the call, even if they're in the range that it removes.
- If an edit has several problems, any one of them may be the one that's given.
- `move` counts its destination as it was before the move.
- `join` takes the second scaffold out of any larger one that holds it.
- `parts` and carried ranges merge neighbors that continue each other.
- A distance is measured along the top scaffold, even between two positions of one source, so there's
  none for an item that isn't placed. A distance with either end in an estimated gap is uncertain.
- A feature stays whole if a gap inside it is resized or closed. It's broken if it gains a new gap or
  any item, loses an item, has its parts rearranged, or has an end with no counterpart.
