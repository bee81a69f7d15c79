# Notes

## Open questions about the spec
- **Does a gap have a counterpart in another revision?** Taken as no. A gap holds no items, so
  nothing says which gap of the other revision it would be.
- **Can part of a scaffold be placed in a larger one?** Taken as no. The spec places "parts of"
  sources, but whole scaffolds. To place a part, split the scaffold first.
- **Can a gap be estimated at zero or less, for pieces that may overlap?** Taken as no. Such a gap
  would have no position, so a distance could cross it without being marked. It's refused.

## Rules that must always hold
1. No position of a source is placed twice in a revision.
2. A position that I carry up and back down is the one that I started with, facing the same way.
3. A position inside a gap never maps to an item of a source.
4. A distance that crosses an estimated gap is always marked as uncertain.
5. When I carry a range, every position of it is accounted for once: it has a counterpart that
   holds the same item, or I'm told why it has none.
6. Breaking, flipping, joining and reordering never lose an item, and an edit that's refused
   changes nothing.
7. A revision that I've kept never changes, whatever I edit afterward.
