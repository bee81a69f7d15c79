# Reviews

The owner has decided all nine cases below. Cases 2, 3, 8 and 9 are fixed. The others stay as they
are, and README.md describes them.

## 2027-01-09, of commit 82d601b

**No bug was found.** Five cases below follow the written rules, but could hurt a user.

### What was tried

All of it was run from a separate program that added this package, and none of it is committed.

- 6,000 random histories of 120 steps, against a new model written in Python. It compared which
  edits are refused, all three forms of AGP and reading them back, ranges and features within and
  across revisions, branches, distances and levels. Gaps were often tied, or 100 long. Nothing differed.
- Odd text: CR LF, bare CR, byte order marks, the same text twice, joined and cut-off texts, cycles,
  a scaffold placed twice or in part, blank and non-ASCII names, and numbers at and past an Int's limits.
- 200,000 parts: as single scaffolds, joined into one and then dropped, nested 200,000 deep, in one
  cycle, shuffled from one source, and as marked gaps. No read or write took over 2.5 s, and no
  200,000 edits took over 3.3 s. Archive text was as fast as flat text.
- The README's example, which prints what it says.

### For the owner to decide

In the texts, a space stands for a tab. The sources are a of 400, b of 300 and c of 200.

1. **Should taking something out make a distance exact?** NOTES.md says that it does, but README.md
   doesn't warn of it. Let s be all of a, b and c, touching. After `remove` of s:400..700, the
   distance from a:399 to c:0 is exactly 1, though nothing says that those two are neighbors. `join`
   does it to a scaffold that the call doesn't name: if chr is a, scaffold t (all of c), and b, then
   joining t to another scaffold takes the distance from a:399 to b:0 from 201 to exactly 1.

2. **Should a text whose lines end in a bare carriage return be refused?** Some Mac spreadsheets save
   them so. If it begins with the version line, it's all taken as one comment. So
   `##agp-version 2.1\r##source a 400\rs 1 400 1 W a 1 400 +\r` is read with no failure, and adds
   nothing. README.md says that a carriage return that ends a line is ignored, but not that only a
   newline ends one.

3. **Should archive text claim linkage across a gap that had none?** Let s be a, `U 100 scaffold yes
   map`, b, `U 100 contig no na`, and c. Remove b, and the archive's gap line is
   `s 401 600 2 N 200 scaffold yes map`. That's the ticket's rule for a tie, but it tells the archive
   that a map links a to c, and gives a size to two gaps that had none.

4. **Should an unknown orientation be written as `+`?** Read `s 1 400 1 F a 1 400 ?`, and the archive
   text is `s 1 400 1 W a 1 400 +`. README.md gives this rule, but a text that's only read and sent
   on now states an orientation that nobody knew, and calls a finished component W.

5. **Should a mixed run of gaps be marked as known?** This is NOTES.md's open question. A known
   `N 3000 centromere no na` and then `U 100 scaffold yes map` become `N 3100 centromere no na`, with
   no mark, where the ticket asks for one. I'd keep it so, since with the mark a distance across the
   estimate would be read back as exact, which SPEC.md forbids.

## 2027-01-09, a second review, of commit 4817935

**No bug was found.** Four more cases below follow the written rules, but could hurt a user. The five
above still stand.

### What was tried

This looked where the first review didn't, again from a separate program that isn't committed.

- **A known answer,** 3,000 times. Up to 61 contigs were shuffled into nested scaffolds, flipped at
  random, and then mended by flips, with a `split` wherever `:inside_scaffold` said. Each ended with
  the true flat text, and carried over from the true revision as one whole feature.
- **Reading into an assembly that isn't empty.** Each of those was read back an object at a time, with
  the same parts and placements. 200,000 small texts were read into one large assembly in 7 s.
- **Kept revisions.** 2,000 branches that each added names and descriptions all stayed as they were.
  Sixteen branches of one revision, edited on several threads at once, gave the same texts as they did
  in turn. The compiler refuses a `Lift` that's used after its assembly was edited.
- **Time,** with 50,000 and then 200,000 contigs in one scaffold: all of it as one feature (whole,
  broken and lost), distances, branches, resizing every gap, splits, joins, moves and refused calls.
  Four times the size took at most about eight times as long. But see case 9.
- **Memory and size.** It stayed at 13 MB through 1.8 million edits of one small assembly. An archive
  text of 2 million contigs (277 MB) was read in 15 s, and written again the same.
- AGP with NCBI's comments, AGP 1.1's gap lines, rows padded with tabs, and the refusals' messages.
  The package under a caller's `stet run` and `stet test`, and the demo.

### For the owner to decide

The sources are a of 400, b of 300 and c of 200.

6. **Should a feature in a gap be lost, when nothing was edited?** Let s be a, a known gap of 3,000, b,
   and a known gap of 50. Carried to an unedited `revision()`, a centromere marked at s:400..3400 is
   `:lost`, and a feature of all of s is `:broken`. That's NOTES.md's rule that a gap has no counterpart
   in another revision, but such marks can never be carried over. The reverse gives no warning: once
   the 3,000 are removed, s:390..3410 arrives `:whole`, as the 20 positions s:390..410.

7. **Should `join` and `move` go by how a scaffold faces in the larger one?** They go by its own
   direction, so they can rearrange a chromosome that the user meant to leave alone. Let chr be s (all
   of a) reversed and then t (all of b) reversed. `join("s", :touching, "t")` changes chr from a, b to
   b, a. Likewise, moving a range `:forward` out of a reversed scaffold and into chr changes its strand
   in chr. README.md warns of neither.

8. **Should a refused text's message count as the text does?** The line `s 1 401 1 W a 1 401 +` gives
   "line 1: a:0..401 isn't a range of a". Two lines that both place position 100 of a give "a:99..100
   is already placed". Those spans count from 0, so someone who mends the file by them is off by one.

9. **Should a run of gaps cost as one gap?** Removing a contig leaves its two gaps apart inside, though
   `parts` lists them as one. With 200,000 contigs removed from between two others, carrying a feature
   of 20 positions onto that one listed gap took 67 ms each time. It's like README.md's "A cut stays",
   and only matters for a very long run that many features cross.
