# Reviews

## 2027-01-09, of commit 82d601b

**No bug was found.** Five cases below follow the written rules, but could hurt a user.

### What was tried

All of it was run from a separate program that added this package, and none of it is committed.

- 6,000 random histories of 120 steps, against a new model written in Python. It compared which
  edits are refused, all three forms of AGP and reading them back, ranges and features within and
  across revisions, branches, distances and levels. Gaps were often tied, or 100 long. Nothing differed.
- Odd text: CR LF, bare CR, byte order marks, the same text twice, joined and cut-off texts, cycles,
  a scaffold placed twice or in part, blank and non-ASCII names, and numbers at and past an Int's limits.
- 200,000 parts: as single scaffolds, joined into one and then dropped, nested 200,000 deep, in one
  cycle, shuffled from one source, and as marked gaps. No read or write took over 2.5 s, and no
  200,000 edits took over 3.3 s. Archive text was as fast as flat text.
- The README's example, which prints what it says.

### For the owner to decide

In the texts, a space stands for a tab. The sources are a of 400, b of 300 and c of 200.

1. **Should taking something out make a distance exact?** NOTES.md says that it does, but README.md
   doesn't warn of it. Let s be all of a, b and c, touching. After `remove` of s:400..700, the
   distance from a:399 to c:0 is exactly 1, though nothing says that those two are neighbors. `join`
   does it to a scaffold that the call doesn't name: if chr is a, scaffold t (all of c), and b, then
   joining t to another scaffold takes the distance from a:399 to b:0 from 201 to exactly 1.

2. **Should a text whose lines end in a bare carriage return be refused?** Some Mac spreadsheets save
   them so. If it begins with the version line, it's all taken as one comment. So
   `##agp-version 2.1\r##source a 400\rs 1 400 1 W a 1 400 +\r` is read with no failure, and adds
   nothing. README.md says that a carriage return that ends a line is ignored, but not that only a
   newline ends one.

3. **Should archive text claim linkage across a gap that had none?** Let s be a, `U 100 scaffold yes
   map`, b, `U 100 contig no na`, and c. Remove b, and the archive's gap line is
   `s 401 600 2 N 200 scaffold yes map`. That's the ticket's rule for a tie, but it tells the archive
   that a map links a to c, and gives a size to two gaps that had none.

4. **Should an unknown orientation be written as `+`?** Read `s 1 400 1 F a 1 400 ?`, and the archive
   text is `s 1 400 1 W a 1 400 +`. README.md gives this rule, but a text that's only read and sent
   on now states an orientation that nobody knew, and calls a finished component W.

5. **Should a mixed run of gaps be marked as known?** This is NOTES.md's open question. A known
   `N 3000 centromere no na` and then `U 100 scaffold yes map` become `N 3100 centromere no na`, with
   no mark, where the ticket asks for one. I'd keep it so, since with the mark a distance across the
   estimate would be read back as exact, which SPEC.md forbids.
