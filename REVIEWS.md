# Reviews

## 2027-01-07, at 70e7e74
**No bug found.** Two known gaps could hurt a user, and are for the owner to decide.

### For the owner
1. **A score that should round up to 1 is rounded down.** At depth 0, index 19 nodes labeled a, and
   search by overlap with 20 of them, to 1 place. The exact score is 0.95 and the ticket says that a
   half goes up, so someone checking by hand expects 1. The package gives 0.9. It also gives 0.9 for
   9,999 nodes against 10,000, just as for 17 against 20, and 0.99 for 199 against 200 to 2 places.
   This is deliberate, since NOTES.md's rule 7 keeps 1 for a perfect match, and it's the open
   question there. But it touches every imperfect score from 0.95 up (0.995 to 2 places), and those
   are the best matches, which people will read first.
2. **`==` on explanations can take minutes if a graph has a large hub.** At depth 2, explain a star
   of differently labeled nodes against itself by overlap, twice, and compare the two. That took 2 s
   for 10,000 nodes, 7.5 s for 20,000 and 149 s for 70,000, where making the explanation took 0.4 s.
   The answer was right. README.md warns of this, but only gives the time for 10,000.

### What was tried
All of it was run from separate programs that add the package.
- **About 76,000 answers, against an exact model written for this review.** None differed. It
  compared searches and every field of explanations, including the patterns' order and the text of
  their expansions, under each measure, with 0 to 4 as the depth, and with no places or 1 to 6. The
  model rounds nothing up to 1, as in README.md. The graphs included renumbered, doubled and slightly
  changed copies, empty graphs, loops, parallel edges and mixed directions. Labels and keys included
  empty text, quotes, newlines, NUL, marks of direction and text that looks like an expansion.
  Searches were mixed with adds and refused duplicate keys, at limits from 0 to 2^56.
- **Size and ties.** 300,000 tied graphs added in the reverse of their keys' order, stars of 40,000
  nodes, a clique of 700, a million parallel edges, a path of 1,000 at depth 1,000 and a loop at
  depth 200,000. No add, search or explanation took a second, nor did expanding all of its patterns.
- **Refusals.** Places of -1, 0 and 7 stop the caller, even when passed as an optional or to an
  empty index. So do a negative limit or depth, and a line limit of 0.
- **Callers.** README.md's examples print what it shows. A program for the package as it was before
  places, with claims of its own and stored calls, proves and prints the same with both versions.
  Adding to a copy of an index leaves the original alone.

Not tried: the panic for a raw score that overflows, which takes a graph too large to fit in memory
here.
