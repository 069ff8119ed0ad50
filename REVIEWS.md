# Reviews

## 2027-01-07, at 70e7e74
**No bug found.** Two known gaps could hurt a user, and are for the owner to decide.

### For the owner
1. **A score that should round up to 1 is rounded down.** At depth 0, index 19 nodes labeled a, and
   search by overlap with 20 of them, to 1 place. The exact score is 0.95 and the ticket says that a
   half goes up, so someone checking by hand expects 1. The package gives 0.9. It also gives 0.9 for
   9,999 nodes against 10,000, just as for 17 against 20, and 0.99 for 199 against 200 to 2 places.
   This is deliberate, since NOTES.md's rule 7 keeps 1 for a perfect match, and it's the open
   question there. But it touches every imperfect score from 0.95 up (0.995 to 2 places), and those
   are the best matches, which people will read first.
2. **`==` on explanations can take minutes if a graph has a large hub.** At depth 2, explain a star
   of differently labeled nodes against itself by overlap, twice, and compare the two. That took 2 s
   for 10,000 nodes, 7.5 s for 20,000 and 149 s for 70,000, where making the explanation took 0.4 s.
   The answer was right. README.md warns of this, but only gives the time for 10,000.

### What was tried
All of it was run from separate programs that add the package.
- **About 76,000 answers, against an exact model written for this review.** None differed. It
  compared searches and every field of explanations, including the patterns' order and the text of
  their expansions, under each measure, with 0 to 4 as the depth, and with no places or 1 to 6. The
  model rounds nothing up to 1, as in README.md. The graphs included renumbered, doubled and slightly
  changed copies, empty graphs, loops, parallel edges and mixed directions. Labels and keys included
  empty text, quotes, newlines, NUL, marks of direction and text that looks like an expansion.
  Searches were mixed with adds and refused duplicate keys, at limits from 0 to 2^56.
- **Size and ties.** 300,000 tied graphs added in the reverse of their keys' order, stars of 40,000
  nodes, a clique of 700, a million parallel edges, a path of 1,000 at depth 1,000 and a loop at
  depth 200,000. No add, search or explanation took a second, nor did expanding all of its patterns.
- **Refusals.** Places of -1, 0 and 7 stop the caller, even when passed as an optional or to an
  empty index. So do a negative limit or depth, and a line limit of 0.
- **Callers.** README.md's examples print what it shows. A program for the package as it was before
  places, with claims of its own and stored calls, proves and prints the same with both versions.
  Adding to a copy of an index leaves the original alone.

Not tried: the panic for a raw score that overflows, which takes a graph too large to fit in memory
here.

## 2027-01-07, second review, at 74c9bb7
**No bug found.** This one looked where the review above didn't. The code is the same, and both of
its gaps are still for the owner to decide.

### Noticed, but not bugs
- **`==` on explanations also slows down with no hub, if the index is deep.** With 10,000 differently
  labeled nodes of 10 neighbors each, it took 0.04 s at depth 2, 2 s at depth 5 and 6 s at depth 6,
  where making the explanation took under 0.1 s. The answer was right. This belongs with gap 2
  above, and README.md only names hubs.
- **A Python wrapper can't pass on `UnknownNode`.** An `export fn` that `fails UnknownNode` is refused
  by `stet build --lib python`, so the wrapper has to catch it. `DuplicateKey` isn't refused, and
  JavaScript and Wasm accept both. Nothing promises Python.

### What was tried
The calls were made from separate programs that add the package.
- **Other targets.** Searches, explanations and cut expansions on 200 generated libraries printed
  the same 8.6 MB from `stet build`, `stet run`, JavaScript and Wasm, down to each float's bits.
  Labels and keys included a byte order mark, combining accents, and characters that UTF-8 and UTF-16
  sort differently.
- **Rounding with large counts.** In JavaScript and Wasm, 1,470 scores of graphs with up to 2,000,001
  nodes matched a model in exact fractions, by each measure, with no places and with 1 to 6. They
  included exact halves, scores one node to either side of a half, and cosines a hair under 1.
- **`==` on patterns from different indexes.** In 74 million pairs of shared or missing patterns, of
  which 3 million were equal, `==` always agreed with their fields and whole expansions. The graphs
  differed by swapped edge ends, and the indexes had named their patterns in different orders.
- **Shapes that could make a sort or a hash slow,** at 10,000 and 40,000 nodes: a hub whose number
  and label come first, last or in the middle, a fan out and in, a different label on every edge,
  labels of 1,000 bytes that differ only in the middle, scale-free graphs, random trees, and 100
  nearly equal hubs with 4 million edges. Times grew about as the size did, and the slowest call took
  1.5 s. 80,000 rounds of an add, a refused add and an explanation took 1.6 s.
- **Keeping results.** An explanation is still right after its index has grown and been dropped, and
  its patterns expand the same on several cores at once. A match goes into JSON with its score as 0.58.
- **Getting around `Graph`'s check.** Editing an edge, rebuilding a graph with `..`, reading one from
  JSON and changing an index's depth don't compile. Node numbers at either end of Int's range fail
  with `UnknownNode`.
- **Shipping.** `stet release --scripts` passes on a fresh clone. A user's program releases, and
  `stet prove deps` proves all 257 claims there, without proofs/. The benchmark ran within README.md's
  times, and within its memory for 100,000 graphs.

Not tried: the overflow panic, for the reason above. README.md's proved rules weren't checked against
their claims again, since the issue left that out.
