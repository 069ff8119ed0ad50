// Laws about several calls. This file is only here for its proofs, and users can't import it.
import ./lookalike { Graph, Index }

// Whichever match a search returns, it can be explained, and the contributions of the listed
// patterns add up to the raw score that the search reported.
pub fn search_then_explain(index: Index, query: Graph, limit: Size, rank: Size) -> Bool {
  claim succeeds and result

  matches = index.search(query, limit)
  found = matches.get(rank) else return true
  index.explain(query, found.key).patterns.sum(it => it.contribution) == found.raw_score
}
