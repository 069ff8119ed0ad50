// An inverted index, from each pattern to the graphs that have it. A search then does no work for
// the patterns that the query lacks.

import ./vocabularies { Name }

data Posting { graph: Size, count: Int }

// `lists` is indexed by name. Graphs are numbered in the order that they were added.
pub type Postings { lists: List<List<Posting>> = [], pub readonly graph_count: Size = 0 }

pub fn Postings.new() -> Postings { Postings {} }

// Adds a graph, given how many times it has each name.
pub fn Postings.add(edit self, counts: Map<Name, Int>) {
  for name, count in counts {
    if name >= @lists.size { @lists.grow_to(name + 1, []) }
    @lists[name].push(Posting { graph: @graph_count, count })
  }

  @graph_count += 1
}

// How many graphs have a pattern that at least one of them has.
pub fn Postings.graphs_with(self, name: Name) -> Size { @lists[name].size }

// Returns each graph's raw score against a query that has these counts.
pub fn Postings.raw_scores(self, counts: Map<Name, Int>) -> List<Int> {
  var totals = List.filled(@graph_count, 0)
  for name, count in counts {
    postings = @lists.get(name) else continue  // Only the query has this pattern.
    for posting in postings { totals[posting.graph] += count * posting.count }
  }

  totals
}
