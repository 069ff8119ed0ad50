// An inverted index, from each pattern to the graphs that have it. A search then does no work for
// the patterns that the query lacks.

import ./arithmetic { plus_contribution }
import ./measures { Measure, contribution }
import ./vocabularies { Name }

data Posting { graph: Size, count: Int }

// `lists` is indexed by name. Graphs are numbered in the order that they were added.
pub type Postings { lists: List<List<Posting>> = [], pub readonly graph_count: Size = 0 }
  claim every list in @lists {
    every posting in list { posting.graph < @graph_count }
  }
  claim every list in @lists { list.all_distinct(it => it.graph) }

// How many times a graph has a name.
pub spec fn Postings.count(self, name: Int, graph: Int) -> Int {
  if 0 <= name < @lists.size { count_in(@lists[name], graph) } else { 0 }
}

spec fn count_in(postings: [Posting], graph: Int) -> Int {
  postings.sum(it => if it.graph == graph { it.count } else { 0 })
}

pub fn Postings.new() -> Postings {
  claim result.graph_count == 0

  Postings {}
}

// Adds a graph, given how many times it has each name.
pub fn Postings.add(edit self, counts: Map<Name, Int>) {
  claim @graph_count == old @graph_count + 1
  claim every name: Name { @count(name, old @graph_count) == (counts.get(name) else 0) }
  claim every graph in 0..old @graph_count {
    every name: Name { @count(name, graph) == (old self).count(name, graph) }
  }

  for name, count in counts {
    invariant every list in @lists {
      every posting in list { posting.graph <= @graph_count }
    }

    invariant every list in @lists { list.all_distinct(it => it.graph) }
    invariant every other, list in @lists {
      if _rest.has(other) {
        every posting in list { posting.graph < @graph_count }
      }
    }

    invariant every other: Name {
      @count(other, @graph_count) == if _rest.has(other) { 0 } else { counts.get(other) else 0 }
    }

    invariant every graph in 0..@graph_count {
      every other: Name { @count(other, graph) == (old self).count(other, graph) }
    }

    if name >= @lists.size { @lists.grow_to(name + 1, []) }
    @lists[name].push(Posting { graph: @graph_count, count })
  }

  @graph_count += 1
}

// How many graphs have a pattern that at least one of them has.
pub fn Postings.graphs_with(self, name: Name) -> Size {
  proved require @has(name)

  @lists[name].size
}

pub spec fn Postings.has(self, name: Name) -> Bool { name < @lists.size }

// Returns each graph's raw score against a query that has these counts.
pub fn Postings.raw_scores(self, measure: Measure, counts: Map<Name, Int>) -> List<Int> {
  proved require every _, count in counts { count >= 0 }

  claim result.size == @graph_count
  claim every graph, total in result {
    total == counts.entry_list().sum(it => contribution(measure, it.value, @count(it.key, graph)))
  }

  var totals = List.filled(@graph_count, 0)
  for at in 0..counts.size {
    postings = @lists.get(counts.key_at(at)) else continue  // Only the query has this pattern.
    add_contributions(edit totals, measure, counts.value_at(at), postings)
  }

  totals
}

fn add_contributions(edit totals: [Int], measure: Measure, count: Int, postings: [Posting]) {
  proved require every posting in postings { posting.graph < totals.size }
  proved require count >= 0, postings.all_distinct(it => it.graph)

  claim totals.size == old totals.size
  claim every graph, total in totals {
    total == (old totals)[graph] + contribution(measure, count, count_in(postings, graph))
  }

  for posting in postings {
    totals[posting.graph] = plus_contribution(totals[posting.graph], measure, count, posting.count)
  }
}
