// Renumbering nodes, reordering edges or adding graphs in another order changes no answer.
import lookalike { Edge, Graph, Index, Measure, edge }
import random
import ./samples { Depth, Library, Sample, index_of, joined, random_graph, shuffled }

test "no order of nodes, edges or graphs changes a score" (
  library: Library,
  sample: Sample,
  depth: Depth,
  seed: u16,
) {
  graphs = library.map(it => it.graph()) + [sample.graph()]
  var reordered = Index(depth)
  for at, graph in reverse graphs { reordered.add("{at}", shuffled(graph, seed + at + 1).0) }

  index = index_of(graphs, depth)
  for measure in Measure.all {
    expect reordered.search(shuffled(sample.graph(), seed).0, measure: measure)
      == index.search(sample.graph(), measure: measure)
  }
}

fn dense(seed: Int, extra_edges: Size) -> Graph {
  var rng = random.new(seed)
  Graph(
    List.filled_by(20, node => "{node % 3}"),
    List.filled_by(2000 + extra_edges, _ => Edge {
      from: rng.below(20),
      to: rng.below(20),
      label: "{rng.below(3)}",
      is_directed: rng.below(2) == 0,
    }),
  )
}

// Generated samples are small, but a long list of links is sorted by a different method.
test "no order changes the score of graphs that have hundreds of edges at a node" {
  seed = each(0..5)
  graphs = [dense(seed, 0), dense(seed, 1)]
  found = index_of(graphs, 3).search(graphs[0])
  expect found.map(it => it.key) == ["0", "1"] and found[0].score == 1.0 and found[1].score < 1.0

  reordered = index_of(graphs.map(graph => shuffled(graph, seed).0), 3)
  expect reordered.search(shuffled(graphs[0], seed + 100).0) == found
}

fn expect_no_order_matters(graphs: [Graph], graph: Graph, depth: Size, seed: Int) {
  index = index_of(graphs, depth)
  var reordered = Index(depth)
  for at, stored in reverse graphs { reordered.add("{at}", shuffled(stored, seed + at + 1).0) }

  (query, numbers) = shuffled(graph, seed)
  for at in 0..graphs.size {
    before = index.explain(graph, "{at}")
    after = reordered.explain(query, "{at}")
    expect numbers.map(node => after.query_nodes[node]) == before.query_nodes
    expect after.patterns.map(it => (it.expand(), it.depth, it.contribution))
      == before.patterns.map(it => (it.expand(), it.depth, it.contribution))

    stored_numbers = shuffled(graphs[at], seed + at + 1).1
    for measure in Measure.all {
      mine = index.explain_by(graph, "{at}", measure)
      theirs = reordered.explain_by(query, "{at}", measure)
      expect (theirs.score, theirs.raw_score) == (mine.score, mine.raw_score)
      expect numbers.map(node => theirs.query_nodes[node]) == mine.query_nodes
      expect stored_numbers.map(node => theirs.graph_nodes[node]) == mine.graph_nodes
      expect theirs.patterns.map(it => (it.expand(), it.depth, it.contribution))
        == mine.patterns.map(it => (it.expand(), it.depth, it.contribution))
      expect theirs.missing.map(it => (it.expand(), it.depth, it.shortfall))
        == mine.missing.map(it => (it.expand(), it.depth, it.shortfall))
    }
  }
}

test "no order of nodes, edges or graphs changes an explanation" (
  library: Library,
  sample: Sample,
  depth: Depth,
  seed: u16,
) {
  graphs = library.map(it => it.graph()) + [sample.graph()]
  expect_no_order_matters(graphs, sample.graph(), depth, seed)
}

test "no order changes an explanation whose labels differ only in case" (seed: u16) {
  var rng = random.new(seed)
  graphs = List.filled_by(3, _ => joined(random_graph(edit rng), random_graph(edit rng)))
  expect_no_order_matters(graphs, graphs[0], 2, seed)
}

test "patterns that differ only in a branch's count are in the same order however they're numbered" {
  stars = Graph(
    ["c", "c", "x", "x", "x"],
    each([edge(0, 2), edge(1, 3), edge(1, 4)], [edge(1, 2), edge(0, 3), edge(0, 4)]),
  )

  patterns = index_of([stars], 1).explain(stars, "0").patterns
  expect patterns.filter(it => it.depth == 1 and it.label == "c").map(it => it.expand())
    == ["c\n  -- x", "c\n  2 x -- x"]
}
