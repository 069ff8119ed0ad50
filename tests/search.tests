// Which graphs a search returns, in what order, and with what scores.
import lookalike { DuplicateKey, Graph, Index, Match, Measure, arrow, edge }
import random
import ./examples { ring }
import ./model
import ./samples { Depth, Library, Sample, index_of, random_graph }

fn chain(size: Size) -> Graph {
  Graph(List.filled(size, "C"), List.filled_by(size - 1, at => edge(at, at + 1)))
}

test "a score worked out by hand" {
  ethanol = Graph(["C", "C", "O"], [edge(0, 1), edge(1, 2)])
  methanol = Graph(["C", "O"], [edge(0, 1)])

  // They share C (2 × 1), O (1 × 1) and an O beside a C (1 × 1). Their self scores are 8 and 4.
  expect index_of([methanol, ethanol], 1).search(ethanol) == [
    Match { key: "1", score: 1.0, raw_score: 8 },
    Match { key: "0", score: (0.5).sqrt(), raw_score: 4 },
  ]
}

test "an edge's label, direction and repeats all matter" {
  single_edges = [edge(0, 1), edge(0, 1, "x"), arrow(0, 1), arrow(1, 0)]
  var graphs = single_edges.map(only => Graph(["a", "b"], [only]))
  graphs.push(Graph(["a", "b"], [edge(0, 1), edge(0, 1)]))
  expect index_of(graphs, 1).search(graphs[each(0..5)]).map(it => it.raw_score) == [4, 2, 2, 2, 2]
}

test "what only the query has lowers the score" {
  found = index_of([Graph(["a"], [])], 1).search(Graph(["a", "x", "y", "z"], []))
  expect found == [Match { key: "0", score: 0.5, raw_score: 2 }]
}

test "equal scores are in the order of their keys, even at the limit" {
  var index = Index()
  for size in [7, 3, 9, 5, 6] { index.add("ring {size}", ring(size)) }
  expect index.search(ring(4), limit: 3).map(it => (it.key, it.score))
    == [("ring 3", 1.0), ("ring 5", 1.0), ("ring 6", 1.0)]
}

test "nothing is found where nothing is shared or asked for" {
  index = index_of([Graph([], []), ring(3)], 2)
  expect Index().search(ring(3)) == []
  expect index.search(Graph([], [])) == []
  expect index.search(Graph(["N"], [])) == []
  expect index.search(ring(3), limit: 0) == []
}

test "by default, patterns reach two edges and a search returns ten matches" {
  var index = Index()
  for size in 3..15 { index.add("ring {size}", ring(size)) }
  expect index.depth == 2
  expect index.search(ring(3)).size == 10
}

test "a key that's in use is refused, and its graph stays" {
  var index = index_of([ring(3)], 2)
  expect index.add("0", Graph(["N"], [])) fails DuplicateKey { key: "0" }
  expect index.size() == 1 and index.has("0") and not index.has("1")
  expect index.search(ring(3)) == [Match { key: "0", score: 1.0, raw_score: 27 }]
}

fn model_match(measure: Measure, key: Str, query: Graph, graph: Graph, depth: Size) -> Match {
  if measure == :cosine {
    pairs = model.raw_score(query, graph, depth)
    selves = model.raw_score(query, query, depth) * model.raw_score(graph, graph, depth)
    return Match { key, score: (F64(pairs * pairs) / F64(selves)).sqrt(), raw_score: pairs }
  }

  (raw_score, whole) = model.fraction(measure, query, graph, depth)
  Match { key, score: F64(raw_score) / F64(whole), raw_score }
}

fn expect_model_ranking(measure: Measure, graphs: [Graph], query: Graph, depth: Size) {
  var expected = List<(Int, Match)>()
  for at, graph in graphs {
    found = model_match(measure, "{at}", query, graph, depth)
    size = if measure == :coverage { graph.labels.size } else { 0 }
    if found.raw_score > 0 { expected.push((size, found)) }
  }

  // Scores of graphs this small are equal just when their floats are.
  expected.sort_by(((size, it)) => (-it.score, size, it.key[..]))
  expect expected.all(((_, it)) => 0.0 < it.score <= 1.0)

  index = index_of(graphs, depth)
  for limit in 0..=graphs.size + 1 {
    expect index.search(query, limit, measure) == expected.first_items(limit).map(it => it.1)
  }
}

test "a search by the cosine agrees with the model" (
  library: Library,
  sample: Sample,
  depth: Depth,
) {
  expect_model_ranking(:cosine, library.map(it => it.graph()), sample.graph(), depth)
}

test "a search by overlap or coverage agrees with the model" (
  library: Library,
  sample: Sample,
  depth: Depth,
) {
  for measure in [Measure.overlap, :coverage] {
    expect_model_ranking(measure, library.map(it => it.graph()), sample.graph(), depth)
  }
}

// The best matches are kept in a heap, which takes dozens of graphs to get several levels deep.
test "a search of a large library by the cosine agrees with the model" (seed: u16) {
  var rng = random.new(seed)
  graphs = List.filled_by(60, _ => random_graph(edit rng))
  expect_model_ranking(:cosine, graphs, random_graph(edit rng), 1)
}

test "a search of a large library by overlap or coverage agrees with the model" (seed: u16) {
  var rng = random.new(seed)
  graphs = List.filled_by(60, _ => random_graph(edit rng))
  for measure in [Measure.overlap, :coverage] {
    expect_model_ranking(measure, graphs, random_graph(edit rng), 1)
  }
}

test "a score is exact even where the square of a raw score is too large for an Int" {
  graph = Graph(List.filled(100_000, "a"), [])
  expect index_of([graph], 0).search(graph)
    == [Match { key: "0", score: 1.0, raw_score: 10_000_000_000 }]
}

// A longer chain has more middle for its two ends, but the cosine is within 1e-16 of 1.
test "a graph's own copy comes before one that's nearly the same, which doesn't score 1" {
  index = index_of([chain(20_001), chain(20_000)], 2)
  expect index.search(chain(20_000)).map(it => (it.key, it.score == 1.0))
    == [("1", true), ("0", false)]
  expect index.explain(chain(20_000), "0").score < 1.0
}

test "of graphs whose scores round to the same float, the more alike comes first" {
  index = index_of([chain(100_009), chain(100_002), chain(100_001)], 2)
  expect index.search(chain(100_000), limit: 2).map(it => it.key) == ["2", "1"]
}

fn mixture(carbons: Size, oxygens: Size) -> Graph {
  Graph(List.filled(carbons, "C") + List.filled(oxygens, "O"), [])
}

test "large graphs that are just as alike have one score, and are in the order of their keys" {
  matches = index_of([mixture(5004, 2001), mixture(15_012, 6003)], 0).search(mixture(7001, 5000))
  expect matches.map(it => it.key) == ["0", "1"]
  expect matches[0].score == matches[1].score
}

test "scores never rise down the matches, even where their last digits are all that differ" {
  size = each(10_000, 20_000, 30_000)
  index = index_of(List.filled_by(12, extra => chain(size + extra)), 2)
  matches = index.search(chain(size), limit: 12)
  expect matches.map(it => it.key) == List.filled_by(12, extra => "{extra}")
  expect matches.map(it => -it.score).is_sorted()
}
