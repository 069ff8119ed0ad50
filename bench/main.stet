// Times the package on many small graphs and on a few huge ones, and checks that the scores agree.
import lookalike { Edge, Graph, Index, Measure, edge }
import random
import ./stars { star }

const atoms: List<Text> = ["C", "C", "C", "C", "C", "C", "N", "O", "O", "S"]

// A tree with a few rings, roughly like a molecule.
fn molecule(size: Size, seed: Int) -> Graph {
  var rng = random.new(seed), edges = List<Edge>()
  for node in 1..size {
    bond = if rng.below(6) == 0 { "double" } else { "single" }
    edges.push(edge(node, node - 1 - rng.below(min(node, 2)), bond))
    if node >= 5 and rng.below(10) == 0 { edges.push(edge(node, node - 5, "single")) }
  }

  Graph(List.filled_by(size, _ => atoms[rng.below(atoms.size)]), edges)
}

fn time<E>(title: Str, graph_count: Size, make: fn(Int) -> Graph fails E) {
  var index = Index(depth: 3), adding = 0s
  for at in 0..graph_count {
    graph = make(at)
    start = Clock.monotonic()
    index.add("{at}", graph)
    adding += Clock.monotonic() - start
  }

  Console.print("{title}: added in {adding}")

  // A graph of the same kind that isn't in the index has patterns that are missing.
  stranger = make(graph_count)
  start = Clock.monotonic()
  why = index.explain_by(stranger, "0", :coverage)
  Console.print("  {why.missing.size} missing patterns in {Clock.monotonic() - start}")
  if why.raw_score + why.missing.sum(it => it.shortfall) != stranger.labels.size * 4 {
    panic("the shortfalls don't make up the total")
  }

  queries = List.filled_by(min(graph_count, 100), at => make(at))
  for measure in Measure.all { time_queries(index, queries, measure) }
}

fn time_queries(index: Index, queries: [Graph], measure: Measure) {
  var searching = 0s, explaining = 0s
  for query in queries {
    start = Clock.monotonic()
    best = index.search(query, measure: measure)[0]
    searched = Clock.monotonic()
    patterns = if measure == :cosine {
      index.explain(query, best.key).patterns
    } else {
      index.explain_by(query, best.key, measure).patterns
    }

    expansion = patterns[0].expand()
    searching += searched - start
    explaining += Clock.monotonic() - searched

    if best.score != 1.0 or expansion.is_empty() { panic("a graph should match itself") }
    if patterns.sum(it => it.contribution) != best.raw_score { panic("the scores differ") }
  }

  count = queries.size
  Console.print("  {measure.name}: search {searching / count}, explain {explaining / count}")
}

fn main() {
  time("100,000 graphs of 25 nodes", 100_000, seed => molecule(25, seed))
  time("a graph of 1,000,000 nodes", 1, seed => molecule(1_000_000, seed))
  time("a star of 200,000 nodes", 1, seed => star(200_000 + seed))
}
