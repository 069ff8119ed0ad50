// Times the package on many small graphs and on a few huge ones, and checks that the scores agree.
import lookalike { Edge, Graph, Index, edge }
import random

const atoms: List<Text> = ["C", "C", "C", "C", "C", "C", "N", "O", "O", "S"]

// A tree with a few rings, roughly like a molecule.
fn molecule(size: Size, seed: Int) -> Graph {
  var rng = random.new(seed), edges = List<Edge>()
  for node in 1..size {
    bond = if rng.below(6) == 0 { "double" } else { "single" }
    edges.push(edge(node, node - 1 - rng.below(min(node, 2)), bond))
    if node >= 5 and rng.below(10) == 0 { edges.push(edge(node, node - 5, "single")) }
  }

  Graph(List.filled_by(size, _ => atoms[rng.below(atoms.size)]), edges)
}

// One node with a great many neighbors, no two of them alike.
fn star(size: Size) -> Graph {
  Graph(List.filled_by(size, node => "n{node}"), List.filled_by(size - 1, at => edge(0, at + 1)))
}

fn measure<E>(title: Str, graph_count: Size, make: fn(Int) -> Graph fails E) {
  var index = Index(depth: 3), adding = 0s, searching = 0s, explaining = 0s
  for at in 0..graph_count {
    graph = make(at)
    start = Clock.monotonic()
    index.add("{at}", graph)
    adding += Clock.monotonic() - start
  }

  query_count = min(graph_count, 100)
  for at in 0..query_count {
    query = make(at)
    start = Clock.monotonic()
    best = index.search(query)[0]
    searched = Clock.monotonic()
    why = index.explain(query, best.key)
    expansion = why.patterns[0].expand()
    searching += searched - start
    explaining += Clock.monotonic() - searched

    if best.score != 1.0 or expansion.is_empty() { panic("a graph should match itself") }
    if why.patterns.sum(it => it.contribution) != best.raw_score { panic("the scores differ") }
  }

  Console.print("{title}: added in {adding}")
  Console.print("  search {searching / query_count}, explain {explaining / query_count}")
}

fn main() {
  measure("100,000 graphs of 25 nodes", 100_000, seed => molecule(25, seed))
  measure("a graph of 1,000,000 nodes", 1, seed => molecule(1_000_000, seed))
  measure("a star of 200,000 nodes", 1, _ => star(200_000))
}
