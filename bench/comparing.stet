// Times `==` on large explanations, and fails if it is wrong or slow. test/comparing.sh runs this.
import lookalike { Edge, Graph, Index, edge }
import random

fn numbered(size: Size) -> List<Text> { List.filled_by(size, node => "n{node}") }

fn mesh(size: Size) -> Graph {
  var edges = List<Edge>()
  for node in 0..size {
    for step in [1, 7, 49, 343, 2401] { edges.push(edge(node, (node + step) % size)) }
  }

  Graph(numbered(size), edges)
}

fn scattered(size: Size, edge_count: Size) -> Graph {
  var rng = random.new(1)
  Graph(numbered(size), List.filled_by(edge_count, _ => edge(rng.below(size), rng.below(size))))
}

fn star(size: Size, last_label: Str = "") -> Graph {
  edges = List.filled_by(size - 2, at => edge(0, at + 1))
  Graph(numbered(size), edges + [edge(0, size - 1, last_label)])
}

// The last graph has the key "it".
fn index_of(graphs: [Graph], depth: Size) -> Index {
  var index = Index(depth)
  for at, graph in graphs {
    index.add(if at == graphs.size - 1 { "it" } else { "{at}" }, graph)
  }

  index
}

data Wrong { what: Text }

fn insist(what: Str, is_so: Bool) {
  if not is_so { fail Wrong { what } }
}

fn compare_in_seconds<T: Equal>(title: Str, one: T, other: T, are_equal: Bool = true) {
  start = Clock.monotonic()
  insist(title, (one == other) == are_equal)
  time = Clock.monotonic() - start
  Console.print("{title}: {time}")
  insist("{title} took {time}", time < 8s)
}

fn compare_deep_indexes() {
  for (title, graph, depth) in [
    ("a mesh", mesh(10_000), 8),
    ("random", scattered(10_000, 50_000), 6),
  ] {
    index = index_of([graph], depth)
    why = index.explain_by(graph, "it", :overlap)
    insist("{title}'s patterns", why.patterns.size == 10_000 * (depth + 1))
    compare_in_seconds(title, why, index.explain_by(graph, "it", :overlap))
  }
}

fn compare_hubs() {
  graph = star(70_000)
  index = index_of([graph], 2)
  why = index.explain_by(graph, "it", :overlap)
  insist("a star's patterns", why.patterns.size == 210_000)
  compare_in_seconds("a star", why, index.explain_by(graph, "it", :overlap))
  compare_in_seconds("its cosine", index.explain(graph, "it"), index.explain(graph, "it"))

  second = index_of([Graph(["y", "z"], [edge(0, 1)]), graph], 2)
  compare_in_seconds("from two indexes", why, second.explain_by(graph, "it", :overlap))

  stranger = index_of([Graph(["z"], [])], 2)
  lacking = stranger.explain_by(graph, "it", :coverage)
  insist("a missing star's patterns", lacking.patterns == [] and lacking.missing.size == 210_000)
  compare_in_seconds("a missing star", lacking, stranger.explain_by(graph, "it", :coverage))

  (with_x, with_y) = (star(70_000, "x"), star(70_000, "y"))
  compare_in_seconds(
    "stars that differ in one edge",
    index_of([with_x], 2).explain_by(with_x, "it", :overlap),
    index_of([with_y], 2).explain_by(with_y, "it", :overlap),
    are_equal: false,
  )
}

fn main() {
  compare_deep_indexes()
  compare_hubs()
}
