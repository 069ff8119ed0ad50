// Times `==` on large explanations, and fails if it is wrong or slow. test/comparing.sh runs this.
import lookalike { Edge, Graph, Index, Measure, arrow, edge }
import random
import ./stars { numbered, star }

fn mesh(size: Size) -> Graph {
  var edges = List<Edge>()
  for node in 0..size {
    for step in [1, 7, 49, 343, 2401] { edges.push(edge(node, (node + step) % size)) }
  }

  Graph(numbered(size), edges)
}

fn scattered(size: Size, edge_count: Size) -> Graph {
  var rng = random.new(1)
  Graph(numbered(size), List.filled_by(edge_count, _ => edge(rng.below(size), rng.below(size))))
}

// The last graph has the key "it".
fn index_of(graphs: [Graph], depth: Size) -> Index {
  var index = Index(depth)
  for at, graph in graphs {
    index.add(if at == graphs.size - 1 { "it" } else { "{at}" }, graph)
  }

  index
}

data Wrong { what: Text }

fn insist(what: Str, is_so: Bool) {
  if not is_so { fail Wrong { what } }
}

fn compare_in_seconds<T: Equal>(title: Str, one: T, other: T, are_equal: Bool = true) {
  start = Clock.monotonic()
  insist(title, (one == other) == are_equal)
  time = Clock.monotonic() - start
  Console.print("{title}: {time}")
  insist("{title} took {time}", time < 8s)
}

fn compare_deep_indexes() {
  for (title, graph, depth) in [
    ("a mesh", mesh(10_000), 8),
    ("random", scattered(10_000, 50_000), 6),
  ] {
    index = index_of([graph], depth)
    why = index.explain_by(graph, "it", :overlap)
    insist("{title}'s patterns", why.patterns.size == 10_000 * (depth + 1))
    compare_in_seconds(title, why, index.explain_by(graph, "it", :overlap))
  }
}

fn compare_hubs() {
  graph = star(70_000)
  index = index_of([graph], 2)
  why = index.explain_by(graph, "it", :overlap)
  insist("a star's patterns", why.patterns.size == 210_000)
  compare_in_seconds("a star", why, index.explain_by(graph, "it", :overlap))
  compare_in_seconds("its cosine", index.explain(graph, "it"), index.explain(graph, "it"))

  second = index_of([Graph(["y", "z"], [edge(0, 1)]), graph], 2)
  compare_in_seconds("from two indexes", why, second.explain_by(graph, "it", :overlap))

  stranger = index_of([Graph(["z"], [])], 2)
  lacking = stranger.explain_by(graph, "it", :coverage)
  insist("a missing star's patterns", lacking.patterns == [] and lacking.missing.size == 210_000)
  compare_in_seconds("a missing star", lacking, stranger.explain_by(graph, "it", :coverage))

  (with_x, with_y) = (star(70_000, "x"), star(70_000, "y"))
  compare_in_seconds(
    "stars that differ in one edge",
    index_of([with_x], 2).explain_by(with_x, "it", :overlap),
    index_of([with_y], 2).explain_by(with_y, "it", :overlap),
    are_equal: false,
  )
}

// Every node has an arrow to or from one of a few hubs, and the hubs are joined in a ring.
fn hubs(size: Size, edit rng: random.Rng) -> Graph {
  count = 2 + rng.below(3)
  edges = List.filled_by(size, node => {
    hub = if node < count { (node + 1) % count } else { rng.below(count) }
    label = "e{rng.below(3)}"
    if rng.below(2) == 0 { arrow(hub, node, label) } else { arrow(node, hub, label) }
  })

  Graph(numbered(size), edges)
}

fn with_few_labels(graph: Graph, edit rng: random.Rng) -> Graph {
  Graph(graph.labels.map(_ => "n{rng.below(3)}"), graph.edges)
}

// How the second query differs from the first.
table Revision    | keeps_equal: Bool {
  unchanged       | true
  edges_reordered | true
  tip_relabeled   | false
  tips_swapped    | false
}

// The graph with a tail, which ends in a fork that no large neighborhood reaches. Its patterns are
// listed after the others of their depth, so that many equal ones come before any that differs.
fn revised(graph: Graph, depth: Size, revision: Revision, edit rng: random.Rng) -> Graph {
  var labels = copy graph.labels, edges = copy graph.edges, fork = 0
  for _ in 0..=depth {
    edges.push(edge(fork, labels.size))
    fork = labels.size
    labels.push("tail{fork}")
  }

  edges.push(edge(fork, fork + 1))
  edges.push(edge(fork, fork + 2, if revision == :tip_relabeled { "new" } else { "" }))
  labels.extend(if revision == :tips_swapped { ["tip2", "tip1"] } else { ["tip1", "tip2"] })
  if revision == :edges_reordered {
    edges = edges.map(it => if it.is_directed { it } else { edge(it.to, it.from, it.label) })
    rng.shuffle(edit edges)
  }

  Graph(labels, edges)
}

// A busy machine can slow any one try, so this takes up to three.
fn keeps_pace<T: Equal + Owned, E>(title: Str, are_equal: Bool, make: fn() -> (T, T) fails E) {
  for _ in 0..3 {
    start = Clock.monotonic()
    (one, other) = make()
    made = Clock.monotonic()
    insist(title, (one == other) == are_equal)
    (making, comparing) = (made - start, Clock.monotonic() - made)
    Console.print("{title}: made in {making}, compared in {comparing}")
    if comparing < making * 8 { return }
  }

  fail Wrong { what: "{title} takes far longer to compare than to make" }
}

// Whatever the graph, depth and measure, and whether or not anything has changed, comparing two
// explanations from different indexes takes at most a few times as long as making them.
fn compare_every_kind(seed: Int) {
  var rng = random.new(seed)
  for (kind, graph, depth) in [
    ("a star", star(15_000), 2 + rng.below(3)),
    ("a few hubs", hubs(15_000, edit rng), 3 + rng.below(3)),
    ("a mesh", mesh(5000), 6 + rng.below(3)),
    ("few labels", with_few_labels(scattered(5000, 15_000), edit rng), 6 + rng.below(3)),
  ] {
    before = revised(graph, depth, :unchanged, edit rng)
    first = index_of([before], depth)
    stranger = index_of([Graph(["z"], [])], depth)
    for revision in Revision.all {
      after = revised(graph, depth, revision, edit rng)
      second = index_of([Graph(["y", "z"], [edge(0, 1)]), after], depth)
      measure = Measure.all[rng.below(3)]
      title = "{kind} at depth {depth}, {revision.name}"
      keeps_pace("{title}, plain", revision.keeps_equal, () => {
        (first.explain(before, "it"), second.explain(after, "it"))
      })

      keeps_pace("{title}, by {measure.name}", revision.keeps_equal, () => {
        (first.explain_by(before, "it", measure), second.explain_by(after, "it", measure))
      })

      keeps_pace("{title}, missing", revision.keeps_equal, () => {
        (stranger.explain_by(before, "it", :overlap), stranger.explain_by(after, "it", :overlap))
      })
    }
  }
}

fn main() {
  compare_every_kind(seed: 1)
  compare_deep_indexes()
  compare_hubs()
}
