// Finds the workflows that are built like a new one, and shows why the best of them matches.
import lookalike { Graph, Index, arrow }

fn workflows() -> Index {
  var index = Index(depth: 2)
  index.add(
    "publish an article",
    Graph(
      ["draft", "review", "revise", "publish", "notify"],
      [arrow(0, 1), arrow(1, 2, "rejected"), arrow(2, 1), arrow(1, 3, "approved"), arrow(3, 4)],
    ),
  )

  index.add(
    "claim expenses",
    Graph(
      ["draft", "review", "pay", "notify"],
      [arrow(0, 1), arrow(1, 2, "approved"), arrow(1, 3, "rejected"), arrow(2, 3)],
    ),
  )

  index.add(
    "nightly backup",
    Graph(["snapshot", "upload", "notify"], [arrow(0, 1), arrow(1, 1, "failed"), arrow(1, 2)]),
  )

  index
}

fn main() {
  index = workflows()
  release_notes = Graph(
    ["draft", "review", "revise", "publish", "translate"],
    [arrow(0, 1), arrow(1, 2, "rejected"), arrow(2, 1), arrow(1, 3, "approved"), arrow(3, 4)],
  )

  matches = index.search(release_notes)
  Console.print("Workflows like \"release notes\":")
  for found in matches { Console.print("  {found.score.to_fixed(2)}  {found.key}") }

  best = matches.first() else return
  why = index.explain(release_notes, best.key)
  Console.print("\nWhat each step shares with \"{best.key}\", of a raw score of {why.raw_score}:")
  for node, share in why.query_nodes {
    reach = if share.shared_depth is some(depth) { "alike to depth {depth}" } else { "not there" }
    Console.print("  {share.contribution}  {release_notes.labels[node].pad_end(10)} {reach}")
  }

  Console.print("\nThe most telling of {why.patterns.size} shared patterns:")
  for pattern in why.patterns.first_items(2) {
    Console.print("\nDepth {pattern.depth}, in {pattern.graph_count} of {index.size()} workflows:")
    Console.print(pattern.expand())
  }
}
