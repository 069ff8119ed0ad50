import lookalike { Graph, Index, SharedPattern, arrow, edge }
import ./model
import ./samples { Depth, Library, Sample, index_of, shuffled }

fn pattern_at(graph: Graph, node: Int, depth: Size) -> SharedPattern {
  patterns = index_of([graph], depth).explain(graph, "0").patterns
  patterns.first_where(it => it.depth == depth and it.query_nodes.has(node))
    else panic("no pattern")
}

fn acetone() -> Graph {
  Graph(["C", "O", "C", "C"], [edge(0, 1, "double"), edge(0, 2, "single"), edge(0, 3, "single")])
}

test "an expansion shows directions and edge labels" {
  graph = Graph(["review", "draft", "ship", "notes"], [arrow(1, 0), arrow(0, 2, "ok"), edge(3, 0)])
  expect pattern_at(graph, 0, 0).expand() == "review"
  expect pattern_at(graph, 0, 1).expand() == "review\n  -ok-> ship\n  <-- draft\n  -- notes"
}

test "equal branches are counted, and the farthest lines are the first to go" {
  pattern = pattern_at(acetone(), 0, 2)
  expect pattern.expand(5) == "C\n  -double- O\n    -double- C\n  2 x -single- C\n    -single- C"
  expect pattern.expand(4) == "C\n  -double- O\n    -double- C\n  2 x -single- C ..."
  expect pattern.expand(3) == "C\n  -double- O ...\n  2 x -single- C ..."
  expect pattern.expand(2) == "C ...\n  -double- O ..."
  expect pattern.expand(1) == "C ..."
}

test "a label can't pass for part of the tree" {
  graph = Graph(["a\n  -- b", "", "c ...", "\"é\\"], [edge(0, 1), edge(0, 2, "->"), edge(0, 3)])
  expect pattern_at(graph, 0, 1).expand().lines()
    == [`"a\u{0a}  -- b"`, `  -- ""`, `  -- "\"é\\"`, `  -"->"- "c ..."`]
}

test "only a label of ASCII letters, digits and underscores goes without quotes" {
  char = Char(u8(each(0..=255)))
  is_plain = char is 'a'..='z' | 'A'..='Z' | '0'..='9' | '_'
  graph = Graph(["a{char}", "b"], [edge(0, 1, "{char}")])
  lines = pattern_at(graph, 0, 1).expand().lines()
  if is_plain {
    expect lines == ["a{char}", "  -{char}- b"]
  } else {
    expect lines.size == 2 and lines[0].starts_with(`"a`) and lines[1].starts_with(`  -"`)
    expect lines.all(line => line.chars.all(it => not it.is_unsafe_to_print()))
  }
}

test "a pattern whose tree is far too large to write is cut short" {
  graph = Graph(["a", "b", "c"], [edge(0, 1), edge(1, 2), edge(2, 0)])
  expect pattern_at(graph, 0, 500).expand().lines().size == 40
}

// Reads an expansion's lines back into the form that the model writes.
fn read_branches(lines: [Str], indent: Str) -> List<Text> {
  var branches = List<Text>(), end = lines.size
  for at, line in reverse lines {
    text = line.strip_prefix(indent) else panic("a line isn't indented")
    if text.starts_with(" ") { continue }

    branches.push("{text}({read_branches(lines[at + 1..end], "{indent}  ").join(",")})")
    end = at
  }

  branches.sorted()
}

test "an expansion is the neighborhood that its nodes have" (sample: Sample, depth: Depth) {
  graph = sample.graph()
  for pattern in index_of([graph], depth).explain(graph, "0").patterns {
    text = pattern.expand(Int.max_value())
    lines = text.lines()
    for node in pattern.graph_nodes {
      expect lines[0] == graph.labels[node]
      expect read_branches(lines[1..], "  ") == model.branches(graph, node, pattern.depth)
    }

    cut = pattern.expand(4)
    expect cut.lines().size == min(lines.size, 4) and cut.contains("...") == (lines.size > 4)
  }
}

test "no order of nodes, edges or graphs changes an explanation" (
  library: Library,
  sample: Sample,
  depth: Depth,
  seed: u16,
) {
  graphs = library.map(it => it.graph()) + [sample.graph()]
  index = index_of(graphs, depth)
  var reordered = Index(depth)
  for at, graph in reverse graphs { reordered.add("{at}", shuffled(graph, seed + at + 1).0) }

  (query, numbers) = shuffled(sample.graph(), seed)
  for at in 0..graphs.size {
    before = index.explain(sample.graph(), "{at}")
    after = reordered.explain(query, "{at}")
    expect numbers.map(node => after.query_nodes[node]) == before.query_nodes
    expect after.patterns.map(it => (it.expand(), it.depth, it.contribution))
      == before.patterns.map(it => (it.expand(), it.depth, it.contribution))
  }
}
