// The text of a pattern's expansion.
import lookalike { Graph, SharedPattern, arrow, edge }
import random
import ./model
import ./samples { Depth, Sample, index_of, joined, random_graph, shuffled }

fn pattern_at(graph: Graph, node: Int, depth: Size) -> SharedPattern {
  patterns = index_of([graph], depth).explain(graph, "0").patterns
  patterns.first_where(it => it.depth == depth and it.query_nodes.has(node))
    else panic("no pattern")
}

fn acetone() -> Graph {
  Graph(["C", "O", "C", "C"], [edge(0, 1, "double"), edge(0, 2, "single"), edge(0, 3, "single")])
}

test "an expansion shows directions and edge labels" {
  graph = Graph(["review", "draft", "ship", "notes"], [arrow(1, 0), arrow(0, 2, "ok"), edge(3, 0)])
  expect pattern_at(graph, 0, 0).expand() == "review"
  expect pattern_at(graph, 0, 1).expand() == "review\n  -ok-> ship\n  <-- draft\n  -- notes"
}

test "a loop is shown from both of its ends" {
  graph = Graph(["a"], [edge(0, 0), arrow(0, 0, "retry")])
  expect index_of([graph], 1).explain(graph, "0").patterns[0].expand()
    == "a\n  -retry-> a\n  <-retry- a\n  2 x -- a"
}

test "equal branches are counted, and the farthest lines are the first to go" {
  pattern = pattern_at(acetone(), 0, 2)
  expect pattern.expand(5) == "C\n  -double- O\n    -double- C\n  2 x -single- C\n    -single- C"
  expect pattern.expand(4) == "C\n  -double- O\n    -double- C\n  2 x -single- C ..."
  expect pattern.expand(3) == "C\n  -double- O ...\n  2 x -single- C ..."
  expect pattern.expand(2) == "C ...\n  -double- O ..."
  expect pattern.expand(1) == "C ..."
}

test "a label can't pass for part of the tree" {
  graph = Graph(["a\n  -- b", "", "c ...", "\"é\\"], [edge(0, 1), edge(0, 2, "->"), edge(0, 3)])
  expect pattern_at(graph, 0, 1).expand().lines()
    == [`"a\u{0a}  -- b"`, `  -- ""`, `  -- "\"é\\"`, `  -"->"- "c ..."`]
}

test "only a label of ASCII letters, digits and underscores goes without quotes" {
  char = Char(u8(each(0..=255)))
  is_plain = char is 'a'..='z' | 'A'..='Z' | '0'..='9' | '_'
  graph = Graph(["a{char}", "b"], [edge(0, 1, "{char}")])
  lines = pattern_at(graph, 0, 1).expand().lines()
  if is_plain {
    expect lines == ["a{char}", "  -{char}- b"]
  } else {
    expect lines.size == 2 and lines[0].starts_with(`"a`) and lines[1].starts_with(`  -"`)
    expect lines.all(line => line.chars.all(it => not it.is_unsafe_to_print()))
  }
}

test "characters beyond ASCII that are unsafe to print are escaped" {
  expect pattern_at(Graph(["a\u{202e}b\u{2028}"], []), 0, 0).expand() == `"a\u{202e}b\u{2028}"`
}

test "a pattern whose tree is far too large to write is cut short" {
  graph = Graph(["a", "b", "c"], [edge(0, 1), edge(1, 2), edge(2, 0)])
  expect pattern_at(graph, 0, 500).expand().lines().size == 40
}

// Reads an expansion's lines back into the form that the model writes.
fn read_branches(lines: [Str], indent: Str) -> List<Text> {
  var branches = List<Text>(), end = lines.size
  for at, line in reverse lines {
    text = line.strip_prefix(indent) else panic("a line isn't indented")
    if text.starts_with(" ") { continue }

    branches.push("{text}({read_branches(lines[at + 1..end], "{indent}  ").join(",")})")
    end = at
  }

  branches.sorted()
}

// A whole expansion has to be the model's neighborhood at each of these nodes.
fn expect_neighborhood(expansion: Str, graph: Graph, nodes: [Int], depth: Size) {
  lines = expansion.lines()
  for node in nodes {
    expect lines[0] == graph.labels[node]
    expect read_branches(lines[1..], "  ") == model.branches(graph, node, depth)
  }
}

test "an expansion is the neighborhood that its nodes have" (sample: Sample, depth: Depth) {
  graph = sample.graph()
  for pattern in index_of([graph], depth).explain(graph, "0").patterns {
    text = pattern.expand(Int.max_value())
    expect_neighborhood(text, graph, pattern.graph_nodes, pattern.depth)

    lines = text.lines()
    cut = pattern.expand(4)
    expect cut.lines().size == min(lines.size, 4) and cut.contains("...") == (lines.size > 4)
  }
}

// The two graphs have a part in common, and each has a part of its own.
test "an expansion is a neighborhood that two different graphs both have" (
  seed: u16,
  depth: Depth,
) {
  var rng = random.new(seed)
  common = random_graph(edit rng)
  stored = joined(common, random_graph(edit rng))
  query = shuffled(joined(common, random_graph(edit rng)), seed).0
  for pattern in index_of([stored], depth).explain(query, "0").patterns {
    text = pattern.expand(Int.max_value())
    expect_neighborhood(text, query, pattern.query_nodes, pattern.depth)
    expect_neighborhood(text, stored, pattern.graph_nodes, pattern.depth)
  }
}

test "a missing pattern's expansion is a neighborhood that the query has" (
  seed: u16,
  depth: Depth,
) {
  var rng = random.new(seed)
  common = random_graph(edit rng)
  index = index_of([joined(common, random_graph(edit rng)), random_graph(edit rng)], depth)
  query = shuffled(joined(common, random_graph(edit rng)), seed).0
  for pattern in index.explain_by(query, "0", :coverage).missing {
    text = pattern.expand(Int.max_value())
    expect_neighborhood(text, query, pattern.query_nodes, pattern.depth)
  }
}

// Cuts a whole expansion down to its nearest lines, and marks each line that has lost a child.
fn cut_to(lines: [Str], max_lines: Size) -> List<Text> {
  indents = lines.map(line => line.size - line.trim_start().size)
  nearest_first = List.filled_by(lines.size, at => Int(at)).sorted_by(at => indents[at])
  kept = nearest_first.first_items(max_lines).sorted()
  var marked = Set<Int>()
  for at in nearest_first[kept.size..] {
    marked.add(indents[..at].find_last_where(it => it < indents[at]) else panic("it has no parent"))
  }

  kept.map(at => "{lines[at]}{if marked.has(at) { " ..." } else { "" }}")
}

test "a short expansion has the nearest lines, and marks just those that lost a neighbor" (
  seed: u16,
) {
  var rng = random.new(seed)
  pattern = pattern_at(joined(random_graph(edit rng), random_graph(edit rng)), 0, 3)
  whole = pattern.expand(Int.max_value())
  for max_lines in 1..=min(whole.lines().size + 1, 40) {
    expect pattern.expand(max_lines) == cut_to(whole.lines(), max_lines).join("\n")
  }
}
