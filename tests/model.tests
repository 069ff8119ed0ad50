// A slow version of the spec, which has no internal names: it spells out each neighborhood in full.
import big
import lookalike { Graph, Measure }

// Each label is preceded by its size, so that no label can pass for punctuation.
fn spelled(label: Str) -> Text { "{label.size}:{label}" }

pub fn neighborhood(graph: Graph, node: Int, depth: Int) -> Text {
  if depth == 0 { return spelled(graph.labels[node]) }

  var links = List<Text>()
  for edge in graph.edges {
    if edge.from == node {
      mark = if edge.is_directed { ">" } else { "-" }
      links.push("{mark}{spelled(edge.label)}{neighborhood(graph, edge.to, depth - 1)}")
    }

    if edge.to == node {
      mark = if edge.is_directed { "<" } else { "-" }
      links.push("{mark}{spelled(edge.label)}{neighborhood(graph, edge.from, depth - 1)}")
    }
  }

  "({neighborhood(graph, node, depth - 1)}|{links.sorted().join(",")})"
}

// Every node's neighborhood at depth 0, then at depth 1, and so on.
pub fn neighborhoods(graph: Graph, depth: Int) -> List<Text> {
  var all = List<Text>()
  for level in 0..=depth {
    for node in 0..graph.labels.size { all.push(neighborhood(graph, node, level)) }
  }

  all
}

// The number of ways to pick equal neighborhoods, one from each graph.
pub fn raw_score(one: Graph, other: Graph, depth: Int) -> Int {
  others = neighborhoods(other, depth)
  neighborhoods(one, depth).sum(mine => others.count(theirs => theirs == mine))
}

// How many times a graph has each neighborhood.
pub fn counts(graph: Graph, depth: Int) -> Map<Text, Int> {
  var found = Map<Text, Int>()
  for pattern in neighborhoods(graph, depth) { found.increment(pattern) }
  found
}

// An overlap or a coverage, as its raw score and what that's divided by.
pub fn fraction(measure: Measure, query: Graph, graph: Graph, depth: Int) -> (Int, Int) {
  theirs = counts(graph, depth)
  raw = counts(query, depth).map((pattern, count) => min(count, theirs.get(pattern) else 0)).sum()
  query_total = query.labels.size * (depth + 1)
  graph_total = graph.labels.size * (depth + 1)
  (raw, if measure == :overlap { query_total + graph_total - raw } else { query_total })
}

// The float that's read from a decimal with these digits after its point.
pub fn written(digits: Int, places: Int) -> F64 {
  "0.{digits.zero_pad(places)}".to_float() else panic("that's a number")
}

// Rounds a score under 1 as one would by hand, given one more of its digits than is wanted. All
// nines stay as they are, since only a perfect match scores 1.
fn by_hand(digits: Int, places: Int) -> F64 {
  kept = digits / 10
  goes_up = digits % 10 >= 5 and "{kept}" != "9".repeat(places)
  written(kept + Int(goes_up), places)
}

// Two graphs' score, to a number of places.
pub fn score_to(places: Int, measure: Measure, query: Graph, graph: Graph, depth: Int) -> F64 {
  if measure == :cosine {
    return cosine_to(
      places,
      raw_score(query, graph, depth),
      raw_score(query, query, depth),
      raw_score(graph, graph, depth),
    )
  }

  (raw, whole) = fraction(measure, query, graph, depth)
  if raw == 0 { return 0.0 }
  if raw == whole { return 1.0 }

  by_hand(raw * 10.pow(places + 1) / whole, places)
}

// Finds the cosine's digits one at a time, by squaring each guess.
pub fn cosine_to(places: Int, raw: Int, one: Int, other: Int) -> F64 {
  if raw == 0 { return 0.0 }
  if product([raw, raw]) == product([one, other]) { return 1.0 }

  var digits = 0
  for place in 1..=places + 1 {
    digits *= 10
    limit = product([raw, raw, 100.pow(place)])
    while product([digits + 1, digits + 1, one, other]).compare(limit) <= 0 { digits += 1 }
  }

  by_hand(digits, places)
}

fn product(factors: [Int]) -> big.Integer {
  var total = big.Integer.from_int(1)
  for factor in factors { total = total.mul_int(factor) }
  total
}

pub fn nodes_with(graph: Graph, pattern: Str, depth: Int) -> List<Int> {
  nodes = List.filled_by(graph.labels.size, node => Int(node))
  nodes.filter(node => neighborhood(graph, node, depth) == pattern)
}

// The lines that an expansion has under a node, for labels that are plain words. They are sorted as
// text, and each is followed by its own lines in parentheses.
pub fn branches(graph: Graph, node: Int, depth: Int) -> List<Text> {
  if depth == 0 { return [] }

  var counts = Map<(Text, Text), Int>()
  for edge in graph.edges {
    for (end, far_end, head, tail) in [
      (edge.from, edge.to, "", ">"),
      (edge.to, edge.from, "<", ""),
    ] {
      if end != node { continue }

      mark = if edge.is_directed { "{head}-{edge.label}-{tail}" } else { "-{edge.label}-" }
      below = branches(graph, far_end, depth - 1).join(",")
      counts.increment(("{mark} {graph.labels[far_end]}", below))
    }
  }

  counts
    .map(((line, below), count) => { "{if count > 1 { "{count} x " } else { "" }}{line}({below})" })
    .sorted()
}
