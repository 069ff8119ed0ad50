// When two explanations are equal. test/comparing.sh times it on large ones.
import lookalike { Graph, MeasuredExplanation, edge }
import ./samples { index_of }

fn against_itself(graph: Graph, depth: Size) -> MeasuredExplanation {
  index_of([graph], depth).explain_by(graph, "0", :overlap)
}

test "an explanation may be put together from the patterns of two" {
  first = against_itself(Graph(["a", "b"], [edge(0, 1, "x")]), 1)
  second = against_itself(Graph(["a", "b"], [edge(0, 1, "y")]), 1)
  for why in [first, second] {
    expect why.patterns.map(it => (it.label, it.depth)) == [("a", 1), ("b", 1), ("a", 0), ("b", 0)]
  }

  at = each(0..4)
  var mixed = copy first
  mixed.patterns[at] = second.patterns[at]
  expect (mixed == first) == (first.patterns[at].depth == 0)
}
