// Ways of using the package that a new field or parameter could break.
import lookalike {
  Explanation, Graph, Index, Match, Measure, MeasuredExplanation, NodeShare, UnknownKey,
}
import ./examples { molecules, propanol }

test "results can be taken apart by all of their fields, and print as they did" {
  index = molecules()
  Match { key, score, raw_score } = index.search(propanol(), 1)[0]
  Explanation { score: explained, raw_score: total, query_nodes, graph_nodes: _, patterns: _ } =
    index.explain(propanol(), key)
  expect (explained, total) == (score, raw_score)

  NodeShare { shared_depth, contribution } = query_nodes[0]
  expect shared_depth == 1 and contribution / 2 == 1
  expect "{query_nodes[0]}" == "NodeShare \{ shared_depth: some(1), contribution: 3 }"
}

fn best_by(search: fn(Index, Graph, Size) -> List<Match>, index: Index, query: Graph) -> Text {
  search(index, query, 1)[0].key
}

expect best_by(Index.search, molecules(), propanol()) == "ethanol"

data Calls {
  search: fn(Index, Graph, Size, Measure) -> List<Match>,
  explain: fn(Index, Graph, Str) -> Explanation fails UnknownKey,
  explain_by: fn(Index, Graph, Str, Measure) -> MeasuredExplanation fails UnknownKey,
}

test "the calls can be stored as functions that take no places" {
  calls = Calls { search: Index.search, explain: Index.explain, explain_by: Index.explain_by }
  expect calls.search(molecules(), propanol(), 1, :overlap)[0].score == 0.75
  expect calls.explain(molecules(), propanol(), "ethanol").score == 0.944911182523068
  expect calls.explain_by(molecules(), propanol(), "ethanol", :overlap).score == 0.75
}
