#!/bin/sh
# A program that adds the package proves some of its claims again, and can't be released if one
# fails. So this proves a program that makes every call, and that has claims of its own about the
# matches of a search.
set -eu
package=$PWD
folder=$(mktemp -d)
trap 'rm -rf "$folder"' EXIT
cd "$folder"

stet new user tool empty
cd user
rm -f src/*.tests
stet add "$package" graphs/lookalike
cat > src/main.stet <<'END'
import graphs/lookalike {
  Graph, Index, Match, Measure, are_scores, are_scores_by, score_by, score_of,
}

fn by_cosine(index: Index, query: Graph) -> List<Match> {
  claim every it in result {
    index.graph(it.key) is some(graph)
      and are_scores(it.score, it.raw_score, query, graph, index.depth)
      and it.score == score_of(query, graph, index.depth)
  }

  claim if result.size >= 2 { index.ranks_above(query, result[0].key, result[1].key) }

  index.search(query)
}

fn by_measure(index: Index, query: Graph, measure: Measure) -> List<Match> {
  claim every it in result {
    index.graph(it.key) is some(graph)
      and are_scores_by(measure, it.score, it.raw_score, query, graph, index.depth)
      and it.score == score_by(measure, query, graph, index.depth)
  }

  index.search(query, measure: measure)
}

fn main() {
  var index = Index()
  index.add("one", Graph(["a"], []))
  query = Graph(["a", "b"], [])
  for it in by_cosine(index, query) { Console.print(it.key) }
  for it in index.explain(query, "one").patterns { Console.print(it.expand()) }
  Console.print("{index.explain(query, "one", places: 2).score}")
  for measure in Measure.all {
    for it in index.search(query, measure: measure, places: 2) { Console.print("{it.score}") }
    Console.print("{index.explain_by(query, "one", measure, places: 2).score}")
    for it in by_measure(index, query, measure) { Console.print(it.key) }
    for it in index.explain_by(query, "one", measure).missing { Console.print(it.expand()) }
  }
}
END
stet prove --thorough
