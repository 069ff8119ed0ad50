#!/bin/sh
# A program that adds the package proves some of its claims again, and can't be released if one
# fails. So this proves a program that makes every call.
set -eu
package=$PWD
folder=$(mktemp -d)
trap 'rm -rf "$folder"' EXIT
cd "$folder"

stet new user tool empty
cd user
rm -f src/*.tests
stet add "$package" graphs/lookalike
cat > src/main.stet <<'END'
import graphs/lookalike { Graph, Index, Measure }

fn main() {
  var index = Index()
  index.add("one", Graph(["a"], []))
  query = Graph(["a", "b"], [])
  for it in index.explain(query, "one").patterns { Console.print(it.expand()) }
  Console.print("{index.explain(query, "one", places: 2).score}")
  for measure in Measure.all {
    for it in index.search(query, measure: measure, places: 2) { Console.print("{it.score}") }
    Console.print("{index.explain_by(query, "one", measure, places: 2).score}")
    for it in index.search(query, measure: measure) { Console.print(it.key) }
    for it in index.explain_by(query, "one", measure).missing { Console.print(it.expand()) }
  }
}
END
stet prove --thorough
