#!/bin/sh
# Places outside 1 to 6 are refused as a line limit of 0 is: a literal doesn't compile, and any
# other number stops the caller. A test inside the package can show neither.
set -eu
package=$PWD
folder=$(mktemp -d)
trap 'rm -rf "$folder"' EXIT
cd "$folder"

stet new user tool empty
cd user
rm -f src/*.tests
stet add "$package" graphs/lookalike
cat > src/main.stet <<'END'
import graphs/lookalike { Graph, Index }

fn main() {
  places = Env.args()[1].to_int() else panic("not a number")
  var index = Index()
  index.add("one", Graph(["a"], []))
  query = Graph(["a", "b", "c", "d"], [])
  score = match Env.args()[0] {
    "search" => index.search(query, places: places)[0].score
    "explain" => index.explain(query, "one", places: places).score
    "explain_by" => index.explain_by(query, "one", :cosine, places: places).score
    else => panic("not a call")
  }

  Console.print("{score}")
}
END
stet build
cp src/main.stet template

expect_refusal() {
  words=$1
  shift
  if "$@" > output 2>&1 || ! grep -qF "$words" output; then
    echo "$* wasn't refused with: $words"
    cat output
    exit 1
  fi
}

for call in search explain explain_by; do
  for places in 1 6; do
    test "$(tmp/main $call $places)" = 0.5
  done

  for places in -1 0 7; do
    expect_refusal 'stopped: Where' tmp/main $call $places
    sed "/\"$call\"/s/places: places/places: $places/" template > src/main.stet
    expect_refusal literal-range stet check
  done
done
