// How the three measures differ.
import lookalike { Graph, Index, edge }
import ./examples { molecules, propanol, publishing, ring, sealing, workflows }
import ./model
import ./queries { found }
import ./samples { Depth, Sample, index_of }

test "one index serves all three measures, and the cosine is the default" {
  index = molecules()
  expect found(index, propanol(), :overlap) == [("ethanol", 0.75, 6), ("ethanal", 0.4, 4)]
  expect found(index, propanol(), :coverage) == [("ethanol", 0.75, 6), ("ethanal", 0.5, 4)]
  expect index.search(propanol()).map(it => "{it.key} {it.score.to_fixed(2)} {it.raw_score}")
    == ["ethanol 0.94 10", "ethanal 0.76 8"]
}

test "overlap and coverage tell rings apart, and of equal coverages the smaller graph comes first" {
  var index = Index(depth: 2)
  for (key, size) in [("penta", 5), ("hexa", 6), ("hepta", 7), ("dodeca", 12)] {
    index.add(key, ring(size))
  }

  expect index.search(ring(6)).map(it => it.score) == [1.0, 1.0, 1.0, 1.0]
  expect found(index, ring(6), :overlap)
    == [("hexa", 1.0, 18), ("hepta", 6.0 / 7.0, 18), ("penta", 5.0 / 6.0, 15), ("dodeca", 0.5, 18)]
  expect found(index, ring(6), :coverage)
    == [("hexa", 1.0, 18), ("hepta", 1.0, 18), ("dodeca", 1.0, 18), ("penta", 5.0 / 6.0, 15)]
}

test "a node with a loop looks like each node of a ring" {
  index = index_of([Graph(["a", "a", "a"], [edge(0, 1), edge(1, 2), edge(2, 0)])], 2)
  query = Graph(["a"], [edge(0, 0)])
  expect found(index, query, :cosine) == [("0", 1.0, 9)]
  expect found(index, query, :overlap) == [("0", 1.0 / 3.0, 3)]
  expect found(index, query, :coverage) == [("0", 1.0, 3)]
}

fn letters(text: Str) -> Graph { Graph(text.chars.map(it => "{it}"), []) }

test "equal overlaps go by key, whatever their raw scores" {
  var index = Index(depth: 0)
  for (key, labels) in [("r", "aa"), ("q", "aabbcccc"), ("p", "aabcc"), ("s", "c")] {
    index.add(key, letters(labels))
  }

  query = letters("aabb")
  expect found(index, query, :overlap) == [("p", 0.5, 3), ("q", 0.5, 4), ("r", 0.5, 2)]
  expect index.search(query, 2, :overlap).map(it => it.key) == ["p", "q"]
  expect found(index, query, :coverage) == [("q", 1.0, 4), ("p", 0.75, 3), ("r", 0.5, 2)]
}

test "even a true fragment can have a coverage under 1" {
  index = workflows()
  expect found(index, publishing(), :coverage) == [("long", 5.0 / 6.0, 5), ("back", 0.5, 3)]
  expect found(index, publishing(), :overlap) == [("long", 5.0 / 9.0, 5), ("back", 1.0 / 3.0, 3)]
}

test "an empty query finds nothing, and nor does one that shares nothing" {
  var index = workflows()
  index.add("none", Graph([], []))
  expect found(index, each(Graph([], []), sealing()), each(:overlap, :coverage)) == []
}

test "an overlap of 1 means equal counts, and a coverage of 1 that none falls short" (
  stored: Sample,
  sample: Sample,
  depth: Depth,
) {
  mine = model.counts(sample.graph(), depth)
  theirs = model.counts(stored.graph(), depth)
  index = index_of([stored.graph()], depth)
  expect found(index, sample.graph(), :overlap).any(it => it.1 == 1.0)
    == (not mine.is_empty() and mine == theirs)
  expect found(index, sample.graph(), :coverage).any(it => it.1 == 1.0)
    == (not mine.is_empty() and mine.all((pattern, count) => (theirs.get(pattern) else 0) >= count))
}
