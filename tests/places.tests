// Searches and explanations whose scores are rounded to a number of places.
import lookalike { Explanation, Graph, Index, Match, Measure, MeasuredExplanation, Places }
import random
import ./examples { molecules, propanol, ring }
import ./model
import ./queries { found }
import ./samples { Depth, Library, Sample, index_of, random_graph }

fn all_a(size: Size) -> Graph { Graph(List.filled(size, "a"), []) }

fn index_of_sizes(sizes: [(Str, Size)]) -> Index {
  var index = Index(depth: 0)
  for (key, size) in sizes { index.add(key, all_a(size)) }
  index
}

test "a cosine is rounded to the places that are asked for, if any" {
  index = molecules()
  expect found(index, propanol(), :cosine, 2) == [("ethanol", 0.94, 10), ("ethanal", 0.76, 8)]
  expect index.search(propanol(), places: 1).map(it => it.score) == [0.9, 0.8]
  expect index.search(propanol(), places: 6).map(it => it.score) == [0.944911, 0.755929]
  expect index.search(propanol())[0].score == 0.944911182523068
}

test "only an explanation's score is rounded" {
  plain = molecules().explain_by(propanol(), "ethanol", :overlap)
  why = molecules().explain_by(propanol(), "ethanol", :overlap, places: 1)
  expect why.score == 0.8 and why.raw_score == 6
  expect why.patterns == plain.patterns and why.missing == plain.missing
  for node, share in [5.0 / 3.0, 2.0 / 3.0, 5.0 / 3.0, 2.0] {
    expect (why.query_nodes[node].contribution - share).abs() < 1e-14
  }
}

test "a half goes up, whichever side of it the float is on" {
  index = index_of_sizes([("p", 21), ("q", 23), ("r", 25)])
  measure: Measure = each(:overlap, :coverage)
  expect found(index, all_a(40), measure, 2) == [("r", 0.63, 25), ("q", 0.58, 23), ("p", 0.53, 21)]
  expect found(index, all_a(40), measure, 3).map(it => it.1) == [0.625, 0.575, 0.525]
}

test "so does a cosine that's exactly on a half" {
  labels = "a".repeat(23) + "b".repeat(31) + "c".repeat(10) + "ddde"
  var index = Index(depth: 0)
  index.add("mix", Graph(labels.chars.map(it => "{it}"), []))
  expect found(index, all_a(1), :cosine, 2) == [("mix", 0.58, 23)]
  why = index.explain(all_a(1), "mix", places: 2)
  expect why.score == 0.58 and why.raw_score == 23
  expect index.explain_by(all_a(1), "mix", :cosine, places: 2).score == 0.58
}

test "scores that round alike keep their order, and one that rounds to 0 is still returned" {
  index = index_of_sizes([("x", 27), ("y", 29), ("z", 1)])
  expect found(index, all_a(40), :overlap, 1) == [("y", 0.7, 29), ("x", 0.7, 27), ("z", 0.0, 1)]
  expect index.search(all_a(40), 1, :overlap, places: 1).map(it => it.key) == ["y"]
}

test "a perfect match still scores 1, and an empty query 0" {
  var index = Index(depth: 2)
  for (key, size) in [("penta", 5), ("hexa", 6), ("hepta", 7), ("dodeca", 12)] {
    index.add(key, ring(size))
  }

  expect found(index, ring(6), :overlap, 2)
    == [("hexa", 1.0, 18), ("hepta", 0.86, 18), ("penta", 0.83, 15), ("dodeca", 0.5, 18)]
  why = index.explain_by(Graph([], []), "hexa", each(Measure.all), places: 2)
  expect why.score == 0.0 and why.raw_score == 0
  expect index.explain(Graph([], []), "hexa", places: 2).score == 0.0
}

test "a graph that's nearly a perfect match doesn't score 1" {
  query = all_a(200)
  index = index_of([Graph(all_a(199).labels + ["b"], []), all_a(199), query], 0)
  expect found(index, query, :cosine, 2).map(it => (it.0, it.1))
    == [("1", 1.0), ("2", 1.0), ("0", 0.99)]
  expect found(index, query, each(:overlap, :coverage), 2)
    == [("2", 1.0, 200), ("1", 0.99, 199), ("0", 0.99, 199)]
}

test "nothing is rounded up to 1, to any number of places" {
  index = index_of([all_a(199)], 0)
  (places, score) = each((1, 0.9), (2, 0.99), (3, 0.995))
  expect index.search(all_a(200), measure: :overlap, places: places)[0].score == score
  expect index.explain_by(all_a(200), "0", :overlap, places).score == score
}

// Each result is the one with no places, but for its score, which is the model's.
fn expect_only_scores_rounded(graphs: [Graph], query: Graph, depth: Size, places: Places) {
  index = index_of(graphs, depth)
  for measure in Measure.all {
    var scores = Map<Text, F64>()
    for at, graph in graphs {
      scores["{at}"] = model.score_to(places, measure, query, graph, depth)
    }

    for limit in 0..=graphs.size {
      expect index.search(query, limit, measure, places)
        == index.search(query, limit, measure).map(it => Match { ..it, score: scores[it.key] })
    }

    for key, score in scores {
      expect index.explain_by(query, key, measure, places)
        == MeasuredExplanation { ..index.explain_by(query, key, measure), score }
      if measure == :cosine {
        expect index.explain(query, key, places)
          == Explanation { ..index.explain(query, key), score }
      }
    }
  }
}

test "rounding agrees with the model, and changes nothing else" (
  library: Library,
  sample: Sample,
  depth: Depth,
  places: Places,
) {
  expect_only_scores_rounded(library.map(it => it.graph()), sample.graph(), depth, places)
}

test "so it does in a large library, where many scores round alike" {
  var rng = random.new(each(0..5))
  graphs = List.filled_by(60, _ => random_graph(edit rng))
  expect_only_scores_rounded(graphs, random_graph(edit rng), 1, each(1, 2))
}
