import lookalike { Graph, arrow, edge }
import ../core/relabeling { relabel }
import ../core/vocabularies { Vocabulary }
import ./model
import ./samples { Depth, Sample }

fn names_of(graph: Graph, depth: Size) -> List<Size> {
  var vocabulary = Vocabulary()
  relabel(graph, depth, Vocabulary(), edit vocabulary)
}

test "the ends of a path are told from its middle, and an arrow's ends from each other" {
  path = names_of(Graph(["a", "a", "a"], [edge(0, 1), edge(1, 2)]), 1)
  expect path[0] == path[1] == path[2]
  expect path[3] == path[5] and path[3] != path[4]

  step = names_of(Graph(["a", "a"], [arrow(0, 1)]), 1)
  expect step[2] != step[3]
}

test "two names are equal just when their neighborhoods are" (
  stored: Sample,
  query: Sample,
  depth: Depth,
) {
  var known = Vocabulary(), added = Vocabulary()
  stored_names = relabel(stored.graph(), depth, Vocabulary(), edit known)
  names = stored_names + relabel(query.graph(), depth, known, edit added)
  spelled = model.neighborhoods(stored.graph(), depth) + model.neighborhoods(query.graph(), depth)
  expect names.size == spelled.size
  for i in 0..names.size {
    for j in 0..i { expect (names[i] == names[j]) == (spelled[i] == spelled[j]) }
  }
}
