import leb128
import random
import ../tests/model
import ../tests/samples { Depth, Sample }
import ./graphs { Edge }

fn read_size(bytes: [u8], edit at: Int) -> Size {
  Size(leb128.read(bytes, edit at) else panic("a number is cut short"))
}

fn read_text(bytes: [u8], edit at: Int) -> List<u8> {
  size = read_size(bytes, edit at)
  at += size
  bytes[at - size..at]
}

fn read_node(bytes: [u8], edit at: Int, edit labels: List<List<u8>>) -> Int {
  number = read_size(bytes, edit at)
  if number > 0 { return number - 1 }

  shared = read_size(bytes, edit at)
  start: List<u8> = if labels.last() is some(last) { last[..shared] } else { [] }
  labels.push(start + read_text(bytes, edit at))
  labels.size - 1
}

// The graph that an excerpt's bytes describe, read with no help from the query.
fn read_back(excerpt: Excerpt) -> Graph {
  bytes = excerpt.bytes.value[..excerpt.size]
  var labels = List<List<u8>>(), edges = List<Edge>(), at = 0
  while at < bytes.size {
    near = read_node(bytes, edit at, edit labels)
    direction = Direction.all[read_size(bytes, edit at)]
    label = read_text(bytes, edit at).into_text_lossy()
    for _ in 0..read_size(bytes, edit at) {
      far = read_node(bytes, edit at, edit labels)
      (from, to) = if direction == :incoming { (far, near) } else { (near, far) }
      edges.push(Edge { from, to, label, is_directed: direction != :undirected })
    }
  }

  Graph(labels.map(it => (copy it).into_text_lossy()), edges)
}

// If each excerpt can be read back as its own neighborhood, different ones can't share an excerpt.
fn expect_whole_neighborhoods(graph: Graph, centers: [(Int, Size)]) {
  excerpts = excerpts_of(graph, centers)
  expect excerpts.size == centers.size
  for at, (node, depth) in centers {
    if excerpts[at] is some(excerpt) {
      expect model.neighborhood(read_back(excerpt), excerpt.center - 1, depth)
        == model.neighborhood(graph, node, depth)
    } else {
      expect depth == 0 or graph.edges.all(it => it.from != node and it.to != node)
    }
  }
}

fn random_centers(graph: Graph, depth: Size, edit rng: random.Rng) -> List<(Int, Size)> {
  List.filled_by(graph.labels.size * 2, _ => (rng.below(graph.labels.size), rng.below(depth + 1)))
}

test "an excerpt has its whole neighborhood, whichever were written before it" (
  sample: Sample,
  depth: Depth,
  seed: u16,
) {
  var rng = random.new(seed)
  graph = sample.graph()
  expect_whole_neighborhoods(graph, random_centers(graph, depth, edit rng))
}

test "no label can pass for another, or for a number" (seed: u16) {
  // The first two start with the same byte, and the long ones have sizes of two bytes.
  labels: List<Text> = ["é", "è", "", "\u{0}", "\u{1}\u{0}", "a", "a".repeat(128), "a".repeat(200)]
  var rng = random.new(seed)
  graph = Graph(
    List.filled_by(12, _ => labels[rng.below(labels.size)]),
    List.filled_by(12, _ => Edge {
      from: rng.below(12),
      to: rng.below(12),
      label: labels[rng.below(labels.size)],
      is_directed: rng.below(2) == 0,
    }),
  )

  expect_whole_neighborhoods(graph, random_centers(graph, 2, edit rng))
}

test "a node's number and a run's count may take more than a byte" {
  star = Graph(
    List.filled_by(300, node => "n{node}"),
    List.filled_by(299, at => Edge { from: 0, to: at + 1 }) + [Edge { from: 298, to: 299 }],
  )

  expect_whole_neighborhoods(star, [(1, 1), (0, 1), (299, 2)])
}

test "reordering a query's edges, or turning undirected ones around, keeps its excerpts" (
  sample: Sample,
  depth: Depth,
  seed: u16,
) {
  var rng = random.new(seed)
  graph = sample.graph()
  var edges =
    graph.edges.map(it => if it.is_directed { it } else { Edge { ..it, from: it.to, to: it.from } })

  rng.shuffle(edit edges)
  centers = random_centers(graph, depth, edit rng)
  others = excerpts_of(Graph(graph.labels, edges), centers)
  for at, excerpt in excerpts_of(graph, centers) {
    if excerpt is some(mine) { expect others[at] is some(theirs) and mine.matches(theirs) }
  }
}
