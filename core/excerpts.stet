// Packs the edges around an explanation's patterns into bytes, so that `==` can tell that two large
// neighborhoods are the same without going through their branches.

import leb128
import ./graphs { Direction, Graph }

// A part of a query that has the whole of one pattern's neighborhood. It's the first `size` of the
// bytes, which all the patterns of a list share, and `center` is a node's number in those.
//
// The bytes are runs of edges that have the same first node, direction and label. A run has those
// three, a count, and then each edge's other node. Nodes are numbered from 1 as they appear. A new
// one is written as 0, the size of the start that its label shares with the last new one's, and the
// rest of its label. Each number is a varint, and each text follows its size.
pub type Excerpt { bytes: Frozen<List<u8>>, pub readonly size: Size, center: Size }
  claim @size <= @bytes.size

// The bytes leave nothing out, so if this is true, two patterns of the same depth have the same
// expansion. If it's false, that settles nothing, since an excerpt has other neighborhoods too.
pub fn Excerpt.matches(self, other: Excerpt) -> Bool {
  @center == other.center and @bytes.value[..@size] == other.bytes.value[..other.size]
}

// Takes a node and a depth for each of a list's patterns. One that reaches no edge may get none.
//
// Edges are written as the patterns first reach them. So a change to the query leaves the excerpts
// as they were until a pattern reaches it, and that's usually where a comparison ends.
pub fn excerpts_of(query: Graph, centers: [(Int, Size)]) -> List<Excerpt?> {
  proved require every (center, _) in centers { 0 <= center < query.labels.size }

  claim never panics
  claim result.size == centers.size

  if centers.all(((_, depth)) => depth == 0) { return centers.map(_ => none) }

  ends = ends_by_node(query)
  var writer = Writer { numbers: List.filled(ends.size, 0), depths: List.filled(ends.size, 0) }
  var sizes_and_centers = List<(Size, Size)>()
  for (center, depth) in centers {
    writer.add_neighborhood(query, ends, center, depth)
    sizes_and_centers.push((writer.bytes.size, writer.numbers[center]))
  }

  bytes = Frozen.of(writer.bytes)
  sizes_and_centers.map(((size, center)) => if center == 0 {
    none
  } else {
    Excerpt { bytes, size, center }
  })
}

// How the edge at position `edge` looks from one of its nodes. `far` is its other node.
data End { edge: Size, direction: Direction, far: Size }

spec fn are_within(ends: [End], graph: Graph) -> Bool {
  every end in ends { end.edge < graph.edges.size and end.far < graph.labels.size }
}

// A loop gets only one end, so that it's written once.
fn ends_by_node(graph: Graph) -> List<List<End>> {
  claim result.size == graph.labels.size and every ends in result { are_within(ends, graph) }

  var ends = List.filled(graph.labels.size, List<End>())
  for edge, it in graph.edges {
    forward = if it.is_directed { Direction.outgoing } else { :undirected }
    backward = if it.is_directed { Direction.incoming } else { :undirected }
    ends[it.from].push(End { edge, direction: forward, far: it.to })
    if it.to != it.from {
      ends[it.to].push(End { edge, direction: backward, far: it.from })
    }
  }

  ends
}

type Writer {
  bytes: List<u8> = [],
  // For each of the query's nodes, its number in the bytes, or 0 if it hasn't appeared.
  numbers: List<Size>,
  // For each, the greatest depth to which its neighborhood has been written.
  depths: List<Size>,
  // The nodes that have appeared, in order.
  nodes: List<Size> = [],
}
  claim @depths.size == @numbers.size and every node in @nodes { node < @numbers.size }

// A node is only visited again to go deeper, so all the calls take a step for each end and depth.
fn Writer.add_neighborhood(edit self, query: Graph, ends: [List<End>], center: Size, depth: Size) {
  proved require center < @numbers.size == query.labels.size, ends.size == @numbers.size
  proved require every it in ends { are_within(it, query) }

  claim @numbers.size == old @numbers.size and @bytes.size >= old @bytes.size

  var pending: List<Size> = [center]
  for left in reverse 1..depth + 1 {
    invariant every node in pending { node < ends.size }

    var next = List<Size>()
    for node in pending {
      invariant every far in next { far < ends.size }

      if @depths[node] >= left { continue }
      if @depths[node] == 0 { @add_edges(query, node, ends[node]) }
      @depths[node] = left
      for end in ends[node] {
        if @depths[end.far] < left - 1 { next.push(end.far) }
      }
    }

    if next.is_empty() { return }

    // The order of the query's edges mustn't decide which are written first.
    next.sort_by_int(node => @numbers[node])
    pending = next
  }
}

// Writes those of a node's edges that weren't written from their other end. They're sorted, so that
// the order of the query's edges has no effect.
fn Writer.add_edges(edit self, query: Graph, node: Size, ends: [End]) {
  proved require node < @numbers.size == query.labels.size, are_within(ends, query)

  claim @numbers.size == old @numbers.size and @bytes.size >= old @bytes.size

  var unwritten = ends.filter(end => @depths[end.far] == 0)
  unwritten.sort_by(it => {
    (Int(it.direction), query.edges[it.edge].label[..], query.labels[it.far][..], it.far)
  })

  for run in unwritten.chunks_by(end => (end.direction, query.edges[end.edge].label[..])) {
    @add_node(query, node)
    @bytes.push(u8(Int(run[0].direction)))
    put_text(edit @bytes, query.edges[run[0].edge].label)
    leb128.put(edit @bytes, u64(run.size))
    for end in run { @add_node(query, end.far) }
  }
}

fn Writer.add_node(edit self, query: Graph, node: Size) {
  proved require node < @numbers.size == query.labels.size

  claim @numbers.size == old @numbers.size and @bytes.size >= old @bytes.size

  leb128.put(edit @bytes, u64(@numbers[node]))
  if @numbers[node] != 0 { return }

  label = query.labels[node].bytes
  shared = if @nodes.last() is some(last) {
    label.common_prefix(query.labels[last]).size
  } else {
    0
  }

  leb128.put(edit @bytes, u64(shared))
  put_text(edit @bytes, label[shared..])
  @nodes.push(node)
  @numbers[node] = @nodes.size
}

fn put_text(edit bytes: List<u8>, text: [u8]) {
  leb128.put(edit bytes, u64(text.size))
  bytes.extend(text)
}
