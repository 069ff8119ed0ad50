// Spells out patterns with their labels in place of internal names. Names depend on the order in
// which nodes and graphs arrived, and nothing that a caller sees may depend on that.

import ./graphs { Direction }
import ./vocabularies { Link, Name, Vocabulary }

pub data Shape { depth: Size, label: Text, branches: List<Branch> }

// `count` equal edges that lead to equal neighbors. `neighbor` is the position of their shape.
pub data Branch { direction: Direction, label: Text, neighbor: Size, count: Size }

// Returns the shapes of some patterns, in an order that depends only on their structure. `levels`
// has the names at each depth, and has to include every pattern that one of them is made from.
pub fn shapes_of(levels: [Set<Name>], vocabulary: Vocabulary) -> Map<Name, Shape> {
  var shapes = Map<Name, Shape>()
  for names in levels {
    var level = names.map(name => (name, shape_of(name, shapes, vocabulary)))
    level.sort_by(((_, shape)) => (shape.label[..], shape.branches.map(it => it.sort_key())))
    for (name, shape) in take level { shapes[name] = shape }
  }

  shapes
}

fn shape_of(name: Name, shallower: Map<Name, Shape>, vocabulary: Vocabulary) -> Shape {
  match vocabulary.pattern(name) {
    :label(label) => Shape { depth: 0, label, branches: [] }
    :neighborhood(center, links) => {
      runs = links.chunks_by(link => link)
      var branches = runs.map(run => branch_of(run[0], run.size, shallower, vocabulary))
      branches.sort_by(it => it.sort_key())
      Shape { depth: shallower[center].depth + 1, label: shallower[center].label, branches }
    }
  }
}

fn branch_of(
  link: Link,
  count: Size,
  shallower: Map<Name, Shape>,
  vocabulary: Vocabulary,
) -> Branch {
  :label(label) = vocabulary.pattern(link.label) else panic("an edge is named by its label")
  neighbor = shallower.position(link.neighbor) else panic("a pattern's parts come before it")
  Branch { direction: link.direction, label, neighbor, count }
}

fn Branch.sort_key(self) -> (Int, Str, Size, Size) {
  (Int(@direction), @label[..], @neighbor, @count)
}
