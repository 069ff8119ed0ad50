// Spells out patterns with their labels in place of internal names. Names depend on the order in
// which nodes and graphs arrived, and nothing that a caller sees may depend on that.

import ./graphs { Direction }
import ./namings { chunk, label_of }
import ./parts { is_known, parts_of }
import ./relabeling { count_nodes }
import ./vocabularies { Link, Name, Pattern, Vocabulary, pattern_of }

pub data Shape { depth: Size, label: Text, branches: List<Branch> }

// `count` equal edges that lead to equal neighbors. `neighbor` is the position of their shape.
pub data Branch { direction: Direction, label: Text, neighbor: Size, count: Size }

// Whether each of a shape's branches leads to one of the first `count` shapes.
pub spec fn leads_within(shape: Shape, count: Int) -> Bool {
  every branch in shape.branches { branch.neighbor < count }
}

pub spec fn lead_to_each_other(shapes: [Shape]) -> Bool {
  every shape in shapes { leads_within(shape, shapes.size) }
}

// Some patterns' shapes, each at the same position as its name.
pub type ShapeTable { pub readonly names: Set<Name> = Set(), pub readonly list: List<Shape> = [] }
  claim @names.size == @list.size and lead_to_each_other(@list)

fn ShapeTable.position(self, name: Name) -> Size {
  proved require @names.has(name)

  claim never panics
  claim result < @list.size

  @names.position(name) else never
}

pub fn ShapeTable.into_parts(take self) -> (Set<Name>, List<Shape>) { (take @names, take @list) }

// Takes a graph's names as `relabel` returns them, and returns the wanted ones at each depth.
pub fn levels_of(names: [Name], depth: Size, is_wanted: pure fn(Name) -> Bool) -> List<Set<Name>> {
  proved require names.size % (depth + 1) == 0

  claim never panics
  claim result.size == if names.is_empty() { 0 } else { depth + 1 }
  claim every at, level in result {
    every name: Name {
      level.has(name) == (chunk(names, names.size / (depth + 1), at).has(name) and is_wanted(name))
    }
  }

  claim every name in names {
    if is_wanted(name) {
      any level in result { level.has(name) }
    }
  }

  if names.is_empty() { return [] }

  node_count = count_nodes(names, depth)
  var levels = List<Set<Name>>()
  for at in 0..depth + 1 {
    level = names[at * node_count..at * node_count + node_count]
    levels.push(wanted_names(level, is_wanted))
  }

  levels
}

fn wanted_names(names: [Name], is_wanted: pure fn(Name) -> Bool) -> Set<Name> {
  claim every name: Name { result.has(name) == (names.has(name) and is_wanted(name)) }

  Set.of(names.filter(is_wanted))
}

// Whether the patterns at each depth are made from those at the depth before.
pub spec fn has_all_parts(levels: [Set<Name>], patterns: [Pattern]) -> Bool {
  every at, names in levels {
    every name in names {
      is_known(name, patterns)
        and every part in parts_of(name, patterns) { at > 0 and levels[at - 1].has(part) }
    }
  }
}

// Returns the shapes of some patterns, in an order that depends only on their structure. `levels`
// has the names at each depth, and has to include every pattern that one of them is made from.
pub fn shapes_of(levels: [Set<Name>], known: Vocabulary, added: Vocabulary) -> ShapeTable {
  proved require has_all_parts(levels, known.list() + added.list())

  claim every names in levels {
    every name in names { result.names.has(name) }
  }

  var shapes = ShapeTable {}
  for depth, names in levels {
    invariant every done in levels[..depth] {
      every name in done { shapes.names.has(name) }
    }

    var level = shapes_of_level(names, shapes, known, added, proof_only(depth))
    level.sort_by(((_, shape)) => (shape.label[..], shape.branches.map(it => it.sort_key())))
    shapes.add_level(level, proof_only(depth))
  }

  shapes
}

// `depth` limits the shapes' depths, which shows that adding 1 to them can't overflow.
fn shapes_of_level(
  names: Set<Name>,
  shallower: ShapeTable,
  known: Vocabulary,
  added: Vocabulary,
  depth: ProofOnly<Size>,
) -> List<(Name, Shape)> {
  proved require depth < 1 << 48, every shape in shallower.list { shape.depth < depth }
  proved require every name in names { can_be_shaped(name, shallower, known.list() + added.list()) }

  claim every name in names {
    any (it, _) in result { it == name }
  }

  claim every (_, shape) in result {
    shape.depth <= depth and leads_within(shape, shallower.list.size)
  }

  // With `map`, a program that adds this package can't prove what `shape_of` requires.
  var level = List<(Name, Shape)>()
  level.reserve(names.size)
  for name in names {
    level.push((name, shape_of(name, shallower, known, added, depth)))
  }

  level
}

fn ShapeTable.add_level(edit self, take level: List<(Name, Shape)>, depth: ProofOnly<Size>) {
  proved require every shape in @list { shape.depth <= depth }
  proved require every (_, shape) in level {
    shape.depth <= depth and leads_within(shape, @list.size)
  }

  claim every shape in @list { shape.depth <= depth }
  claim every name: Name {
    if (old @names).has(name) { @names.has(name) }
  }

  claim every (name, _) in level { @names.has(name) }

  for (name, shape) in take level {
    is_new = @names.add(name)
    if is_new { @list.push(shape) }
  }
}

spec fn can_be_shaped(name: Name, shallower: ShapeTable, patterns: [Pattern]) -> Bool {
  is_known(name, patterns) and every part in parts_of(name, patterns) { shallower.names.has(part) }
}

fn shape_of(
  name: Name,
  shallower: ShapeTable,
  known: Vocabulary,
  added: Vocabulary,
  depth: ProofOnly<Size>,
) -> Shape {
  proved require depth < 1 << 48, every shape in shallower.list { shape.depth < depth }
  proved require can_be_shaped(name, shallower, known.list() + added.list())

  claim never panics
  claim result.depth <= depth and leads_within(result, shallower.list.size)

  match pattern_of(name, known, added) {
    :label(label) => Shape { depth: 0, label, branches: [] }
    :neighborhood(center, links) => {
      prove every link in links { shallower.names.has(link.neighbor) }
      runs = links.chunks_by(link => link)
      var branches = runs.map(run => branch_of(run[0], run.size, shallower, known, added))
      branches.sort_by(it => it.sort_key())
      before = shallower.list[shallower.position(center)]
      Shape { depth: before.depth + 1, label: before.label, branches }
    }
  }
}

fn branch_of(
  link: Link,
  count: Size,
  shallower: ShapeTable,
  known: Vocabulary,
  added: Vocabulary,
) -> Branch {
  proved require label_of(link.label, known.list() + added.list()) is not none,
    shallower.names.has(link.neighbor)

  claim never panics
  claim result.neighbor < shallower.list.size

  :label(label) = pattern_of(link.label, known, added) else never
  neighbor = shallower.position(link.neighbor)
  Branch { direction: link.direction, label, neighbor, count }
}

fn Branch.sort_key(self) -> (Int, Str, Size, Size) {
  (Int(@direction), @label[..], @neighbor, @count)
}
