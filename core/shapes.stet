// Spells out patterns with their labels in place of internal names. Names depend on the order in
// which nodes and graphs arrived, and nothing that a caller sees may depend on that.

import ./excerpts { Excerpt }
import ./graphs { Direction }
import ./namings { label_of }
import ./parts { is_known, parts_of }
import ./vocabularies { Link, Name, Pattern, Vocabulary, pattern_of }

pub data Shape { depth: Size, label: Text, branches: List<Branch> }

// `count` equal edges that lead to equal neighbors. `neighbor` is the position of their shape.
pub data Branch { direction: Direction, label: Text, neighbor: Size, count: Size }

// Whether each of a shape's branches leads to one of the first `count` shapes.
pub spec fn leads_within(shape: Shape, count: Int) -> Bool {
  every branch in shape.branches { branch.neighbor < count }
}

// Whether the patterns at each depth are made from those at the depth before.
pub spec fn has_all_parts(levels: [Set<Name>], patterns: [Pattern]) -> Bool {
  every at, names in levels {
    every name in names {
      is_known(name, patterns)
        and every part in parts_of(name, patterns) { at > 0 and levels[at - 1].has(part) }
    }
  }
}

// Returns the shapes of some patterns, in an order that depends only on their structure. `levels`
// has the names at each depth, and has to include every pattern that one of them is made from.
pub fn shapes_of(levels: [Set<Name>], known: Vocabulary, added: Vocabulary) -> Map<Name, Shape> {
  proved require has_all_parts(levels, known.list() + added.list())

  claim every names in levels {
    every name in names { result.has(name) }
  }

  claim every _, shape in result { leads_within(shape, result.size) }

  var shapes = Map<Name, Shape>()
  for depth, names in levels {
    invariant every done in levels[..depth] {
      every name in done { shapes.has(name) }
    }

    var level = shapes_of_level(names, shapes, known, added, proof_only(depth))
    level.sort_by(((_, shape)) => (shape.label[..], shape.branches.map(it => it.sort_key())))
    add_shapes(edit shapes, level, proof_only(depth))
  }

  shapes
}

// Moves the shapes into a list, which is quicker than copying them. The map is left with blanks,
// and is only good for finding a name's position in that list.
pub fn take_shapes(edit shapes: Map<Name, Shape>) -> List<Shape> {
  proved require every _, shape in shapes { leads_within(shape, shapes.size) }

  claim shapes.keys() == (old shapes).keys()
  claim result.size == shapes.size and every shape in result { leads_within(shape, result.size) }

  var list = List<Shape>()
  list.reserve(shapes.size)
  for _, edit shape in shapes {
    invariant every _, it in shapes { leads_within(it, shapes.size) }
    invariant every it in list { leads_within(it, shapes.size) }

    list.push(replace(edit shape, Shape { depth: 0, label: "", branches: [] }))
  }

  list
}

// `depth` limits the shapes' depths, which shows that adding 1 to them can't overflow.
fn shapes_of_level(
  names: Set<Name>,
  shallower: Map<Name, Shape>,
  known: Vocabulary,
  added: Vocabulary,
  depth: ProofOnly<Size>,
) -> List<(Name, Shape)> {
  proved require depth < 1 << 48, every _, shape in shallower { shape.depth < depth }
  proved require every name in names { can_be_shaped(name, shallower, known.list() + added.list()) }

  claim every name in names {
    any (it, _) in result { it == name }
  }

  claim every (_, shape) in result { shape.depth <= depth and leads_within(shape, shallower.size) }

  // With `map`, a program that adds this package can't prove what `shape_of` requires.
  var level = List<(Name, Shape)>()
  level.reserve(names.size)
  for name in names {
    level.push((name, shape_of(name, shallower, known, added, depth)))
  }

  level
}

fn add_shapes(
  edit shapes: Map<Name, Shape>,
  take level: List<(Name, Shape)>,
  depth: ProofOnly<Size>,
) {
  proved require every _, shape in shapes {
    shape.depth <= depth and leads_within(shape, shapes.size)
  }

  proved require every (_, shape) in level {
    shape.depth <= depth and leads_within(shape, shapes.size)
  }

  claim every _, shape in shapes { shape.depth <= depth and leads_within(shape, shapes.size) }
  claim every name: Name {
    if (old shapes).has(name) { shapes.has(name) }
  }

  claim every (name, _) in level { shapes.has(name) }

  for (name, shape) in take level {
    invariant shapes.size >= (old shapes).size

    shapes[name] = shape
  }
}

spec fn can_be_shaped(name: Name, shallower: Map<Name, Shape>, patterns: [Pattern]) -> Bool {
  is_known(name, patterns) and every part in parts_of(name, patterns) { shallower.has(part) }
}

fn shape_of(
  name: Name,
  shallower: Map<Name, Shape>,
  known: Vocabulary,
  added: Vocabulary,
  depth: ProofOnly<Size>,
) -> Shape {
  proved require depth < 1 << 48, every _, shape in shallower { shape.depth < depth }
  proved require can_be_shaped(name, shallower, known.list() + added.list())

  claim never panics
  claim result.depth <= depth and leads_within(result, shallower.size)

  match pattern_of(name, known, added) {
    :label(label) => Shape { depth: 0, label, branches: [] }
    :neighborhood(center, links) => {
      prove every link in links { shallower.has(link.neighbor) }
      runs = links.chunks_by(link => link)
      var branches = runs.map(run => branch_of(run[0], run.size, shallower, known, added))
      branches.sort_by(it => it.sort_key())
      Shape { depth: shallower[center].depth + 1, label: shallower[center].label, branches }
    }
  }
}

fn branch_of(
  link: Link,
  count: Size,
  shallower: Map<Name, Shape>,
  known: Vocabulary,
  added: Vocabulary,
) -> Branch {
  proved require label_of(link.label, known.list() + added.list()) is not none,
    shallower.has(link.neighbor)

  claim never panics
  claim result.neighbor < shallower.size

  :label(label) = pattern_of(link.label, known, added) else never
  neighbor = shallower.position(link.neighbor) else never
  Branch { direction: link.direction, label, neighbor, count }
}

fn Branch.sort_key(self) -> (Int, Str, Size, Size) {
  (Int(@direction), @label[..], @neighbor, @count)
}

// About how many bytes of two excerpts can be compared in the time that it takes to pair a branch.
const bytes_per_step = 512

// Whether shapes of one depth, from two lists, spell out the same tree. It only reads those that
// they lead to, and once that would take longer than comparing their excerpts, it tries those.
pub fn are_same(
  shapes: [Shape],
  root: Size,
  excerpt: Excerpt?,
  others: [Shape],
  other_root: Size,
  other_excerpt: Excerpt?,
) -> Bool {
  proved require root < shapes.size, every shape in shapes { leads_within(shape, shapes.size) }
  proved require other_root < others.size,
    every shape in others { leads_within(shape, others.size) }

  // The shapes at one depth, each with the other list's that has to match it.
  var partners = Map<Size, Size>.of_pairs([(root, other_root)])
  var steps_left: Int = (excerpt?.size else 0) / bytes_per_step
  for _ in 0..=shapes[root].depth {
    invariant every at, partner in partners { at < shapes.size and partner < others.size }

    var below = Map<Size, Size>()
    for at, partner in partners {
      if steps_left >= 0 {
        steps_left -= 1 + shapes[at].branches.size
        if steps_left < 0
            and excerpt is some(mine)
            and other_excerpt is some(theirs)
            and mine.matches(theirs) {
          return true
        }
      }

      if not pair_neighbors(shapes[at], others[partner], edit below) { return false }
    }

    partners = below
  }

  true
}

// Returns false if the shapes differ, as far as can be told without reading their neighbors.
fn pair_neighbors(one: Shape, other: Shape, edit partners: Map<Size, Size>) -> Bool {
  claim every at, partner in partners {
    (old partners).get(at) == partner
      or (one.branches.any(it => it.neighbor == at)
        and other.branches.any(it => it.neighbor == partner))
  }

  if one.label != other.label or one.branches.size != other.branches.size { return false }

  // Branches are in an order that depends only on their structure, so equal ones line up.
  for at, mine in one.branches {
    theirs = other.branches[at]
    if mine.direction != theirs.direction
        or mine.label != theirs.label
        or mine.count != theirs.count {
      return false
    }

    // A list has each shape once, so one shape can't match two.
    if partners.get_or_insert(mine.neighbor, theirs.neighbor) != theirs.neighbor { return false }
  }

  true
}
