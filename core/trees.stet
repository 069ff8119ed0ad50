// The neighborhood that a shared or a missing pattern keeps, so that it can be expanded and
// compared without its index or its query.

import ./excerpts { Excerpt, excerpts_of }
import ./expansions { LineLimit }
import ./graphs { Graph }
import ./shapes { Shape, ShapeTable, lead_to_each_other }
import ./vocabularies { Name }

pub type Tree {
  // All the trees of a forest share these, and `root` is this one's position in them.
  shapes: Frozen<List<Shape>>,
  root: Size,
  // One of the query's nodes that has this neighborhood.
  pub readonly center: Int,
  // This only makes `==` quicker.
  excerpt: Excerpt? = none,
}
  claim @root < @shapes.size and lead_to_each_other(@shapes.value)

// A finished table of shapes, which gives out a tree for any of its names.
pub type Forest { pub readonly names: Set<Name>, shapes: Frozen<List<Shape>> }
  claim @names.size == @shapes.size and lead_to_each_other(@shapes.value)

pub fn Forest.new(take shapes: ShapeTable) -> Forest {
  claim identical(result.names, old shapes.names)

  (names, list) = shapes.into_parts()
  Forest { names, shapes: Frozen.of(list) }
}

pub fn Forest.tree(self, name: Name, center: Int) -> Tree {
  proved require @names.has(name)

  claim never panics
  claim result.center == center

  Tree { shapes: @shapes, root: @names.position(name) else never, center }
}

// Gives an excerpt to the tree of each shared or missing pattern. The patterns have to be in their
// final order, since that's the order in which `==` will read the excerpts.
pub fn add_excerpts<T>(
  edit patterns: List<T>,
  query: Graph,
  tree_of: pure fn(T) -> read Tree,
  give: fn(edit T, take Excerpt?),
) {
  proved require every it in patterns { 0 <= tree_of(it).center < query.labels.size }

  excerpts = excerpts_of(query, patterns.map(it => (tree_of(it).center, tree_of(it).depth())))
  for at, excerpt in take excerpts { give(edit patterns[at], excerpt) }
}

pub fn Tree.set_excerpt(edit self, take excerpt: Excerpt?) { @excerpt = excerpt }

pub fn Tree.depth(self) -> Size { @shapes.value[@root].depth }

// The label at its center.
pub fn Tree.label(self) -> Text { @shapes.value[@root].label }

// Orders the trees of one forest by their labels and structure.
pub fn Tree.sort_key(self) -> Size { @root }

pub fn Tree.expand(self, max_lines: LineLimit) -> Text {
  expansions.expand(@shapes.value, @root, max_lines)
}

// About how many bytes of two excerpts can be compared in the time that it takes to pair a branch.
const bytes_per_step = 512

// Whether two trees of one depth have the same whole expansion. It only reads the shapes that their
// roots lead to, and once that would take longer than comparing their excerpts, it tries those.
pub fn Tree.is_same_as(self, other: Tree) -> Bool {
  shapes = @shapes.value
  others = other.shapes.value

  // The shapes at one depth, each with the other tree's that has to match it.
  var partners = Map<Size, Size>.of_pairs([(@root, other.root)])
  var steps_left: Size = (@excerpt?.size else 0) / bytes_per_step
  var has_tried_excerpts = false
  for _ in 0..=@depth() {
    invariant every at, partner in partners { at < shapes.size and partner < others.size }

    var below = Map<Size, Size>()
    for at, partner in partners {
      steps = 1 + shapes[at].branches.size
      if steps <= steps_left {
        steps_left -= steps
      } else if not has_tried_excerpts {
        if @has_same_excerpt(other) { return true }
        has_tried_excerpts = true
      }

      if not pair_neighbors(shapes[at], others[partner], edit below) { return false }
    }

    partners = below
  }

  true
}

fn Tree.has_same_excerpt(self, other: Tree) -> Bool {
  @excerpt is some(mine) and other.excerpt is some(theirs) and mine.matches(theirs)
}

// Returns false if the shapes differ, as far as can be told without reading their neighbors.
fn pair_neighbors(one: Shape, other: Shape, edit partners: Map<Size, Size>) -> Bool {
  claim every at, partner in partners {
    (old partners).get(at) == partner
      or (one.branches.any(it => it.neighbor == at)
        and other.branches.any(it => it.neighbor == partner))
  }

  if one.label != other.label or one.branches.size != other.branches.size { return false }

  // Branches are in an order that depends only on their structure, so equal ones line up.
  for at, mine in one.branches {
    theirs = other.branches[at]
    if mine.direction != theirs.direction
        or mine.label != theirs.label
        or mine.count != theirs.count {
      return false
    }

    // A list has each shape once, so one shape can't match two.
    if partners.get_or_insert(mine.neighbor, theirs.neighbor) != theirs.neighbor { return false }
  }

  true
}
