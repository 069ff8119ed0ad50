// Writes a pattern as an indented tree.

import ./shapes { Branch, Shape, lead_to_each_other }

// The center always gets a line.
pub type LineLimit = Int where it >= 1

// `children` are the positions of the lines for those of its branches that fit.
data Line { text: Text, shape: Size, indent: Size, children: List<Size> = [] }

pub fn expand(shapes: [Shape], root: Size, max_lines: LineLimit) -> Text {
  proved require root < shapes.size, lead_to_each_other(shapes)

  lines = lines_that_fit(shapes, root, max_lines)
  spec sizes = tree_sizes(lines, 0)
  var written = List<Text>(), pending: List<Size> = [0]
  while pending.pop() is some(at) {
    invariant every it in pending { it < lines.size }
    decreases total(sizes, pending)

    spec rest = pending
    line = lines[at]
    is_cut = line.children.size < shapes[line.shape].branches.size
    written.push("{"  ".repeat(line.indent)}{line.text}{if is_cut { " ..." } else { "" }}")
    for done, child in reverse line.children {
      invariant total(sizes, pending) == total(sizes, rest) + total(sizes, line.children[done..])

      pending.push(child)
    }

    proof a_tree_outweighs_its_children(lines, shapes, 0, at)
  }

  written.join("\n")
}

// How many lines are written for each of those from `first` on, counting the ones under it.
spec fn tree_sizes(lines: [Line], first: Int) -> [Int] {
  decreases lines.size - first
  claim result.size == lines.size and every size in result { size >= 0 }

  line = lines.get(first) else return lines.map(_ => 0)
  later = tree_sizes(lines, first + 1)
  later.with_item_at(first, 1 + total(later, line.children))
}

spec fn total(sizes: [Int], positions: [Size]) -> Int { positions.sum(at => sizes.get(at) else 0) }

proof fn a_tree_outweighs_its_children(lines: [Line], shapes: [Shape], first: Int, at: Int) {
  require is_tree(lines, shapes), 0 <= first <= at < lines.size
  decreases at - first

  spec sizes = tree_sizes(lines, first)
  claim sizes[at] == 1 + total(sizes, lines[at].children)

  if first < at { a_tree_outweighs_its_children(lines, shapes, first + 1, at) }
}

// Whether each line shows one of the shapes, and comes before its children.
spec fn is_tree(lines: [Line], shapes: [Shape]) -> Bool {
  every at, line in lines {
    line.shape < shapes.size
      and line.indent <= at
      and every child in line.children { at < child < lines.size }
  }
}

// A whole tree grows exponentially with its depth, so this goes breadth first, and what's left out
// is what lies farthest from the center.
fn lines_that_fit(shapes: [Shape], root: Size, max_lines: LineLimit) -> List<Line> {
  proved require root < shapes.size, lead_to_each_other(shapes)

  claim 1 <= result.size <= max_lines and is_tree(result, shapes)

  var lines: List<Line> = [Line { text: written_label(shapes[root].label), shape: root, indent: 0 }]
  var at = 0
  while at < lines.size {
    invariant 0 <= at and 1 <= lines.size <= max_lines and is_tree(lines, shapes)
    decreases max_lines - at

    spec start = lines.size
    for added, branch in shapes[lines[at].shape].branches.first_items(max_lines - lines.size) {
      invariant lines.size == start + added and is_tree(lines, shapes)

      lines[at].children.push(lines.size)
      text = written_branch(branch, shapes[branch.neighbor].label)
      lines.push(Line { text, shape: branch.neighbor, indent: lines[at].indent + 1 })
    }

    at += 1
  }

  lines
}

fn written_branch(branch: Branch, neighbor_label: Str) -> Text {
  repeats = if branch.count > 1 { "{branch.count} x " } else { "" }
  label = if branch.label.is_empty() { "" } else { written_label(branch.label) }
  edge = match branch.direction {
    :outgoing => "-{label}->"
    :incoming => "<-{label}-"
    :undirected => "-{label}-"
  }

  "{repeats}{edge} {written_label(neighbor_label)}"
}

// Anything but a plain word is quoted, so that a label can't pass for part of the tree.
fn written_label(label: Str) -> Text {
  is_word = label.bytes.all(byte => byte.is_letter() or byte.is_digit() or byte == '_')
  if is_word and not label.is_empty() { return label }

  var quoted = "\""
  for char in label.chars {
    if char is '"' | '\\' { quoted.push('\\') }
    if char.is_unsafe_to_print() {
      quoted.add("\\u\{{Int(char).hex(2)}}")
    } else {
      quoted.push_char(char)
    }
  }

  quoted + "\""
}
