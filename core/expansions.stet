// Writes a pattern as an indented tree.

import ./shapes { Branch, Shape }

// The center always gets a line.
pub type LineLimit = Int where it >= 1

// `children` are the positions of the lines for those of its branches that fit.
data Line { text: Text, shape: Size, indent: Size, children: List<Size> = [] }

pub fn expand(shapes: [Shape], root: Size, max_lines: LineLimit) -> Text {
  lines = lines_that_fit(shapes, root, max_lines)
  var written = List<Text>(), pending: List<Size> = [0]
  while pending.pop() is some(at) {
    line = lines[at]
    is_cut = line.children.size < shapes[line.shape].branches.size
    written.push("{"  ".repeat(line.indent)}{line.text}{if is_cut { " ..." } else { "" }}")
    for child in reverse line.children { pending.push(child) }
  }

  written.join("\n")
}

// A whole tree grows exponentially with its depth, so this goes breadth first, and what's left out
// is what lies farthest from the center.
fn lines_that_fit(shapes: [Shape], root: Size, max_lines: LineLimit) -> List<Line> {
  var lines: List<Line> = [Line { text: written_label(shapes[root].label), shape: root, indent: 0 }]
  var at = 0
  while at < lines.size {
    for branch in shapes[lines[at].shape].branches.first_items(max_lines - lines.size) {
      lines[at].children.push(lines.size)
      text = written_branch(branch, shapes[branch.neighbor].label)
      lines.push(Line { text, shape: branch.neighbor, indent: lines[at].indent + 1 })
    }

    at += 1
  }

  lines
}

fn written_branch(branch: Branch, neighbor_label: Str) -> Text {
  repeats = if branch.count > 1 { "{branch.count} x " } else { "" }
  label = if branch.label.is_empty() { "" } else { written_label(branch.label) }
  edge = match branch.direction {
    :outgoing => "-{label}->"
    :incoming => "<-{label}-"
    :undirected => "-{label}-"
  }

  "{repeats}{edge} {written_label(neighbor_label)}"
}

// Anything but a plain word is quoted, so that a label can't pass for part of the tree.
fn written_label(label: Str) -> Text {
  is_word = label.bytes.all(byte => byte.is_letter() or byte.is_digit() or byte == '_')
  if is_word and not label.is_empty() { return label }

  var quoted = "\""
  for char in label.chars {
    if char is '"' | '\\' { quoted.push('\\') }
    if char.is_unsafe_to_print() {
      quoted.add("\\u\{{Int(char).hex(2)}}")
    } else {
      quoted.push_char(char)
    }
  }

  quoted + "\""
}
