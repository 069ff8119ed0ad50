// Ranks labeled graphs by the local structure that they share with a query, using Weisfeiler-Lehman
// relabeling, and shows which nodes and neighborhoods account for the resemblance.

pub module

import ./core/graphs

pub type Graph = graphs.Graph
pub type Edge = graphs.Edge
pub type UnknownNode = graphs.UnknownNode

// An edge with no direction, such as a chemical bond.
pub fn edge(one: Int, other: Int, label: Str = "") -> Edge { Edge { from: one, to: other, label } }

// An edge with a direction, such as the step from one task to the next.
pub fn arrow(from: Int, to: Int, label: Str = "") -> Edge {
  Edge { from, to, label, is_directed: true }
}
