part of family_tree

proof fn later_nodes_are_ignored<State: Owned>(
  nodes: [Node<State>],
  grown: [Node<State>],
  at: Int,
  depth: Int,
) {
  require 0 <= at < nodes.size <= grown.size, depth >= 0, identical(grown[..nodes.size], nodes)
  decreases depth

  claim identical(lineage(grown, at, depth), lineage(nodes, at, depth))

  if depth > 0 and nodes[at].parent is some(parent) and parent < at {
    later_nodes_are_ignored(nodes, grown, parent, depth - 1)
  }
}

proof fn child_extends_parent<State: Owned>(nodes: [Node<State>], at: Int, depth: Int) {
  require 0 <= at < nodes.size, depth >= 0, parents_come_first(nodes)
  decreases depth

  claim if nodes[at].parent is some(parent) {
    identical(
      lineage(nodes, at, depth),
      extended(lineage(nodes, parent, depth), nodes[at].state, depth),
    )
  }

  if depth > 0 and nodes[at].parent is some(parent) {
    child_extends_parent(nodes, parent, depth - 1)
  }
}
