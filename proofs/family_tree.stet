part of family_tree

proof fn child_extends_parent<State: Owned>(nodes: [Node<State>], at: Int, depth: Int) {
  require 0 <= at < nodes.size, depth >= 0, parents_come_first(nodes)
  decreases depth

  claim if nodes[at].parent is some(parent) {
    identical(
      lineage(nodes, at, depth),
      extended(lineage(nodes, parent, depth), nodes[at].state, depth),
    )
  }

  if depth > 0 and nodes[at].parent is some(parent) {
    child_extends_parent(nodes, parent, depth - 1)
  }
}

proof fn compacting_keeps_lineage<State: Owned>(
  nodes: [Node<State>],
  moved: [Node<State>],
  needs: [Int],
  places: [Size],
  at: Int,
  depth: Int,
) {
  require needs.size == nodes.size, places.size == nodes.size, parents_come_first(moved)
  require are_passed_up(nodes, needs, 0), are_moved(nodes, moved, needs, places)
  require 0 <= at < nodes.size, 0 <= depth < needs[at]
  decreases depth

  claim identical(lineage(moved, places[at], depth), lineage(nodes, at, depth))

  if depth > 0 and nodes[at].parent is some(parent) and parent < at {
    compacting_keeps_lineage(nodes, moved, needs, places, parent, depth - 1)
  }
}
