part of family_tree

proof fn child_extends_parent<State: Owned>(nodes: [Node<State>], at: Int, depth: Int) {
  require 0 <= at < nodes.size, depth >= 0, parents_come_first(nodes)
  decreases depth

  claim if nodes[at].parent is some(parent) {
    identical(
      lineage(nodes, at, depth),
      extended(lineage(nodes, parent, depth), nodes[at].state, depth),
    )
  }

  if depth > 0 and nodes[at].parent is some(parent) {
    child_extends_parent(nodes, parent, depth - 1)
  }
}

// Whether each node from `start` on has passed what it needs to its parent.
spec fn are_passed_up<State: Owned>(nodes: [Node<State>], needs: [Int], start: Int) -> Bool {
  require needs.size == nodes.size, start >= 0

  every at in start..nodes.size {
    if needs[at] > 1 and nodes[at].parent is some(parent) and parent < at {
      needs[parent] >= needs[at] - 1
    }
  }
}

// Whether each needed node that has a place is found there, and still linked to a needed parent.
spec fn are_moved<State: Owned>(
  nodes: [Node<State>],
  moved: [Node<State>],
  needs: [Int],
  places: [Size],
) -> Bool {
  require places.size <= nodes.size, needs.size == nodes.size

  every at, place in places {
    if needs[at] > 0 {
      place < moved.size
        and identical(moved[place].state, nodes[at].state)
        and if nodes[at].parent is some(parent) and parent < at and needs[parent] > 0 {
          moved[place].parent == some(places[parent])
        } else {
          moved[place].parent is none
        }
    }
  }
}

proof fn compacting_keeps_lineage<State: Owned>(
  nodes: [Node<State>],
  moved: [Node<State>],
  needs: [Int],
  places: [Size],
  at: Int,
  depth: Int,
) {
  require needs.size == nodes.size, places.size == nodes.size, parents_come_first(moved)
  require are_passed_up(nodes, needs, 0), are_moved(nodes, moved, needs, places)
  require 0 <= at < nodes.size, 0 <= depth < needs[at]
  decreases depth

  claim identical(lineage(moved, places[at], depth), lineage(nodes, at, depth))

  if depth > 0 and nodes[at].parent is some(parent) and parent < at {
    compacting_keeps_lineage(nodes, moved, needs, places, parent, depth - 1)
  }
}
