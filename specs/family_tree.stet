// The terms in which the family tree's claims are written. No program runs these.

part of family_tree

// What `path` returns.
pub spec fn FamilyTree.line(self, guess: Int) -> [State] {
  require 0 <= guess < @tips.size

  lineage(@nodes, @tips[guess], @depth)
}

// What `earlier_state` returns.
pub spec fn FamilyTree.earlier(self, guess: Int) -> State? {
  require 0 <= guess < @tips.size

  if @nodes[@tips[guess]].parent is some(parent) { some(@nodes[parent].state) } else { none }
}

// A child's path: its parent's, cut to the last `depth` states, and then its own state.
pub spec fn extended<State: Exact>(path: [State], state: State, depth: Int) -> [State] {
  require depth >= 0

  path[max(0, path.size - depth)..] + [state]
}

// A path whose last state has been replaced.
pub spec fn ending_with<State: Exact>(path: [State], state: State) -> [State] {
  require path.size >= 1

  path[..path.size - 1] + [state]
}

// A node's state, after those of up to `depth` of its ancestors.
spec fn lineage<State: Owned>(nodes: [Node<State>], at: Int, depth: Int) -> [State] {
  require 0 <= at < nodes.size and depth >= 0
  decreases depth

  claim 1 <= result.size <= depth + 1

  if depth > 0 and nodes[at].parent is some(parent) and parent < at {
    lineage(nodes, parent, depth - 1) + [nodes[at].state]
  } else {
    [nodes[at].state]
  }
}

spec fn parents_come_first<State: Owned>(nodes: [Node<State>]) -> Bool {
  every at, node in nodes {
    if node.parent is some(parent) { parent < at }
  }
}

// Whether each node from `start` on has passed what it needs to its parent.
spec fn are_passed_up<State: Owned>(nodes: [Node<State>], needs: [Int], start: Int) -> Bool {
  require needs.size == nodes.size, start >= 0

  every at in start..nodes.size {
    if needs[at] > 1 and nodes[at].parent is some(parent) and parent < at {
      needs[parent] >= needs[at] - 1
    }
  }
}

// Whether each needed node that has a place is found there, and still linked to a needed parent.
spec fn are_moved<State: Owned>(
  nodes: [Node<State>],
  moved: [Node<State>],
  needs: [Int],
  places: [Size],
) -> Bool {
  require places.size <= nodes.size, needs.size == nodes.size

  every at, place in places {
    if needs[at] > 0 {
      place < moved.size
        and identical(moved[place].state, nodes[at].state)
        and if nodes[at].parent is some(parent) and parent < at and needs[parent] > 0 {
          moved[place].parent == some(places[parent])
        } else {
          moved[place].parent is none
        }
    }
  }
}
