// The guesses' states, and the states that they came from. An ancestor is stored once, however many
// guesses descend from it, and nodes that no guess needs are pruned.

part specs/family_tree, proofs/family_tree

type Node<State: Owned> { state: State, parent: Size? }

// A guess's next state. `parent` is the guess that it was made from.
pub data Child<State: Owned> { parent: Size, state: State }

pub type FamilyTree<State: Owned> {
  nodes: List<Node<State>>,

  // The node that holds each guess's latest state. After `revise`, several guesses can share one.
  tips: List<Size>,

  // How many ancestors are on a guess's path, at most. Its earlier state is kept even if that's 0.
  pub readonly depth: Size,

  // How many nodes were left by the last pruning.
  pruned_size: Size,
}
  claim parents_come_first(@nodes)
  claim every tip in @tips { tip < @nodes.size }

pub fn FamilyTree.new(take states: List<State>, depth: Size) -> FamilyTree<State> {
  claim result.size() == (old states).size and result.depth == depth
  claim every guess, state in old states { identical(result.line(guess), [state]) }
  claim every guess in 0..result.size() { result.earlier(guess) is none }

  tips = List<Size>.filled_by(states.size, guess => guess)
  var nodes = List<Node<State>>()
  for state in take states { nodes.push(Node { state, parent: none }) }

  FamilyTree { pruned_size: nodes.size, nodes, tips, depth }
}

// The number of guesses.
pub fn FamilyTree.size(self) -> Size { @tips.size }

pub fn FamilyTree.stored_states(self) -> Size { @nodes.size }

pub fn FamilyTree.state(self, guess: Size) -> read State {
  require guess < @size()

  claim identical(some(result), @line(guess).last())

  @nodes[@tips[guess]].state
}

// Returns the state that a guess's latest one came after, which is what a refresh's fit is given.
// It's only none for a guess that has never grown. Unlike the ancestor of age 1, it's there even at
// a depth of 0.
pub fn FamilyTree.earlier_state(self, guess: Size) -> read State? {
  require guess < @size()

  claim if result is some(state) {
    identical(some(state), @earlier(guess))
  } else {
    @earlier(guess) is none
  }

  parent = try @nodes[@tips[guess]].parent
  @nodes[parent].state
}

// Returns the state that's `age` places before the latest on a guess's path, if the path has one.
pub fn FamilyTree.ancestor(self, guess: Size, age: Size) -> read State? {
  require guess < @size()

  spec path = @line(guess)

  claim if result is some(state) {
    age < path.size and identical(state, path[path.size - 1 - age])
  } else {
    age >= path.size
  }

  // An ancestor that's beyond the depth may still be linked, but isn't on the path.
  if age > @depth { return none }
  var at = @tips[guess]
  for back in 0..age {
    invariant at < @nodes.size and back < path.size
    invariant identical(lineage(@nodes, at, @depth - back), path[..path.size - back])

    at = try @nodes[at].parent
  }

  @nodes[at].state
}

// Returns a guess's remembered ancestors, oldest first, and then its latest state.
pub fn FamilyTree.path<State: Owned + Copy>(self, guess: Size) -> List<State> {
  require guess < @size()

  claim identical(result, @line(guess))

  var at = @tips[guess], newest_first = List<State>()
  loop {
    invariant identical(
      lineage(@nodes, at, @depth - newest_first.size) + newest_first.reversed(),
      @line(guess),
    )
    decreases at

    newest_first.push(@nodes[at].state)
    if newest_first.size > @depth { break }
    at = @nodes[at].parent else break
  }

  newest_first.reversed()
}

// Replaces each guess with the child at its position. Where that's none, the guess stays as it is.
pub fn FamilyTree.grow(edit self, take children: List<Child<State>?>) {
  require children.size == @size()
  proved require every child in children {
    if child is some(born) { born.parent < @size() }
  }

  claim @size() == (old self).size() and @depth == old @depth
  claim every guess, child in old children {
    if child is some(born) {
      identical(@line(guess), extended((old self).line(born.parent), born.state, @depth))
    } else {
      identical(@line(guess), (old self).line(guess))
    }
  }

  claim every guess, child in old children {
    if child is some(born) {
      identical(@earlier(guess), (old self).line(born.parent).last())
    }
  }

  var tips = List<Size>()
  for guess, child in take children {
    invariant tips.size == guess and parents_come_first(@nodes)
    invariant every i, tip in tips {
      tip < @nodes.size
        and if (old children)[i] is some(born) {
          @nodes[tip].parent == some(@tips[born.parent])
            and identical(@nodes[tip].state, born.state)
        } else {
          tip == @tips[i]
        }
    }

    match take child {
      none => tips.push(@tips[guess])
      some(Child { parent, state }) => {
        tips.push(@nodes.size)
        @nodes.push(Node { state, parent: @tips[parent] })
      }
    }
  }

  @tips = tips

  prove every guess, tip in @tips {
    if @nodes[tip].parent is some(parent) {
      identical(@line(guess), extended(lineage(@nodes, parent, @depth), @nodes[tip].state, @depth))
    }
  } by {
    child_extends_parent(@nodes, tip, @depth)
  }
}

// Gives each guess the path of the guess that `sources` names for it, or its own if that's none.
// Where `endings` has a state, that replaces the path's last one.
pub fn FamilyTree.revise(edit self, sources: [Size?], take endings: List<State?>) {
  require sources.size == @size() and endings.size == @size()
  proved require every source in sources {
    if source is some(guess) { guess < @size() }
  }

  claim @size() == (old self).size() and @depth == old @depth
  claim every guess, ending in old endings {
    path = (old self).line(sources[guess] else guess)
    identical(@line(guess), if ending is some(state) { ending_with(path, state) } else { path })
  }

  claim every guess, source in sources {
    identical(@earlier(guess), (old self).earlier(source else guess))
  }

  var tips = List<Size>()
  for guess, ending in take endings {
    invariant tips.size == guess and parents_come_first(@nodes)
    invariant every i, new_tip in tips {
      new_tip < @nodes.size
        and if (old endings)[i] is some(state) {
          @nodes[new_tip].parent == (old @nodes)[@tips[sources[i] else i]].parent
            and identical(@nodes[new_tip].state, state)
        } else {
          new_tip == @tips[sources[i] else i]
        }
    }

    tip = @tips[sources[guess] else guess]
    match take ending {
      none => tips.push(tip)

      // Other guesses may share the old node, so it's left for pruning.
      some(state) => {
        tips.push(@nodes.size)
        @nodes.push(Node { state, parent: @nodes[tip].parent })
      }
    }
  }

  @tips = tips
}

// Prunes the tree if it has doubled since it was last pruned. Pruning visits every node, so this
// spreads its cost to a constant for each one that's added.
pub fn FamilyTree.prune_if_due(edit self) {
  claim @size() == (old self).size() and @depth == old @depth
  claim every guess in 0..@size() { identical(@line(guess), (old self).line(guess)) }
  claim every guess in 0..@size() { identical(@earlier(guess), (old self).earlier(guess)) }

  if @nodes.size >= 2 * @pruned_size { @prune() }
}

// Removes every node that's neither on a guess's path nor its earlier state.
fn FamilyTree.prune(edit self) {
  claim @size() == (old self).size() and @depth == old @depth
  claim every guess in 0..@size() { identical(@line(guess), (old self).line(guess)) }
  claim every guess in 0..@size() { identical(@earlier(guess), (old self).earlier(guess)) }

  needs = @needs()
  places = compact(edit @nodes, needs)
  @tips = @tips.map(tip => places[tip])
  @pruned_size = @nodes.size

  prove every tip in old @tips {
    identical(lineage(@nodes, places[tip], @depth), lineage(old @nodes, tip, @depth))
  } by {
    compacting_keeps_lineage(old @nodes, @nodes, needs, places, tip, @depth)
  }
}

// For each node, returns how many states some guess needs from there back, counting the node's own.
// That's 0 if it can be pruned.
fn FamilyTree.needs(self) -> List<Int> {
  claim result.size == @nodes.size and are_passed_up(@nodes, result, 0)
  claim every tip in @tips { result[tip] > max(@depth, 1) }

  // A guess needs its own state, and as many before it as the depth allows. At a depth of 0 it
  // still needs one of those, as its earlier state.
  var needs = List.filled(@nodes.size, 0)
  for tip in @tips { needs[tip] = max(@depth, 1) + 1 }

  for at, node in reverse @nodes {
    // Children come after their parents, so a node's need is final by the time that it's reached.
    invariant needs.size == @nodes.size and are_passed_up(@nodes, needs, at)

    if needs[at] > 1 and node.parent is some(parent) {
      needs[parent] = max(needs[parent], needs[at] - 1)
    }
  }

  needs
}

// Moves the nodes that are needed to the front, in order, and drops the rest. Returns the new place
// of each one that's kept.
fn compact<State: Owned>(edit nodes: List<Node<State>>, needs: [Int]) -> List<Size> {
  proved require needs.size == nodes.size and parents_come_first(nodes)

  claim result.size == needs.size and parents_come_first(nodes)
  claim are_moved(old nodes, nodes, needs, result)

  var places = List<Size>(), kept = 0
  for at, need in needs {
    invariant places.size == at and 0 <= kept <= at and nodes.size == needs.size
    invariant every i in at..nodes.size { identical(nodes[i], (old nodes)[i]) }
    invariant parents_come_first(nodes[..kept])

    places.push(kept)
    if need <= 0 { continue }
    if nodes[at].parent is some(parent) {
      nodes[at].parent = if needs[parent] > 0 { places[parent] } else { none }
    }

    nodes.swap(kept, at)
    kept += 1
  }

  nodes.truncate(kept)
  places
}
