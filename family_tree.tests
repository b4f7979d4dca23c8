fn child(parent: Size, state: Text) -> Child<Text>? { Child { parent, state } }

fn two_generations(depth: Size) -> FamilyTree<Text> {
  var tree = FamilyTree<Text>.new(["a", "b", "c"], depth)
  tree.grow([child(0, "a1"), child(0, "a2"), child(2, "c1")])
  tree.grow([child(1, "a2x"), child(1, "a2y"), none])
  tree
}

test "a path runs from the first ancestor to the latest state" {
  tree = two_generations(9)
  expect tree.path(0) == ["a", "a2", "a2x"] and tree.path(1) == ["a", "a2", "a2y"]
  expect tree.path(2) == ["c", "c1"] and tree.state(2) == "c1"
}

test "a path has no more ancestors than the depth" {
  expect two_generations(1).path(0) == ["a2", "a2x"]
  expect two_generations(0).path(0) == ["a2x"]
}

test "the earlier state is the one that the latest came after, whatever the depth" {
  depth = each(0, 1, 9)
  var tree = two_generations(depth)
  if each(false, true) { tree.prune() }
  expect tree.earlier_state(0) is some("a2")
  expect FamilyTree<Text>.new(["a"], depth).earlier_state(0) is none
}

test "the ancestor of age 1 is only found if it's on the path" {
  expect two_generations(each(1, 9)).ancestor(0, age: 1) is some("a2")
  expect two_generations(0).ancestor(0, age: 1) is none
  expect FamilyTree<Text>.new(["a"], 9).ancestor(0, age: 1) is none
}

test "an ancestor of any age is found, as far back as the path goes" {
  tree = two_generations(9)
  expect tree.ancestor(1, age: 0) is some("a2y") and tree.ancestor(1, age: 2) is some("a")
  expect tree.ancestor(1, age: 3) is none and tree.ancestor(2, age: 2) is none
  expect two_generations(1).ancestor(1, age: 2) is none
}

test "replacing a last state leaves alone the guesses that shared it" {
  var tree = two_generations(9)
  tree.revise([2, 2, 0], [none, none, none])
  tree.revise([0, 1, none], ["c2", none, none])
  if each(false, true) { tree.prune() }
  expect tree.path(0) == ["c", "c2"] and tree.path(1) == ["c", "c1"]
  expect tree.path(2) == ["a", "a2", "a2x"]
}

test "pruning drops a replaced state, and keeps a shared one once" {
  var tree = two_generations(9)
  tree.revise([0, 2, 2], ["a2z", none, none])
  tree.prune()
  expect tree.nodes.map(node => node.state) == ["a", "c", "a2", "c1", "a2z"]
}

test "pruning drops a branch that has died out" {
  var tree = two_generations(9)
  tree.prune()
  expect tree.nodes.map(node => node.state) == ["a", "c", "a2", "c1", "a2x", "a2y"]
}

test "pruning drops the ancestors that are beyond the depth" {
  var tree = two_generations(1)
  tree.prune()
  expect tree.nodes.map(node => node.state) == ["c", "a2", "c1", "a2x", "a2y"]
}

// Pruning more often would change no path, but a long run would take quadratic time.
test "pruning waits until the tree has doubled since the last time" {
  var tree = FamilyTree<Text>.new(["a", "b"], 3), sizes = List<Size>()
  for _ in 0..11 {
    tree.grow([child(0, "a"), none])
    tree.prune_if_due()
    sizes.push(tree.stored_states())
  }

  // The paths never need more than 5 states. It's pruned at 4, which drops nothing, and at 8
  // and 10.
  expect sizes == [3, 4, 5, 6, 7, 5, 6, 7, 8, 9, 5]
}

type Guess = Int where 0 <= it < 3
type Depth = Int where 0 <= it <= 40

test "it agrees with a whole copy of each guess's path" (depth: Depth, steps: List<[Guess?; 3]>) {
  var tree = FamilyTree<Int>.new([0, 1, 2], depth)
  var paths: List<List<Int>> = [[0], [1], [2]], most_needed = 3
  for step, parents in steps {
    children =
      List.filled_by(3, i => parents[i].map(parent => Child { parent, state: 3 * step + 3 + i }))
    paths = List.filled_by(3, i => {
      if children[i] is some(born) { paths[born.parent] + [born.state] } else { paths[i] }
    })

    tree.grow(children)
    tree.prune_if_due()
    for guess, path in paths {
      remembered = path.last_items(depth + 1)
      expect tree.path(guess) == remembered
      expect tree.earlier_state(guess) == path.get(path.size - 2)
      for age in 0..=remembered.size {
        expect tree.ancestor(guess, age) == remembered.get(remembered.size - 1 - age)
      }
    }

    // No two states are equal, so this counts the nodes that are on a path, or are an earlier
    // state.
    needed = Set.of(paths.flat_map(path => path.last_items(depth + 1) + path.last_items(2))).size
    most_needed = max(most_needed, needed)
    expect tree.stored_states() < 2 * most_needed

    var pruned = copy tree
    pruned.prune()
    expect pruned.stored_states() == needed
  }
}
