fn tree_of(parents: [(Text, Text?)]) -> Tree? { from_parents(Map.of_pairs(parents)) }

test "the nearest override wins, in whatever order the platforms are listed" {
  tree = tree_of([("rtx", "win"), ("arc", "win"), ("win", "all"), ("mac", "all"), ("all", none)])
    else panic("it's a tree")
  expect tree.nodes.map(node => node.name) == ["all", "mac", "win", "arc", "rtx"]

  a: ImageId = "a".repeat(64)
  b: ImageId = "b".repeat(64)
  expect tree.references([:own(a), :inherit, :own(b), :own(none), :inherit]) == [a, a, b, none, b]
  expect tree.references([:inherit, :inherit, :inherit, :own(a), :inherit])
    == [none, none, none, a, none]
}

expect tree_of([])?.size() == 0
expect tree_of([("pc", none), ("console", none)])?.size() == 2
expect tree_of([("all", none), ("rtx", "win")]) is none
expect tree_of([("all", none), ("a", "b"), ("b", "a")]) is none
expect tree_of([("a", "a")]) is none
