import ./picture { ImageId }

const a: ImageId = "a".repeat(64)
const b: ImageId = "b".repeat(64)

fn chain() -> Tree {
  tree.from_parents(Map.of_pairs([("all", none), ("win", "all"), ("rtx", "win")]))
    else panic("it's a tree")
}

test "a card is pinned before its parent moves" {
  expect safe_order(chain(), [:own(a), :inherit, :inherit], [:own(a), :own(b), :own(a)])
    == [Change { platform: 2, to: :own(a) }, Change { platform: 1, to: :own(b) }]
}

test "a card only inherits once its parent is done" {
  expect safe_order(chain(), [:own(b), :own(b), :own(a)], [:own(a), :inherit, :inherit]) == [
    Change { platform: 0, to: :own(a) },
    Change { platform: 1, to: :inherit },
    Change { platform: 2, to: :inherit },
  ]
}

test "an override that's already right isn't written" (overrides: [Override; 3]) {
  expect safe_order(chain(), overrides, overrides).is_empty()
}
