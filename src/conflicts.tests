import ./samples { a, b, c, family }

test "an inherited change counts, and a pin doesn't" {
  known = family([:own(a), :inherit, :inherit])
  expect contested(["p1", "p2"], known, family([:own(b), :inherit, :own(a)]), Set()) == ["p1"]
}

test "this run's own write doesn't count, and undoing it does" {
  intended: Intended = Set.of([("p0", b)])
  expect contested(["p0"], family([:own(a)]), family([:own(b)]), intended).is_empty()
  expect contested(["p0"], family([:own(a)]), family([:own(c)]), intended) == ["p0"]
  expect contested(["p0"], family([:own(b)]), family([:own(a)]), intended) == ["p0"]
}
