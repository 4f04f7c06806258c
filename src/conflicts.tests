import ./samples { a, b, c, family }

test "an inherited change counts, and a pin doesn't" {
  known = family([:own(a), :inherit, :inherit])
  expect Watch(["p1", "p2"]).contested(known, family([:own(b), :inherit, :own(a)])) == ["p1"]
}

test "this run's own write doesn't count, and undoing it does" {
  var watch = Watch(["p0"])
  watch.intend("p0", b)
  expect watch.contested(family([:own(a)]), family([:own(b)])).is_empty()
  expect watch.contested(family([:own(a)]), family([:own(c)])) == ["p0"]
  expect watch.contested(family([:own(b)]), family([:own(a)])) == ["p0"]
}

test "an unconfirmed write counts as undone once the revision has room for both writes" {
  var watch = Watch(["p1"])
  watch.add_unconfirmed(family([:own(a), :own(b), :own(b)], revision: 7))
  (from, to, is_contested) = each((7, 7, false), (7, 8, false), (7, 9, true), (8, 20, false))
  known = family([:own(a), :inherit, :own(b)], revision: from)
  latest = family([:own(a), :inherit, :own(b)], revision: to)
  expect watch.contested(known, latest).has("p1") == is_contested
}

test "pinning a card to its old reference undoes an unconfirmed write to its parent" {
  var watch = Watch(["p0", "p1"])
  watch.add_unconfirmed(family([:own(b), :inherit, :own(a), :own(b)]))
  known = family([:own(a), :inherit, :own(a), :own(b)])
  expect watch.contested(known, family([:own(b), :own(a), :own(a), :own(b)], revision: 2)) == ["p1"]
}
