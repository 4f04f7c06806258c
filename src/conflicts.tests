import ./samples { a, b, c, family }

fn contested(watch: Watch, known: Scene, latest: Scene) -> List<Text> {
  var trial = copy watch, scene = copy known
  trial.catch_up(edit scene, latest) catch conflict { return conflict.contested }
  []
}

test "an inherited change counts, and a pin doesn't" {
  known = family([:own(a), :inherit, :inherit])
  latest = family([:own(b), :inherit, :own(a)])
  expect contested(Watch(["p1", "p2"], known), known, latest) == ["p1"]
}

test "this run's own write doesn't count, and undoing it does" {
  var watch = Watch(["p0"], family([:own(a)]))
  watch.intend(family([:own(a)]), [b])
  expect contested(watch, family([:own(a)]), family([:own(b)])).is_empty()
  expect contested(watch, family([:own(a)]), family([:own(c)])) == ["p0"]
  expect contested(watch, family([:own(b)]), family([:own(a)])) == ["p0"]
}

test "an unconfirmed write counts as undone once the revision has room for both writes" {
  (from, to, is_contested) = each((7, 7, false), (7, 8, false), (7, 9, true), (8, 20, false))
  known = family([:own(a), :inherit, :own(b)], revision: from)
  latest = family([:own(a), :inherit, :own(b)], revision: to)
  var watch = Watch(["p1"], known)
  watch.add_unconfirmed(family([:own(a), :own(b), :own(b)], revision: 7))
  expect contested(watch, known, latest).has("p1") == is_contested
}

test "a change to the tree accounts for just one revision" {
  revision = each(1, 2)
  known = family([:own(a), :inherit, :own(b)])
  latest = family([:own(a), :inherit, :own(b), :inherit], revision)
  var watch = Watch(["p1"], known)
  watch.add_unconfirmed(family([:own(a), :own(b), :own(b)]))
  expect contested(watch, known, latest).has("p1") == (revision == 2)
}

test "pinning a card to its old reference undoes an unconfirmed write to its parent" {
  known = family([:own(a), :inherit, :own(a), :own(b)])
  latest = family([:own(b), :own(a), :own(a), :own(b)], revision: 2)
  var watch = Watch(["p0", "p1"], known)
  watch.add_unconfirmed(family([:own(b), :inherit, :own(a), :own(b)]))
  expect contested(watch, known, latest) == ["p1"]
}

test "going back to what an earlier plan intended still undoes a later one" {
  var scene = family([:own(a)]), watch = Watch(["p0"], scene)
  watch.intend(scene, [a])
  watch.intend(scene, [b])
  scene = family([:own(b)])
  watch.catch_up(edit scene, family([:own(a)]))
  expect watch.intend(scene, [b]) fails Conflict { contested: ["p0"], .. }
}

test "no conflict is certain if every read shows the same references" (plans: List<(Bool, u8)>) {
  var scene = family([:own(a), :own(b)]), watch = Watch(["p0"], scene)
  {
    for (is_write_lost, rise) in plans {
      watch.intend(scene, [if is_write_lost { b } else { a }, b])
      if is_write_lost {
        watch.add_unconfirmed(family([:own(b), :own(b)], scene.revision))
      }

      watch.catch_up(edit scene, family([:own(a), :own(b)], scene.revision + rise))
    }

    watch.give_up(scene)
  } catch conflict {
    expect not conflict.is_certain
  }
}

test "a group is watched like a platform with a picture" {
  known = family([:own(a), :inherit, :inherit])
  var watch = Watch(["p1"], known)
  watch.add_groups(Map.of_pairs([("p0", a)]))
  expect contested(watch, known, family([:own(b), :inherit, :inherit])) == ["p0", "p1"]
  expect contested(watch, known, family([:own(a), :inherit, :own(b)])).is_empty()
}

test "what a colleague gave a platform before it was a group isn't replaced" {
  later = family([:own(a), :own(b), :own(c), :inherit])  // p2 and p3 have only just joined.
  var scene = family([:own(a), :inherit]), watch = Watch([], scene)
  watch.catch_up(edit scene, later)
  watch.add_groups(Map.of_pairs([("p1", b), ("p2", c), ("p3", a)]))

  watch.intend(later, [a, b, c, b])
  expect watch.intend(later, [a, a, a, b]) fails Conflict {
    contested: ["p1", "p2"],
    promoted: [],
    is_certain: true,
  }
}

test "what a new group inherits is a colleague's just if they changed its parent as it joined" {
  (start, known) = each((a, a), (a, b), (b, b))
  var scene = family([:own(start)]), watch = Watch([], scene)
  watch.catch_up(edit scene, family([:own(known)]))
  watch.catch_up(edit scene, family([:own(b), :inherit]))
  watch.add_groups(Map.of_pairs([("p1", b)]))
  expect watch.changed_by_colleagues.has("p1") == (known == a)
}

test "a new card that becomes a group is a colleague's if it has moved, and not if it was pinned" {
  now = each(a, b)
  var scene = family([:own(a)]), watch = Watch([], scene)
  watch.catch_up(edit scene, family([:own(a), :inherit]))
  watch.catch_up(edit scene, family([:own(c), :own(now), :inherit]))
  watch.add_groups(Map.of_pairs([("p1", now)]))
  expect watch.changed_by_colleagues.has("p1") == (now == b)
}

test "an heir may follow its parent, unless that has a picture" {
  (known, latest) = (family([:own(a), :inherit]), family([:own(b), :inherit]))
  expect contested(Watch([], known, Set.of(["p1"])), known, latest).is_empty()
  expect contested(Watch(["p0"], known, Set.of(["p1"])), known, latest) == ["p0", "p1"]
  expect contested(Watch([], known, Set.of(["p0", "p1"])), known, latest) == ["p0", "p1"]
}

test "an heir that gains or loses an override hasn't just followed its parent" {
  (had, has) = each((Override.inherit, Override.own(b)), (Override.own(c), Override.inherit))
  known = family([:own(a), had])
  expect contested(Watch([], known, Set.of(["p1"])), known, family([:own(b), has])) == ["p1"]
}

test "an heir's unconfirmed release isn't undone by its parent's taking the heir's old reference" {
  known = family([:own(a), :own(b), :own(a)])
  var watch = Watch([], known, Set.of(["p1"]))
  watch.add_unconfirmed(family([:own(a), :inherit, :own(a)]))
  expect contested(watch, known, family([:own(b), :inherit, :own(a)], revision: 9)).is_empty()
  expect contested(watch, known, family([:own(b), :own(b), :own(a)], revision: 9)) == ["p1"]
}
