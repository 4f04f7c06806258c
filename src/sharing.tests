import ./samples { a, b, c, d, family }
import ./tree { Override }

fn choose(
  overrides: [Override],
  pictured: [(Platform, Matches)],
  heirs: [Platform] = [],
) -> List<Reference> {
  choose_references(family(overrides), Map.of_pairs(pictured), Set.of(heirs))
}

test "cards that are too far apart share the picture between them" {
  expect choose([:own(a), :inherit, :inherit, :inherit], [(1, [b, c]), (2, [d, c]), (3, [c, b, d])])
    == [a, c, c, c]
}

test "a platform that has an image already doesn't sway the choice of a new one" {
  expect choose([:own(a), :inherit, :inherit, :inherit], [(1, [b, c]), (2, [c, b]), (3, [a, c])])
    == [a, b, b, a]
}

test "a card prefers its parent's new reference to its own old one" {
  expect choose([:own(a), :own(c)], [(0, [b]), (1, [c, b])]) == [b, b]
}

test "a reference that still matches is kept, even if another is closer" {
  expect choose([:own(a), :own(b), :own(c)], [(1, [d, c, b])]) == [a, b, c]
}

test "another card's image is shared before a new one is added" {
  expect choose([:own(a), :inherit, :own(c)], [(1, [d, c])]) == [a, c, c]
}

test "an heir takes the reference that its parent ends with" {
  expect choose([:own(a), :own(c), :own(c)], [(0, [b])], heirs: [1]) == [b, b, c]
}

test "a card doesn't take the reference that its parent gives up" {
  expect choose([:own(a), :inherit, :own(b)], [(2, [b, a])], heirs: [0]) == [none, a, b]
}
