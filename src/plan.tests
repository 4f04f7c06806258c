import ./samples { a, b, c, family }
import ./sharing { Matches }
import ./tree { Platform }

fn plan_for(
  overrides: [Override],
  pictured: [(Platform, Matches)],
  heirs: [Platform] = [],
) -> Plan {
  members = Members { pictured: Map.of_pairs(pictured), followers: :heirs(Set.of(heirs)) }
  make(family(overrides), members, Set())
}

fn branch_plan(top: Platform, overrides: [Override], pictured: [(Platform, Matches)] = []) -> Plan {
  start = family(overrides)
  pictures = Set.of(pictured.map(((platform, _)) => copy start.tree.nodes[platform].name))
  branch = Branch(start.tree, top, pictures)
  make(start, Members { pictured: Map.of_pairs(pictured), followers: :branch(branch) }, Set())
}

test "approving a parent pins the children that inherit from it" {
  plan = plan_for([:own(a), :inherit, :own(c)], [(0, [b])])
  expect plan.overrides == [:own(b), :own(a), :own(c)]
  expect plan.uploads == [b] and plan.deletions.is_empty()
}

test "a child that has no reference doesn't gain one" {
  expect plan_for([:inherit, :inherit], [(0, [b])]).overrides == [:own(b), :own(none)]
}

test "an override that's no longer needed is removed, and so is its image" {
  plan = plan_for([:own(a), :own(b)], [(1, [c, a])])
  expect plan.overrides == [:own(a), :inherit]
  expect plan.uploads.is_empty() and plan.deletions == [b]
}

test "an image that another card uses stays" {
  expect plan_for([:own(a), :own(b), :own(b)], [(1, [a])]).deletions.is_empty()
}

// It may be a pin that a colleague's run has just made.
test "a needless override elsewhere is left alone" {
  expect plan_for([:own(a), :own(a), :inherit], [(2, [a])]).changes.is_empty()
}

test "a group takes its cards' new image, and the card with no picture is pinned" {
  plan = branch_plan(0, [:own(a), :inherit, :inherit, :inherit], [(1, [c, b]), (2, [b])])
  expect plan.overrides == [:own(b), :inherit, :inherit, :own(a)]
  expect plan.uploads == [b] and plan.deletions.is_empty()
}

test "a needless override is removed from a branch of one card, and not from its neighbor" {
  expect branch_plan(1, [:own(a), :own(a), :own(a)]).overrides == [:own(a), :inherit, :own(a)]
}

test "a root needs no override to have no reference" {
  expect branch_plan(0, [:own(none), :own(none)]).overrides == [:inherit, :inherit]
}

test "an heir loses its override, and its neighbor keeps a needless one" {
  plan = plan_for([:own(a), :own(b), :own(a)], [], heirs: [1])
  expect plan.overrides == [:own(a), :inherit, :own(a)] and plan.deletions == [b]
}

test "a root that inherits has no reference, and its children keep theirs" {
  plan = plan_for([:own(a), :inherit, :own(b), :own(none)], [], heirs: [0])
  expect plan.overrides == [:inherit, :own(a), :own(b), :inherit]
  expect plan.references == [none, a, b, none]
}

test "an heir isn't pinned when its parent is approved" {
  expect plan_for([:own(a), :inherit, :inherit], [(0, [b])], heirs: [1]).overrides
    == [:own(b), :inherit, :own(a)]
}
