import ./samples { a, b, c, family }
import ./sharing { Matches }
import ./tree { Platform }

fn plan_for(overrides: [Override], approved: [(Platform, Matches)]) -> Plan {
  make(family(overrides), Map.of_pairs(approved), Set())
}

test "approving a parent pins the children that inherit from it" {
  plan = plan_for([:own(a), :inherit, :own(c)], [(0, [b])])
  expect plan.overrides == [:own(b), :own(a), :own(c)]
  expect plan.uploads == [b] and plan.deletions.is_empty()
}

test "a child that has no reference doesn't gain one" {
  expect plan_for([:inherit, :inherit], [(0, [b])]).overrides == [:own(b), :own(none)]
}

test "an override that's no longer needed is removed, and so is its image" {
  plan = plan_for([:own(a), :own(b)], [(1, [c, a])])
  expect plan.overrides == [:own(a), :inherit]
  expect plan.uploads.is_empty() and plan.deletions == [b]
}

test "an image that another card uses stays" {
  expect plan_for([:own(a), :own(b), :own(b)], [(1, [a])]).deletions.is_empty()
}

// It may be a pin that a colleague's run has just made.
test "a needless override elsewhere is left alone" {
  expect plan_for([:own(a), :own(a), :inherit], [(2, [a])]).changes.is_empty()
}
