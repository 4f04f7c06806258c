// The store takes one override at a time, and tests keep running meanwhile. This finds an order in
// which no platform ever has a reference that's neither its old one nor its new one.
import ./tree { Override, Platform, Tree, resolve }

pub data Change { platform: Platform, to: Override }

pub spec fn replay(start: [Override], changes: [Change]) -> [Override] {
  claim result.size == start.size

  last = changes.last() else return start
  earlier = replay(start, changes[..changes.size - 1])
  if last.platform < earlier.size { earlier.with_item_at(last.platform, last.to) } else { earlier }
}

// Every platform resolves as it does in `first`, or as it does in `second`.
pub spec fn is_between(tree: Tree, first: [Override], second: [Override], now: [Override]) -> Bool {
  every platform in 0..tree.nodes.size {
    resolve(tree, now, platform) == resolve(tree, first, platform)
      or resolve(tree, now, platform) == resolve(tree, second, platform)
  }
}

pub spec fn stays_between(
  tree: Tree,
  start: [Override],
  goal: [Override],
  changes: [Change],
) -> Bool {
  every done in 0..=changes.size {
    is_between(tree, start, goal, replay(start, changes[..done]))
  }
}

pub fn safe_order(tree: Tree, start: [Override], goal: [Override]) -> List<Change> {
  require start.size == tree.size(), goal.size == tree.size()
  claim replay(start, result) == goal
  claim stays_between(tree, start, goal, result)
  claim every change in result { goal.get(change.platform) == change.to }
  claim every change in result { start.get(change.platform) != change.to }

  var changes = List<Change>()

  // Overrides are set from the cards upward, so a card is covered before its parent moves.
  for platform in reverse 0..tree.size() {
    invariant every at, now in replay(start, changes) {
      now == if at >= platform and goal[at] is :own(_) { goal[at] } else { start[at] }
    }

    // It's safe to stop after any of the changes so far.
    invariant stays_between(tree, start, goal, changes)

    if goal[platform] is :own(_) and goal[platform] != start[platform] {
      changes.push(Change { platform, to: goal[platform] })
      proof covered_is_between(tree, start, goal, replay(start, changes), platform)
    }
  }

  // They're removed from the root downward, so a card only starts to inherit once its parent is
  // done.
  for platform in 0..tree.size() {
    invariant every at, now in replay(start, changes) {
      now == if at < platform or goal[at] is :own(_) { goal[at] } else { start[at] }
    }

    // As in the first loop, it's safe to stop after any of the changes so far.
    invariant stays_between(tree, start, goal, changes)

    if goal[platform] is :inherit and start[platform] is :own(_) {
      changes.push(Change { platform, to: :inherit })
      proof covered_is_between(tree, goal, start, replay(start, changes), platform + 1)
    }
  }

  changes
}

// The platforms before `split` are as in `first`, and so are their ancestors. Each of the others
// has an override from one side, or follows its parent on both.
proof fn covered_is_between(
  tree: Tree,
  first: [Override],
  second: [Override],
  now: [Override],
  split: Int,
) {
  require first.size == tree.nodes.size, second.size == first.size, now.size == first.size
  require every at in 0..now.size {
    if at < split {
      now[at] == first[at]
    } else if now[at] is :inherit {
      first[at] is :inherit and second[at] is :inherit
    } else {
      now[at] == first[at] or now[at] == second[at]
    }
  }

  claim is_between(tree, first, second, now)

  prove every at in 0..min(split, now.size) { resolve(tree, now, at) == resolve(tree, first, at) }
}
