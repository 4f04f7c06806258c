// Decides which reference each platform ends with when groups may move, so that the scene needs the
// fewest overrides.
//
// A child costs one override more than it has to unless its parent's reference is among its own
// best. So a platform's best references are those that are best for the most children. This ranks
// them from the cards upward, and then chooses from the root downward. (It's Hartigan's method.)
import ./scene { Scene }
import ./sharing { Pictured }
import ./tree { Override, Platform, Reference, Tree, children_before, is_child, resolve }

// The references that are worth having for one platform.
type Ranking {
  // These leave the fewest overrides below it. The first wins a tie.
  best: Set<Reference> = Set(),
  // These leave at most one more, which inheriting makes up for.
  inheritable: Set<Reference> = Set(),
}
  claim every reference in @best { @inheritable.has(reference) }

// A platform with a picture takes one of its matches, and any other but a group keeps its
// reference.
pub spec fn is_allowed(
  scene: Scene,
  pictured: Pictured,
  groups: Set<Platform>,
  platform: Platform,
  reference: Reference,
) -> Bool {
  if pictured.get(platform) is some(matches) {
    reference is some(id) and matches.has(id)
  } else {
    groups.has(platform) or reference == resolve(scene.tree, scene.overrides, platform)
  }
}

// How many platforms before `end` need an override, to have these references.
pub spec fn overrides_needed(tree: Tree, references: [Reference], end: Int) -> Int {
  if end <= 0 { return 0 }
  overrides_needed(tree, references, end - 1)
    + if reference_at(references, end - 1) == from_parent(tree, references, end - 1) {
      0
    } else {
      1
    }
}

pub spec fn reference_at(references: [Reference], platform: Int) -> Reference {
  if 0 <= platform < references.size { references[platform] } else { none }
}

pub spec fn from_parent(tree: Tree, references: [Reference], platform: Int) -> Reference {
  if not (0 <= platform < tree.nodes.size) { return none }
  reference_at(references, try tree.nodes[platform].parent)
}

pub spec fn are_allowed(
  scene: Scene,
  pictured: Pictured,
  groups: Set<Platform>,
  references: [Reference],
) -> Bool {
  references.size == scene.tree.nodes.size and every platform in 0..scene.tree.nodes.size {
    is_allowed(scene, pictured, groups, platform, references[platform])
  }
}

pub fn choose_references(
  scene: Scene,
  pictured: Pictured,
  groups: Set<Platform>,
) -> List<Reference> {
  claim are_allowed(scene, pictured, groups, result)

  // A group ends with the reference of one of its children.
  claim every platform, reference in result {
    if groups.has(platform) and not pictured.has(platform) {
      any child in 0..result.size {
        is_child(scene.tree, platform, child) and result[child] == reference
      }
    }
  }

  // No other choice needs fewer overrides, even one in which groups take whatever they like.
  claim every other: List<Reference> {
    if are_allowed(scene, pictured, groups, other) {
      overrides_needed(scene.tree, result, result.size)
        <= overrides_needed(scene.tree, other, result.size)
    }
  }

  rankings = rank_all(scene, pictured, groups)
  var chosen = List<Reference>()
  for platform, current in scene.references() {
    invariant chosen.size == platform
    invariant every at in 0..chosen.size { follows_ranking(scene.tree, rankings, chosen, at) }

    chosen.push(rankings[platform].choose(scene.tree.inherited(chosen, platform), current))
  }

  prove every other: List<Reference> {
    if are_allowed(scene, pictured, groups, other) {
      overrides_needed(scene.tree, chosen, chosen.size)
        <= overrides_needed(scene.tree, other, chosen.size)
    }
  } by {
    scores_add_up(scene.tree, rankings, chosen, other, chosen.size)
    edges_add_up(scene.tree, rankings, chosen, other, chosen.size)
  }

  chosen
}

fn rank_all(scene: Scene, pictured: Pictured, groups: Set<Platform>) -> List<Ranking> {
  claim result.size == scene.tree.size()
  claim every platform in 0..scene.tree.size() {
    is_ranked(scene, pictured, groups, result, platform)
  }

  current = scene.references()
  var rankings = List.filled(current.size, Ranking {})
  for platform, children in reverse scene.tree.children() {
    invariant rankings.size == scene.tree.size()
    invariant every at in platform..scene.tree.size() {
      is_ranked(scene, pictured, groups, rankings, at)
    }

    options: List<Reference> = if pictured.get(platform) is some(matches) {
      matches.map(id => some(id))
    } else if groups.has(platform) {
      inheritable_by_any(children, rankings)
    } else {
      [current[platform]]
    }

    spec before = rankings
    rankings[platform] = rank(options, children, rankings)
    proof votes_are_counted(scene.tree, before, platform, before.size)
    proof votes_come_from_below(scene.tree, before, rankings, platform, before.size)
    prove every at in platform + 1..scene.tree.size() {
      is_ranked(scene, pictured, groups, rankings, at)
    }

    proof unlisted_has_no_votes(children, before, options)
    prove every good in rankings[platform].inheritable {
      every other: Reference {
        if is_allowed(scene, pictured, groups, platform, other) {
          votes_among(children, before, other) + penalty(rankings[platform], other)
            <= votes_among(children, before, good) + penalty(rankings[platform], good)
        }
      }
    }

    prove is_ranked(scene, pictured, groups, rankings, platform)
  }

  rankings
}

// Whichever of these a group takes, a child takes it too. The lowest id comes first.
fn inheritable_by_any(children: [Platform], rankings: [Ranking]) -> List<Reference> {
  claim every reference in result {
    any child in children { rankings[child].inheritable.has(reference) }
  }

  claim every child in children {
    every reference in rankings[child].inheritable { result.has(reference) }
  }

  var references = Set<Reference>()
  for child in children { references.add_all(rankings[child].inheritable) }

  references.keys().sorted_by(reference => (reference is none, reference else ""))
}

fn rank(options: [Reference], children: [Platform], rankings: [Ranking]) -> Ranking {
  claim every reference in result.inheritable { options.has(reference) }
  claim not result.best.is_empty()
  claim every option in options, good in result.inheritable {
    votes_among(children, rankings, option) + penalty(result, option)
      <= votes_among(children, rankings, good) + penalty(result, good)
  }

  votes = options.map(option => children.count(child => rankings[child].best.has(option)))
  most = votes.max() else panic("a picture has a match, and a group has a child")
  prove every at, option in options { votes[at] == votes_among(children, rankings, option) }

  var ranking = Ranking {}
  for at, option in options {
    invariant every best in ranking.best { votes_among(children, rankings, best) == most }
    invariant every good in ranking.inheritable {
      votes_among(children, rankings, good) + penalty(ranking, good) == most
    }

    invariant every done in 0..at {
      if votes[done] == most { ranking.best.has(options[done]) }
    }

    if votes[at] >= most - 1 { ranking.inheritable.add(option) }
    if votes[at] == most { ranking.best.add(option) }
  }

  ranking
}

fn Ranking.choose(self, inherited: Reference, current: Reference) -> Reference {
  if @inheritable.has(inherited) { return inherited }
  if @best.has(current) { current } else { @best.key_at(0) }
}

// ## Proofs
// A reference's score for a platform is the number of children for which it's best, plus one if it
// isn't best for the platform itself. Each inheritable reference has the highest score. Any choice
// needs at least a fixed number of overrides less its scores, and this one needs just that many.

spec fn is_best(rankings: [Ranking], platform: Int, reference: Reference) -> Bool {
  0 <= platform < rankings.size and rankings[platform].best.has(reference)
}

spec fn penalty(ranking: Ranking, reference: Reference) -> Int {
  if ranking.best.has(reference) { 0 } else { 1 }
}

spec fn votes_among(children: [Platform], rankings: [Ranking], reference: Reference) -> Int {
  children.count(child => is_best(rankings, child, reference))
}

spec fn votes_for(
  tree: Tree,
  rankings: [Ranking],
  parent: Int,
  reference: Reference,
  end: Int,
) -> Int {
  if end <= 0 { return 0 }
  is_vote = is_child(tree, parent, end - 1) and is_best(rankings, end - 1, reference)
  votes_for(tree, rankings, parent, reference, end - 1) + if is_vote { 1 } else { 0 }
}

spec fn score(tree: Tree, rankings: [Ranking], platform: Int, reference: Reference) -> Int {
  votes_for(tree, rankings, platform, reference, rankings.size)
    + if is_best(rankings, platform, reference) { 0 } else { 1 }
}

spec fn is_ranked(
  scene: Scene,
  pictured: Pictured,
  groups: Set<Platform>,
  rankings: [Ranking],
  platform: Platform,
) -> Bool {
  platform < rankings.size
    and not rankings[platform].best.is_empty()
    and every good in rankings[platform].inheritable {
      is_allowed(scene, pictured, groups, platform, good)
        and (every other: Reference {
          if is_allowed(scene, pictured, groups, platform, other) {
            score(scene.tree, rankings, platform, other)
              <= score(scene.tree, rankings, platform, good)
          }
        })
        and if groups.has(platform) and not pictured.has(platform) {
          any child in 0..rankings.size {
            is_child(scene.tree, platform, child) and rankings[child].inheritable.has(good)
          }
        }
    }
}

spec fn follows_ranking(
  tree: Tree,
  rankings: [Ranking],
  chosen: [Reference],
  platform: Int,
) -> Bool {
  if not (0 <= platform < min(rankings.size, chosen.size)) { return false }
  inherited = from_parent(tree, chosen, platform)
  if rankings[platform].inheritable.has(inherited) {
    chosen[platform] == inherited
  } else {
    rankings[platform].best.has(chosen[platform])
  }
}

// A group loses nothing by only considering what its children can inherit.
proof fn unlisted_has_no_votes(children: [Platform], rankings: [Ranking], options: [Reference]) {
  require every child in children {
    child < rankings.size and not rankings[child].best.is_empty()
  }

  spec has_every_best = every child in children {
    every best in rankings[child].best { options.has(best) }
  }

  claim if has_every_best and children.size > 0 {
    (any option in options { votes_among(children, rankings, option) >= 1 })
      and every other: Reference {
        options.has(other) or votes_among(children, rankings, other) == 0
      }
  }
}

proof fn votes_are_counted(tree: Tree, rankings: [Ranking], parent: Int, end: Int) {
  claim every reference: Reference {
    votes_for(tree, rankings, parent, reference, end)
      == votes_among(children_before(tree, parent, end), rankings, reference)
  }

  if end > 0 { votes_are_counted(tree, rankings, parent, end - 1) }
}

proof fn votes_come_from_below(
  tree: Tree,
  first: [Ranking],
  second: [Ranking],
  platform: Int,
  end: Int,
) {
  require first.size == second.size
  require every at in 0..first.size { at <= platform or identical(first[at], second[at]) }
  claim every parent: Platform, reference: Reference {
    if parent >= platform {
      votes_for(tree, first, parent, reference, end)
        == votes_for(tree, second, parent, reference, end)
    }
  }

  if end > 0 {
    votes_come_from_below(tree, first, second, platform, end - 1)
  }
}

// How many platforms before `end` have a parent before `parents`, whose reference is best for them.
spec fn hits(
  tree: Tree,
  rankings: [Ranking],
  references: [Reference],
  parents: Int,
  end: Int,
) -> Int {
  if end <= 0 { return 0 }
  is_hit = end <= tree.nodes.size
    and tree.nodes[end - 1].parent is some(parent)
    and parent < parents
    and is_best(rankings, end - 1, reference_at(references, parent))
  hits(tree, rankings, references, parents, end - 1) + if is_hit { 1 } else { 0 }
}

// How many platforms before `end` have a reference that isn't best for them.
spec fn misses(rankings: [Ranking], references: [Reference], end: Int) -> Int {
  if end <= 0 { return 0 }
  misses(rankings, references, end - 1)
    + if is_best(rankings, end - 1, reference_at(references, end - 1)) { 0 } else { 1 }
}

proof fn hits_are_votes(
  tree: Tree,
  rankings: [Ranking],
  references: [Reference],
  parent: Int,
  end: Int,
) {
  claim hits(tree, rankings, references, 0, end) == 0
  claim hits(tree, rankings, references, parent + 1, end)
    == hits(tree, rankings, references, parent, end)
      + votes_for(tree, rankings, parent, reference_at(references, parent), end)

  if end > 0 { hits_are_votes(tree, rankings, references, parent, end - 1) }
}

proof fn scores_add_up(
  tree: Tree,
  rankings: [Ranking],
  chosen: [Reference],
  other: [Reference],
  end: Int,
) {
  require 0 <= end <= min(chosen.size, other.size)
  require every at in 0..end {
    score(tree, rankings, at, other[at]) <= score(tree, rankings, at, chosen[at])
  }

  claim hits(tree, rankings, other, end, rankings.size) + misses(rankings, other, end)
    <= hits(tree, rankings, chosen, end, rankings.size) + misses(rankings, chosen, end)

  hits_are_votes(tree, rankings, chosen, end - 1, rankings.size)
  hits_are_votes(tree, rankings, other, end - 1, rankings.size)
  if end > 0 { scores_add_up(tree, rankings, chosen, other, end - 1) }
}

proof fn edges_add_up(
  tree: Tree,
  rankings: [Ranking],
  chosen: [Reference],
  other: [Reference],
  end: Int,
) {
  require 0 <= end <= tree.nodes.size, rankings.size == tree.nodes.size
  require every at in 0..end { follows_ranking(tree, rankings, chosen, at) }
  claim overrides_needed(tree, chosen, end)
      + hits(tree, rankings, chosen, rankings.size, end)
      + misses(rankings, chosen, end)
    <= overrides_needed(tree, other, end)
      + hits(tree, rankings, other, rankings.size, end)
      + misses(rankings, other, end)

  if end > 0 { edges_add_up(tree, rankings, chosen, other, end - 1) }
}
