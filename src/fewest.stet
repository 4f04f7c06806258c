// Decides which reference each platform ends with when groups may move, so that the scene needs the
// fewest overrides.
//
// A child costs one override more than it has to unless its parent's reference is among its own
// best. So a platform's best references are those that are best for the most children. This ranks
// them from the cards upward, and then chooses from the root downward. (It's Hartigan's method.)
import ./scene { Scene }
import ./sharing { Approved }
import ./tree { Platform, Reference, resolve }

// The references that are worth having for one platform.
type Ranking {
  // These leave the fewest overrides below it. The first wins a tie.
  best: Set<Reference> = Set(),
  // These leave at most one more, which inheriting makes up for.
  inheritable: Set<Reference> = Set(),
}
  claim every reference in @best { @inheritable.has(reference) }

// A platform with a picture takes one of its matches, and any other but a group keeps its
// reference.
pub spec fn is_allowed(
  scene: Scene,
  approved: Approved,
  groups: Set<Platform>,
  platform: Platform,
  reference: Reference,
) -> Bool {
  if approved.get(platform) is some(matches) {
    reference is some(id) and matches.has(id)
  } else {
    groups.has(platform) or reference == resolve(scene.tree, scene.overrides, platform)
  }
}

pub fn choose_references(
  scene: Scene,
  approved: Approved,
  groups: Set<Platform>,
) -> List<Reference> {
  claim result.size == scene.tree.size()
  claim every platform, reference in result {
    is_allowed(scene, approved, groups, platform, reference)
  }

  rankings = rank_all(scene, approved, groups)
  var chosen = List<Reference>()
  for platform, current in scene.references() {
    invariant every at, reference in chosen { rankings[at].inheritable.has(reference) }

    chosen.push(rankings[platform].choose(scene.tree.inherited(chosen, platform), current))
  }

  chosen
}

fn rank_all(scene: Scene, approved: Approved, groups: Set<Platform>) -> List<Ranking> {
  claim result.size == scene.tree.size()
  claim every platform, ranking in result {
    every reference in ranking.inheritable {
      is_allowed(scene, approved, groups, platform, reference)
    }
  }

  current = scene.references()
  var rankings = List.filled(current.size, Ranking {})
  for platform, children in reverse scene.tree.children() {
    invariant rankings.size == scene.tree.size()
    invariant every at, ranking in rankings {
      every reference in ranking.inheritable { is_allowed(scene, approved, groups, at, reference) }
    }

    options: List<Reference> = if approved.get(platform) is some(matches) {
      matches.map(id => some(id))
    } else if groups.has(platform) {
      inheritable_by_any(children, rankings)
    } else {
      [current[platform]]
    }

    rankings[platform] = rank(options, children, rankings)
  }

  rankings
}

// Whichever of these a group takes, a child takes it too. The lowest id comes first.
fn inheritable_by_any(children: [Platform], rankings: [Ranking]) -> List<Reference> {
  var references = Set<Reference>()
  for child in children { references.add_all(rankings[child].inheritable) }

  references.keys().sorted_by(reference => (reference is none, reference else ""))
}

fn rank(options: [Reference], children: [Platform], rankings: [Ranking]) -> Ranking {
  claim every reference in result.inheritable { options.has(reference) }

  votes = options.map(option => children.count(child => rankings[child].best.has(option)))
  most = votes.max() else panic("a picture has a match, and a group has a child")
  var ranking = Ranking {}
  for at, option in options {
    if votes[at] >= most - 1 { ranking.inheritable.add(option) }
    if votes[at] == most { ranking.best.add(option) }
  }

  ranking
}

fn Ranking.choose(self, inherited: Reference, current: Reference) -> Reference {
  if @inheritable.has(inherited) { return inherited }
  if @best.has(current) { current } else { @best.key_at(0) }
}
