// Decides which reference each platform ends with when groups may move, so that the scene needs the
// fewest overrides.
//
// A child costs one override more than it has to unless its parent's reference is among its own
// best. So a platform's best references are those that are best for the most children. This ranks
// them from the cards upward, and then chooses from the root downward. (It's Hartigan's method.)
import ./scene { Scene }
import ./sharing { Approved }
import ./tree { Platform, Reference }

// The references that are worth having for one platform.
type Ranking {
  // These leave the fewest overrides below it. The first wins a tie.
  best: Set<Reference> = Set(),
  // These leave at most one more, which inheriting makes up for.
  inheritable: Set<Reference> = Set(),
}

// A platform that has no picture and isn't one of the `groups` keeps its reference.
pub fn choose_references(
  scene: Scene,
  approved: Approved,
  groups: Set<Platform>,
) -> List<Reference> {
  current = scene.references()
  var rankings = List.filled(current.size, Ranking {})
  for platform, children in reverse scene.tree.children() {
    options: List<Reference> = if approved.get(platform) is some(matches) {
      matches.map(id => some(id))
    } else if groups.has(platform) {
      inheritable_by_any(children, rankings)
    } else {
      [current[platform]]
    }

    rankings[platform] = rank(options, children, rankings)
  }

  var chosen = List<Reference>()
  for platform, ranking in rankings {
    chosen.push(ranking.choose(scene.tree.inherited(chosen, platform), current[platform]))
  }

  chosen
}

// Whichever of these a group takes, a child takes it too. The lowest id comes first.
fn inheritable_by_any(children: [Platform], rankings: [Ranking]) -> List<Reference> {
  var references = Set<Reference>()
  for child in children { references.add_all(rankings[child].inheritable) }

  references.keys().sorted_by(reference => (reference is none, reference else ""))
}

fn rank(options: [Reference], children: [Platform], rankings: [Ranking]) -> Ranking {
  votes = options.map(option => children.count(child => rankings[child].best.has(option)))
  most = votes.max() else panic("a picture has a match, and a group has a child")
  var ranking = Ranking {}
  for at, option in options {
    if votes[at] == most { ranking.best.add(option) }
    if votes[at] >= most - 1 { ranking.inheritable.add(option) }
  }

  ranking
}

fn Ranking.choose(self, inherited: Reference, current: Reference) -> Reference {
  if @inheritable.has(inherited) { return inherited }
  if @best.has(current) { current } else { @best.key_at(0) }
}
