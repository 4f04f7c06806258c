// Tells a colleague's competing approval from any other change to a scene.
import ./scene { Scene }
import ./tree { Reference }

// What a run remembers of its own work, so that it can recognize someone else's.
pub type Watch {
  platforms: List<Text>,
  intended: Set<(Text, Reference)> = Set(),  // what any of its plans gave each platform
  // For each write that got no clear reply, the scene as it would leave it. Each has the revision
  // that the write named.
  unconfirmed: List<Scene> = [],
}

// Takes the names of the approved platforms.
pub fn Watch.new(platforms: [Text]) -> Watch { Watch { platforms } }

pub fn Watch.intend(edit self, name: Str, reference: Reference) { @intended.add((name, reference)) }

pub fn Watch.add_unconfirmed(edit self, take outcome: Scene) { @unconfirmed.push(outcome) }

// Returns the approved platforms that someone else has changed between two reads of a scene. A
// change that this run intended anyway isn't counted.
pub fn Watch.contested(self, known: Scene, latest: Scene) -> List<Text> {
  @platforms.filter(name => {
    is_changed_by_others(name, known, latest, @unconfirmed)
      and not @intended.has((name, latest.reference_of(name)))
  })
}

fn is_changed_by_others(name: Str, known: Scene, latest: Scene, unconfirmed: [Scene]) -> Bool {
  possible = unconfirmed.filter(outcome => may_have_been_made(outcome, known, latest))
  now = latest.reference_of(name)
  if now == known.reference_of(name) {
    // It looks untouched, but this run may have changed it, and a colleague changed it back.
    possible.any(outcome => outcome.reference_of(name) != now)
  } else {
    possible.all(outcome => outcome.reference_of(name) != now)
  }
}

// A write can only be made at the revision that it names. If it was, the revision has risen once
// for it, and once for each later write.
fn may_have_been_made(outcome: Scene, known: Scene, latest: Scene) -> Bool {
  outcome.revision == known.revision
    and latest.revision - known.revision > fewest_writes(outcome, latest)
}

// It takes at least this many writes to turn one scene into the other.
fn fewest_writes(from: Scene, to: Scene) -> Int {
  if from.tree != to.tree { return 1 }

  var writes =
    from.images.count(id => not to.images.has(id)) + to.images.count(id => not from.images.has(id))
  for platform, override in from.overrides {
    if override != to.overrides[platform] { writes += 1 }
  }

  writes
}
