// Tells a colleague's competing approval from any other change to a scene.
import ./scene { Scene }
import ./tree { Reference }

pub data Conflict {
  contested: List<Text>,  // the approved platforms that a colleague changed during the run
  promoted: List<Text>,   // those that have their new references already
  is_certain: Bool,       // false if a write that the store lost could explain one of the contested
}

// What a run remembers of its own work, so that it can recognize someone else's.
pub type Watch {
  platforms: List<Text>,
  start: Scene,
  intended: Set<(Text, Reference)> = Set(),  // what any of its plans gave each platform
  // For each write that got no clear reply, the scene as it would leave it. Each has the revision
  // that the write named.
  unconfirmed: List<Scene> = [],
  // The platforms to which a colleague has given a reference that this run intended too.
  settled: Set<Text> = Set(),
}

// Takes the names of the approved platforms, and the scene as the run first read it.
pub fn Watch.new(platforms: [Text], start: Scene) -> Watch { Watch { platforms, start } }

pub fn Watch.add_unconfirmed(edit self, take outcome: Scene) { @unconfirmed.push(outcome) }

// Replaces `scene` with a later read of it, or fails if that shows a competing approval.
pub fn Watch.catch_up(edit self, edit scene: Scene, latest: Scene) {
  changed = @platforms.filter(name => is_changed_by_others(name, scene, latest, @unconfirmed))
  contested = changed.filter(name => not @intended.has((name, latest.reference_of(name))))
  if not contested.is_empty() {
    is_certain = contested.all(name => latest.reference_of(name) != scene.reference_of(name))
    fail @conflict(latest, contested, is_certain)
  }

  @settled.extend(changed)
  scene = latest
}

// Records the references that a plan ends with, or fails if it would replace a colleague's.
pub fn Watch.intend(edit self, scene: Scene, references: [Reference]) {
  require references.size == scene.tree.size()

  var contested = List<Text>()
  for platform, current in scene.references() {
    name = scene.tree.nodes[platform].name
    if @settled.has(name) and references[platform] != current { contested.push(name) }
    @intended.add((name, references[platform]))
  }

  if not contested.is_empty() { fail @conflict(scene, contested.sorted(), true) }
}

fn Watch.conflict(self, latest: Scene, contested: [Text], is_certain: Bool) -> Conflict {
  promoted = @platforms.filter(name => {
    not contested.has(name) and latest.reference_of(name) != @start.reference_of(name)
  })

  Conflict { contested, promoted, is_certain }
}

fn is_changed_by_others(name: Str, known: Scene, latest: Scene, unconfirmed: [Scene]) -> Bool {
  possible = unconfirmed.filter(outcome => may_have_been_made(outcome, known, latest))
  now = latest.reference_of(name)
  if now == known.reference_of(name) {
    // It looks untouched, but this run may have changed it, and a colleague changed it back.
    possible.any(outcome => outcome.reference_of(name) != now)
  } else {
    possible.all(outcome => outcome.reference_of(name) != now)
  }
}

// A write can only be made at the revision that it names. If it was, the revision has risen once
// for it, and once for each later write.
fn may_have_been_made(outcome: Scene, known: Scene, latest: Scene) -> Bool {
  outcome.revision == known.revision
    and latest.revision - known.revision > fewest_writes(outcome, latest)
}

// It takes at least this many writes to turn one scene into the other.
fn fewest_writes(from: Scene, to: Scene) -> Int {
  if from.tree != to.tree { return 1 }

  var writes =
    from.images.count(id => not to.images.has(id)) + to.images.count(id => not from.images.has(id))
  for platform, override in from.overrides {
    if override != to.overrides[platform] { writes += 1 }
  }

  writes
}
