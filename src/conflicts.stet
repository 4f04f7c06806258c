// Tells a colleague's competing approval from any other change to a scene.
import ./order { Change, replay }
import ./scene { Scene }
import ./tree { Override, Reference, resolve }

pub data Conflict {
  contested: List<Text>,  // the members of the approval that a colleague changed during the run
  promoted: List<Text>,   // those that have their new references already
  is_certain: Bool,       // false if a write that the store lost could explain one of the contested
}

// How a run knows of a colleague's change.
pub type Evidence =
  | seen      // A read of the scene showed it.
  | inferred  // A read only left room for it, as the undoing of a write in doubt.

// What a run remembers of its own work, so that it can recognize someone else's.
pub type Watch {
  pub readonly members: List<Text>,  // the platforms with pictures, the heirs and the groups so far
  heirs: Set<Text>,
  start: Scene,
  // The reference that each platform had when the run first saw it. One that joined the tree with
  // a reference that a colleague may have given it is left out.
  baseline: Set<(Text, Reference)>,
  intended: Set<(Text, Reference)> = Set(),  // what any of this run's plans gave each platform
  // For each of this run's writes that got no clear reply, the scene as it would leave it. Each has
  // the revision that the write named.
  pub readonly unconfirmed: List<Scene> = [],
  // The members that colleagues have changed. The run may only go on while it leaves them alone.
  pub readonly changed_by_colleagues: Map<Text, Evidence> = Map(),
}
  // Nothing is forgotten.
  claim every method {
    (every name in old @members { @members.has(name) })
      and (every name, _ in old @changed_by_colleagues { @changed_by_colleagues.has(name) })
      and @unconfirmed.size >= old @unconfirmed.size
      and every at, outcome in old @unconfirmed { identical(@unconfirmed[at], outcome) }
  }

// Takes the names of the platforms that have pictures, the scene as the run first read it, and the
// names of the heirs.
pub fn Watch.new(pictured: [Text], start: Scene, heirs: Set<Text> = Set()) -> Watch {
  var baseline = Set<(Text, Reference)>()
  for platform, reference in start.references() {
    baseline.add((start.tree.nodes[platform].name, reference))
  }

  Watch { members: pictured + heirs.keys(), heirs, start, baseline }
}

// Watches these groups from now on. A change to the tree can make one of a platform, old or new,
// that a colleague has already given a reference, and that mustn't be replaced either.
pub fn Watch.add_groups(edit self, groups: Map<Text, Reference>) {
  claim every name, _ in groups { @members.has(name) }

  for name, reference in groups {
    if @members.has(name) { continue }
    @members.push(name)
    if not @baseline.has((name, reference)) { @changed_by_colleagues[name] = :seen }
  }
}

pub fn Watch.add_unconfirmed(edit self, take outcome: Scene) { @unconfirmed.push(outcome) }

// Replaces `scene` with a later read of it, or fails if that shows a competing approval.
pub fn Watch.catch_up(edit self, edit scene: Scene, latest: Scene) {
  claim if succeeds { identical(scene, latest) }

  // Each platform that a colleague changed is reported, or else has what this run wanted for it.
  claim every name in @members {
    if (old self).is_colleagues_change(name, old scene, latest) {
      if @intended.has((name, latest.reference_of(name))) {
        fails or @changed_by_colleagues.has(name)
      } else {
        fails Conflict(conflict) and conflict.contested.has(name)
      }
    }
  }

  // No other is blamed.
  claim if fails Conflict(conflict) {
    not conflict.contested.is_empty() and every name in conflict.contested {
      @members.has(name) and (old self).is_colleagues_change(name, old scene, latest)
    }
  }

  changed = @members.filter(name => @is_colleagues_change(name, scene, latest))
  for name in changed {
    if @has_moved(name, scene, latest) {
      @changed_by_colleagues[name] = :seen
    } else if not @changed_by_colleagues.has(name) {
      @changed_by_colleagues[name] = :inferred
    }
  }

  contested = changed.filter(name => not @intended.has((name, latest.reference_of(name))))
  if not contested.is_empty() { fail @conflict(latest, contested) }

  if latest.tree != scene.tree { @extend_baseline(scene, latest) }
  scene = latest
}

// Adds the platforms that have joined the tree, unless a colleague has given them their references.
fn Watch.extend_baseline(edit self, known: Scene, latest: Scene) {
  references = latest.references()
  for platform, node in latest.tree.nodes {
    if known.tree.has(node.name) or @start.tree.has(node.name) { continue }

    // A retired platform may come back with the override that it had all along.
    override = latest.overrides[platform]
    is_colleagues = override != @start.retired_override(node.name)
      or (override is :inherit
        and node.parent is some(parent)
        and @passes_on_change(latest.tree.nodes[parent].name, references[parent], known, latest))
    if not is_colleagues { @baseline.add((node.name, references[platform])) }
  }
}

// Whether a new platform would inherit a colleague's change from this parent, which has `reference`
// now. If the parent is new too, that has just been decided for it.
fn Watch.passes_on_change(
  self,
  parent: Str,
  reference: Reference,
  known: Scene,
  latest: Scene,
) -> Bool {
  if known.tree.has(parent) {
    @is_colleagues_change(parent, known, latest)
  } else {
    not @baseline.has((parent, reference))
  }
}

// Records the references that a plan ends with, or fails if it would replace a colleague's.
pub fn Watch.intend(edit self, scene: Scene, references: [Reference]) {
  require references.size == scene.tree.size()
  claim succeeds == every platform, node in scene.tree.nodes {
    if @changed_by_colleagues.has(node.name) {
      references[platform] == resolve(scene.tree, scene.overrides, platform)
    }
  }

  var contested = List<Text>()
  for platform, current in scene.references() {
    name = scene.tree.nodes[platform].name
    if @changed_by_colleagues.has(name) and references[platform] != current { contested.push(name) }
    @intended.add((name, references[platform]))
  }

  if not contested.is_empty() { fail @conflict(scene, contested) }
}

// Fails if a colleague has changed a member at all. This run would have left their reference
// alone, but the next won't know whose it is.
pub fn Watch.give_up(self, scene: Scene) {
  if not @changed_by_colleagues.is_empty() { fail @conflict(scene, @changed_by_colleagues.keys()) }
}

fn Watch.conflict(self, latest: Scene, contested: [Text]) -> Conflict {
  promoted = @members.filter(name => {
    not contested.has(name) and @start.tree.has(name) and @has_moved(name, @start, latest)
  })

  Conflict {
    contested: contested.sorted(),
    promoted: promoted.sorted(),
    is_certain: contested.all(name => @changed_by_colleagues.get(name) == :seen),
  }
}

// Whether someone else has moved a platform since `known`, or may have moved it back.
fn Watch.is_colleagues_change(self, name: Str, known: Scene, latest: Scene) -> Bool {
  // A change is someone else's, unless one of this run's writes would have made it.
  claim if @has_moved(name, known, latest) {
    result or any outcome in @unconfirmed { not @has_moved(name, outcome, latest) }
  }

  claim if identical(latest, known) { not result }

  possible = @unconfirmed.filter(outcome => may_have_been_made(outcome, known, latest))
  if not @has_moved(name, known, latest) {
    // It looks untouched, but this run may have changed it, and a colleague changed it back.
    possible.any(outcome => @has_moved(name, outcome, latest))
  } else {
    possible.all(outcome => @has_moved(name, outcome, latest))
  }
}

// Whether a platform has another reference in `later`, whoever gave it that. An heir that has just
// followed an outsider hasn't moved.
fn Watch.has_moved(self, name: Str, earlier: Scene, later: Scene) -> Bool {
  // Only an heir that has no override in either scene can get a new reference unnoticed.
  claim if earlier.reference_of(name) == later.reference_of(name) {
    not result
  } else {
    result or (@heirs.has(name) and earlier.inherits(name) and later.inherits(name))
  }

  earlier.reference_of(name) != later.reference_of(name)
    and not (@follows_outsider(name, earlier) and @follows_outsider(name, later))
}

// Whether this is an heir that inherits from outside the approval, perhaps through other heirs.
fn Watch.follows_outsider(self, name: Str, scene: Scene) -> Bool {
  claim if result { @heirs.has(name) and scene.inherits(name) }

  if not @heirs.has(name) { return false }
  var platform = scene.tree.find(name) else return false
  while scene.overrides[platform] is :inherit {
    platform = scene.tree.nodes[platform].parent else return true
    above = scene.tree.nodes[platform].name
    if not @heirs.has(above) { return not @members.has(above) }
  }

  false
}

// A write can only be made at the revision that it names. If it was, the revision has risen once
// for it, and once for each later write.
fn may_have_been_made(outcome: Scene, known: Scene, latest: Scene) -> Bool {
  outcome.revision == known.revision
    and latest.revision - known.revision > fewest_writes(outcome, latest)
}

// It takes at least this many writes to turn one scene into the other.
fn fewest_writes(from: Scene, to: Scene) -> Int {
  claim result >= 0
  claim result
    <= if from.tree != to.tree {
      1
    } else {
      images_differing(from, to)
        + overrides_differing(from.overrides, to.overrides, from.overrides.size)
    }

  if from.tree != to.tree { return 1 }

  var writes =
    from.images.count(id => not to.images.has(id)) + to.images.count(id => not from.images.has(id))
  for platform, override in from.overrides {
    invariant writes
      == images_differing(from, to) + overrides_differing(from.overrides, to.overrides, platform)

    if override != to.overrides[platform] { writes += 1 }
  }

  writes
}

// ## Proofs

// Say that an unconfirmed write was made, and that colleagues then made any others, with a revision
// for each. If a platform no longer has what that write left it, the run notices.
pub proof fn undoing_is_noticed(
  watch: Watch,
  name: Str,
  known: Scene,
  outcome: Scene,
  later: [Change],
  latest: Scene,
) {
  require watch.unconfirmed is [only] and identical(only, outcome)
  require outcome.revision == known.revision
  require latest.tree == outcome.tree, latest.overrides == replay(outcome.overrides, later)
  require latest.revision >= known.revision + 1 + later.size + images_differing(outcome, latest)
  claim if watch.has_moved(name, outcome, latest) {
    watch.is_colleagues_change(name, known, latest)
  }

  one_override_per_change(outcome.overrides, later)
}

spec fn images_differing(a: Scene, b: Scene) -> Int {
  a.images.count(id => not b.images.has(id)) + b.images.count(id => not a.images.has(id))
}

spec fn overrides_differing(a: [Override], b: [Override], end: Int) -> Int {
  if end <= 0 { return 0 }
  overrides_differing(a, b, end - 1) + if a.get(end - 1) == b.get(end - 1) { 0 } else { 1 }
}

proof fn one_override_per_change(start: [Override], changes: [Change]) {
  claim overrides_differing(start, replay(start, changes), start.size) <= changes.size

  if changes.last() is some(last) {
    earlier = changes[..changes.size - 1]
    one_override_per_change(start, earlier)
  }
}
