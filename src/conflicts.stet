// Tells a colleague's competing approval from any other change to a scene.
import ./order { Change, replay }
import ./scene { Scene }
import ./tree { Override, Reference, resolve }

pub data Conflict {
  contested: List<Text>,  // the approved platforms that a colleague changed during the run
  promoted: List<Text>,   // those that have their new references already
  is_certain: Bool,       // false if a write that the store lost could explain one of the contested
}

// What a run remembers of its own work, so that it can recognize someone else's.
pub type Watch {
  pub readonly platforms: List<Text>,
  heirs: Set<Text>,  // those of them that are to inherit again
  start: Scene,
  // The platforms that joined the tree with a reference that no colleague can have given them.
  arrivals: Set<(Text, Reference)> = Set(),
  intended: Set<(Text, Reference)> = Set(),  // what any of its plans gave each platform
  // For each write that got no clear reply, the scene as it would leave it. Each has the revision
  // that the write named.
  pub readonly unconfirmed: List<Scene> = [],
  // The platforms to which a colleague has given a reference that this run intended too, or one
  // from before they were groups.
  pub readonly settled: Set<Text> = Set(),
  // The platforms for which a read has shown a colleague's change, and not just left room for one.
  seen_changed: Set<Text> = Set(),
}
  // Nothing is forgotten.
  claim every method {
    (every name in old @platforms { @platforms.has(name) })
      and (every name in old @settled { @settled.has(name) })
      and @unconfirmed.size >= old @unconfirmed.size
      and every at, outcome in old @unconfirmed { identical(@unconfirmed[at], outcome) }
  }

// Takes the names of the platforms that have pictures, the scene as the run first read it, and the
// names of the heirs.
pub fn Watch.new(pictured: [Text], start: Scene, heirs: Set<Text> = Set()) -> Watch {
  Watch { platforms: pictured + heirs.keys(), heirs, start }
}

pub fn Watch.add_groups(edit self, groups: Map<Text, Reference>) {
  claim every name, _ in groups { @platforms.has(name) }

  for name, reference in groups { @add_group(name, reference) }
}

// Watches a group from now on. A change to the tree can make one of a platform, old or new, that a
// colleague has already given a reference, and that mustn't be replaced either.
pub fn Watch.add_group(edit self, name: Str, reference: Reference) {
  claim @platforms.has(name)

  if @platforms.has(name) { return }
  @platforms.push(name)
  if not @is_untouched(name, reference) {
    @settled.add(name)
    @seen_changed.add(name)
  }
}

pub fn Watch.add_unconfirmed(edit self, take outcome: Scene) { @unconfirmed.push(outcome) }

// Replaces `scene` with a later read of it, or fails if that shows a competing approval.
pub fn Watch.catch_up(edit self, edit scene: Scene, latest: Scene) {
  claim if succeeds { identical(scene, latest) }

  // Each platform that a colleague changed is reported, or else has what this run wanted for it.
  claim every name in @platforms {
    if (old self).is_changed_by_others(name, old scene, latest) {
      if @intended.has((name, latest.reference_of(name))) {
        fails or @settled.has(name)
      } else {
        fails Conflict(conflict) and conflict.contested.has(name)
      }
    }
  }

  // No other is blamed.
  claim if fails Conflict(conflict) {
    not conflict.contested.is_empty() and every name in conflict.contested {
      @platforms.has(name) and (old self).is_changed_by_others(name, old scene, latest)
    }
  }

  changed = @platforms.filter(name => @is_changed_by_others(name, scene, latest))
  visible = changed.filter(name => @differs(name, scene, latest))
  @seen_changed.extend(visible)

  contested = changed.filter(name => not @intended.has((name, latest.reference_of(name))))
  if not contested.is_empty() { fail @conflict(latest, contested) }

  @settled.extend(changed)
  if latest.tree != scene.tree { @add_arrivals(scene, latest) }
  scene = latest
}

// A colleague can give a new platform a reference by an override of its own, or by approving it
// together with its parent.
fn Watch.add_arrivals(edit self, known: Scene, latest: Scene) {
  references = latest.references()
  for platform, node in latest.tree.nodes {
    if known.tree.find(node.name) is not none { continue }

    // A retired platform may come back with the override that it had all along.
    had: Override = if @start.retired.has(node.name) {
      :own(@start.retired[node.name])
    } else {
      :inherit
    }

    if latest.overrides[platform] != had { continue }
    if had is :inherit and node.parent is some(parent) {
      above = latest.tree.nodes[parent].name
      is_given = if known.tree.find(above) is none {
        not @is_untouched(above, references[parent])
      } else {
        @is_changed_by_others(above, known, latest)
      }

      if is_given { continue }
    }

    @arrivals.add((node.name, references[platform]))
  }
}

// Whether a platform that this run hasn't moved would have this reference with no colleague.
fn Watch.is_untouched(self, name: Str, reference: Reference) -> Bool {
  if @start.tree.find(name) is none { return @arrivals.has((name, reference)) }
  reference == @start.reference_of(name)
}

// Records the references that a plan ends with, or fails if it would replace a colleague's.
pub fn Watch.intend(edit self, scene: Scene, references: [Reference]) {
  require references.size == scene.tree.size()
  claim succeeds == every platform, node in scene.tree.nodes {
    if @settled.has(node.name) {
      references[platform] == resolve(scene.tree, scene.overrides, platform)
    }
  }

  var contested = List<Text>()
  for platform, current in scene.references() {
    name = scene.tree.nodes[platform].name
    if @settled.has(name) and references[platform] != current { contested.push(name) }
    @intended.add((name, references[platform]))
  }

  if not contested.is_empty() { fail @conflict(scene, contested) }
}

// Fails if a colleague has changed an approved platform at all. This run would have left their
// reference alone, but the next won't know whose it is.
pub fn Watch.give_up(self, scene: Scene) {
  if not @settled.is_empty() { fail @conflict(scene, @settled.keys()) }
}

fn Watch.conflict(self, latest: Scene, contested: [Text]) -> Conflict {
  promoted = @platforms.filter(name => {
    not contested.has(name)
      and @differs_from_start(name, latest.reference_of(name))
      and @differs(name, @start, latest)
  })

  Conflict {
    contested: contested.sorted(),
    promoted: promoted.sorted(),
    is_certain: contested.all(name => @seen_changed.has(name)),
  }
}

// It's false for a platform that has joined the tree since.
fn Watch.differs_from_start(self, name: Str, reference: Reference) -> Bool {
  @start.tree.find(name) is not none and reference != @start.reference_of(name)
}

fn Watch.is_changed_by_others(self, name: Str, known: Scene, latest: Scene) -> Bool {
  // A change is someone else's, unless one of this run's writes would have made it.
  claim if @differs(name, known, latest) {
    result or any outcome in @unconfirmed { not @differs(name, outcome, latest) }
  }

  claim if identical(latest, known) { not result }

  possible = @unconfirmed.filter(outcome => may_have_been_made(outcome, known, latest))
  if not @differs(name, known, latest) {
    // It looks untouched, but this run may have changed it, and a colleague changed it back.
    possible.any(outcome => @differs(name, outcome, latest))
  } else {
    possible.all(outcome => @differs(name, outcome, latest))
  }
}

// Whether a platform has another reference in `later`, and hasn't just followed an outsider to it.
fn Watch.differs(self, name: Str, earlier: Scene, later: Scene) -> Bool {
  // Only an heir that has no override in either scene can get a new reference unnoticed.
  claim if earlier.reference_of(name) == later.reference_of(name) {
    not result
  } else {
    result or (@heirs.has(name) and earlier.inherits(name) and later.inherits(name))
  }

  earlier.reference_of(name) != later.reference_of(name)
    and not (@follows_outsider(name, earlier) and @follows_outsider(name, later))
}

// Whether this is an heir that inherits from outside the approval, perhaps through other heirs.
fn Watch.follows_outsider(self, name: Str, scene: Scene) -> Bool {
  claim if result { @heirs.has(name) and scene.inherits(name) }

  if not @heirs.has(name) { return false }
  var platform = scene.tree.find(name) else return false
  while scene.overrides[platform] is :inherit {
    platform = scene.tree.nodes[platform].parent else return true
    above = scene.tree.nodes[platform].name
    if not @heirs.has(above) { return not @platforms.has(above) }
  }

  false
}

// A write can only be made at the revision that it names. If it was, the revision has risen once
// for it, and once for each later write.
fn may_have_been_made(outcome: Scene, known: Scene, latest: Scene) -> Bool {
  outcome.revision == known.revision
    and latest.revision - known.revision > fewest_writes(outcome, latest)
}

// It takes at least this many writes to turn one scene into the other.
fn fewest_writes(from: Scene, to: Scene) -> Int {
  claim result >= 0
  claim result
    <= if from.tree != to.tree {
      1
    } else {
      images_differing(from, to)
        + overrides_differing(from.overrides, to.overrides, from.overrides.size)
    }

  if from.tree != to.tree { return 1 }

  var writes =
    from.images.count(id => not to.images.has(id)) + to.images.count(id => not from.images.has(id))
  for platform, override in from.overrides {
    invariant writes
      == images_differing(from, to) + overrides_differing(from.overrides, to.overrides, platform)

    if override != to.overrides[platform] { writes += 1 }
  }

  writes
}

// ## Proofs

// Say that an unconfirmed write was made, and that colleagues then made any others, with a revision
// for each. If a platform no longer has what that write left it, the run notices.
pub proof fn undoing_is_noticed(
  watch: Watch,
  name: Str,
  known: Scene,
  outcome: Scene,
  later: [Change],
  latest: Scene,
) {
  require watch.unconfirmed is [only] and identical(only, outcome)
  require outcome.revision == known.revision
  require latest.tree == outcome.tree, latest.overrides == replay(outcome.overrides, later)
  require latest.revision >= known.revision + 1 + later.size + images_differing(outcome, latest)
  claim if watch.differs(name, outcome, latest) { watch.is_changed_by_others(name, known, latest) }

  one_override_per_change(outcome.overrides, later)
}

spec fn images_differing(a: Scene, b: Scene) -> Int {
  a.images.count(id => not b.images.has(id)) + b.images.count(id => not a.images.has(id))
}

spec fn overrides_differing(a: [Override], b: [Override], end: Int) -> Int {
  if end <= 0 { return 0 }
  overrides_differing(a, b, end - 1) + if a.get(end - 1) == b.get(end - 1) { 0 } else { 1 }
}

proof fn one_override_per_change(start: [Override], changes: [Change]) {
  claim overrides_differing(start, replay(start, changes), start.size) <= changes.size

  if changes.last() is some(last) {
    earlier = changes[..changes.size - 1]
    one_override_per_change(start, earlier)
  }
}
