// All the writes that an approval needs, for one revision of a scene.
import ./branch { Branch }
import ./order { Change, replay, stays_between }
import ./picture { ImageId }
import ./scene { Scene }
import ./sharing { Pictured }
import ./tree { Override, Platform, Reference, Tree, is_child, resolve }
import ./fewest

// The uploads come first, then the changes in their order, and the deletions last.
pub data Plan {
  references: List<Reference>,  // what each platform ends with
  overrides: List<Override>,
  uploads: List<ImageId>,
  changes: List<Change>,
  deletions: List<ImageId>,
}

pub fn Plan.is_empty(self) -> Bool {
  @uploads.is_empty() and @changes.is_empty() and @deletions.is_empty()
}

// The uploads of images that the scene lists already.
pub fn Plan.repairs(self, scene: Scene) -> Set<ImageId> {
  Set.of(@uploads).intersection(scene.images)
}

// Gives each change's platform by name, which still means the same if the tree changes.
pub fn Plan.named_changes(self, tree: Tree) -> Set<(Text, Override)> {
  Set.of(@changes.map(change => (tree.nodes[change.platform].name, change.to)))
}

// What has to be true of a plan before any of it is sent.
pub spec fn is_sound(
  plan: Plan,
  scene: Scene,
  pictured: Pictured,
  branch: Branch,
  heirs: Set<Platform>,
) -> Bool {
  replay(scene.overrides, plan.changes) == plan.overrides
    and stays_between(scene.tree, scene.overrides, plan.overrides, plan.changes)
    and spares_others(scene, plan.overrides, pictured, branch, heirs)
    and satisfies(scene, plan.overrides, pictured)
    and (every change in plan.changes { plan.overrides.get(change.platform) == change.to })
    and (every change in plan.changes {
      branch.platforms.is_empty() or branch.platforms.has(change.platform)
    })
    and (every override in plan.overrides {
      if override is :own(some(id)) { scene.images.has(id) or plan.uploads.has(id) }
    })
    and (every id in plan.deletions {
      not plan.overrides.has(:own(id)) and not scene.is_kept_for_retired(id)
    })
}

// With these overrides, each platform outside the approval resolves as it does in the scene.
pub spec fn spares_others(
  scene: Scene,
  overrides: [Override],
  pictured: Pictured,
  branch: Branch,
  heirs: Set<Platform>,
) -> Bool {
  every platform in 0..scene.tree.nodes.size {
    pictured.has(platform)
      or branch.groups.has(platform)
      or heirs.has(platform)
      or resolve(scene.tree, overrides, platform) == resolve(scene.tree, scene.overrides, platform)
  }
}

// With these overrides, each platform with a picture resolves to one of its matches.
pub spec fn satisfies(scene: Scene, overrides: [Override], pictured: Pictured) -> Bool {
  every platform in 0..scene.tree.nodes.size {
    if pictured.get(platform) is some(matches) {
      resolve(scene.tree, overrides, platform) is some(id) and matches.has(id)
    }
  }
}

// With these overrides, each group resolves as one of its children does. No others that satisfy the
// pictures and spare the rest have fewer in the branch.
pub spec fn is_tidy(
  scene: Scene,
  overrides: [Override],
  pictured: Pictured,
  branch: Branch,
) -> Bool {
  opaque

  size = scene.tree.nodes.size
  (every group in 0..size {
    if branch.groups.has(group) and not pictured.has(group) {
      any child in 0..size {
        is_child(scene.tree, group, child)
          and resolve(scene.tree, overrides, child) == resolve(scene.tree, overrides, group)
      }
    }
  })
    and every other: List<Override> {
      if other.size == size
          and satisfies(scene, other, pictured)
          and spares_others(scene, other, pictured, branch, Set()) {
        count_in(branch, overrides, size) <= count_in(branch, other, size)
      }
    }
}

// How many of the branch's platforms before `end` have an override.
pub spec fn count_in(branch: Branch, overrides: [Override], end: Int) -> Int {
  if end <= 0 { return 0 }
  is_counted = end <= overrides.size
    and overrides[end - 1] is :own(_)
    and (any platform in branch.platforms { platform == end - 1 })
  count_in(branch, overrides, end - 1) + if is_counted { 1 } else { 0 }
}

// `heirs` are the platforms that are to lose their overrides. `unverified` has the approved
// pictures of which the store has shown no good copy. One of those is uploaded if it's needed, even
// if the scene lists it.
pub fn make(
  scene: Scene,
  pictured: Pictured,
  branch: Branch,
  heirs: Set<Platform>,
  unverified: Set<ImageId>,
) -> Plan {
  proved require branch.is_whole(scene.tree)
  proved require every platform, _ in pictured {
    branch.platforms.is_empty() or branch.platforms.has(platform)
  }

  proved require every heir in heirs { branch.platforms.is_empty() and not pictured.has(heir) }

  claim is_sound(result, scene, pictured, branch, heirs)
  claim every platform, override in result.overrides {
    if heirs.has(platform) { override is :inherit }
  }

  claim result.references.size == scene.tree.size()
  claim every platform, reference in result.references {
    resolve(scene.tree, result.overrides, platform) == reference
  }

  claim branch.platforms.is_empty() or is_tidy(scene, result.overrides, pictured, branch)
  claim every platform in 0..scene.tree.nodes.size {
    if resolve(scene.tree, result.overrides, platform) is some(id) and unverified.has(id) {
      result.uploads.has(id)
    }
  }

  references = if branch.platforms.is_empty() {
    sharing.choose_references(scene, pictured, heirs)
  } else {
    fewest.choose_references(scene, pictured, branch.groups)
  }

  overrides = overrides_for(scene, pictured, branch, heirs, references)
  prove if not branch.platforms.is_empty() { is_tidy(scene, overrides, pictured, branch) } by {
    prove every other: List<Override> {
      if other.size == references.size
          and satisfies(scene, other, pictured)
          and spares_others(scene, other, pictured, branch, Set()) {
        count_in(branch, overrides, other.size) <= count_in(branch, other, other.size)
      }
    } by {
      spec theirs = range_list(0, other.size).map(platform => resolve(scene.tree, other, platform))
      prove fewest.are_allowed(scene, pictured, branch.groups, theirs)
      needs_are_overrides(scene.tree, branch, overrides, references, other, theirs, other.size)
    }
  }

  needed = images_in(overrides)
  proof tree.comes_from_an_override(scene.tree, overrides)
  prove every platform in 0..scene.tree.nodes.size {
    if resolve(scene.tree, overrides, platform) is some(id) { needed.has(id) }
  }

  Plan {
    references,
    overrides,
    uploads: needed.keys().filter(id => not scene.images.has(id) or unverified.has(id)),
    changes: order.safe_order(scene.tree, scene.overrides, overrides),
    // This includes whatever an interrupted run left behind.
    deletions: scene.images.keys()
      .filter(id => not needed.has(id) and not scene.is_kept_for_retired(id)),
  }
}

// Platforms with pictures, heirs, the children of both and all in the branch get an override only
// if they need one. No other is touched.
fn overrides_for(
  scene: Scene,
  pictured: Pictured,
  branch: Branch,
  heirs: Set<Platform>,
  references: [Reference],
) -> List<Override> {
  require references.size == scene.tree.size()
  proved require branch.is_whole(scene.tree)
  proved require every platform, reference in references {
    pictured.has(platform)
      or branch.groups.has(platform)
      or heirs.has(platform)
      or reference == resolve(scene.tree, scene.overrides, platform)
  }

  claim result.size == references.size
  claim every platform, reference in references {
    resolve(scene.tree, result, platform) == reference
  }

  claim every platform, override in result {
    if branch.platforms.has(platform) or heirs.has(platform) {
      (override is :inherit)
        == (references[platform] == fewest.from_parent(scene.tree, references, platform))
    } else if heirs.is_empty() and every card, _ in pictured { branch.platforms.has(card) } {
      override == scene.overrides[platform]
    }
  }

  List.filled_by(references.size, platform => {
    parent = scene.tree.nodes[platform].parent
    is_affected = branch.platforms.has(platform)
      or pictured.has(platform)
      or heirs.has(platform)
      or (parent is some(above) and (pictured.has(above) or heirs.has(above)))
    if not is_affected {
      scene.overrides[platform]
    } else if references[platform] == scene.tree.inherited(references, platform) {
      :inherit
    } else {
      :own(references[platform])
    }
  })
}

fn images_in(overrides: [Override]) -> Set<ImageId> {
  claim every override in overrides {
    if override is :own(some(id)) { result.has(id) }
  }

  var images = Set<ImageId>()
  for override in overrides {
    if override is :own(some(id)) { images.add(id) }
  }

  images
}

// ## Proofs

// In the branch, `mine` has just the overrides that it needs, and `other` has at least those.
// Outside it, both need the same.
proof fn needs_are_overrides(
  tree: Tree,
  branch: Branch,
  mine: [Override],
  references: [Reference],
  other: [Override],
  theirs: [Reference],
  end: Int,
) {
  spec size = tree.nodes.size

  require 0 <= end <= size,
    mine.size == size,
    references.size == size,
    other.size == size,
    theirs.size == size
  require branch.is_whole(tree)
  require every platform in 0..size { theirs[platform] == resolve(tree, other, platform) }
  require every platform in 0..size {
    if branch.platforms.has(platform) {
      (mine[platform] is :inherit)
        == (references[platform] == fewest.from_parent(tree, references, platform))
    } else {
      references[platform] == theirs[platform]
    }
  }

  claim count_in(branch, mine, end) - fewest.overrides_needed(tree, references, end)
    <= count_in(branch, other, end) - fewest.overrides_needed(tree, theirs, end)

  if end > 0 {
    needs_are_overrides(tree, branch, mine, references, other, theirs, end - 1)
  }
}
