// All the writes that an approval needs, for one revision of a scene.
import ./branch { Branch }
import ./members { Members }
import ./order { Change, replay, stays_between }
import ./picture { ImageId }
import ./scene as scenes { Scene }
import ./sharing { Pictured }
import ./tree { Override, Reference, Tree, is_child, resolve }
import ./fewest

// The uploads come first, then the changes in their order, and the deletions last.
pub data Plan {
  members: Members,
  references: List<Reference>,  // what each platform ends with
  overrides: List<Override>,
  uploads: List<ImageId>,
  changes: List<Change>,
  deletions: List<ImageId>,
}

pub fn Plan.is_empty(self) -> Bool {
  @uploads.is_empty() and @changes.is_empty() and @deletions.is_empty()
}

// Returns the scene as this plan would leave it, but for its revision.
pub fn Plan.outcome(self, scene: Scene) -> Scene {
  images = scene.images.union(Set.of(@uploads)).difference(Set.of(@deletions))
  scenes.checked(scene.revision, scene.tree, @overrides, images, scene.retired)
    else panic("a plan leaves every image that it refers to")
}

// What has to be true of a plan before any of it is sent.
pub spec fn is_sound(plan: Plan, scene: Scene) -> Bool {
  replay(scene.overrides, plan.changes) == plan.overrides
    and stays_between(scene.tree, scene.overrides, plan.overrides, plan.changes)
    and spares_others(scene, plan.overrides, plan.members)
    and satisfies(scene, plan.overrides, plan.members.pictured)
    and (every change in plan.changes { plan.overrides.get(change.platform) == change.to })
    and (every change in plan.changes {
      if plan.members.followers is :branch(branch) { branch.platforms.has(change.platform) }
    })
    and (every override in plan.overrides {
      if override is :own(some(id)) { scene.images.has(id) or plan.uploads.has(id) }
    })
    and (every id in plan.deletions {
      not plan.overrides.has(:own(id)) and not scene.is_kept_for_retired(id)
    })
}

// With these overrides, each platform outside the approval resolves as it does in the scene.
pub spec fn spares_others(scene: Scene, overrides: [Override], members: Members) -> Bool {
  every platform in 0..scene.tree.nodes.size {
    members.has(platform)
      or resolve(scene.tree, overrides, platform) == resolve(scene.tree, scene.overrides, platform)
  }
}

// With these overrides, each platform with a picture resolves to one of its matches.
pub spec fn satisfies(scene: Scene, overrides: [Override], pictured: Pictured) -> Bool {
  every platform in 0..scene.tree.nodes.size {
    if pictured.get(platform) is some(matches) {
      resolve(scene.tree, overrides, platform) is some(id) and matches.has(id)
    }
  }
}

// With these overrides, each group resolves as one of its children does. No others that satisfy the
// pictures and spare the rest have fewer in the branch.
pub spec fn is_tidy(scene: Scene, overrides: [Override], members: Members) -> Bool {
  opaque

  :branch(branch) = members.followers else return false
  size = scene.tree.nodes.size
  (every group in 0..size {
    if branch.groups.has(group) and not members.pictured.has(group) {
      any child in 0..size {
        is_child(scene.tree, group, child)
          and resolve(scene.tree, overrides, child) == resolve(scene.tree, overrides, group)
      }
    }
  })
    and every other: List<Override> {
      if other.size == size
          and satisfies(scene, other, members.pictured)
          and spares_others(scene, other, members) {
        count_in(branch, overrides, size) <= count_in(branch, other, size)
      }
    }
}

// How many of the branch's platforms before `end` have an override.
pub spec fn count_in(branch: Branch, overrides: [Override], end: Int) -> Int {
  if end <= 0 { return 0 }
  is_counted = end <= overrides.size
    and overrides[end - 1] is :own(_)
    and (any platform in branch.platforms { platform == end - 1 })
  count_in(branch, overrides, end - 1) + if is_counted { 1 } else { 0 }
}

// `unverified` has the approved pictures of which the store has shown no good copy. One of those is
// uploaded if it's needed, even if the scene lists it.
pub fn make(scene: Scene, take members: Members, unverified: Set<ImageId>) -> Plan {
  proved require members.fit(scene.tree)
  claim identical(result.members, members) and is_sound(result, scene)
  claim every platform, override in result.overrides {
    if members.followers is :heirs(heirs) and heirs.has(platform) { override is :inherit }
  }

  claim result.references.size == scene.tree.size()
  claim every platform, reference in result.references {
    resolve(scene.tree, result.overrides, platform) == reference
  }

  claim if members.followers is :branch(_) { is_tidy(scene, result.overrides, members) }
  claim every platform in 0..scene.tree.nodes.size {
    if resolve(scene.tree, result.overrides, platform) is some(id) and unverified.has(id) {
      result.uploads.has(id)
    }
  }

  references = match members.followers {
    :heirs(heirs) => sharing.choose_references(scene, members.pictured, heirs)
    :branch(branch) => fewest.choose_references(scene, members.pictured, branch.groups)
  }

  overrides = overrides_for(scene, members, references)
  if members.followers is :branch(branch) {
    prove is_tidy(scene, overrides, members) by {
      prove every other: List<Override> {
        if other.size == references.size
            and satisfies(scene, other, members.pictured)
            and spares_others(scene, other, members) {
          count_in(branch, overrides, other.size) <= count_in(branch, other, other.size)
        }
      } by {
        spec theirs =
          range_list(0, other.size).map(platform => resolve(scene.tree, other, platform))
        prove fewest.are_allowed(scene, members.pictured, branch.groups, theirs)
        needs_are_overrides(scene.tree, branch, overrides, references, other, theirs, other.size)
      }
    }
  }

  needed = images_in(overrides)
  proof tree.comes_from_an_override(scene.tree, overrides)
  prove every platform in 0..scene.tree.nodes.size {
    if resolve(scene.tree, overrides, platform) is some(id) { needed.has(id) }
  }

  Plan {
    members,
    references,
    overrides,
    uploads: needed.keys().filter(id => not scene.images.has(id) or unverified.has(id)),
    changes: order.safe_order(scene.tree, scene.overrides, overrides),
    // This includes whatever an interrupted run left behind.
    deletions: scene.images.keys()
      .filter(id => not needed.has(id) and not scene.is_kept_for_retired(id)),
  }
}

// A platform that the run may rewrite gets an override only if it needs one. No other is touched.
fn overrides_for(scene: Scene, members: Members, references: [Reference]) -> List<Override> {
  require references.size == scene.tree.size()
  proved require members.fit(scene.tree)
  proved require every platform, reference in references {
    members.has(platform) or reference == resolve(scene.tree, scene.overrides, platform)
  }

  claim result.size == references.size
  claim every platform, reference in references {
    resolve(scene.tree, result, platform) == reference
  }

  claim every platform, override in result {
    if members.may_rewrite(scene.tree, platform) {
      (override is :inherit)
        == (references[platform] == fewest.from_parent(scene.tree, references, platform))
    } else {
      override == scene.overrides[platform]
    }
  }

  List.filled_by(references.size, platform => {
    if not members.may_rewrite(scene.tree, platform) {
      scene.overrides[platform]
    } else if references[platform] == scene.tree.inherited(references, platform) {
      :inherit
    } else {
      :own(references[platform])
    }
  })
}

fn images_in(overrides: [Override]) -> Set<ImageId> {
  claim every override in overrides {
    if override is :own(some(id)) { result.has(id) }
  }

  var images = Set<ImageId>()
  for override in overrides {
    if override is :own(some(id)) { images.add(id) }
  }

  images
}

// ## Proofs

// In the branch, `mine` has just the overrides that it needs, and `other` has at least those.
// Outside it, both need the same.
proof fn needs_are_overrides(
  tree: Tree,
  branch: Branch,
  mine: [Override],
  references: [Reference],
  other: [Override],
  theirs: [Reference],
  end: Int,
) {
  spec size = tree.nodes.size

  require 0 <= end <= size,
    mine.size == size,
    references.size == size,
    other.size == size,
    theirs.size == size
  require branch.is_whole(tree)
  require every platform in 0..size { theirs[platform] == resolve(tree, other, platform) }
  require every platform in 0..size {
    if branch.platforms.has(platform) {
      (mine[platform] is :inherit)
        == (references[platform] == fewest.from_parent(tree, references, platform))
    } else {
      references[platform] == theirs[platform]
    }
  }

  claim count_in(branch, mine, end) - fewest.overrides_needed(tree, references, end)
    <= count_in(branch, other, end) - fewest.overrides_needed(tree, theirs, end)

  if end > 0 {
    needs_are_overrides(tree, branch, mine, references, other, theirs, end - 1)
  }
}
