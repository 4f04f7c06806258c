// The steps from a scene to a plan for it, which a dry run and a real run share.
import ./approval { Approval }
import ./journal { Journal }
import ./members { Followers, Members }
import ./picture { ImageId }
import ./plan as plans { Plan, is_sound, is_tidy }
import ./scene { Scene }
import ./store { Store }
import ./tree { Reference, Tree, resolve }

pub type Planner { pub readonly journal: Journal, latest_goal: Goal? = none }

// What each platform was to end with, by one plan.
type Goal { tree: Tree, references: List<Reference> }

pub spec fn was_sent_or_received(id: ImageId) -> Bool {
  Store.download(_, id) returned some(_) or Store.upload(_, _, id, _) returned _
}

// An image only becomes verified by being downloaded intact, or uploaded.
pub spec fn is_earned(verified: Set<ImageId>, earlier: Set<ImageId>) -> Bool {
  every id in verified { earlier.has(id) or was_sent_or_received(id) }
}

pub fn Planner.new(start: Scene) -> Planner { Planner { journal: Journal(start) } }

// Measures the scene's images, makes a plan and records it. It writes nothing to the store.
pub fn Planner.plan(
  edit self,
  store: Store,
  scene: Scene,
  edit approval: Approval,
  followers: Followers,
) -> Plan {
  proved require approval.admits(scene.tree, followers)
  claim before plans.make(planned_for, _, _) { identical(planned_for, scene) }
  claim is_earned(approval.verified, old approval.verified)
  claim if succeeds {
    is_sound(result, scene) and identical(result.members.followers, followers)
  }

  claim if succeeds { approval.is_met(scene.tree, result.overrides) }
  claim if succeeds {
    result.references.size == scene.tree.size() and every platform, reference in result.references {
      resolve(scene.tree, result.overrides, platform) == reference
    }
  }

  // Only the followers and the platforms with pictures move.
  claim if succeeds {
    every platform, node in scene.tree.nodes {
      followers.has(platform)
        or approval.has_picture(node.name)
        or resolve(scene.tree, result.overrides, platform)
          == resolve(scene.tree, scene.overrides, platform)
    }
  }

  // Each heir loses its override, and a branch keeps the fewest that it can.
  claim if succeeds and followers is :heirs(heirs) {
    every heir in heirs { result.overrides.get(heir) == :inherit }
  }

  claim if succeeds and followers is :branch(_) {
    last Approval.matches_in returned pictured
      and is_tidy(scene, result.overrides, Members { pictured, followers })
  }

  // Each platform with a picture is to end with an image that's known to be good, or is uploaded.
  claim if succeeds {
    every name, _ in approval.picture_ids {
      scene.tree.find(name) is some(platform)
        and resolve(scene.tree, result.overrides, platform) is some(id)
        and (approval.verified.has(id) or result.uploads.has(id))
    }
  }

  @journal.add_groups(followers.group_references(scene))
  damaged = measure_references(store, scene, edit approval)
  planned = @latest_goal?.images_if_current(scene, approval, followers)
  members = Members { pictured: approval.matches_in(scene, planned), followers }
  plan = plans.make(scene, members, approval.unverified_pictures())
  @latest_goal = Goal { tree: scene.tree, references: plan.references }
  @journal.add_plan(plan, scene, damaged)
  plan
}

// A run's own writes can leave an image unused for a moment, or change which pictures it would add.
// So a branch keeps to its goal's images, and thereby to the same references, unless a colleague
// has changed what it was planned around.
fn Goal.images_if_current(
  self,
  scene: Scene,
  approval: Approval,
  followers: Followers,
) -> List<ImageId>? {
  if scene.tree != @tree { return none }
  for platform, reference in scene.references() {
    is_mine = followers.has(platform) or approval.has_picture(@tree.nodes[platform].name)
    if not is_mine and reference != @references[platform] { return none }
  }

  images = @references.filter_map(reference => reference)
  if images.all(id => scene.images.has(id) or approval.is_picture(id)) { images } else { none }
}

// Having an image's pixels already doesn't show that the store's copy is good, so this downloads
// those of the approved pictures too. Returns the images that are damaged.
fn measure_references(store: Store, scene: Scene, edit approval: Approval) -> Set<ImageId> {
  claim is_earned(approval.verified, old approval.verified)

  var damaged = Set<ImageId>()
  for id in scene.images {
    invariant is_earned(approval.verified, old approval.verified)

    if (scene.refers_to(id) or approval.is_picture(id)) and not approval.has_verified(id) {
      if store.download(id) is some(image) { approval.measure(id, image) } else { damaged.add(id) }
    }
  }

  // If the scene has changed, a colleague may just have deleted them.
  if not damaged.is_empty() { store.confirm(scene) }
  damaged
}
