// Takes an approval to the store: has it planned, makes the writes, and tries again if need be.
import backoff { Backoff }
import web
import ./approval { Approval }
import ./conflicts { Watch }
import ./members { Members }
import ./order { Change, replay }
import ./plan as plans { Plan, is_sound, is_tidy, satisfies, spares_others }
import ./planner { Planner, is_earned }
import ./report
import ./scene { Revision, Scene }
import ./store { Problem, Store, StoreError }
import ./tree { resolve }

// A run that the store didn't let finish. It knows of no competing approval up to `revision`, and
// can't speak for any later one.
pub data Unfinished { problem: Problem, revision: Revision }

// The scene isn't at the revision that the user asked for.
pub data Unreviewed { revision: Revision, reviewed: Revision }

spec fn leaves_alone(change: Change, scene: Scene, platform: Int) -> Bool {
  change.platform < scene.overrides.size
    and resolve(scene.tree, scene.overrides.with_item_at(change.platform, change.to), platform)
      == resolve(scene.tree, scene.overrides, platform)
}

spec fn is_last_written(scene: Scene) -> Bool { last Store.write returned scene.revision }

pub spec fn is_last_read(scene: Scene) -> Bool {
  last Store.read_scene returned latest and identical(scene, latest)
}

fn new_retries() -> Backoff {
  Backoff(max_attempts: 10, first_delay: 250ms, max_delay: 15s)
}

// Reads the scene, and fails if `reviewed` is any revision but its own.
pub fn read_reviewed(store: Store, reviewed: Revision?) -> Scene {
  scene = store.read_scene()
  if reviewed is some(wanted) and wanted != scene.revision {
    fail Unreviewed { revision: scene.revision, reviewed: wanted }
  }

  scene
}

// ## A dry run

// Returns the report that `promote` would. With no writes to finish or to account for, it just
// starts again if the scene changes meanwhile, and stops at the first read of it that fails.
pub fn preview(store: Store, start: Scene, edit approval: Approval, reviewed: Revision?) -> Text {
  claim before web.Client.send(_, _, call) { call.method == "GET" }

  var scene = copy start, retries = new_retries()
  loop {
    return rehearse(store, scene, edit approval) catch StoreError(error) {
      if not error.problem.is_temporary() or not retries.wait() { fail error }
      scene = read_reviewed(store, reviewed)
      continue
    }
  }
}

fn rehearse(store: Store, scene: Scene, edit approval: Approval) -> Text {
  var planner = Planner(scene)
  plan = planner.plan(store, scene, edit approval, approval.followers_in(scene.tree))
  store.confirm(scene)
  report.render(approval, planner.journal, plan.outcome(scene))
    + "This was a dry run. The scene is still at revision {scene.revision}."
}

// ## A real run

// Returns the report. If a write is overtaken or in doubt, this reads the scene again and makes a
// new plan, since the old one is only safe for the revision that it was made for.
pub fn promote(store: Store, start: Scene, edit approval: Approval) -> Text {
  // No write disturbs a platform outside the approval.
  claim before Store.change_override(_, known, change) {
    every platform in 0..known.tree.nodes.size {
      (old approval).includes(known.tree, platform) or leaves_alone(change, known, platform)
    }
  }

  // With a branch, no override outside it is written.
  claim before Store.change_override(_, known, change) {
    (old approval).branch_name is none or (old approval).is_in_branch(known.tree, change.platform)
  }

  // It watches every platform with a picture and every heir, and only plans again from a scene that
  // has been checked.
  claim before attempt(_, _, _, watching, _) {
    (every name, _ in (old approval).picture_ids { watching.members.has(name) })
      and every name in (old approval).heir_names { watching.members.has(name) }
  }

  claim before attempt(_, planned_from, _, watching, _) {
    if attempt called {
      last Watch.catch_up(watch, checked, _) returned _
        and identical(planned_from, checked)
        and identical(watching, watch)
    } else {
      identical(planned_from, start)
    }
  }

  // That check compares the scene as the latest attempt left it with a new read of the store.
  claim before Watch.catch_up(watch, known, _) {
    after attempt(_, left, _, watching, _) failed _ {
      attempt called or (identical(known, left) and identical(watch, watching))
    }
  }

  claim before Watch.catch_up(_, _, latest) { is_last_read(latest) }

  // The revision that the user is told to go on from has been checked too.
  claim if fails Unfinished(unfinished) {
    (any attempt(_, left, _, _, _) failed _ { unfinished.revision == left.revision })
      or (last Watch.catch_up(_, checked, _) returned _ and unfinished.revision == checked.revision)
  }

  // Each platform with a picture ends with a reference within tolerance of it.
  claim if succeeds {
    last attempt(_, final, _, _, _) returned _
      and (old approval).is_met(final.tree, final.overrides)
  }

  // That reference is an image that was downloaded intact, or uploaded.
  claim is_earned(approval.verified, old approval.verified)
  claim if succeeds {
    last attempt(_, final, _, _, _) returned _ and approval.is_verified(final.tree, final.overrides)
  }

  // No heir ends with an override.
  claim if succeeds {
    last attempt(_, final, _, _, _) returned _
      and (old approval).is_released(final.tree, final.overrides)
  }

  var scene = copy start, planner = Planner(start), retries = new_retries()
  var watch = Watch(approval.pictured_names(), start, approval.heir_names)
  loop {
    invariant is_earned(approval.verified, old approval.verified)

    attempt(store, edit scene, edit approval, edit watch, edit planner) catch StoreError(error) {
      obstacle = recover(store, error.problem, edit scene, edit watch, edit retries) else continue
      fail give_up(obstacle, scene, approval, edit watch)
    }

    return report.render(approval, planner.journal, scene)
      + "The scene is at revision {scene.revision}."
  }
}

// Brings `scene` up to date for another attempt. If there's to be none, returns the reason.
fn recover(
  store: Store,
  problem: Problem,
  edit scene: Scene,
  edit watch: Watch,
  edit retries: Backoff,
) -> Problem? {
  if not problem.is_temporary() { return problem }

  loop {
    may_retry = retries.wait()
    latest = store.read_scene() catch error {
      if error.problem.is_temporary() and may_retry { continue }
      return error.problem
    }

    // It looks for a conflict even on its last try, so that it can name the platform.
    watch.catch_up(edit scene, latest)
    return if may_retry { none } else { problem }
  }
}

// Fails if the run that would finish this one could overwrite a colleague's reference.
fn give_up(obstacle: Problem, scene: Scene, approval: Approval, edit watch: Watch) -> Unfinished {
  // The last read may have shown new groups. If the approval no longer fits the tree, though, no
  // run will write.
  watch.add_groups(approval.followers_in(scene.tree).group_references(scene)) catch _ {}
  watch.give_up(scene)
  Unfinished { problem: obstacle, revision: scene.revision }
}

// Makes one plan, and carries it out.
fn attempt(
  store: Store,
  edit scene: Scene,
  edit approval: Approval,
  edit watch: Watch,
  edit planner: Planner,
) {
  claim before Store.change_override(_, known, change) {
    every platform in 0..known.tree.nodes.size {
      (old approval).includes(known.tree, platform) or leaves_alone(change, known, platform)
    }
  }

  claim before Store.change_override(_, known, change) {
    (old approval).branch_name is none or (old approval).is_in_branch(known.tree, change.platform)
  }

  // However it ends, the next check covers every group.
  claim if Approval.followers_in returned _ {
    every platform, node in scene.tree.nodes {
      if approval.is_group(scene.tree, platform) { watch.members.has(node.name) }
    }
  }

  // No write replaces a reference that's known to be a colleague's.
  claim before Store.change_override(_, known, change) {
    every platform, node in known.tree.nodes {
      if (old watch).changed_by_colleagues.has(node.name) { leaves_alone(change, known, platform) }
    }
  }

  // It plans for the scene that was checked, and not for a later read.
  claim before plans.make(planned_for, _, _) { identical(planned_for, old scene) }

  // It only succeeds on the store's word that the scene has reached this revision.
  claim if succeeds {
    is_last_written(scene)
      or (last Store.read_scene returned latest and latest.revision == scene.revision)
  }

  // A branch ends with the fewest overrides that the pictures' matches allow.
  claim if succeeds and approval.branch_name is not none {
    last Approval.matches_in returned pictured
      and last Approval.followers_in returned followers
      and is_tidy(old scene, scene.overrides, Members { pictured, followers })
  }

  claim if succeeds { approval.is_met(scene.tree, scene.overrides) }
  claim if succeeds { approval.is_verified(scene.tree, scene.overrides) }
  claim if succeeds { approval.is_released(scene.tree, scene.overrides) }
  claim is_earned(approval.verified, old approval.verified)

  followers = approval.followers_in(scene.tree)
  watch.add_groups(followers.group_references(scene))
  plan = planner.plan(store, scene, edit approval, followers)
  watch.intend(scene, plan.references)
  prove every platform, node in scene.tree.nodes {
    if (old watch).changed_by_colleagues.has(node.name) {
      resolve(scene.tree, plan.overrides, platform)
        == resolve(scene.tree, scene.overrides, platform)
    }
  }

  carry_out(store, edit scene, edit approval, plan, edit watch)

  // Without a write for the store to reject, a change during the downloads would go unnoticed.
  if plan.is_empty() { store.confirm(scene) }
}

// ## Writing

fn carry_out(
  store: Store,
  edit scene: Scene,
  edit approval: Approval,
  plan: Plan,
  edit watch: Watch,
) {
  proved require is_sound(plan, scene)

  // No write disturbs a platform outside the approval.
  claim before Store.change_override(_, known, change) {
    spares_others(old scene, known.overrides.with_item_at(change.platform, change.to), plan.members)
  }

  // After each write, every platform has its old reference or its new one.
  claim before Store.change_override(_, known, change) {
    order.is_between(
      known.tree,
      old scene.overrides,
      plan.overrides,
      known.overrides.with_item_at(change.platform, change.to),
    )
  }

  // A platform that's to end as it began isn't changed on the way.
  claim before Store.change_override(_, known, change) {
    known.tree == old scene.tree and every platform in 0..known.tree.nodes.size {
      if resolve(known.tree, plan.overrides, platform)
          == resolve(known.tree, old scene.overrides, platform) {
        leaves_alone(change, known, platform)
      }
    }
  }

  claim before Store.change_override(_, _, change) {
    if plan.members.followers is :branch(branch) { branch.platforms.has(change.platform) }
  }

  claim never uses Store.change_override except [make_change]
  claim if succeeds and not plan.is_empty() { is_last_written(scene) }
  claim before web.Client.send(_, _, call) { call.headers is [("if-match", _)] }
  claim if succeeds { satisfies(scene, scene.overrides, plan.members.pictured) }
  claim is_earned(approval.verified, old approval.verified)
  claim if succeeds {
    scene.overrides == plan.overrides
      and (every id in old approval.verified { approval.verified.has(id) })
      and every id in plan.uploads { approval.verified.has(id) }
  }

  spec start = scene
  for done, id in plan.uploads {
    invariant scene.tree == start.tree and scene.overrides == start.overrides
    invariant every kept in start.images { scene.images.has(kept) }
    invariant every sent in plan.uploads[..done] { scene.images.has(sent) }
    invariant if done > 0 { is_last_written(scene) }

    store.upload(edit scene, id, approval.picture(id))
    approval.record_upload(id)
  }

  for done, change in plan.changes {
    invariant scene.tree == start.tree
    invariant scene.overrides == replay(start.overrides, plan.changes[..done])

    // Every image that the plan refers to is there by now.
    invariant every override in plan.overrides {
      if override is :own(some(id)) { scene.images.has(id) }
    }

    spec next = scene.overrides.with_item_at(change.platform, change.to)

    // The proof needs this said, so that it applies the invariant above to this change.
    prove if change.to is :own(some(id)) { scene.images.has(id) }
    prove next == replay(start.overrides, plan.changes[..done + 1])
    make_change(store, edit scene, change, edit watch)
  }

  for done, id in plan.deletions {
    // The overrides are finished.
    invariant scene.tree == start.tree and scene.overrides == plan.overrides

    // They give each platform with a picture one of its matches.
    invariant satisfies(scene, scene.overrides, plan.members.pictured)

    // None of them refers to an image that's to be deleted.
    invariant every unused in plan.deletions { not scene.overrides.has(:own(unused)) }
    invariant if plan.uploads.size + plan.changes.size + done > 0 { is_last_written(scene) }

    store.delete_image(edit scene, id)
  }
}

fn make_change(store: Store, edit scene: Scene, change: Change, edit watch: Watch) {
  proved require if change.to is :own(some(id)) { scene.images.has(id) }
  claim scene.tree == old scene.tree, identical(scene.images, old scene.images)
  claim if succeeds {
    change.platform < scene.overrides.size
      and scene.overrides == (old scene.overrides).with_item_at(change.platform, change.to)
      and is_last_written(scene)
  }

  // A write that may have been made is remembered.
  claim every Store.change_override(_, known, _) failed error {
    not error.is_in_doubt
      or (watch.unconfirmed.last() is some(outcome)
        and outcome.revision == known.revision
        and outcome.tree == known.tree
        and change.platform < known.overrides.size
        and outcome.overrides == known.overrides.with_item_at(change.platform, change.to))
  }

  store.change_override(edit scene, change) catch error {
    if error.is_in_doubt {
      var outcome = copy scene
      outcome.set_override(change.platform, change.to, scene.revision)
      watch.add_unconfirmed(outcome)
    }

    fail error
  }
}
