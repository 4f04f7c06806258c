// Takes an approval to the store: reads the scene, measures it, plans, and makes the writes.
import ./approval { Approval }
import ./order { replay }
import ./plan as plans { Plan, is_sound, satisfies, spares_others }
import ./scene { Scene }
import ./sharing { Approved }
import ./store { Store }
import ./report

// Returns the report.
pub fn promote(store: Store, edit approval: Approval) -> Text {
  start = store.read_scene()
  var scene = copy start
  measure_references(store, scene, edit approval)
  approved = approval.matches_in(scene)
  plan = plans.make(scene, approved)
  carry_out(store, edit scene, approval, approved, plan)
  report.render(approval, start, scene.tree, plan.overrides, plan.deletions)
}

fn measure_references(store: Store, scene: Scene, edit approval: Approval) {
  for id in scene.images {
    if scene.refers_to(id) and not approval.has_measured(id) {
      approval.measure(id, store.download(id))
    }
  }
}

fn carry_out(store: Store, edit scene: Scene, approval: Approval, approved: Approved, plan: Plan) {
  proved require is_sound(plan, scene, approved)

  // No write disturbs a platform outside the approval.
  claim before Store.change_override(_, known, change) {
    spares_others(old scene, known.overrides.with_item_at(change.platform, change.to), approved)
  }

  // After each write, every platform has its old reference or its new one.
  claim before Store.change_override(_, known, change) {
    order.is_between(
      known.tree,
      old scene.overrides,
      plan.overrides,
      known.overrides.with_item_at(change.platform, change.to),
    )
  }

  claim if succeeds { satisfies(scene, scene.overrides, approved) }

  spec start = scene
  for done, id in plan.uploads {
    invariant scene.tree == start.tree and scene.overrides == start.overrides
    invariant every kept in start.images { scene.images.has(kept) }
    invariant every sent in plan.uploads[..done] { scene.images.has(sent) }

    store.upload(edit scene, id, approval.picture(id))
  }

  for done, change in plan.changes {
    invariant scene.tree == start.tree
    invariant scene.overrides == replay(start.overrides, plan.changes[..done])
    invariant every override in plan.overrides {
      if override is :own(some(id)) { scene.images.has(id) }
    }

    spec next = scene.overrides.with_item_at(change.platform, change.to)
    prove plan.overrides.get(change.platform) == change.to
    prove next == replay(start.overrides, plan.changes[..done + 1])
    prove order.is_between(start.tree, start.overrides, plan.overrides, next)
    prove spares_others(start, next, approved)
    store.change_override(edit scene, change)
  }

  for id in plan.deletions {
    invariant scene.tree == start.tree and scene.overrides == plan.overrides

    store.delete_image(edit scene, id)
  }
}
