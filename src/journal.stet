// What all of a run's plans have found and set out to do. Any other difference between the scene
// that it began with and the one that it ends with is a colleague's.
import ./picture { ImageId }
import ./plan { Plan }
import ./scene { Scene }
import ./tree { Override, Reference }

// Platforms go by their names, which still mean the same if the tree changes.
pub type Journal {
  pub readonly start: Scene,
  // Each group, with what it had when a plan first took it for one.
  pub readonly groups: Map<Text, Reference> = Map(),
  pub readonly changes: Set<(Text, Override)> = Set(),
  pub readonly deletions: Set<ImageId> = Set(),
  pub readonly damaged: Set<ImageId> = Set(),
  pub readonly repairs: Set<ImageId> = Set(),
}

pub fn Journal.new(start: Scene) -> Journal { Journal { start } }

pub fn Journal.add_groups(edit self, groups: Map<Text, Reference>) {
  for name, reference in groups {
    if not @groups.has(name) { @groups[name] = reference }
  }
}

// Records a plan for `scene`, and the images that were found to be damaged in making it.
pub fn Journal.add_plan(edit self, plan: Plan, scene: Scene, damaged: Set<ImageId>) {
  for change in plan.changes {
    @changes.add((scene.tree.nodes[change.platform].name, change.to))
  }

  @deletions.extend(plan.deletions)
  @damaged.add_all(damaged)
  @repairs.extend(plan.uploads.filter(id => scene.images.has(id)))
}
