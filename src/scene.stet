// What the store holds for one test scene, at one revision.
import ./picture { ImageId }
import ./tree { Override, Platform, Reference, Tree }

pub type Revision = Int where it >= 0

pub type Scene {
  pub readonly revision: Revision,
  pub readonly tree: Tree,
  pub readonly overrides: List<Override>,
  pub readonly images: Set<ImageId>,
  // The overrides of platforms that have left the tree. Nothing resolves to them.
  pub readonly retired: Map<Text, Reference>,
}
  claim @overrides.size == @tree.size()

  // No platform refers to an image that isn't there.
  claim every override in @overrides {
    if override is :own(some(id)) { @images.has(id) }
  }

// Returns none if a platform's override refers to an image that isn't there.
pub fn checked(
  revision: Revision,
  tree: Tree,
  overrides: [Override],
  images: Set<ImageId>,
  retired: Map<Text, Reference> = Map(),
) -> Scene? {
  require overrides.size == tree.size()

  if overrides.any(override => override is :own(some(id)) and not images.has(id)) { return none }
  Scene { revision, tree, overrides, images, retired }
}

pub fn Scene.references(self) -> List<Reference> { @tree.references(@overrides) }

// A platform that isn't in the tree has no reference.
pub fn Scene.reference_of(self, name: Str) -> Reference { @references()[try @tree.find(name)] }

pub spec fn Scene.inherits(self, name: Str) -> Bool {
  @tree.find(name) is some(platform) and @overrides.get(platform) == :inherit
}

// This leaves out the retired platforms.
pub fn Scene.refers_to(self, id: ImageId) -> Bool { @overrides.has(:own(id)) }

// Returns the override that a platform outside the tree would have if it joined.
pub fn Scene.retired_override(self, name: Str) -> Override {
  if @retired.has(name) { :own(@retired[name]) } else { :inherit }
}

pub fn Scene.is_kept_for_retired(self, id: ImageId) -> Bool {
  claim result == any _, reference in @retired { reference == id }

  @retired.any((_, reference) => reference == id)
}

// The methods below record a write that the store has confirmed, with the revision that it made.

pub fn Scene.add_image(edit self, id: ImageId, revision: Revision) {
  @images.add(id)
  @revision = revision
}

pub fn Scene.set_override(edit self, platform: Platform, to: Override, revision: Revision) {
  proved require if to is :own(some(id)) { @images.has(id) }

  @overrides[platform] = to
  @revision = revision
}

pub fn Scene.remove_image(edit self, id: ImageId, revision: Revision) {
  proved require not @overrides.has(:own(id)) and not @is_kept_for_retired(id)

  _ = @images.swap_remove(id)
  @revision = revision
}

test "a scene can't refer to a missing image" {
  root = tree.from_parents(Map.of_pairs([("all", none)])) else panic("it's a tree")
  id: ImageId = "a".repeat(64)
  expect checked(0, root, [:own(id)], Set.of([id]))?.refers_to(id) == true
  expect checked(0, root, [:own(none)], Set.of([id]))?.refers_to(id) == false
  expect checked(0, root, [:own(id)], Set()) is none
}
