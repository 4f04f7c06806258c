// The part of a tree that `--branch` names.
import ./scene { Scene }
import ./tree { Platform, Reference, Tree }

// Without `--branch`, it's empty.
pub data Branch {
  platforms: Set<Platform> = Set(),
  groups: Set<Platform> = Set(),  // those that have children and no picture
}

// `pictures` has the names of the platforms that have one.
pub fn Branch.new(tree: Tree, top: Platform, pictures: Set<Text>) -> Branch {
  var platforms = Set<Platform>(), groups = Set<Platform>()
  for platform, node in tree.nodes {
    if platform == top { platforms.add(platform) }
    if node.parent is some(parent) and platforms.has(parent) {
      platforms.add(platform)
      if not pictures.has(tree.nodes[parent].name) { groups.add(parent) }
    }
  }

  Branch { platforms, groups }
}

// Returns each group's reference by name, which still means the same if the tree changes.
pub fn Branch.group_references(self, scene: Scene) -> Map<Text, Reference> {
  var groups = Map<Text, Reference>()
  for platform, reference in scene.references() {
    if @groups.has(platform) { groups[scene.tree.nodes[platform].name] = reference }
  }

  groups
}

test "a group is in the branch, and has children and no picture" {
  platforms = tree.from_parents(Map.of_pairs([
    ("all", none),
    ("mac", "all"),
    ("win", "all"),
    ("m1", "mac"),
    ("arc", "win"),
    ("nvidia", "win"),
    ("rtx", "nvidia"),
  ])) else panic("it's a tree")
  expect Branch(platforms, 2, Set.of(["nvidia"]))
    == Branch { platforms: Set.of([2, 4, 5, 6]), groups: Set.of([2]) }
  expect Branch(platforms, 3, Set()) == Branch { platforms: Set.of([3]) }
}
