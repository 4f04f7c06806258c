// Who is in an approval, on one tree.
import ./branch { Branch }
import ./scene { Scene }
import ./sharing { Pictured }
import ./tree { Platform, Reference, Tree }

pub data Members { pictured: Pictured, followers: Followers }

// The platforms that are in the approval without a picture.
pub type Followers =
  | heirs(Set<Platform>)  // those that `--inherit` names, if any
  | branch(Branch)        // its groups

// No heir has a picture, and a branch has every platform that does.
pub spec fn Members.fit(self, tree: Tree) -> Bool {
  match @followers {
    :heirs(heirs) => every heir in heirs { not @pictured.has(heir) }
    :branch(branch) => branch.is_whole(tree)
      and every platform, _ in @pictured { branch.platforms.has(platform) }
  }
}

pub fn Members.has(self, platform: Platform) -> Bool {
  claim result
    == (@pictured.has(platform)
      or (@followers is :heirs(heirs) and heirs.has(platform))
      or (@followers is :branch(branch) and branch.groups.has(platform)))

  @pictured.has(platform) or @followers.has(platform)
}

// Whether a run may change this platform's override. An outsider needs one if its parent moves.
pub fn Members.may_rewrite(self, tree: Tree, platform: Platform) -> Bool {
  if @followers is :branch(branch) { return branch.platforms.has(platform) }
  @has(platform) or (tree.nodes[platform].parent is some(parent) and @has(parent))
}

pub fn Followers.has(self, platform: Platform) -> Bool {
  match self {
    :heirs(heirs) => heirs.has(platform)
    :branch(branch) => branch.groups.has(platform)
  }
}

// Returns each group's reference by name, which still means the same if the tree changes.
pub fn Followers.group_references(self, scene: Scene) -> Map<Text, Reference> {
  claim every platform, node in scene.tree.nodes {
    if self is :branch(branch) and branch.groups.has(platform) { result.has(node.name) }
  }

  :branch(branch) = self else return Map()
  var groups = Map<Text, Reference>()
  for platform, reference in scene.references() {
    if branch.groups.has(platform) { groups[scene.tree.nodes[platform].name] = reference }
  }

  groups
}
