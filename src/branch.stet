// The part of a tree that `--branch` names.
import ./tree { Platform, Tree, has_children, is_at_or_below }

pub data Branch {
  platforms: Set<Platform>,
  groups: Set<Platform>,  // those that have children and no picture
}

// It has its groups, and the children of each of its platforms.
pub spec fn Branch.is_whole(self, tree: Tree) -> Bool {
  (every group in @groups { @platforms.has(group) }) and every platform, node in tree.nodes {
    if node.parent is some(parent) and @platforms.has(parent) { @platforms.has(platform) }
  }
}

// `pictures` has the names of the platforms that have one.
pub fn Branch.new(tree: Tree, top: Platform, pictures: Set<Text>) -> Branch {
  claim result.is_whole(tree)
  claim every platform: Platform {
    result.platforms.has(platform) == is_at_or_below(tree, top, platform)
  }

  claim every platform: Platform {
    result.groups.has(platform)
      == (is_at_or_below(tree, top, platform)
        and has_children(tree, platform)
        and not pictures.has(tree.nodes[platform].name))
  }

  var platforms = Set<Platform>(), groups = Set<Platform>()
  for platform, node in tree.nodes {
    invariant every earlier: Platform {
      platforms.has(earlier) == (earlier < platform and is_at_or_below(tree, top, earlier))
    }

    invariant every group in groups {
      is_at_or_below(tree, top, group)
        and has_children(tree, group)
        and not pictures.has(tree.nodes[group].name)
    }

    invariant every child in tree.nodes[..platform] {
      if child.parent is some(parent) and is_at_or_below(tree, top, parent) {
        groups.has(parent) or pictures.has(tree.nodes[parent].name)
      }
    }

    if platform == top { platforms.add(platform) }
    if node.parent is some(parent) and platforms.has(parent) {
      platforms.add(platform)
      if not pictures.has(tree.nodes[parent].name) { groups.add(parent) }
    }
  }

  Branch { platforms, groups }
}

test "a group is in the branch, and has children and no picture" {
  platforms = tree.from_parents(Map.of_pairs([
    ("all", none),
    ("mac", "all"),
    ("win", "all"),
    ("m1", "mac"),
    ("arc", "win"),
    ("nvidia", "win"),
    ("rtx", "nvidia"),
  ])) else panic("it's a tree")
  expect Branch(platforms, 2, Set.of(["nvidia"]))
    == Branch { platforms: Set.of([2, 4, 5, 6]), groups: Set.of([2]) }
  expect Branch(platforms, 3, Set()) == Branch { platforms: Set.of([3]), groups: Set() }
}
