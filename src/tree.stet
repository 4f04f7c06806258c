// The tree of platforms and graphics cards, and how references are inherited down it.
import ./picture { ImageId }

// A position in a Tree. It means nothing in another Tree, so match those by name.
pub type Platform = Size

// What a platform's tests compare with. In a new scene, that's none.
pub type Reference = ImageId?

// `own(none)` stops a platform from inheriting, and leaves it with no reference.
pub type Override = inherit | own(Reference)

pub data Node { name: Text, parent: Platform? }

pub type Tree { pub readonly nodes: List<Node> }
  // Parents come before their children, so there are no cycles.
  claim every platform, node in @nodes {
    if node.parent is some(parent) { parent < platform }
  }

// Each node has the parent that `parents` names.
pub spec fn follows(nodes: [Node], parents: Map<Text, Text?>) -> Bool {
  every node in nodes {
    parents.has(node.name)
      and if node.parent is some(parent) {
        parent < nodes.size and parents[node.name] == nodes[parent].name
      } else {
        parents[node.name] is none
      }
  }
}

// Takes each platform's name and its parent's. Returns none if a parent is unknown, or if a
// platform is its own ancestor.
pub fn from_parents(parents: Map<Text, Text?>) -> Tree? {
  claim if result is some(tree) { follows(tree.nodes, parents) }

  children = parents.keys().sorted().group_by(name => parents[name])
  prove every above, names in children {
    every name in names { parents.has(name) and parents[name] == above }
  }

  var nodes = List<Node>()
  for name in children.get(none) else [] { nodes.push(Node { name, parent: none }) }

  var parent: Platform = 0
  while parent < nodes.size {
    invariant follows(nodes, parents)

    for name in children.get(nodes[parent].name) else [] { nodes.push(Node { name, parent }) }

    parent += 1
  }

  if nodes.size == parents.size { Tree { nodes } } else { none }
}

pub fn Tree.size(self) -> Size { @nodes.size }

pub fn Tree.find(self, name: Str) -> Platform? { @nodes.find_where(node => node.name == name) }

pub fn Tree.has(self, name: Str) -> Bool { @find(name) is not none }

// Returns every platform's children.
pub fn Tree.children(self) -> List<List<Platform>> {
  claim result.size == @size()
  claim every parent, list in result { list == children_before(self, parent, @size()) }

  var children = List.filled(@size(), List<Platform>())
  for platform, node in @nodes {
    invariant every parent, list in children { list == children_before(self, parent, platform) }

    if node.parent is some(parent) { children[parent].push(platform) }
  }

  children
}

pub spec fn is_at_or_below(tree: Tree, top: Int, platform: Int) -> Bool {
  decreases platform

  if not (0 <= platform < tree.nodes.size) { return false }
  platform == top
    or (tree.nodes[platform].parent is some(parent) and is_at_or_below(tree, top, parent))
}

pub spec fn is_child(tree: Tree, parent: Int, platform: Int) -> Bool {
  0 <= platform < tree.nodes.size and tree.nodes[platform].parent is some(above) and above == parent
}

pub spec fn has_children(tree: Tree, platform: Int) -> Bool {
  any node in tree.nodes { node.parent is some(parent) and parent == platform }
}

pub spec fn children_before(tree: Tree, parent: Int, end: Int) -> [Platform] {
  claim every child in result { is_child(tree, parent, child) }

  if end <= 0 { return [] }
  earlier = children_before(tree, parent, end - 1)
  if is_child(tree, parent, end - 1) { earlier + [end - 1] } else { earlier }
}

// The rule of inheritance: a platform has the reference of the nearest override at or above it.
pub spec fn resolve(tree: Tree, overrides: [Override], platform: Int) -> Reference {
  decreases platform

  if not (0 <= platform < min(tree.nodes.size, overrides.size)) { return none }
  if overrides[platform] is :own(reference) { return reference }
  parent = try tree.nodes[platform].parent
  resolve(tree, overrides, parent)
}

pub proof fn comes_from_an_override(tree: Tree, overrides: [Override]) {
  claim every platform in 0..tree.nodes.size {
    if resolve(tree, overrides, platform) is some(id) { overrides.has(:own(id)) }
  }
}

// Returns every platform's reference.
pub fn Tree.references(self, overrides: [Override]) -> List<Reference> {
  require overrides.size == @size()
  claim result.size == @size()
  claim every platform, reference in result { reference == resolve(self, overrides, platform) }

  var references = List<Reference>()
  for platform, override in overrides {
    reference = match override {
      :own(own) => own
      :inherit => @inherited(references, platform)
    }

    references.push(reference)
  }

  references
}

// Returns what a platform would have without an override, given the references of those before it.
pub fn Tree.inherited(self, references: [Reference], platform: Platform) -> Reference {
  references[try @nodes[platform].parent]
}
