import ./branch_model { ModelPlatform, Role }
import ./picture { ImageId }
import ./samples { a, b, c, d, family }
import ./sharing { Matches }
import ./tree { Override }

// Platform 0 is a group.
fn choose(overrides: [Override], pictured: [(Platform, Matches)] = []) -> List<Reference> {
  choose_references(family(overrides), Map.of_pairs(pictured), Set.of([0]))
}

test "a group follows most of its cards" {
  expect choose([:own(a), :inherit, :inherit, :inherit], [(1, [b]), (2, [b])]) == [b, b, b, a]
}

test "a card gives up a reference that matches, if that saves an override" {
  expect choose([:own(a), :own(b), :own(c)], [(2, [c, b])]) == [b, b, b]
}

test "a group doesn't keep a reference that none of its cards has, even if it costs no more" {
  expect choose([:inherit, :own(b), :own(c)]) == [b, b, c]
}

test "in a tie, a group takes its parent's reference, or else its own, or else the lowest id" {
  expect choose([:own(c), :own(b), :own(b), :inherit, :inherit, :own(none)])[0] == none
  expect choose([:own(c), :own(b), :inherit])[0] == c
  expect choose([:own(d), :own(c), :own(b)])[0] == b
}

type SampleImage = Int where 0 <= it <= 3
type SampleMatches = List<SampleImage> where it.size <= 3
data SampleNode { parent: u8, had: SampleImage?, matches: SampleMatches, is_outside: Bool }
type SampleNodes = List<SampleNode> where it.size <= 9

const ids: List<ImageId> = [a, b, c, d]

test "the choice is that of a model that tries every way" (nodes: SampleNodes) {
  var parents = Map<Text, Text?>()
  for at, node in nodes {
    parent = at - 1 - Int(node.parent) % (at + 1)
    parents["{at}"] = if parent < 0 { none } else { "{parent}" }
  }

  platforms = tree.from_parents(parents) else panic("it's a tree")
  var overrides = List<Override>(), model = List<ModelPlatform>()
  var pictured: Pictured = Map(), groups = Set<Platform>()
  for platform, found in platforms.nodes {
    node = nodes[found.name.to_int() else panic("it's a number")]
    had = node.had.map(image => ids[image])
    var role = Role.fixed
    if not node.matches.is_empty() {
      pictured[platform] = node.matches.map(image => ids[image])
      role = :picture(node.matches.map(image => "{ids[image]}"))
    } else if not node.is_outside and parents.values().has(found.name) {
      groups.add(platform)
      role = :group
    }

    overrides.push(:own(had))
    model.push(ModelPlatform { parent: found.parent, had, role })
  }

  start = scene.checked(0, platforms, overrides, Set.of(ids)) else panic("it has every image")
  chosen = choose_references(start, pictured, groups)
  for platform, reference in branch_model.best_way(model) { expect chosen[platform] == reference }
}
