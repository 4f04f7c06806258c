// Decides which reference each platform ends with, and so which platforms share an image.
import ./picture { ImageId }
import ./scene { Scene }
import ./tree { Platform, Reference, resolve }

// The images that are within tolerance of a platform's approved picture, closest first. There's
// always one, which is the picture itself.
pub type Matches = List<ImageId> where it.size > 0

// The platforms that have pictures, with the matches of each.
pub type Pictured = Map<Platform, Matches>

fn is_match(matches: [ImageId], reference: Reference) -> Bool {
  reference is some(id) and matches.has(id)
}

// Each of the `heirs` takes whatever its parent ends with.
pub fn choose_references(
  scene: Scene,
  pictured: Pictured,
  heirs: Set<Platform>,
) -> List<Reference> {
  claim result.size == scene.tree.size()
  claim every platform, reference in result {
    if pictured.get(platform) is some(matches) {
      reference is some(id) and matches.has(id)
    } else if heirs.has(platform) {
      reference == scene.tree.inherited(result, platform)
    } else {
      reference == resolve(scene.tree, scene.overrides, platform)
    }
  }

  var chosen = List<Reference>(), at_hand = copy scene.images
  for platform, current in scene.references() {
    inherited = scene.tree.inherited(chosen, platform)
    matches = pictured.get(platform) else {
      chosen.push(if heirs.has(platform) { inherited } else { current })
      continue
    }

    id = reusable(matches, inherited, current, at_hand) else most_wanted(matches, pictured, at_hand)
    at_hand.add(id)
    chosen.push(id)
  }

  chosen
}

// Inheriting needs no override, keeping needs no write, and an image at hand needs no upload.
fn reusable(
  matches: Matches,
  inherited: Reference,
  current: Reference,
  at_hand: Set<ImageId>,
) -> ImageId? {
  claim if result is some(id) { matches.has(id) }

  if is_match(matches, inherited) { return inherited }
  if is_match(matches, current) { return current }
  matches.first_where(id => at_hand.has(id))
}

// Picks the new image that would serve the most platforms that still need one. The closest wins a
// tie. It's greedy, since finding the fewest images is set cover.
fn most_wanted(matches: Matches, pictured: Pictured, at_hand: Set<ImageId>) -> ImageId {
  claim matches.has(result)

  var demand = Map<ImageId, Int>()
  for _, wanted in pictured {
    if wanted.any(id => at_hand.has(id)) { continue }
    for id in wanted { demand.increment(id) }
  }

  matches.max_by(id => demand[id]) else panic("there's always a match")
}
