// Tells a colleague's competing approval from any other change to a scene.
import ./scene { Scene }
import ./tree { Reference }

// The references that this run has planned, with their platforms' names.
pub type Intended = Set<(Text, Reference)>

// Returns the approved platforms that someone else has changed between two reads of a scene. A
// change that this run intended isn't counted, since it may be a write whose reply was lost.
pub fn contested(platforms: [Text], known: Scene, latest: Scene, intended: Intended) -> List<Text> {
  platforms.filter(name => {
    now = latest.reference_of(name)
    now != known.reference_of(name) and not intended.has((name, now))
  })
}
