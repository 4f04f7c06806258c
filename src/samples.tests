// Scenes and pictures for other modules' tests.
import ./picture { ImageId, Picture }
import ./scene { Revision, Scene }
import ./tree { Override }

pub const a: ImageId = "a".repeat(64)
pub const b: ImageId = "b".repeat(64)
pub const c: ImageId = "c".repeat(64)
pub const d: ImageId = "d".repeat(64)

// Platform 0 is the parent of all the others. The scene has just the images that it refers to.
pub fn family(overrides: [Override], revision: Revision = 0) -> Scene {
  var parents = Map<Text, Text?>(), images = Set<ImageId>()
  for platform, override in overrides {
    parents["p{platform}"] = if platform == 0 { none } else { "p0" }
    if override is :own(some(id)) { images.add(id) }
  }

  platforms = tree.from_parents(parents) else panic("it's a tree")
  scene.checked(revision, platforms, overrides, images) else panic("it has every image")
}

pub fn gray(level: u8) -> Picture {
  Picture { width: 1, height: 1, samples: [level, level, level] }
}
