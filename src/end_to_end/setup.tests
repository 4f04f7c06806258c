// The helpers that the tests in this folder share. Those tests run the real main against the fake
// store, which checks the rules at every write.
import server/scenarios { CommandResult, Peers, write_file }
import ../fake_store { Contents, FakeStore, gray_file, gray_id }

with scenarios
with Peers = FakeStore {}

// ## Commands and their results

// Returns the arguments that approve these gray pictures, with these heirs or this branch. It saves
// each picture as LEVEL/PLATFORM.ppm, and tells the store which platforms may change.
pub fn command(grays: [(Str, u8)] = [], heirs: [Str] = [], branch: Str? = none) -> Text {
  var arguments = ""
  if branch is some(top) {
    for group in Peers.contents.groups_from(top) { Peers.allow(group) }
    arguments.add("--branch {top} ")
  }

  for heir in heirs {
    Peers.allow_heir(heir)
    arguments.add("--inherit {heir} ")
  }

  arguments.add("water")
  for (platform, level) in grays {
    path = "{level}/{platform}.ppm"
    Peers.allow(platform)
    write_file(path, gray_file(level))
    arguments.add(" {path}")
  }

  arguments
}

// Gives all of these platforms the same gray.
pub fn alike(level: u8, platforms: [Str]) -> List<(Str, u8)> {
  platforms.map(name => (name, level))
}

// How a report names a gray picture.
pub fn short(level: u8) -> Text { gray_id(level).first_bytes(12) }

pub fn failure(exit_code: Int, message: Str) -> CommandResult {
  CommandResult { exit_code, stderr: "refapprove: {message}\n" }
}

pub const perhaps_undone = "a colleague changed card, so this approval stopped. "
  + "Or else the store lost a write, which looks the same as one that was undone"

// ## Scenes

pub const cards: [Str] = ["m1", "m2", "a", "b", "c", "d"]

// Sets up a scene at revision 0, in which `all` has gray 10 and these platforms have overrides too.
// `all` has the children mac and windows, mac has m1 and m2, and windows has a, b, c and d.
pub fn usual_scene(overrides: [(Str, u8)] = []) {
  var contents = Contents { parents: Map.of_pairs([("all", none)]) }
  for name in ["mac", "windows"] { contents.parents[name] = "all" }
  for card in cards {
    contents.parents[card] = if card.starts_with("m") { "mac" } else { "windows" }
  }

  Peers.restart(contents)
  Peers.apply("all", :picture(gray_file(10)))
  for (platform, level) in overrides { Peers.apply(platform, :picture(gray_file(level))) }

  Peers.restart(Contents { ..Peers.contents, revision: 0 })
}

// Lists the overrides with their grays, as in "all=10 d=20".
pub fn override_levels() -> Text {
  names = Peers.contents.overrides.keys().sorted()
  names
    .map(name => if Peers.level(name) is some(level) { "{name}={level}" } else { "{name}=none" })
    .join(" ")
}

pub const kinds_of_damage: List<List<u8>?> = [gray_file(51), none]

// ## Approvals
// These add to the tree that the fake store begins with.

// Sets up an approval that makes five writes from revision 2: an upload, a pin, an override, the
// removal of an override, and a deletion.
pub fn busy_approval() -> Text {
  Peers.set("all", 10)
  Peers.set("rtx4090", 20)
  "--tolerance 1 {command([("nvidia", 200), ("rtx4090", 201)])}"
}

pub fn nvidia_levels() -> List<u8?> {
  ["nvidia", "rtx3080", "rtx4090"].map(name => Peers.level(name))
}

// Sets up an approval of a card that inherits gray 10, at revision 3. Request 1 reads the scene,
// and 2 downloads that image. If the card needs a new one, 3 uploads it and 4 sets the override.
pub fn card_approval(level: u8) -> Text {
  Peers.add_platform("card", "all")
  Peers.apply("all", :picture(gray_file(10)))
  "--tolerance 1 {command([("card", level)])}"
}
