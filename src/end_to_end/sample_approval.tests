// Puts a generated tree in the store with a command for it, and checks how a run of that ended.
import server/scenarios { Peers, write_file }
import ../fake_store { Contents, FakeStore, id_of }
import ../generated { Limits, SampleDamages, SampleMode, SamplePlatforms }

with scenarios
with Peers = FakeStore {}

// A command, the picture that it approves for each platform, its branch and groups, and its heirs.
pub data SampleApproval {
  arguments: Text,
  limits: Limits,
  files: Map<Text, List<u8>>,
  top: Text?,
  groups: List<Text>,
  heirs: List<Text>,
}

// Puts the tree in the store. Returns none if there's nothing to approve.
pub fn sample_approval(
  platforms: SamplePlatforms,
  limits: Limits,
  damages: SampleDamages = [],
  mode: SampleMode = :plain,
) -> SampleApproval? {
  if platforms.is_empty() { return none }

  var top: Text? = none, heirs = List<Text>()
  match mode {
    :plain => {}
    :branch(at) => top = "card{Int(at) % platforms.size}"
    :inherit(places) => heirs = places.map(at => "card{Int(at) % platforms.size}")
  }

  var arguments = "--tolerance {limits.levels} --outliers {limits.outliers} water"
  var files = Map<Text, List<u8>>()
  for at, platform in platforms {
    name = "card{at}"
    parent = at - 1 - Int(platform.parent) % (at + 1)
    Peers.add_platform(name, if parent < 0 { none } else { "card{parent}" })
    Peers.apply(name, platform.override.to_edit())

    sample = platform.approved else continue
    if heirs.has(name) { continue }
    if top is some(above) and not Peers.contents.is_in_branch(name, above) { continue }
    Peers.allow(name)
    write_file("{name}.ppm", sample.file())
    arguments.add(" {name}.ppm")
    files[name] = sample.file()
  }

  for heir in heirs {
    Peers.allow_heir(heir)
    arguments.add(" --inherit {heir}")
  }

  var groups = List<Text>()
  if top is some(name) {
    arguments.add(" --branch {name}")
    groups = Peers.contents.groups_from(name).filter(group => not files.has(group))
    for group in groups { Peers.allow(group) }
  } else if files.is_empty() and heirs.is_empty() {
    return none
  }

  images = Peers.contents.images.values() + files.values()
  for damage in damages {
    if images.is_empty() { break }
    file = images[Int(damage.image) % images.size]
    Peers.damage(file, damage.harm.done_to(file))
  }

  SampleApproval { arguments, limits, files, top, groups, heirs }
}

// The platforms that may move without a picture.
pub fn SampleApproval.followers(self) -> List<Text> { @groups + @heirs }

// The store itself checks the platforms outside the approval, at each write.
pub fn SampleApproval.expect_finished(self) {
  now = Peers.contents
  for name, file in @files {
    expect @limits.accept(now.file(name), file)
    expect now.file(name) is some(image) and now.is_intact(id_of(image))
    expect not now.damage.has(id_of(file))
  }

  expect now.images.all((id, _) => now.overrides.values().has(id))
  for group in @groups {
    expect now.parents.any(
      (child, parent) => parent == group and now.file(child) == now.file(group)
    )
  }

  for heir in @heirs { expect not now.overrides.has(heir) }

  top = @top else return
  for name, writer in Peers.last_writers {
    expect writer is :colleague or now.is_in_branch(name, top)
  }

  for name, _ in now.overrides {
    inherited = if now.parents[name] is some(parent) { now.file(parent) } else { none }
    expect not now.is_in_branch(name, top) or now.file(name) != inherited
  }
}

// Checks a report against the writes that the store saw, and README.md's meaning of each line.
pub fn SampleApproval.expect_report(self, start: Contents, report: Str) {
  (now, writers) = (Peers.contents, Peers.last_writers)
  lines = report.lines().map(line => line.words().list().first_items(3).join(" "))
  for name, _ in now.parents {
    file = now.file(name)
    label: Text = if file is some(image) { id_of(image).first_bytes(12) } else { "no" }
    if @files.has(name) {
      is_new = start.parents.all((other, _) => start.file(other) != file)
      is_common = now.parents.any((other, _) => other != name and now.file(other) == file)
      expect if file == start.file(name) {
        lines.has("kept {name} {label}")
      } else {
        (is_new and lines.has("added {name} {label}"))
          or ((is_common or not is_new) and lines.has("shared {name} {label}"))
      }
    }

    is_moved = @followers().has(name) and file != start.file(name)
    expect lines.has("moved {name} {label}") == is_moved

    is_pinned = now.overrides.has(name) and not @files.has(name) and not is_moved
    is_removed = not now.overrides.has(name)
    said = (lines.has("pinned {name} {label}"), report.contains("removed  override of {name}\n"))
    expect match writers.get(name) {
      some(:program) => said == (is_pinned, is_removed)
      // They may have made just the write that the run had planned.
      some(:colleague) => said == (is_pinned, is_removed) or said == (false, false)
      none => said == (false, false)
    }
  }

  // Each new image is added for just one platform, unless a colleague gave it to another too.
  for id, _ in now.images {
    if Peers.edits.is_empty() and not start.overrides.values().has(id) {
      expect @files.count((name, _) => lines.has("added {name} {id.first_bytes(12)}")) == 1
    }
  }

  for id, _ in start.images {
    expect lines.has("removed image {id.first_bytes(12)}") != now.images.has(id)
  }

  @expect_damage_report(start, report)
}

// If a colleague repaired an image, the run may or may not have seen the damage first.
fn SampleApproval.expect_damage_report(self, start: Contents, report: Str) {
  (now, lines) = (Peers.contents, report.lines())
  var expected = List<Text>()
  for id in start.damage.keys().sorted() {
    label = id.first_bytes(12)
    users = now.parents.keys().filter(name => now.file(name) == start.images[id]).sorted()
    repaired = "repaired  image {label}"
    if now.damage.has(id) {
      expected.push("damaged  image {label}  {users.join(", ")}")
    } else if not users.is_empty() and (Peers.repaired.has(id) or lines.has(repaired)) {
      expected.push(repaired)
    }
  }

  expect lines.count(line => line.starts_with("damaged") or line.starts_with("repaired"))
    == expected.size
  expect lines[..lines.size - 1].last_items(expected.size).join("\n") == expected.join("\n")

  for name in @files.keys() + @followers().filter(other => now.file(other) != start.file(other)) {
    line = lines.first_where(line => line.words().get(1) == name) else panic("it has a line")
    if start.file(name) is some(file) and start.damage.has(id_of(file)) and now.file(name) != file {
      is_said = line.ends_with("was {id_of(file).first_bytes(12)} (damaged)")
      expect is_said or not Peers.edits.is_empty()
    } else {
      expect not line.contains("(damaged)")
    }
  }
}
