// Generated trees, with runs that nothing gets in the way of.
import server/scenarios { Peers, run_command }
import ../branch_model { ModelPlatform, Role }
import ../fake_store { Contents, FakeStore, gray_file, id_of }
import ../generated {
  FewPlatforms, Harm, Limits, SampleDamages, SampleHeirs, SampleMode, SamplePicture, SamplePlatform,
  SamplePlatforms, SampleRetirees,
}
import ../main { with_store }
import ./sample_approval { SampleApproval, sample_approval }

with scenarios
with Peers = FakeStore {}

test "the rules hold for any tree" (
  platforms: SamplePlatforms,
  limits: Limits,
  damages: SampleDamages,
  mode: SampleMode,
) {
  with_store(() => {
    sample = sample_approval(platforms, limits, damages, mode) else return
    start = Peers.contents
    preview = run_command("--dry-run {sample.arguments}")
    expect preview.exit_code == 0 and Peers.contents == start

    run = run_command(sample.arguments)
    expect run.exit_code == 0
    expect run.stdout.cut_text("The scene is").0 == preview.stdout.cut_text("This was a dry run").0
    sample.expect_finished()
    sample.expect_report(start, run.stdout)

    finished = Peers.contents
    expect run_command(sample.arguments).exit_code == 0 and Peers.contents == finished
  })
}

// Describes the scene as `start` has it, where `added` has the images of a run with no branch.
fn SampleApproval.model(self, start: Contents, added: [List<u8>]) -> List<ModelPlatform> {
  names = start.parents.keys()
  images = (names.filter_map(name => start.file(name)) + added).filter(
    file => not start.damage.has(id_of(file)) or @files.values().has(file)
  )
  names.map(name => {
    role: Role = if @files.get(name) is some(own) {
      matches = Set.of(images).keys().filter(file => @limits.accept(file, own))
      :picture(matches.sorted_by(file => (generated.distance(file, own), id_of(file))).map(id_of))
    } else if @groups.has(name) {
      :group
    } else {
      :fixed
    }

    parent = if start.parents[name] is some(above) { names.find(above) } else { none }
    ModelPlatform { parent, had: start.file(name).map(file => id_of(file)), role }
  })
}

test "any branch ends as a model that tries every way says" (
  platforms: FewPlatforms,
  limits: Limits,
  damages: SampleDamages,
  branch: u8,
) {
  set_time_limit(120s)
  with_store(() => {
    sample = sample_approval(platforms, limits, damages, :branch(branch)) else return
    start = Peers.contents
    _ = run_command(sample.arguments.cut_text(" --branch").0)
    model = sample.model(start, Peers.contents.images.values()
      .filter(file => { Peers.contents.overrides.values().has(id_of(file)) }))

    Peers.restart(start)
    expect run_command(sample.arguments).exit_code == 0
    now = Peers.contents
    expect now.parents.keys().map(name => now.file(name).map(file => id_of(file)))
      == branch_model.best_way(model)
    sample.expect_finished()

    // There was a write for each difference, and no other.
    new_images = now.images.count((id, _) => not start.images.has(id)) + Peers.repaired.size
    old_images = start.images.count((id, _) => not now.images.has(id))
    overrides = now.parents.count((name, _) => {
      (now.overrides.has(name), now.overrides.get(name))
        != (start.overrides.has(name), start.overrides.get(name))
    })

    expect now.revision - start.revision == new_images + old_images + overrides
  })
}

test "on any tree, a run changes only the overrides of its platforms and their children" (
  platforms: SamplePlatforms,
  limits: Limits,
  heirs: SampleHeirs,
) {
  with_store(() => {
    sample = sample_approval(platforms, limits, [], :inherit(heirs)) else return
    expect run_command(sample.arguments).exit_code == 0
    mine = sample.files.keys() + sample.heirs
    for name, _ in Peers.last_writers {
      expect mine.has(name) or (Peers.contents.parents[name] is some(parent) and mine.has(parent))
    }
  })
}

// The store itself checks that no override loses its image.
test "on any tree, retired cards' overrides change nothing but which images are deleted" (
  platforms: SamplePlatforms,
  limits: Limits,
  damages: SampleDamages,
  retirees: SampleRetirees,
  mode: SampleMode,
) {
  with_store(() => {
    sample = sample_approval(platforms, limits, damages, mode) else return
    known = Peers.contents.images.values() + sample.files.values() + [gray_file(99)]
    var start = copy Peers.contents, retired = Map<Text, Text?>()
    for number, retiree in retirees {
      file: List<u8>? = match retiree {
        :blank => none
        :known(image) => known[Int(image) % known.size]
        :own(picture) => picture.file()
      }

      if file is some(image) { start.images[id_of(image)] = image }
      retired["retired{number}"] = file.map(image => id_of(image))
    }

    Peers.restart(start)
    report = run_command(sample.arguments).stdout.cut_text("The scene is").0
    var expected = copy Peers.contents, lines = report.lines().map(line => copy line)
    for name, image in retired {
      start.overrides[name] = image
      expected.overrides[name] = image
      id = image else continue
      if expected.images.has(id) { continue }

      expected.images[id] = start.images[id]
      if start.damage.has(id) { expected.damage[id] = start.damage[id] }
      expected.revision -= 1
      lines.retain(line => line != "removed  image {id.first_bytes(12)}")
    }

    Peers.restart(start)
    run = run_command(sample.arguments)
    expect run.exit_code == 0 and Peers.contents == expected
    expect run.stdout.cut_text("The scene is").0 == lines.map(line => "{line}\n").join("")
    expect run_command(sample.arguments).exit_code == 0 and Peers.contents == expected
  })
}

test "a reference is kept just if it's within tolerance" (
  reference: SamplePicture,
  approved: SamplePicture,
  limits: Limits,
) {
  with_store(() => {
    card = SamplePlatform { parent: 0, override: :picture(reference), approved }
    sample = sample_approval([card], limits) else panic("the card is approved")
    is_kept = limits.accept(reference.file(), approved.file())
    expect run_command(sample.arguments).stdout.starts_with(if is_kept { "kept" } else { "added" })
    expect Peers.contents.file("card0") == if is_kept { reference.file() } else { approved.file() }
  })
}

test "on any tree, a run gets past damage to any image" (
  platforms: SamplePlatforms,
  limits: Limits,
  harm: Harm,
  mode: SampleMode,
) {
  set_time_limit(120s)
  with_store(() => {
    sample = sample_approval(platforms, limits, [], mode) else return
    start = Peers.contents
    for file in start.images.values() + sample.files.values() + [gray_file(99)] {
      Peers.restart(start)
      Peers.damage(file, harm.done_to(file))
      damaged = Peers.contents
      run = run_command(sample.arguments)
      expect run.exit_code == 0
      sample.expect_finished()
      sample.expect_report(damaged, run.stdout)
      expect not Peers.has_late_repair
      if not sample.files.values().has(file) { continue }

      // An approved picture is chosen as if it were sound.
      overrides = Peers.contents.overrides
      Peers.restart(Contents { ..damaged, damage: Map() })
      expect run_command(sample.arguments).exit_code == 0 and Peers.contents.overrides == overrides
    }
  })
}
