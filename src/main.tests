// These tests run the real main against a fake store, which checks the rules at every write.
import sim
import tasks
import server/scenarios {
  CommandResult, Peers, peer_address, run_command, set_peer, start_command, wait_for, write_file,
}
import ./fake_store { FakeStore, gray_file, gray_id }
import ./end_to_end/setup { busy_approval, card_approval, command, failure, nvidia_levels, short }

with scenarios
with Peers = FakeStore {}

pub fn with_store(story: fn()) {
  settings: [Str] = ["REFERENCE_STORE_URL={peer_address("store")}"]
  scenarios.run(main, autostart: false, settings: settings, story)
}

pub fn without_store(story: fn()) { scenarios.run(main, autostart: false, story) }

test "similar cards share one image, and the other card keeps its pixels" {
  with_store(() => {
    Peers.set("all", 10)
    Peers.set("rtx4090", 20)
    run = run_command("--tolerance 1 {command([("nvidia", 200), ("rtx4090", 201)])}")
    expect run == CommandResult {
      stdout: """
        added   nvidia   {short(200)} (exact)                    was {short(10)} (4 pixels off by up to 190)
        pinned  rtx3080  {short(10)}
        shared  rtx4090  {short(200)} (4 pixels off by up to 1)  was {short(20)} (4 pixels off by up to 181)
        removed  override of rtx4090
        removed  image {short(20)}
        The scene is at revision 7.

        """,
    }

    expect Peers.contents.overrides.keys().sorted() == ["all", "nvidia", "rtx3080"]
    expect Peers.level("rtx4090") == 200 and Peers.contents.images.size == 2
  })
}

test "outliers let pixels be off by any amount" {
  with_store(() => {
    Peers.set("all", 10)
    expect run_command("--outliers 4 {command([("mac", 200)])}").stdout.contains("kept")
    expect Peers.contents.revision == 1
  })
}

test "a dry run changes nothing, and its revision lets the real run do just what it showed" {
  with_store(() => {
    arguments = busy_approval()
    preview = run_command("--dry-run {arguments}").stdout
    expect Peers.contents.revision == 2
    expect run_command("--revision 2 {arguments}").stdout == preview.replace(
      "This was a dry run. The scene is still at revision 2.",
      "The scene is at revision 7.",
    )
  })
}

test "an approval since the reviewed revision is a conflict" {
  with_store(() => {
    Peers.set("mac", 99)
    expect run_command("--revision 0 {command([("mac", 1)])}")
      == failure(1, "the scene is at revision 1, not 0, so nothing was changed")
    expect Peers.contents.revision == 1
  })
}

test "bad input is refused before anything is written" {
  with_store(() => {
    good = command([("mac", 1)])
    write_file("arc.ppm", "P6 2 2 255\nabc")
    write_file("amiga.ppm", gray_file(1))
    expect run_command("{good} all.ppm") == failure(2, "all.ppm: no such file or folder")
    expect run_command("{good} all.png") == failure(2, "all.png: its name has to be PLATFORM.ppm")
    expect run_command("{good} 1/mac.ppm") == failure(2, "there are two pictures for mac")
    expect run_command("{good} amiga.ppm") == failure(2, "the store has no platform named amiga")
    expect run_command("{good} arc.ppm")
      == failure(2, "arc.ppm: it doesn't have the number of pixels that its header gives")
    for arguments in ["water", ".. 1/mac.ppm", "--tolerance 256 {good}", "--outliers -1 {good}"] {
      expect run_command(arguments).exit_code == 2
    }

    expect Peers.contents.revision == 0
  })
}

const cut_off = "it may be cut off inside its last sample, and needs a final newline"

test "a picture that may be cut off isn't promoted" {
  with_store(() => {
    Peers.allow("mac")
    write_file("mac.ppm", "P3\n1 1\n255\n10 20 2")
    expect run_command("water mac.ppm") == failure(2, "mac.ppm: {cut_off}")
    expect Peers.requests == 0
  })
}

test "a picture that may be cut off is named even if no store is set" {
  without_store(() => {
    write_file("mac.ppm", "P3\n1 1\n255\n10 20 2")
    expect run_command("water mac.ppm") == failure(2, "mac.ppm: {cut_off}")

    write_file("mac.ppm", "P3\n1 1\n255\n10 20 255\n")
    write_file("windows.ppm", "P3\n1 1\n255\n10 20 255")
    expect run_command("--dry-run water mac.ppm windows.ppm")
      == failure(2, "windows.ppm: {cut_off}")
  })
}

test "a file whose P6 runs into its width isn't a picture" {
  url = "REFERENCE_STORE_URL={peer_address("store")}"
  var settings = List<Str>()
  if each(true, false) { settings.push(url) }
  scenarios.run(main, autostart: false, settings: settings, () => {
    Peers.allow("mac")
    write_file("mac.ppm", "P61 1 255 abc")
    expect run_command("water mac.ppm") == failure(2, "mac.ppm: it isn't a PPM picture (P3 or P6)")
    expect Peers.requests == 0
  })
}

test "the store's address has to be set, but the pictures are checked first" {
  without_store(() => {
    write_file("mac.ppm", "P3# from the test rig\n1 1\n255\n10 20 255 # frame 7")
    arguments = "water mac.ppm windows.ppm"
    expect run_command(arguments) == failure(2, "windows.ppm: no such file or folder")

    write_file("windows.ppm", "P6\n1 1\n255\n123")
    expect run_command(arguments) == failure(2, "REFERENCE_STORE_URL isn't set")
  })
}

test "a mistake in the files or the arguments is named even if no store is set" {
  (arguments, mistake) = each(
    ("water monday/mac.ppm tuesday/mac.ppm", "two pictures for mac"),
    ("water mac.png", "PLATFORM.ppm"),
    ("--inherit m1 water deep/mac.ppm", "maximum value"),
    ("--branch mac water m1.ppm m2.ppm", "m2.ppm"),
    ("--tolerance 256 water mac.ppm", "--tolerance"),
    ("levels/../water mac.ppm", "scene's name"),
  )
  without_store(() => {
    for path in ["monday/mac.ppm", "tuesday/mac.ppm", "mac.png", "m1.ppm", "mac.ppm"] {
      write_file(path, "P3\n1 1\n255\n10 20 30\n")
    }

    write_file("deep/mac.ppm", "P3\n1 1\n65535\n10 20 30\n")
    run = run_command(arguments)
    expect run.exit_code == 2 and run.stdout == "" and run.stderr.contains(mistake)
  })
}

fn scene_left_out(argument: Str) -> CommandResult {
  failure(2, "{argument} is named like a picture, but SCENE comes first")
}

test "a picture isn't taken for the scene, even if no store is set" {
  without_store(() => {
    for name in ["rtx-3080", "rtx-4090", "out/m1", "out/m2", "m1", "mac"] {
      write_file("{name}.ppm", "P3\n1 1\n255\n10 20 255\n")
    }

    expect run_command("rtx-3080.ppm rtx-4090.ppm") == scene_left_out("rtx-3080.ppm")
    expect run_command("--dry-run --tolerance 2 out/m1.ppm out/m2.ppm")
      == scene_left_out("out/m1.ppm")
    expect run_command("--branch mac m1.ppm") == scene_left_out("m1.ppm")
    expect run_command("water.ppm.v2 mac.ppm") == failure(2, "REFERENCE_STORE_URL isn't set")
  })
}

test "however its pictures are given, a command with no SCENE says so and sends nothing" {
  options = each("", "--dry-run --tolerance 2 ", "--branch all ", "--inherit arc ", "-- ")
  folder = each("", "out/", "./", "../out/", "/out/")
  names = each<List<Text>>(["mac"], ["mac", "all"], ["mac", "missing", "mac"])
  with_store(() => {
    for name in ["mac", "all"] { write_file("{name}.ppm", gray_file(1)) }
    paths = names.map(name => "{folder}{name}.ppm")
    expect run_command(options + paths.join(" ")) == scene_left_out(paths[0])
    expect Peers.requests == 0
  })
}

// ## Colleagues and failures

test "a competing approval stops the run, whichever write it gets ahead of" {
  revision = each(2..7)
  with_store(() => {
    Peers.set_before_write(revision, "rtx4090", 99)
    progress = if revision >= 5 { " after it had promoted nvidia" } else { "" }
    expect run_command(busy_approval())
      == failure(1, "a colleague changed rtx4090, so this approval stopped{progress}")
    expect Peers.level("rtx4090") == 99 and Peers.contents.revision == revision + 1
  })
}

test "a colleague's approval of another card survives, even of the image that was to be deleted" {
  revision = each(2..7)
  with_store(() => {
    Peers.set_before_write(revision, "rtx3080", 20)
    run = run_command(busy_approval())
    expect run.exit_code == 0 and nvidia_levels() == [200, 20, 200]
    expect not run.stdout.contains("rtx3080") and not run.stdout.contains("image")
  })
}

test "a card that joins the tree during the run keeps its pixels too" {
  with_store(() => {
    set_peer("store", :slow(1s))
    process = start_command(busy_approval())
    wait_for(1m, () => Peers.contents.revision == 3)
    Peers.add_platform("gtx1060", "nvidia")
    expect process.wait_for_exit(1m) == 0
    expect Peers.level("gtx1060") == 10 and nvidia_levels() == [200, 10, 200]
  })
}

test "a pin is reported even if a colleague changed that card during the run" {
  with_store(() => {
    Peers.set("all", 10)
    Peers.set("rtx3080", 20)
    Peers.apply_before(4, "rtx3080", :remove)
    expect run_command(command([("nvidia", 200)])).stdout.contains("pinned  rtx3080  {short(10)}")
  })
}

test "the removal of an override that a colleague has just made is reported" {
  with_store(() => {
    Peers.set("all", 10)
    Peers.apply_before(3, "rtx3080", :picture(gray_file(200)))
    run = run_command(command([("nvidia", 200)]))
    expect not Peers.contents.overrides.has("rtx3080")
    expect run.stdout.contains("removed  override of rtx3080")
  })
}

test "a colleague may delete an image that the run is about to download" {
  with_store(() => {
    Peers.set("mac", 30)
    set_peer("store", :slow(1s))
    process = start_command(busy_approval())
    wait_for(1m, () => Peers.requests == 1)  // It has read the scene.

    Peers.replace_image("mac", 31)
    expect process.wait_for_exit(1m) == 0 and Peers.not_found == [gray_id(30)]
    expect Peers.level("mac") == 31 and nvidia_levels() == [200, 10, 200]
  })
}

test "a run that's always overtaken gives up" {
  with_store(() => {
    for revision in 2..100 { Peers.set_before_write(revision, "mac", 99) }
    expect run_command(busy_approval())
      == failure(3, "others keep changing the scene. To finish, run this again with --revision 12")
  })
}

test "a competing approval that gets ahead of the last plan is still reported" {
  with_store(() => {
    for revision in 2..11 { Peers.set_before_write(revision, "mac", 99) }
    Peers.set_before_write(11, "rtx4090", 99)
    expect run_command(busy_approval())
      == failure(1, "a colleague changed rtx4090, so this approval stopped")
  })
}

test "a competing approval is reported even if the store is down for a moment after it" {
  with_store(() => {
    Peers.apply_before(4, "card", :picture(gray_file(99)))
    for request in 5..=8 { Peers.fail_at(request, :request_lost(503)) }
    expect run_command(card_approval(70))
      == failure(1, "a colleague changed card, so this approval stopped")
  })
}

test "a colleague who approves the same picture doesn't compete" {
  with_store(() => {
    Peers.apply_before(4, "card", :picture(gray_file(70)))
    expect run_command(card_approval(70)).exit_code == 0 and Peers.level("card") == 70
  })
}

test "a later plan doesn't replace a colleague's reference that the first one agreed with" {
  with_store(() => {
    Peers.apply_before(4, "card", :picture(gray_file(70)))
    Peers.apply_before(4, "all", :picture(gray_file(71)))  // The card could inherit this.
    expect run_command(card_approval(70))
      == failure(1, "a colleague changed card, so this approval stopped")
    expect Peers.level("card") == 70
  })
}

test "a run that can't finish names a colleague's reference that it had agreed with" {
  with_store(() => {
    Peers.apply_before(4, "card", :picture(gray_file(70)))
    Peers.fail_from(6, 403)
    expect run_command(card_approval(70))
      == failure(1, "a colleague changed card, so this approval stopped")
  })
}

test "three people can approve neighboring platforms at once" {
  with_store(() => {
    commands = [busy_approval(), command([("rtx3080", 20)]), command([("windows", 30)])]
    runs = simulate(only: [], () => tasks.map(commands, arguments => run_command(arguments)))
    expect runs.all(run => run.exit_code == 0)
    expect nvidia_levels() == [200, 20, 200] and Peers.level("windows") == 30
  })
}

test "of two people who approve one platform at once, one wins and the other is told" {
  with_store(() => {
    commands = [command([("nvidia", 1)]), command([("nvidia", 2)])]

    // Both read the scene before either has written.
    set_peer("store", :slow(1s))
    sim.set_max_delay(100ms)

    runs = simulate(only: [], () => tasks.map(commands, arguments => run_command(arguments)))
    outcome = (runs[0].exit_code, runs[1].exit_code, Peers.level("nvidia"))
    expect outcome is (0, 1, some(1)) | (1, 0, some(2))
  })
}

// ## Races that no rejected write gives away

test "an approval that needs no write still notices a competing one" {
  with_store(() => {
    Peers.apply_before(2, "card", :picture(gray_file(99)))
    expect run_command(card_approval(11))
      == failure(1, "a colleague changed card, so this approval stopped")
    expect Peers.level("card") == 99 and Peers.contents.revision == 5
  })
}

test "an approval that needs no write reports the revision that another card's approval made" {
  with_store(() => {
    Peers.apply_before(2, "mac", :picture(gray_file(99)))
    run = run_command(card_approval(11))
    expect run.exit_code == 0 and run.stdout.starts_with("kept  card")
    expect run.stdout.ends_with("The scene is at revision 5.\n") and Peers.contents.revision == 5
  })
}

test "a dry run doesn't report on a scene that has changed since" {
  is_image_deleted = each(false, true)
  with_store(() => {
    Peers.apply_before(2, "all", :picture(gray_file(99)))
    if is_image_deleted { Peers.fail_at(2, :request_lost(404)) }
    run = run_command("--dry-run {card_approval(70)}")
    expect run.stdout.ends_with("The scene is still at revision 5.\n")
    expect run.exit_code == 0 and run.stdout.contains("off by up to 29")
  })
}

test "a dry run that started again still shows what the real run does" {
  with_store(() => {
    arguments = card_approval(70)
    Peers.apply("mac", :picture(gray_file(71)))
    Peers.apply_before(3, "mac", :remove)  // That leaves its image unused, but already measured.
    preview = run_command("--dry-run {arguments}").stdout
    run = run_command("--revision 6 {arguments}").stdout
    expect run.cut_text("The scene is").0 == preview.cut_text("This was a dry run").0
  })
}

test "a dry run stops if the scene leaves the reviewed revision" {
  with_store(() => {
    Peers.apply_before(2, "card", :picture(gray_file(99)))
    expect run_command("--dry-run --revision 3 {card_approval(70)}")
      == failure(1, "the scene is at revision 5, not 3, so nothing was changed")
  })
}

test "pictures are optional just with a branch, and are still checked first" {
  without_store(() => {
    expect run_command("--branch all water") == failure(2, "REFERENCE_STORE_URL isn't set")
    expect run_command("--dry-run water")
      == failure(2, "too few arguments for SCENE PICTURE...: expected at least 2 (see --help)")

    write_file("m1.ppm", "P3\n1 1\n255\n10 20 2")
    expect run_command("--branch mac water m1.ppm") == failure(2, "m1.ppm: {cut_off}")

    write_file("m1.ppm", "P3\n1 1\n255\n10 20 255\n")
    run = run_command("water m1.ppm --branch")
    expect run.exit_code == 2 and run.stdout == "" and run.stderr.contains("--branch")
  })
}
