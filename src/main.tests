// These tests run the real main against a fake store, which checks the rules at every write.
import server/scenarios { CommandResult, Peers, peer_address, run_command, write_file }
import ./fake_store { FakeStore, gray_file }
import ./end_to_end/setup { busy_approval, command, failure, short }

with scenarios
with Peers = FakeStore {}

pub fn with_store(story: fn()) {
  settings: [Str] = ["REFERENCE_STORE_URL={peer_address("store")}"]
  scenarios.run(main, autostart: false, settings: settings, story)
}

pub fn without_store(story: fn()) { scenarios.run(main, autostart: false, story) }

test "similar cards share one image, and the other card keeps its pixels" {
  with_store(() => {
    Peers.set("all", 10)
    Peers.set("rtx4090", 20)
    run = run_command("--tolerance 1 {command([("nvidia", 200), ("rtx4090", 201)])}")
    expect run == CommandResult {
      stdout: """
        added   nvidia   {short(200)} (exact)                    was {short(10)} (4 pixels off by up to 190)
        pinned  rtx3080  {short(10)}
        shared  rtx4090  {short(200)} (4 pixels off by up to 1)  was {short(20)} (4 pixels off by up to 181)
        removed  override of rtx4090
        removed  image {short(20)}
        The scene is at revision 7.

        """,
    }

    expect Peers.contents.overrides.keys().sorted() == ["all", "nvidia", "rtx3080"]
    expect Peers.level("rtx4090") == 200 and Peers.contents.images.size == 2
  })
}

test "outliers let pixels be off by any amount" {
  with_store(() => {
    Peers.set("all", 10)
    expect run_command("--outliers 4 {command([("mac", 200)])}").stdout.contains("kept")
    expect Peers.contents.revision == 1
  })
}

test "a dry run changes nothing, and its revision lets the real run do just what it showed" {
  with_store(() => {
    arguments = busy_approval()
    preview = run_command("--dry-run {arguments}").stdout
    expect Peers.contents.revision == 2
    expect run_command("--revision 2 {arguments}").stdout == preview.replace(
      "This was a dry run. The scene is still at revision 2.",
      "The scene is at revision 7.",
    )
  })
}

test "an approval since the reviewed revision is a conflict" {
  with_store(() => {
    Peers.set("mac", 99)
    expect run_command("--revision 0 {command([("mac", 1)])}")
      == failure(1, "the scene is at revision 1, not 0, so nothing was changed")
    expect Peers.contents.revision == 1
  })
}

test "bad input is refused before anything is written" {
  with_store(() => {
    good = command([("mac", 1)])
    write_file("arc.ppm", "P6 2 2 255\nabc")
    write_file("amiga.ppm", gray_file(1))
    expect run_command("{good} all.ppm") == failure(2, "all.ppm: no such file or folder")
    expect run_command("{good} all.png") == failure(2, "all.png: its name has to be PLATFORM.ppm")
    expect run_command("{good} 1/mac.ppm") == failure(2, "there are two pictures for mac")
    expect run_command("{good} amiga.ppm") == failure(2, "the store has no platform named amiga")
    expect run_command("{good} arc.ppm")
      == failure(2, "arc.ppm: it doesn't have the number of pixels that its header gives")
    for arguments in ["water", ".. 1/mac.ppm", "--tolerance 256 {good}", "--outliers -1 {good}"] {
      expect run_command(arguments).exit_code == 2
    }

    expect Peers.contents.revision == 0
  })
}

const cut_off = "it may be cut off inside its last sample, and needs a final newline"

test "a picture that may be cut off isn't promoted" {
  with_store(() => {
    Peers.allow("mac")
    write_file("mac.ppm", "P3\n1 1\n255\n10 20 2")
    expect run_command("water mac.ppm") == failure(2, "mac.ppm: {cut_off}")
    expect Peers.requests == 0
  })
}

test "a picture that may be cut off is named even if no store is set" {
  without_store(() => {
    write_file("mac.ppm", "P3\n1 1\n255\n10 20 2")
    expect run_command("water mac.ppm") == failure(2, "mac.ppm: {cut_off}")

    write_file("mac.ppm", "P3\n1 1\n255\n10 20 255\n")
    write_file("windows.ppm", "P3\n1 1\n255\n10 20 255")
    expect run_command("--dry-run water mac.ppm windows.ppm")
      == failure(2, "windows.ppm: {cut_off}")
  })
}

test "a file whose P6 runs into its width isn't a picture" {
  url = "REFERENCE_STORE_URL={peer_address("store")}"
  var settings = List<Str>()
  if each(true, false) { settings.push(url) }
  scenarios.run(main, autostart: false, settings: settings, () => {
    Peers.allow("mac")
    write_file("mac.ppm", "P61 1 255 abc")
    expect run_command("water mac.ppm") == failure(2, "mac.ppm: it isn't a PPM picture (P3 or P6)")
    expect Peers.requests == 0
  })
}

test "the store's address has to be set, but the pictures are checked first" {
  without_store(() => {
    write_file("mac.ppm", "P3# from the test rig\n1 1\n255\n10 20 255 # frame 7")
    arguments = "water mac.ppm windows.ppm"
    expect run_command(arguments) == failure(2, "windows.ppm: no such file or folder")

    write_file("windows.ppm", "P6\n1 1\n255\n123")
    expect run_command(arguments) == failure(2, "REFERENCE_STORE_URL isn't set")
  })
}

test "a mistake in the files or the arguments is named even if no store is set" {
  (arguments, mistake) = each(
    ("water monday/mac.ppm tuesday/mac.ppm", "two pictures for mac"),
    ("water mac.png", "PLATFORM.ppm"),
    ("--inherit m1 water deep/mac.ppm", "maximum value"),
    ("--branch mac water m1.ppm m2.ppm", "m2.ppm"),
    ("--tolerance 256 water mac.ppm", "--tolerance"),
    ("levels/../water mac.ppm", "scene's name"),
  )
  without_store(() => {
    for path in ["monday/mac.ppm", "tuesday/mac.ppm", "mac.png", "m1.ppm", "mac.ppm"] {
      write_file(path, "P3\n1 1\n255\n10 20 30\n")
    }

    write_file("deep/mac.ppm", "P3\n1 1\n65535\n10 20 30\n")
    run = run_command(arguments)
    expect run.exit_code == 2 and run.stdout == "" and run.stderr.contains(mistake)
  })
}

fn scene_left_out(argument: Str) -> CommandResult {
  failure(2, "{argument} is named like a picture, but SCENE comes first")
}

test "a picture isn't taken for the scene, even if no store is set" {
  without_store(() => {
    for name in ["rtx-3080", "rtx-4090", "out/m1", "out/m2", "m1", "mac"] {
      write_file("{name}.ppm", "P3\n1 1\n255\n10 20 255\n")
    }

    expect run_command("rtx-3080.ppm rtx-4090.ppm") == scene_left_out("rtx-3080.ppm")
    expect run_command("--dry-run --tolerance 2 out/m1.ppm out/m2.ppm")
      == scene_left_out("out/m1.ppm")
    expect run_command("--branch mac m1.ppm") == scene_left_out("m1.ppm")
    expect run_command("water.ppm.v2 mac.ppm") == failure(2, "REFERENCE_STORE_URL isn't set")
  })
}

test "however its pictures are given, a command with no SCENE says so and sends nothing" {
  options = each("", "--dry-run --tolerance 2 ", "--branch all ", "--inherit arc ", "-- ")
  folder = each("", "out/", "./", "../out/", "/out/")
  names = each<List<Text>>(["mac"], ["mac", "all"], ["mac", "missing", "mac"])
  with_store(() => {
    for name in ["mac", "all"] { write_file("{name}.ppm", gray_file(1)) }
    paths = names.map(name => "{folder}{name}.ppm")
    expect run_command(options + paths.join(" ")) == scene_left_out(paths[0])
    expect Peers.requests == 0
  })
}

test "pictures are optional just with a branch, and are still checked first" {
  without_store(() => {
    expect run_command("--branch all water") == failure(2, "REFERENCE_STORE_URL isn't set")
    expect run_command("--dry-run water")
      == failure(2, "too few arguments for SCENE PICTURE...: expected at least 2 (see --help)")

    write_file("m1.ppm", "P3\n1 1\n255\n10 20 2")
    expect run_command("--branch mac water m1.ppm") == failure(2, "m1.ppm: {cut_off}")

    write_file("m1.ppm", "P3\n1 1\n255\n10 20 255\n")
    run = run_command("water m1.ppm --branch")
    expect run.exit_code == 2 and run.stdout == "" and run.stderr.contains("--branch")
  })
}
