// Tests of the command line and its files. Those of what a run does are in end_to_end/, by feature.
import server/scenarios { CommandResult, Peers, peer_address, run_command, write_file }
import ./fake_store { FakeStore, gray_file }
import ./end_to_end/setup { command, failure }

with scenarios
with Peers = FakeStore {}

pub fn with_store(story: fn()) {
  settings: [Str] = ["REFERENCE_STORE_URL={peer_address("store")}"]
  scenarios.run(main, autostart: false, settings: settings, story)
}

pub fn without_store(story: fn()) { scenarios.run(main, autostart: false, story) }

test "bad input is refused before anything is written" {
  with_store(() => {
    good = command([("mac", 1)])
    write_file("arc.ppm", "P6 2 2 255\nabc")
    write_file("amiga.ppm", gray_file(1))
    expect run_command("{good} all.ppm") == failure(2, "all.ppm: no such file or folder")
    expect run_command("{good} all.png") == failure(2, "all.png: its name has to be PLATFORM.ppm")
    expect run_command("{good} 1/mac.ppm") == failure(2, "there are two pictures for mac")
    expect run_command("{good} amiga.ppm") == failure(2, "the store has no platform named amiga")
    expect run_command("{good} arc.ppm")
      == failure(2, "arc.ppm: it doesn't have the number of pixels that its header gives")
    for arguments in ["water", ".. 1/mac.ppm", "--tolerance 256 {good}", "--outliers -1 {good}"] {
      expect run_command(arguments).exit_code == 2
    }

    expect Peers.contents.revision == 0
  })
}

const cut_off = "it may be cut off inside its last sample, and needs a final newline"

test "a picture that may be cut off isn't promoted" {
  with_store(() => {
    Peers.allow("mac")
    write_file("mac.ppm", "P3\n1 1\n255\n10 20 2")
    expect run_command("water mac.ppm") == failure(2, "mac.ppm: {cut_off}")
    expect Peers.requests == 0
  })
}

test "a picture that may be cut off is named even if no store is set" {
  without_store(() => {
    write_file("mac.ppm", "P3\n1 1\n255\n10 20 2")
    expect run_command("water mac.ppm") == failure(2, "mac.ppm: {cut_off}")

    write_file("mac.ppm", "P3\n1 1\n255\n10 20 255\n")
    write_file("windows.ppm", "P3\n1 1\n255\n10 20 255")
    expect run_command("--dry-run water mac.ppm windows.ppm")
      == failure(2, "windows.ppm: {cut_off}")
  })
}

test "a file whose P6 runs into its width isn't a picture" {
  url = "REFERENCE_STORE_URL={peer_address("store")}"
  var settings = List<Str>()
  if each(true, false) { settings.push(url) }
  scenarios.run(main, autostart: false, settings: settings, () => {
    Peers.allow("mac")
    write_file("mac.ppm", "P61 1 255 abc")
    expect run_command("water mac.ppm") == failure(2, "mac.ppm: it isn't a PPM picture (P3 or P6)")
    expect Peers.requests == 0
  })
}

test "the store's address has to be set, but the pictures are checked first" {
  without_store(() => {
    write_file("mac.ppm", "P3# from the test rig\n1 1\n255\n10 20 255 # frame 7")
    arguments = "water mac.ppm windows.ppm"
    expect run_command(arguments) == failure(2, "windows.ppm: no such file or folder")

    write_file("windows.ppm", "P6\n1 1\n255\n123")
    expect run_command(arguments) == failure(2, "REFERENCE_STORE_URL isn't set")
  })
}

test "a mistake in the files or the arguments is named even if no store is set" {
  (arguments, mistake) = each(
    ("water monday/mac.ppm tuesday/mac.ppm", "two pictures for mac"),
    ("water mac.png", "PLATFORM.ppm"),
    ("--inherit m1 water deep/mac.ppm", "maximum value"),
    ("--branch mac water m1.ppm m2.ppm", "m2.ppm"),
    ("--tolerance 256 water mac.ppm", "--tolerance"),
    ("levels/../water mac.ppm", "scene's name"),
  )
  without_store(() => {
    for path in ["monday/mac.ppm", "tuesday/mac.ppm", "mac.png", "m1.ppm", "mac.ppm"] {
      write_file(path, "P3\n1 1\n255\n10 20 30\n")
    }

    write_file("deep/mac.ppm", "P3\n1 1\n65535\n10 20 30\n")
    run = run_command(arguments)
    expect run.exit_code == 2 and run.stdout == "" and run.stderr.contains(mistake)
  })
}

fn scene_left_out(argument: Str) -> CommandResult {
  failure(2, "{argument} is named like a picture, but SCENE comes first")
}

test "a picture isn't taken for the scene, even if no store is set" {
  without_store(() => {
    for name in ["rtx-3080", "rtx-4090", "out/m1", "out/m2", "m1", "mac"] {
      write_file("{name}.ppm", "P3\n1 1\n255\n10 20 255\n")
    }

    expect run_command("rtx-3080.ppm rtx-4090.ppm") == scene_left_out("rtx-3080.ppm")
    expect run_command("--dry-run --tolerance 2 out/m1.ppm out/m2.ppm")
      == scene_left_out("out/m1.ppm")
    expect run_command("--branch mac m1.ppm") == scene_left_out("m1.ppm")
    expect run_command("water.ppm.v2 mac.ppm") == failure(2, "REFERENCE_STORE_URL isn't set")
  })
}

test "however its pictures are given, a command with no SCENE says so and sends nothing" {
  options = each("", "--dry-run --tolerance 2 ", "--branch all ", "--inherit arc ", "-- ")
  folder = each("", "out/", "./", "../out/", "/out/")
  names = each<List<Text>>(["mac"], ["mac", "all"], ["mac", "missing", "mac"])
  with_store(() => {
    for name in ["mac", "all"] { write_file("{name}.ppm", gray_file(1)) }
    paths = names.map(name => "{folder}{name}.ppm")
    expect run_command(options + paths.join(" ")) == scene_left_out(paths[0])
    expect Peers.requests == 0
  })
}

test "pictures are optional just with a branch, and are still checked first" {
  without_store(() => {
    expect run_command("--branch all water") == failure(2, "REFERENCE_STORE_URL isn't set")
    expect run_command("--dry-run water")
      == failure(2, "too few arguments for SCENE PICTURE...: expected at least 2 (see --help)")

    write_file("m1.ppm", "P3\n1 1\n255\n10 20 2")
    expect run_command("--branch mac water m1.ppm") == failure(2, "m1.ppm: {cut_off}")

    write_file("m1.ppm", "P3\n1 1\n255\n10 20 255\n")
    run = run_command("water m1.ppm --branch")
    expect run.exit_code == 2 and run.stdout == "" and run.stderr.contains("--branch")
  })
}

test "an heir needs no picture, can't have one and can't be in a branch, even if no store is set" {
  without_store(() => {
    for name in ["mac", "rtx-3080"] { write_file("{name}.ppm", "P3\n1 1\n255\n10 20 255\n") }
    no_store = failure(2, "REFERENCE_STORE_URL isn't set")
    expect run_command("--inherit rtx-3080 water") == no_store
    expect run_command("--inherit m1 --inherit m2 --dry-run water mac.ppm") == no_store
    expect run_command("--inherit rtx-3080 water rtx-3080.ppm")
      == failure(2, "rtx-3080 can't both inherit and have a picture")
    expect run_command("--inherit rtx-3080 --branch windows water")
      == failure(2, "--inherit can't be used with --branch (see --help)")
  })
}
