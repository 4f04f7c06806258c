// Images whose copies in the store are corrupt or missing.
import tasks
import server/scenarios { Behavior, CommandResult, Peers, run_command, set_peer_behavior }
import ../fake_store { Contents, FakeStore, Fault, gray_file, gray_id }
import ../main { with_store }
import ./setup { command, failure, kinds_of_damage, short }

with scenarios
with Peers = FakeStore {}

// Sets up a scene at revision 0, in which `all` has gray 10 and `mac` has a damaged gray 50.
// Request 1 reads it, 2 and 3 download those, and 4 reads it again.
fn damaged_scene(instead: List<u8>?) {
  Peers.restart(Contents {
    parents: Map.of_pairs([
      ("all", none),
      ("mac", "all"),
      ("windows", "all"),
      ("m1", "mac"),
      ("a", "windows"),
    ]),
    overrides: Map.of_pairs([("all", gray_id(10)), ("mac", gray_id(50))]),
    images: Map.of_pairs([(gray_id(10), gray_file(10))]),
  })

  Peers.damage(gray_file(50), instead)
}

test "another platform's damaged image is reported, and doesn't stop or delay an approval" {
  instead = each(kinds_of_damage)
  with_store(() => {
    damaged_scene(instead)
    arguments = command([("a", 20)])
    began = Clock.monotonic()
    expect run_command(arguments) == CommandResult {
      stdout: """
        added  a  {short(20)} (exact)  was {short(10)} (4 pixels off by up to 10)
        damaged  image {short(50)}  m1, mac
        The scene is at revision 2.

        """,
    }

    expect Clock.monotonic() - began < 100ms  // That's less than any wait for another try.
    expect Peers.contents.images.has(gray_id(50)) and Peers.contents.revision == 2
  })
}

test "approving a damaged image's own picture repairs it" {
  instead = each(kinds_of_damage)
  with_store(() => {
    damaged_scene(instead)
    arguments = command([("m1", 50)])
    start = Peers.contents
    kept = "kept  m1  {short(50)} (exact)\n"
    revision = "The scene is at revision 1.\n"
    expect run_command(arguments)
      == CommandResult { stdout: "{kept}repaired  image {short(50)}\n{revision}" }
    expect Peers.contents.is_intact(gray_id(50)) and Peers.contents.overrides == start.overrides

    expect run_command(arguments) == CommandResult { stdout: kept + revision }
    expect Peers.contents.revision == 1
  })
}

test "a damaged image is within tolerance of nothing, and is deleted once it's unused" {
  instead = each(kinds_of_damage)
  with_store(() => {
    damaged_scene(instead)
    arguments = command([("mac", 51), ("m1", 51)])
    expect run_command("--tolerance 5 {arguments}") == CommandResult {
      stdout: """
        added   mac  {short(51)} (exact)  was {short(50)} (damaged)
        shared  m1   {short(51)} (exact)  was {short(50)} (damaged)
        removed  image {short(50)}
        The scene is at revision 3.

        """,
    }

    now = Peers.contents
    expect now.overrides["mac"] == gray_id(51) and not now.overrides.has("m1")
    expect not now.images.has(gray_id(50)) and now.revision == 3
  })
}

test "a card outside the approval is pinned to its damaged image, as a dry run shows" {
  instead = each(kinds_of_damage)
  with_store(() => {
    damaged_scene(instead)
    arguments = command([("mac", 60)])
    lines = """
      added   mac  {short(60)} (exact)  was {short(50)} (damaged)
      pinned  m1   {short(50)}
      damaged  image {short(50)}  m1
      """
    expect run_command("--dry-run {arguments}") == CommandResult {
      stdout: "{lines}\nThis was a dry run. The scene is still at revision 0.\n",
    }

    expect Peers.contents.revision == 0
    expect run_command(arguments)
      == CommandResult { stdout: "{lines}\nThe scene is at revision 3.\n" }

    now = Peers.contents
    expect now.overrides["m1"] == gray_id(50) and now.images.has(gray_id(50))
    expect now.revision == 3
  })
}

test "an outage or a refusal of a download isn't damage" {
  (status, problem) = each((503, "is unavailable"), (403, "refused a request"))
  with_store(() => {
    damaged_scene(none)
    arguments = command([("m1", 50)])
    set_peer_behavior("store", Behavior {
      path: "/scenes/water/images/{gray_id(50)}",
      response: :status(status),
    })

    run = run_command(arguments)
    expect run.exit_code == 3 and run.stderr.contains("the store {problem}: status {status}")
    expect Peers.contents.revision == 0
  })
}

test "a bad download isn't damage if the scene has changed since it was read" {
  instead = each(kinds_of_damage)
  with_store(() => {
    damaged_scene(instead)
    arguments = command([("mac", 60)])
    Peers.apply_before(4, "mac", :picture(gray_file(50)))  // This puts a good copy there.
    run = run_command(arguments)
    expect run.exit_code == 0 and not run.stdout.contains("damaged")
    expect run.stdout.contains("was {short(50)} (4 pixels off by up to 10)")
  })
}

test "a later plan may keep an image that a colleague has repaired" {
  with_store(() => {
    damaged_scene(none)
    arguments = command([("m1", 51)])
    Peers.apply_before(5, "mac", :picture(gray_file(50)))
    expect run_command("--tolerance 1 {arguments}") == CommandResult {
      stdout: "kept  m1  {short(50)} (4 pixels off by up to 1)\nThe scene is at revision 2.\n",
    }
  })
}

test "a repair that got no clear reply is made once, and reported" {
  fault = each(Fault.request_lost(200), :reply_lost(200), :late(200, 7), :late(200, 9))
  with_store(() => {
    damaged_scene(none)
    arguments = command([("m1", 50)])
    Peers.fail_at(5, fault)
    run = run_command(arguments)
    expect run.stdout.ends_with("repaired  image {short(50)}\nThe scene is at revision 1.\n")
    expect run.exit_code == 0 and Peers.contents.is_intact(gray_id(50))
  })
}

test "an image that's repaired for another platform was still damaged for its old one" {
  with_store(() => {
    damaged_scene(none)
    arguments = command([("m1", 60), ("a", 50)])
    Peers.damage(gray_file(10), none)
    expect run_command(arguments) == CommandResult {
      stdout: """
        added   m1  {short(60)} (exact)  was {short(50)} (damaged)
        shared  a   {short(50)} (exact)  was {short(10)} (damaged)
        damaged  image {short(10)}  all, windows
        repaired  image {short(50)}
        The scene is at revision 4.

        """,
    }
  })
}

test "three people can repair an image, pin a card to it and work beside it at once" {
  with_store(() => {
    damaged_scene(none)
    commands = [command([("a", 50)]), command([("mac", 60)]), command([("all", 20)])]
    runs = simulate(only: [], () => tasks.map(commands, arguments => run_command(arguments)))
    expect runs.all(run => run.exit_code == 0)
    expect ["all", "mac", "m1", "windows", "a"].map(name => Peers.level(name))
      == [20, 60, 50, 10, 50]
    expect Peers.contents.damage.is_empty()
  })
}

test "an override that names an image that isn't listed stops the run" {
  with_store(() => {
    damaged_scene(none)
    arguments = command([("m1", 50)])
    Peers.restart(Contents { ..Peers.contents, images: Map() })
    expect run_command(arguments) == failure(
      3,
      "the store sent something unusable: an override refers to an image that it doesn't have",
    )
  })
}

test "a corrupt copy of the approved picture isn't taken for a good one" {
  is_referenced = each(true, false)
  with_store(() => {
    Peers.set("mac", if is_referenced { 70 } else { 20 })
    Peers.damage(gray_file(70), copy "P6\n".bytes)
    run = run_command(command([("mac", 70)]))
    expect run.exit_code == 0 and run.stdout.contains("repaired  image {short(70)}")
    expect Peers.level("mac") == 70 and Peers.contents.is_intact(gray_id(70))
  })
}
