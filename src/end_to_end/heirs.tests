// Letting platforms inherit again, with `--inherit`.
import tasks
import server/scenarios { CommandResult, Peers, run_command }
import ../fake_store { Contents, FakeStore, Fault, gray_file }
import ../main { with_store }
import ./setup { command, failure, kinds_of_damage, override_levels, short, usual_scene }

with scenarios
with Peers = FakeStore {}

// Sets up the release of d from gray 20. Request 1 reads the scene, 2 and 3 download its images, 4
// removes the override and 5 deletes gray 20.
fn release_approval() -> Text {
  usual_scene([("d", 20)])
  command(heirs: ["d"])
}

fn released_lines(level: u8) -> Text {
  """
    moved  d  {short(level)}  was {short(20)}
    removed  override of d
    removed  image {short(20)}
    """
}

test "an heir loses its override, as a dry run shows, and a second run writes nothing" {
  with_store(() => {
    arguments = release_approval()
    expect run_command("--dry-run {arguments}") == CommandResult {
      stdout: "{released_lines(10)}\nThis was a dry run. The scene is still at revision 0.\n",
    }

    expect run_command("--revision 1 {arguments}").exit_code == 1 and Peers.contents.revision == 0
    expect run_command("--revision 0 {arguments}")
      == CommandResult { stdout: "{released_lines(10)}\nThe scene is at revision 2.\n" }
    expect run_command(arguments) == CommandResult { stdout: "The scene is at revision 2.\n" }
    expect override_levels() == "all=10" and Peers.contents.revision == 2
  })
}

test "an unknown heir is refused" {
  option = each("", "--dry-run ")
  with_store(() => {
    expect run_command("{option}{release_approval()} --inherit nope")
      == failure(2, "the store has no platform named nope")
    expect Peers.contents.revision == 0
  })
}

test "an heir only moves if its reference changes, and may be named twice" {
  with_store(() => {
    usual_scene([("d", 10)])
    Peers.apply("c", :blank)
    Peers.restart(Contents { ..Peers.contents, revision: 0 })
    expect run_command(command(heirs: ["c", "d", "c"])) == CommandResult {
      stdout: """
        moved  c  {short(10)}  was no reference
        removed  override of c
        removed  override of d
        The scene is at revision 2.

        """,
    }

    expect override_levels() == "all=10"
  })
}

test "heirs follow their parent to its new picture" {
  with_store(() => {
    usual_scene()
    expect run_command(command([("mac", 20)], heirs: ["m1", "m2"])) == CommandResult {
      stdout: """
        added  mac  {short(20)} (exact)  was {short(10)} (4 pixels off by up to 10)
        moved  m1   {short(20)}          was {short(10)}
        moved  m2   {short(20)}          was {short(10)}
        The scene is at revision 2.

        """,
    }

    expect override_levels() == "all=10 mac=20"
  })
}

test "an heir's children keep their pixels, unless they're in the approval" {
  with_store(() => {
    usual_scene([("windows", 20), ("b", 10)])
    run = run_command("--tolerance 1 {command([("c", 11)], heirs: ["windows", "a"])}")
    expect run == CommandResult {
      stdout: """
        moved   windows  {short(10)}                            was {short(20)}
        moved   a        {short(10)}                            was {short(20)}
        shared  c        {short(10)} (4 pixels off by up to 1)  was {short(20)} (4 pixels off by up to 9)
        pinned  d        {short(20)}
        removed  override of windows
        removed  override of b
        The scene is at revision 3.

        """,
    }

    expect override_levels() == "all=10 d=20"
  })
}

test "a root that inherits has no reference" {
  with_store(() => {
    usual_scene()
    run = run_command(command(heirs: ["all"]))
    expect run.stdout.starts_with("moved   all      no reference  was {short(10)}\n")
    expect run.exit_code == 0 and override_levels() == "mac=10 windows=10"
  })
}

test "an heir may leave a damaged image, and inherit one" {
  instead = each(kinds_of_damage)
  with_store(() => {
    arguments = release_approval()
    for level in [u8(10), 20] { Peers.damage(gray_file(level), instead) }
    expect run_command(arguments) == CommandResult {
      stdout: """
        moved  d  {short(10)}  was {short(20)} (damaged)
        removed  override of d
        removed  image {short(20)}
        damaged  image {short(10)}  a, all, b, c, d, m1, m2, mac, windows
        The scene is at revision 2.

        """,
    }
  })
}

test "a colleague's approval of an heir stops the run" {
  request = each(4, 5)
  with_store(() => {
    arguments = release_approval()
    Peers.apply_before(request, "d", :picture(gray_file(30)))
    expect run_command(arguments) == failure(1, "a colleague changed d, so this approval stopped")
    expect override_levels() == "all=10 d=30"
  })
}

test "a run plans again around a colleague's approval of an heir's parent" {
  with_store(() => {
    arguments = release_approval()
    for card in ["a", "b", "c"] { Peers.apply_before(4, card, :picture(gray_file(10))) }
    Peers.apply_before(4, "windows", :picture(gray_file(30)))
    expect run_command(arguments)
      == CommandResult { stdout: "{released_lines(30)}\nThe scene is at revision 7.\n" }
    expect override_levels() == "a=10 all=10 b=10 c=10 windows=30"
  })
}

test "an heir follows a colleague's change to its parent, before or after its override goes" {
  (request, fault) =
    each((4, none), (5, none), (4, some(Fault.request_lost(200))), (5, some(Fault.reply_lost(200))))
  platform = each("windows", "all")
  with_store(() => {
    arguments = release_approval()
    if fault is some(kind) { Peers.fail_at(4, kind) }
    Peers.apply_before(request, platform, :picture(gray_file(30)))
    run = run_command(arguments)
    expect run.exit_code == 0 and run.stdout.starts_with(released_lines(30))
    expect Peers.level("d") == 30 and not Peers.contents.overrides.has("d")
  })
}

test "an heir loses the pin that a colleague's approval of its parent gave it" {
  is_pinned_first = each(true, false)
  with_store(() => {
    arguments = release_approval()
    if is_pinned_first { Peers.apply_before(5, "d", :picture(gray_file(10))) }
    Peers.apply_before(5, "windows", :picture(gray_file(30)))
    if not is_pinned_first { Peers.apply_before(5, "d", :picture(gray_file(10))) }
    expect run_command(arguments)
      == CommandResult { stdout: "{released_lines(30)}\nThe scene is at revision 6.\n" }
    expect override_levels() == "all=10 windows=30"
  })
}

test "a run with nothing to write follows a colleague's change through a line of heirs" {
  with_store(() => {
    usual_scene()
    Peers.apply_before(2, "all", :picture(gray_file(30)))
    expect run_command(command(heirs: ["windows", "d"])) == CommandResult {
      stdout: """
        moved  windows  {short(30)}  was {short(10)}
        moved  d        {short(30)}  was {short(10)}
        removed  image {short(10)}
        The scene is at revision 3.

        """,
    }
  })
}

test "a colleague's change to an heir's parent competes if that's mine too" {
  with_store(() => {
    usual_scene()
    Peers.apply_before(3, "mac", :picture(gray_file(30)))
    expect run_command(command([("mac", 20)], heirs: ["m1"]))
      == failure(1, "a colleague changed m1, mac, so this approval stopped")
    expect override_levels() == "all=10 mac=30"
  })
}

test "an heir that only followed its parent isn't said to have been promoted" {
  with_store(() => {
    usual_scene()
    for name in ["windows", "m1"] { Peers.apply_before(3, name, :picture(gray_file(30))) }
    expect run_command(command([("m1", 20)], heirs: ["d"]))
      == failure(1, "a colleague changed m1, so this approval stopped")
  })
}

test "an heir doesn't leave a reference that a colleague gave it, even one that the run had planned" {
  with_store(() => {
    arguments = release_approval()
    Peers.apply_before(4, "d", :picture(gray_file(10)))
    Peers.apply_before(4, "windows", :picture(gray_file(30)))
    expect run_command(arguments) == failure(1, "a colleague changed d, so this approval stopped")
    expect override_levels() == "all=10 d=10 windows=30"
  })
}

// The run can't tell this from an approval of the heir that came first.
test "a colleague's override competes, even if the heir had just followed its parent there" {
  with_store(() => {
    arguments = release_approval()
    for name in ["windows", "d"] { Peers.apply_before(5, name, :picture(gray_file(30))) }
    expect run_command(arguments) == failure(1, "a colleague changed d, so this approval stopped")
    expect override_levels() == "all=10 d=30 windows=30" and Peers.ever_taken.has("d")
  })
}

test "a colleague who puts an heir back competes, once the run has seen it follow its parent" {
  with_store(() => {
    arguments = release_approval()
    Peers.apply_before(5, "windows", :picture(gray_file(30)))
    Peers.apply_before(8, "d", :picture(gray_file(10)))  // 6 read the scene, and 7 that image.
    expect run_command(arguments) == failure(1, "a colleague changed d, so this approval stopped")
    expect override_levels() == "all=10 d=10 windows=30"
  })
}

test "three people can release two cards and approve a third at once" {
  with_store(() => {
    usual_scene([("d", 20), ("m1", 30)])
    commands = [command(heirs: ["d"]), command(heirs: ["m1"]), command([("a", 40)])]
    runs = simulate(only: [], () => tasks.map(commands, arguments => run_command(arguments)))
    expect runs.all(run => run.exit_code == 0)
    expect override_levels() == "a=40 all=10" and Peers.contents.images.size == 2
  })
}
