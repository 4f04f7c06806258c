// Approving a branch, with `--branch`.
import tasks
import server/scenarios { CommandResult, Peers, run_command, set_peer, start_command, wait_for }
import ../fake_store { FakeStore, Fault, Newcomer, gray_file, gray_id }
import ../main { with_store }
import ./setup {
  alike, cards, command, failure, kinds_of_damage, override_levels, short, usual_scene,
}

with scenarios
with Peers = FakeStore {}

test "parents follow their cards, and a second run writes nothing" {
  with_store(() => {
    usual_scene()
    arguments = command(alike(20, cards), branch: "all")
    (old_id, new_id) = (short(10), short(20))
    measured = "{new_id} (exact)  was {old_id} (4 pixels off by up to 10)"
    expect run_command(arguments) == CommandResult {
      stdout: """
        moved   all      {new_id}          was {old_id}
        moved   mac      {new_id}          was {old_id}
        moved   windows  {new_id}          was {old_id}
        added   m1       {measured}
        shared  m2       {measured}
        shared  a        {measured}
        shared  b        {measured}
        shared  c        {measured}
        shared  d        {measured}
        removed  image {old_id}
        The scene is at revision 3.

        """,
    }

    expect override_levels() == "all=20" and Peers.contents.images.size == 1
    again = run_command(arguments)
    expect again.exit_code == 0 and Peers.contents.revision == 3
    expect again.stdout.lines().size == 7 and again.stdout.count("kept") == 6
  })
}

test "an unknown branch, or a picture outside the branch, is refused" {
  option = each("", "--dry-run ")
  with_store(() => {
    usual_scene()
    expect run_command(option + command(alike(20, cards), branch: "windows"))
      == failure(2, "m1 isn't in the branch windows")
    expect run_command(option + command([("all", 20)], branch: "windows"))
      == failure(2, "all isn't in the branch windows")
    expect run_command(option + command([("amiga", 20)], branch: "windows"))
      == failure(2, "the store has no platform named amiga")
    expect run_command(option + command(branch: "linux"))
      == failure(2, "the store has no platform named linux")
    expect Peers.contents.revision == 0
  })
}

test "a card with no picture is pinned when its group moves" {
  with_store(() => {
    usual_scene()
    measured = "{short(20)} (exact)  was {short(10)} (4 pixels off by up to 10)"
    expect run_command(command(alike(20, ["a", "b", "c"]), branch: "windows")) == CommandResult {
      stdout: """
        moved   windows  {short(20)}          was {short(10)}
        added   a        {measured}
        shared  b        {measured}
        shared  c        {measured}
        pinned  d        {short(10)}
        The scene is at revision 3.

        """,
    }

    expect override_levels() == "all=10 d=10 windows=20"
  })
}

// Sets up a scene that takes nine writes to tidy, from request 5 on.
fn worn_approval() -> Text {
  usual_scene([("m1", 20), ("m2", 20), ("a", 30), ("b", 30), ("c", 30), ("d", 30)])
  command(branch: "all")
}

test "a branch with no pictures is tidied, as a dry run shows" {
  with_store(() => {
    arguments = worn_approval()
    lines = """
      moved  all      {short(20)}  was {short(10)}
      moved  mac      {short(20)}  was {short(10)}
      moved  windows  {short(30)}  was {short(10)}
      removed  override of m1
      removed  override of m2
      removed  override of a
      removed  override of b
      removed  override of c
      removed  override of d
      removed  image {short(10)}
      """
    expect run_command("--dry-run {arguments}") == CommandResult {
      stdout: "{lines}\nThis was a dry run. The scene is still at revision 0.\n",
    }

    expect run_command("--revision 1 {arguments}").exit_code == 1 and Peers.contents.revision == 0
    expect run_command("--revision 0 {arguments}")
      == CommandResult { stdout: "{lines}\nThe scene is at revision 9.\n" }
    expect override_levels() == "all=20 windows=30"
  })
}

test "tidying that's cut short at any write ends the same when it's run again" {
  writes = each(0..9)
  with_store(() => {
    arguments = worn_approval()
    Peers.fail_at(5 + writes, :request_lost(403))
    expect run_command(arguments).exit_code == 3 and Peers.contents.revision == writes
    expect run_command(arguments).exit_code == 0 and Peers.contents.revision == 9
    expect override_levels() == "all=20 windows=30"
  })
}

test "a card gives up a reference that matches, to share its neighbors'" {
  with_store(() => {
    usual_scene([("a", 22), ("b", 22), ("c", 22), ("d", 20)])
    arguments = command([("d", 21)], branch: "windows")
    off = "(4 pixels off by up to 1)"
    expect run_command("--tolerance 2 {command([("d", 21)])}")
      == CommandResult { stdout: "kept  d  {short(20)} {off}\nThe scene is at revision 0.\n" }
    expect run_command("--tolerance 2 {arguments}") == CommandResult {
      stdout: """
        moved   windows  {short(22)}                            was {short(10)}
        shared  d        {short(22)} {off}  was {short(20)} {off}
        removed  override of a
        removed  override of b
        removed  override of c
        removed  override of d
        removed  image {short(20)}
        The scene is at revision 6.

        """,
    }

    expect override_levels() == "all=10 windows=22"
  })
}

// Only d has gray 22, so nothing refers to that between d's write and windows'.
test "a write with no clear reply doesn't cost a branch an image that it was to share" {
  request = each(4..=6)
  fault = each(Fault.request_lost(200), :reply_lost(200), :late(200, request + 2))
  with_store(() => {
    usual_scene([("d", 22)])
    arguments = command([("a", 20), ("b", 24), ("c", 20), ("d", 50)], branch: "windows")
    Peers.fail_at(request, fault)
    expect run_command("--tolerance 2 {arguments}").exit_code == 0
    expect override_levels() == "all=10 d=50 windows=22" and Peers.contents.revision == 3
  })
}

test "a branch does without an image that a colleague deleted while it was unused" {
  with_store(() => {
    usual_scene([("d", 22)])
    arguments = command([("a", 20), ("b", 20), ("c", 20), ("d", 50)], branch: "windows")
    set_peer("store", :slow(1s))
    process = start_command("--tolerance 2 {arguments}")
    wait_for(1m, () => Peers.level("d") == 50)
    Peers.delete_image(gray_id(22))
    expect process.wait_for_exit(1m) == 0 and override_levels() == "all=10 d=50 windows=20"
  })
}

test "a group that keeps its reference is pinned, and one may move to no reference" {
  with_store(() => {
    usual_scene([("a", 20), ("b", 20), ("c", 20), ("d", 20)])
    for card in ["m1", "m2"] { Peers.apply(card, :blank) }
    Peers.add_platform("linux", "all")
    Peers.add_platform("mesa", "linux")
    lines = run_command(command(branch: "all")).stdout.lines().map(line => copy line)
    expect lines[..4] == [
      "moved   all      no reference  was {short(10)}",
      "pinned  linux    {short(10)}",
      "moved   mac      no reference  was {short(10)}",
      "moved   windows  {short(20)}  was {short(10)}",
    ]
    expect override_levels() == "linux=10 windows=20"
  })
}

test "a group may leave a damaged image, or follow its cards to one" {
  instead = each(kinds_of_damage)
  with_store(() => {
    usual_scene([("m1", 50), ("m2", 50)])
    for level in [u8(10), 50] { Peers.damage(gray_file(level), instead) }
    expect run_command(command(branch: "mac")) == CommandResult {
      stdout: """
        moved  mac  {short(50)}  was {short(10)} (damaged)
        removed  override of m1
        removed  override of m2
        damaged  image {short(10)}  a, all, b, c, d, windows
        damaged  image {short(50)}  m1, m2, mac
        The scene is at revision 3.

        """,
    }
  })
}

// ## Colleagues

test "a colleague's change to a group stops the run" {
  with_store(() => {
    usual_scene()
    for card in ["a", "b", "c", "d"] { Peers.apply_before(3, card, :picture(gray_file(10))) }
    Peers.apply_before(3, "windows", :picture(gray_file(30)))
    expect run_command(command(alike(20, ["a", "b", "c"]), branch: "windows"))
      == failure(1, "a colleague changed windows, so this approval stopped")
    expect override_levels() == "a=10 all=10 b=10 c=10 d=10 windows=30"
  })
}

test "a colleague's change to a group stops the run, whichever write it gets ahead of" {
  revision = each(0..9)
  with_store(() => {
    arguments = worn_approval()
    Peers.set_before_write(revision, "mac", 99)
    run = run_command(arguments)
    expect run.exit_code == 1 and run.stderr.starts_with("refapprove: a colleague changed mac, so")
    expect Peers.level("mac") == 99 and Peers.contents.revision == revision + 1
  })
}

test "a run plans again around a colleague's change to cards with no picture" {
  request = each(5..14)
  with_store(() => {
    arguments = worn_approval()
    for card in ["m1", "m2"] { Peers.apply_before(request, card, :picture(gray_file(30))) }
    expect run_command(arguments).exit_code == 0 and override_levels() == "all=30"
    expect Peers.contents.images.size == 1
  })
}

test "three people can approve two branches and a card in one of them at once" {
  with_store(() => {
    usual_scene([("m1", 20), ("m2", 20)])
    commands = [
      command(branch: "mac"),
      command(alike(30, ["a", "b", "c"]), branch: "windows"),
      command([("d", 40)]),
    ]
    runs = simulate(only: [], () => tasks.map(commands, arguments => run_command(arguments)))
    expect runs.all(run => run.exit_code == 0)
    expect override_levels() == "all=10 d=40 mac=20 windows=30"
  })
}

// ## Changes to the tree

// Tidies the worn scene, with a change just after the first write.
fn during_tidying(change: fn()) -> CommandResult {
  arguments = worn_approval()
  set_peer("store", :slow(1s))
  process = start_command(arguments)
  wait_for(1m, () => Peers.contents.revision == 1)
  change()
  exit_code = process.wait_for_exit(1m) else panic("it ends")
  CommandResult { exit_code, stdout: process.stdout(), stderr: process.stderr() }
}

test "a group that joins the tree during the run is pinned with its card" {
  with_store(() => {
    run = during_tidying(() => {
      Peers.add_platform("intel", "mac")
      Peers.add_platform("iris", "intel")
    })

    expect run.exit_code == 0 and run.stdout.contains("pinned  intel    {short(10)}\n")
    expect Peers.level("iris") == 10 and override_levels() == "all=20 intel=10 windows=30"
  })
}

test "a card that becomes a group during the run moves, unless a colleague changed it too" {
  is_changed = each(false, true)
  with_store(() => {
    run = during_tidying(() => {
      if is_changed { Peers.set("d", 99) }
      Peers.add_platform("d2", "d")
      Peers.apply("d2", :picture(gray_file(40)))
      Peers.allow("d")
    })

    if is_changed {
      expect run == failure(
        1,
        "a colleague changed d, so this approval stopped after it had promoted windows",
      )
      expect Peers.level("d") == 99
    } else {
      expect run.exit_code == 0 and override_levels() == "all=20 d=40 windows=30"
      expect run.stdout.contains("moved  d        {short(40)}  was {short(30)}\n")
    }
  })
}

// Sets up an approval of all the cards of windows, two of which move to a new group just before
// this request. The first write is request 3.
fn regrouped_approval(request: Int = 3) -> Text {
  usual_scene()
  Peers.allow("nvidia")
  Peers.join_before(request, Newcomer { name: "nvidia", parent: "windows", children: ["c", "d"] })
  command(alike(20, ["a", "b", "c", "d"]), branch: "windows")
}

// Has a colleague run `water nvidia=LEVEL` just ahead of a request.
fn approve_nvidia_before(request: Int, level: u8) {
  for card in ["c", "d"] { Peers.apply_before(request, card, :picture(gray_file(10))) }
  Peers.apply_before(request, "nvidia", :picture(gray_file(level)))
}

test "a new group that nobody has given a reference moves with its cards" {
  with_store(() => {
    run = run_command(regrouped_approval())
    moves = run.stdout.lines().filter(line => line.starts_with("moved"))
    expect moves.map(line => line.words().list().join(" "))
      == ["windows", "nvidia"].map(name => "moved {name} {short(20)} was {short(10)}")
    expect run.exit_code == 0 and override_levels() == "all=10 windows=20"
    expect Peers.contents.revision == 3
  })
}

test "a colleague's approval of a new group competes, unless the run would leave it so" {
  level = each(u8(30), 20)
  with_store(() => {
    arguments = regrouped_approval()
    approve_nvidia_before(3, level)
    run = run_command(arguments)
    if level == 20 {
      expect run.exit_code == 0 and override_levels() == "all=10 windows=20"
    } else {
      expect run == failure(1, "a colleague changed nvidia, so this approval stopped")
      expect override_levels() == "all=10 c=10 d=10 nvidia=30"
    }
  })
}

// Running again with the revision that exit 3 gives would overwrite it.
test "a colleague's approval of a new group is reported even if it gets ahead of the last plan" {
  with_store(() => {
    arguments = regrouped_approval(22)
    for revision in 0..9 { Peers.set_before_write(revision, "m1", 99) }
    approve_nvidia_before(22, 30)
    expect run_command(arguments)
      == failure(1, "a colleague changed nvidia, so this approval stopped")
    expect Peers.requests == 23
  })
}

test "a retired platform that comes back as a group only competes if its override has changed" {
  is_changed = each(false, true)
  with_store(() => {
    arguments = regrouped_approval()
    var contents = copy Peers.contents
    contents.overrides["nvidia"] = gray_id(10)
    Peers.restart(contents)
    Peers.join_before(3, Newcomer { name: "nvidia", parent: "windows", children: ["c", "d"] })
    if is_changed { approve_nvidia_before(3, 30) }
    expect run_command(arguments).exit_code == if is_changed { 1 } else { 0 }
    expect Peers.level("nvidia") == if is_changed { 30 } else { 20 }
  })
}
