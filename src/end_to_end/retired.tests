// Overrides of platforms that have left the tree.
import server/scenarios { CommandResult, Peers, run_command, set_peer, start_command, wait_for }
import ../fake_store { Contents, FakeStore, gray_id }
import ../main { with_store }
import ./setup { command, failure, override_levels, short, usual_scene }

with scenarios
with Peers = FakeStore {}

// Like `usual_scene`, but d has an override to gray 20 and has left the tree.
fn retired_scene(overrides: [(Str, u8)] = []) {
  usual_scene(overrides + [("d", 20)])
  Peers.retire("d")
  Peers.restart(Contents { ..Peers.contents, revision: 0 })
}

test "a retired card doesn't stop an approval, and keeps its override and its image" {
  (card, was) = each(("a", u8(10)), ("c", u8(20)))
  with_store(() => {
    if was == 10 { retired_scene() } else { retired_scene([(card, was)]) }
    arguments = command([(card, 30)])
    line = "added  {card}  {short(30)} (exact)  was {short(was)} (4 pixels off by up to {30 - was})"
    expect run_command("--dry-run {arguments}")
      == CommandResult { stdout: "{line}\nThis was a dry run. The scene is still at revision 0.\n" }

    expect run_command(arguments)
      == CommandResult { stdout: "{line}\nThe scene is at revision 2.\n" }
    expect Peers.contents.overrides["d"] == gray_id(20) and Peers.contents.is_intact(gray_id(20))
  })
}

test "a retired card is an unknown platform, and leaves a branch nothing to tidy" {
  with_store(() => {
    retired_scene()
    expect run_command(command(branch: "all"))
      == CommandResult { stdout: "The scene is at revision 0.\n" }
    for arguments in [command(heirs: ["d"]), command([("d", 30)])] {
      expect run_command(arguments) == failure(2, "the store has no platform named d")
    }

    expect Peers.contents.revision == 0
  })
}

test "an override whose image isn't listed stops the run, unless its card is retired" {
  is_retired = each(false, true)
  with_store(() => {
    if is_retired { retired_scene() } else { usual_scene([("d", 20)]) }
    Peers.delete_image(gray_id(20))
    Peers.restart(Contents { ..Peers.contents, revision: 0 })
    run = run_command(command([("a", 30)]))
    if is_retired {
      expect run.exit_code == 0 and run.stdout.starts_with("added  a  ")
      expect Peers.contents.overrides["d"] == gray_id(20) and Peers.contents.revision == 2
    } else {
      expect run.exit_code == 3 and Peers.contents.revision == 0
    }
  })
}

test "a card's image stays if the card is retired during the run" {
  with_store(() => {
    usual_scene([("c", 20), ("d", 20)])
    set_peer("store", :slow(1s))
    process = start_command(command([("c", 30)]))
    wait_for(1m, () => Peers.contents.revision == 1)
    Peers.retire("d")
    expect process.wait_for_exit(1m) == 0 and override_levels() == "all=10 c=30 d=20"
  })
}
