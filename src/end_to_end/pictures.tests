// Approving pictures, with nothing in the way.
import server/scenarios { CommandResult, Peers, run_command }
import ../fake_store { FakeStore }
import ../main { with_store }
import ./setup { busy_approval, command, failure, short }

with scenarios
with Peers = FakeStore {}

test "similar cards share one image, and the other card keeps its pixels" {
  with_store(() => {
    Peers.set("all", 10)
    Peers.set("rtx4090", 20)
    run = run_command("--tolerance 1 {command([("nvidia", 200), ("rtx4090", 201)])}")
    expect run == CommandResult {
      stdout: """
        added   nvidia   {short(200)} (exact)                    was {short(10)} (4 pixels off by up to 190)
        pinned  rtx3080  {short(10)}
        shared  rtx4090  {short(200)} (4 pixels off by up to 1)  was {short(20)} (4 pixels off by up to 181)
        removed  override of rtx4090
        removed  image {short(20)}
        The scene is at revision 7.

        """,
    }

    expect Peers.contents.overrides.keys().sorted() == ["all", "nvidia", "rtx3080"]
    expect Peers.level("rtx4090") == 200 and Peers.contents.images.size == 2
  })
}

test "outliers let pixels be off by any amount" {
  with_store(() => {
    Peers.set("all", 10)
    expect run_command("--outliers 4 {command([("mac", 200)])}").stdout.contains("kept")
    expect Peers.contents.revision == 1
  })
}

test "a dry run changes nothing, and its revision lets the real run do just what it showed" {
  with_store(() => {
    arguments = busy_approval()
    preview = run_command("--dry-run {arguments}").stdout
    expect Peers.contents.revision == 2
    expect run_command("--revision 2 {arguments}").stdout == preview.replace(
      "This was a dry run. The scene is still at revision 2.",
      "The scene is at revision 7.",
    )
  })
}

test "an approval since the reviewed revision is a conflict" {
  with_store(() => {
    Peers.set("mac", 99)
    expect run_command("--revision 0 {command([("mac", 1)])}")
      == failure(1, "the scene is at revision 1, not 0, so nothing was changed")
    expect Peers.contents.revision == 1
  })
}
