// Colleagues who change the scene during a run.
import sim
import tasks
import server/scenarios { Peers, run_command, set_peer, start_command, wait_for }
import ../fake_store { FakeStore, gray_file, gray_id }
import ../main { with_store }
import ./setup { busy_approval, card_approval, command, failure, nvidia_levels, short }

with scenarios
with Peers = FakeStore {}

test "a competing approval stops the run, whichever write it gets ahead of" {
  revision = each(2..7)
  with_store(() => {
    Peers.set_before_write(revision, "rtx4090", 99)
    progress = if revision >= 5 { " after it had promoted nvidia" } else { "" }
    expect run_command(busy_approval())
      == failure(1, "a colleague changed rtx4090, so this approval stopped{progress}")
    expect Peers.level("rtx4090") == 99 and Peers.contents.revision == revision + 1
  })
}

test "a colleague's approval of another card survives, even of the image that was to be deleted" {
  revision = each(2..7)
  with_store(() => {
    Peers.set_before_write(revision, "rtx3080", 20)
    run = run_command(busy_approval())
    expect run.exit_code == 0 and nvidia_levels() == [200, 20, 200]
    expect not run.stdout.contains("rtx3080") and not run.stdout.contains("image")
  })
}

test "a card that joins the tree during the run keeps its pixels too" {
  with_store(() => {
    set_peer("store", :slow(1s))
    process = start_command(busy_approval())
    wait_for(1m, () => Peers.contents.revision == 3)
    Peers.add_platform("gtx1060", "nvidia")
    expect process.wait_for_exit(1m) == 0
    expect Peers.level("gtx1060") == 10 and nvidia_levels() == [200, 10, 200]
  })
}

test "a pin is reported even if a colleague changed that card during the run" {
  with_store(() => {
    Peers.set("all", 10)
    Peers.set("rtx3080", 20)
    Peers.apply_before(4, "rtx3080", :remove)
    expect run_command(command([("nvidia", 200)])).stdout.contains("pinned  rtx3080  {short(10)}")
  })
}

test "the removal of an override that a colleague has just made is reported" {
  with_store(() => {
    Peers.set("all", 10)
    Peers.apply_before(3, "rtx3080", :picture(gray_file(200)))
    run = run_command(command([("nvidia", 200)]))
    expect not Peers.contents.overrides.has("rtx3080")
    expect run.stdout.contains("removed  override of rtx3080")
  })
}

test "a colleague may delete an image that the run is about to download" {
  with_store(() => {
    Peers.set("mac", 30)
    set_peer("store", :slow(1s))
    process = start_command(busy_approval())
    wait_for(1m, () => Peers.requests == 1)  // It has read the scene.

    Peers.replace_image("mac", 31)
    expect process.wait_for_exit(1m) == 0 and Peers.not_found == [gray_id(30)]
    expect Peers.level("mac") == 31 and nvidia_levels() == [200, 10, 200]
  })
}

test "a run that's always overtaken gives up" {
  with_store(() => {
    for revision in 2..100 { Peers.set_before_write(revision, "mac", 99) }
    expect run_command(busy_approval())
      == failure(3, "others keep changing the scene. To finish, run this again with --revision 12")
  })
}

test "a competing approval that gets ahead of the last plan is still reported" {
  with_store(() => {
    for revision in 2..11 { Peers.set_before_write(revision, "mac", 99) }
    Peers.set_before_write(11, "rtx4090", 99)
    expect run_command(busy_approval())
      == failure(1, "a colleague changed rtx4090, so this approval stopped")
  })
}

test "a competing approval is reported even if the store is down for a moment after it" {
  with_store(() => {
    Peers.apply_before(4, "card", :picture(gray_file(99)))
    for request in 5..=8 { Peers.fail_at(request, :request_lost(503)) }
    expect run_command(card_approval(70))
      == failure(1, "a colleague changed card, so this approval stopped")
  })
}

test "a colleague who approves the same picture doesn't compete" {
  with_store(() => {
    Peers.apply_before(4, "card", :picture(gray_file(70)))
    expect run_command(card_approval(70)).exit_code == 0 and Peers.level("card") == 70
  })
}

test "a later plan doesn't replace a colleague's reference that the first one agreed with" {
  with_store(() => {
    Peers.apply_before(4, "card", :picture(gray_file(70)))
    Peers.apply_before(4, "all", :picture(gray_file(71)))  // The card could inherit this.
    expect run_command(card_approval(70))
      == failure(1, "a colleague changed card, so this approval stopped")
    expect Peers.level("card") == 70
  })
}

test "a run that can't finish names a colleague's reference that it had agreed with" {
  with_store(() => {
    Peers.apply_before(4, "card", :picture(gray_file(70)))
    Peers.fail_from(6, 403)
    expect run_command(card_approval(70))
      == failure(1, "a colleague changed card, so this approval stopped")
  })
}

test "three people can approve neighboring platforms at once" {
  with_store(() => {
    commands = [busy_approval(), command([("rtx3080", 20)]), command([("windows", 30)])]
    runs = simulate(only: [], () => tasks.map(commands, arguments => run_command(arguments)))
    expect runs.all(run => run.exit_code == 0)
    expect nvidia_levels() == [200, 20, 200] and Peers.level("windows") == 30
  })
}

test "of two people who approve one platform at once, one wins and the other is told" {
  with_store(() => {
    commands = [command([("nvidia", 1)]), command([("nvidia", 2)])]

    // Both read the scene before either has written.
    set_peer("store", :slow(1s))
    sim.set_max_delay(100ms)

    runs = simulate(only: [], () => tasks.map(commands, arguments => run_command(arguments)))
    outcome = (runs[0].exit_code, runs[1].exit_code, Peers.level("nvidia"))
    expect outcome is (0, 1, some(1)) | (1, 0, some(2))
  })
}

// ## Races that no rejected write gives away

test "an approval that needs no write still notices a competing one" {
  with_store(() => {
    Peers.apply_before(2, "card", :picture(gray_file(99)))
    expect run_command(card_approval(11))
      == failure(1, "a colleague changed card, so this approval stopped")
    expect Peers.level("card") == 99 and Peers.contents.revision == 5
  })
}

test "an approval that needs no write reports the revision that another card's approval made" {
  with_store(() => {
    Peers.apply_before(2, "mac", :picture(gray_file(99)))
    run = run_command(card_approval(11))
    expect run.exit_code == 0 and run.stdout.starts_with("kept  card")
    expect run.stdout.ends_with("The scene is at revision 5.\n") and Peers.contents.revision == 5
  })
}

test "a dry run doesn't report on a scene that has changed since" {
  is_image_deleted = each(false, true)
  with_store(() => {
    Peers.apply_before(2, "all", :picture(gray_file(99)))
    if is_image_deleted { Peers.fail_at(2, :request_lost(404)) }
    run = run_command("--dry-run {card_approval(70)}")
    expect run.stdout.ends_with("The scene is still at revision 5.\n")
    expect run.exit_code == 0 and run.stdout.contains("off by up to 29")
  })
}

test "a dry run that started again still shows what the real run does" {
  with_store(() => {
    arguments = card_approval(70)
    Peers.apply("mac", :picture(gray_file(71)))
    Peers.apply_before(3, "mac", :remove)  // That leaves its image unused, but already measured.
    preview = run_command("--dry-run {arguments}").stdout
    run = run_command("--revision 6 {arguments}").stdout
    expect run.cut_text("The scene is").0 == preview.cut_text("This was a dry run").0
  })
}

test "a dry run stops if the scene leaves the reviewed revision" {
  with_store(() => {
    Peers.apply_before(2, "card", :picture(gray_file(99)))
    expect run_command("--dry-run --revision 3 {card_approval(70)}")
      == failure(1, "the scene is at revision 5, not 3, so nothing was changed")
  })
}
