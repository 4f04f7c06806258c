// A store that's down, refuses a write or leaves one in doubt.
import server/scenarios { Peers, run_command, set_peer, start_command, wait_for }
import ../fake_store { Edit, FakeStore, Fault, gray_file, gray_id }
import ../main { with_store }
import ./setup {
  busy_approval, card_approval, command, failure, nvidia_levels, override_levels, perhaps_undone,
  short, usual_scene,
}

with scenarios
with Peers = FakeStore {}

// ## Outages

test "a store that refuses or fails is reported" {
  with_store(() => {
    arguments = command([("mac", 1)])
    set_peer("store", :status(401))
    expect run_command(arguments) == failure(3, "the store refused a request: status 401")
    set_peer("store", :status(503))
    expect run_command(arguments) == failure(3, "the store is unavailable: status 503")
  })
}

test "a read of the scene that times out is tried again" {
  with_store(() => {
    Peers.fail_at(1, :request_lost(408))
    expect run_command(command([("mac", 1)])).exit_code == 0
  })
}

test "an outage that a run outlasts stops a dry run" {
  is_dry_run = each(true, false)
  with_store(() => {
    usual_scene()
    arguments = command([("a", 30)])
    for request in 2..=9 { Peers.fail_at(request, :request_lost(503)) }
    if is_dry_run {
      expect run_command("--dry-run {arguments}")
        == failure(3, "the store is unavailable: status 503")
    } else {
      run = run_command(arguments)
      expect run.exit_code == 0 and run.stdout.starts_with("added  a  ")
      expect Peers.contents.revision == 2
    }
  })
}

test "a run that was given a revision says which one finishes the job" {
  with_store(() => {
    arguments = card_approval(70)
    Peers.fail_from(4, 503)
    expect run_command("--revision 3 {arguments}") == failure(
      3,
      "the store is unavailable: status 503. To finish, run this again with --revision 4",
    )

    Peers.end_outage()
    expect run_command("--revision 4 {arguments}").exit_code == 0 and Peers.level("card") == 70
  })
}

test "a parent doesn't move if one of its cards can't be pinned" {
  with_store(() => {
    Peers.add_platform("..", "nvidia")
    run = run_command(busy_approval())
    expect run.exit_code == 3 and run.stderr.contains("unusable") and Peers.level("nvidia") == 10
  })
}

test "whatever fails, each platform has its old or its new reference, and a second run finishes" {
  with_store(() => {
    arguments = busy_approval()
    run = simulate(() => run_command(arguments))
    expect run.exit_code != 1  // Its own writes are never taken for a colleague's.
    expect Peers.level("nvidia") is some(10 | 200) and Peers.level("rtx4090") is some(20 | 200)
    if run.exit_code == 0 {
      expect run.stdout.lines().size == 6
    } else {
      expect run_command(arguments).exit_code == 0
    }

    expect nvidia_levels() == [200, 10, 200] and Peers.contents.images.size == 2
  })
}

// ## Writes in doubt

test "a write that a colleague undoes isn't made again, even if its reply was lost" {
  status = each(502, 500, 408, 200, 0)  // That 200 has no revision.
  undo = each(Edit.remove, :picture(gray_file(10)))
  with_store(() => {
    Peers.fail_at(4, :reply_lost(status))
    Peers.apply_before(5, "card", undo)
    run = run_command(card_approval(70))

    // The HTTP client logs a line of its own for a dropped connection.
    expect run.stderr.lines()[if status == 0 { 1 } else { 0 }..] == ["refapprove: {perhaps_undone}"]
    expect run.exit_code == 1 and run.stdout == ""
    expect Peers.level("card") == 10 and Peers.contents.revision == 6
  })
}

// The store itself checks that no colleague's reference is overwritten.
test "whichever write's reply is lost, a colleague can put any platform back" {
  request = each(4..=8)
  (platform, level) = each(("nvidia", u8(10)), ("rtx3080", u8(10)), ("rtx4090", u8(20)))
  with_store(() => {
    Peers.fail_at(request, :reply_lost(502))
    Peers.apply_before(request + 1, platform, :picture(gray_file(level)))
    run = run_command(busy_approval())
    if Peers.ever_taken.has(platform) {
      expect run.exit_code == 1 and Peers.level(platform) == level
    } else {
      expect run.exit_code == 0 and nvidia_levels() == [200, 10, 200]
    }
  })
}

// The scene is just as it would be if that write had been made, and the colleague's had come later.
test "a colleague's write is taken for the same one, if its rejection was lost" {
  with_store(() => {
    Peers.apply_before(4, "all", :picture(gray_file(71)))  // The card could inherit this.
    Peers.apply_before(4, "card", :picture(gray_file(70)))
    Peers.fail_at(4, :reply_lost(502))
    expect run_command(card_approval(70)).exit_code == 0 and Peers.level("card") == 71
  })
}

test "a write that lands after the scene was read again can still be undone" {
  is_undone = each(true, false)
  with_store(() => {
    Peers.fail_at(4, :late(200, 6))
    if is_undone { Peers.apply_before(6, "card", :remove) }
    run = run_command(card_approval(70))
    expect if is_undone { run == failure(1, perhaps_undone) } else { run.exit_code == 0 }
    expect Peers.level("card") == if is_undone { 10 } else { 70 }
  })
}

test "another card's approval doesn't hide an undone write" {
  with_store(() => {
    Peers.fail_at(4, :reply_lost(502))
    Peers.apply_before(5, "card", :remove)
    Peers.apply_before(5, "mac", :picture(gray_file(99)))
    expect run_command(card_approval(70)) == failure(1, perhaps_undone)
    expect Peers.level("card") == 10
  })
}

test "another card's approval isn't taken for an undone write" {
  fault = each(Fault.request_lost(502), :reply_lost(502))
  with_store(() => {
    Peers.fail_at(4, fault)
    Peers.apply_before(5, "mac", :picture(gray_file(99)))
    expect run_command(card_approval(70)).exit_code == 0
    expect Peers.level("card") == 70 and Peers.level("mac") == 99
  })
}

test "writes that cancel out only stop a run whose own write is in doubt" {
  is_in_doubt = each(true, false)
  with_store(() => {
    if is_in_doubt { Peers.fail_at(4, :request_lost(502)) }
    Peers.apply_before(4, "mac", :blank)
    Peers.apply_before(4, "mac", :remove)
    run = run_command(card_approval(70))
    expect if is_in_doubt { run == failure(1, perhaps_undone) } else { run.exit_code == 0 }
  })
}

test "a doubt isn't reported as a fact because an earlier plan kept the reference" {
  with_store(() => {
    arguments = card_approval(70)
    Peers.apply("card", :picture(gray_file(70)))
    Peers.apply_before(4, "all", :picture(gray_file(71)))  // Now the card should inherit.
    Peers.fail_at(7, :request_lost(502))
    Peers.apply_before(7, "mac", :blank)
    Peers.apply_before(7, "mac", :remove)
    expect run_command(arguments) == failure(1, perhaps_undone)
  })
}

// ## Refused writes

// Sets up an approval of gray 70 for d, whose override is refused all four times that it's sent.
// Those are requests 4 to 7.
fn refused_approval() -> Text {
  usual_scene()
  for request in 4..=7 { Peers.fail_at(request, :request_lost(429)) }
  "--tolerance 1 {command([("d", 70)])}"
}

test "a colleague's write isn't taken for one that was refused every time" {
  with_store(() => {
    arguments = refused_approval()
    for card in ["a", "b", "c"] { Peers.apply_before(7, card, :picture(gray_file(10))) }
    Peers.apply_before(7, "d", :picture(gray_file(70)))
    Peers.apply_before(7, "windows", :picture(gray_file(71)))
    expect run_command(arguments) == failure(1, "a colleague changed d, so this approval stopped")
    expect override_levels() == "a=10 all=10 b=10 c=10 d=70 windows=71"
  })
}

test "a write that was refused every time can't have been undone" {
  with_store(() => {
    set_peer("store", :slow(1s))
    process = start_command(refused_approval())
    wait_for(1m, () => Peers.requests == 6)
    for level in [u8(30), 31] { Peers.apply("m1", :picture(gray_file(level))) }
    Peers.delete_image(gray_id(30))
    expect process.wait_for_exit(1m) == 0 and override_levels() == "all=10 d=70 m1=31"
  })
}

test "a write that got one unclear reply is in doubt, even if it's refused after that" {
  is_undone = each(false, true)
  with_store(() => {
    arguments = refused_approval()
    Peers.fail_at(4, :reply_lost(502))
    if is_undone { Peers.apply_before(7, "d", :remove) }
    run = run_command(arguments)
    if is_undone {
      expect run == failure(1, perhaps_undone.replace("card", "d")) and Peers.level("d") == 10
    } else {
      expect run.exit_code == 0 and run.stdout.starts_with("added  d  {short(70)} (exact)")
      expect override_levels() == "all=10 d=70" and Peers.contents.revision == 2
    }
  })
}
