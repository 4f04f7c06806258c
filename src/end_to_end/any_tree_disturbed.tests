// Generated trees, with a failure or a colleague at each request of a run in turn.
import server/scenarios { CommandResult, Peers, run_command }
import ../fake_store { Contents, FakeStore, Newcomer }
import ../generated {
  FewPlatforms, Limits, SampleDamages, SampleEdit, SampleEdits, SampleFault, SampleMode,
  SampleNewcomers, SampleOutage, SamplePlatforms,
}
import ../main { with_store }
import ./sample_approval { sample_approval }
import ./setup { failure }

with scenarios
with Peers = FakeStore {}

// A run that nothing got in the way of.
data CleanRun { start: Contents, end: Contents, requests: Int }

fn clean_run(arguments: Str) -> CleanRun {
  start = Peers.contents
  _ = run_command(arguments)
  CleanRun { start, end: Peers.contents, requests: Peers.requests }
}

// Calls `trial` for each of the run's requests from `first` on, with the store as the run found it.
fn CleanRun.at_each_request(self, first: Int, trial: fn(Int)) {
  for request in first..=@requests {
    Peers.restart(@start)
    trial(request)
  }
}

// The platforms that a run says that a colleague changed.
fn blamed_by(run: CommandResult) -> List<Text> {
  names = run.stderr.trim_prefix("refapprove: a colleague changed ").cut_text(", so this").0
  names.split_text(", ").map(name => copy name)
}

// Has colleagues make these edits, from this request on.
fn schedule_edits(platforms: SamplePlatforms, edits: SampleEdits, request: Int) {
  for change in edits {
    at = Int(change.platform) % platforms.size
    override = change.override else platforms[at].override
    Peers.apply_before(request + change.delay, "card{at}", override.to_edit())
  }
}

test "on any tree, a second run finishes one that was cut short at any request" (
  platforms: SamplePlatforms,
  limits: Limits,
  damages: SampleDamages,
  mode: SampleMode,
) {
  set_time_limit(120s)
  with_store(() => {
    sample = sample_approval(platforms, limits, damages, mode) else return
    clean = clean_run(sample.arguments)
    clean.at_each_request(1, request => {
      Peers.fail_at(request, :request_lost(403))
      run = run_command(sample.arguments)
      option = "--revision {Peers.contents.revision}"
      advice = if request == 1 { "" } else { ". Once that's mended, run this again with {option}" }
      expect run == failure(3, "the store refused a request: status 403{advice}")
      for name in sample.files.keys() + sample.followers() {
        expect [clean.start.file(name), clean.end.file(name)].has(Peers.contents.file(name))
      }

      expect run_command("{option} {sample.arguments}").exit_code == 0
      if sample.files.is_empty() { expect Peers.contents == clean.end }
      sample.expect_finished()
    })
  })
}

test "on any tree, a run survives a lost or late request, and blames no colleague" (
  platforms: SamplePlatforms,
  limits: Limits,
  damages: SampleDamages,
  fault: SampleFault,
  mode: SampleMode,
) {
  set_time_limit(120s)
  with_store(() => {
    sample = sample_approval(platforms, limits, damages, mode) else return
    clean = clean_run(sample.arguments)
    clean.at_each_request(1, request => {
      Peers.fail_at(request, fault.at(request))
      run = run_command(sample.arguments)
      expect run.exit_code == 0 and not Peers.has_late_repair
      if mode is :branch(_) or sample.files.is_empty() { expect Peers.contents == clean.end }
      sample.expect_finished()
      sample.expect_report(clean.start, run.stdout)
    })
  })
}

// The store itself checks that no colleague's reference is overwritten.
test "on any tree, a run either finishes or names what a colleague changed" (
  platforms: SamplePlatforms,
  limits: Limits,
  damages: SampleDamages,
  edits: SampleEdits,
  fault: SampleFault?,
  mode: SampleMode,
) {
  set_time_limit(120s)
  with_store(() => {
    sample = sample_approval(platforms, limits, damages, mode) else return
    clean = clean_run(sample.arguments)
    clean.at_each_request(2, request => {
      if fault is some(kind) { Peers.fail_at(request, kind.at(request)) }
      schedule_edits(platforms, edits, request)

      run = run_command(sample.arguments)
      if run.exit_code == 0 {
        sample.expect_finished()
        sample.expect_report(clean.start, run.stdout)
      } else if run.stderr.contains("Or else the store lost a write") {
        expect run.exit_code == 1 and fault is not none and not edits.is_empty()
      } else {
        expect run.exit_code == 1 and blamed_by(run).all(name => Peers.ever_taken.has(name))
      }
    })
  })
}

// The store itself checks that no colleague's reference is overwritten, on any platform that is a
// group or is going to be one.
test "on any tree that grows during the run, a branch spares just what colleagues changed" (
  platforms: FewPlatforms,
  limits: Limits,
  branch: u8,
  newcomers: SampleNewcomers,
  edits: SampleEdits,
) {
  set_time_limit(120s)
  with_store(() => {
    sample = sample_approval(platforms, limits, [], :branch(branch)) else return
    top = sample.top else panic("it's a branch")
    clean = clean_run(sample.arguments)
    clean.at_each_request(2, request => {
      var grown = copy clean.start, joins_at = Map<Text, Int>(), at = request
      var members = clean.start.parents.keys().filter(name => clean.start.is_in_branch(name, top))
      for number, newcomer in newcomers {
        parent = members[Int(newcomer.parent) % members.size]
        var children = List<Text>()
        for bit, child in grown.parents.keys().filter(name => grown.parents[name] == parent) {
          if (Int(newcomer.adopts) >> bit) % 2 == 1 { children.push(child) }
        }

        joining = Newcomer { name: "new{number}", parent, children }
        at += newcomer.delay
        grown.join(joining)
        Peers.join_before(at, joining)
        joins_at[joining.name] = at
        members.insert(0, joining.name)
      }

      for group in grown.groups_from(top) { Peers.allow(group) }
      for change in edits {
        name = members[Int(change.platform) % members.size]
        when = (joins_at.get(name) else request) + change.delay
        Peers.apply_before(when, name, change.override?.to_edit() else :remove)
      }

      run = run_command(sample.arguments)
      if run.exit_code == 0 {
        sample.expect_finished()
        return
      }

      // A colleague has written the override of each platform that's named, or of one above it.
      expect run.exit_code == 1
      for name in blamed_by(run) {
        expect Peers.edits.any(((_, edited, _)) => grown.is_in_branch(name, edited))
      }
    })
  })
}

test "on any tree, a write that's refused every time ends just as one that's overtaken" (
  platforms: SamplePlatforms,
  limits: Limits,
  edits: SampleEdits,
  mode: SampleMode,
) {
  set_time_limit(120s)
  with_store(() => {
    sample = sample_approval(platforms, limits, [], mode) else return
    clean = clean_run(sample.arguments)
    writes = clean.end.revision - clean.start.revision
    clean.at_each_request(clean.requests - writes + 1, request => {
      Peers.fail_at(request, :request_lost(412))
      schedule_edits(platforms, edits.map(change => SampleEdit { ..change, delay: 0 }), request)
      overtaken = (run_command(sample.arguments), Peers.contents)

      Peers.restart(clean.start)
      for again in request..request + 4 { Peers.fail_at(again, :request_lost(429)) }
      schedule_edits(platforms, edits.map(change => SampleEdit { ..change, delay: 0 }), request + 3)
      expect (run_command(sample.arguments), Peers.contents) == overtaken
    })
  })
}

// The store remembers what colleagues changed during the first run, and checks the second's writes.
test "on any tree, running again as a failed run says to overwrites no colleague" (
  platforms: SamplePlatforms,
  limits: Limits,
  damages: SampleDamages,
  edits: SampleEdits,
  outage: SampleOutage,
  mode: SampleMode,
) {
  set_time_limit(120s)
  with_store(() => {
    sample = sample_approval(platforms, limits, damages, mode) else return
    clean = clean_run(sample.arguments)
    clean.at_each_request(2, request => {
      schedule_edits(platforms, edits, request)
      Peers.fail_from(request + outage.delay, if outage.is_refusal { 403 } else { 503 })
      first = run_command(sample.arguments)
      if first.exit_code != 3 { return }

      Peers.end_outage()
      options = first.stderr.trim_end().cut_text("run this again with ").1 else ""
      second = run_command("{options} {sample.arguments}")
      if second.exit_code == 0 {
        sample.expect_finished()
      } else {
        expect second.exit_code == 1 and not edits.is_empty()
      }
    })
  })
}

test "on any tree, a dry run among colleagues reports on the scene as it is at the end" (
  platforms: SamplePlatforms,
  limits: Limits,
  damages: SampleDamages,
  edits: SampleEdits,
  mode: SampleMode,
) {
  set_time_limit(120s)
  with_store(() => {
    sample = sample_approval(platforms, limits, damages, mode) else return
    arguments = "--dry-run {sample.arguments}"
    clean = clean_run(arguments)
    clean.at_each_request(1, request => {
      schedule_edits(platforms, edits, request)
      run = run_command(arguments)
      Peers.restart(Peers.contents)
      expect run.exit_code == 0 and run == run_command(arguments)
    })
  })
}
