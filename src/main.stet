// refapprove [OPTIONS] SCENE PICTURE...
// refapprove --branch PLATFORM [OPTIONS] SCENE [PICTURE...]
// refapprove --inherit PLATFORM [OPTIONS] SCENE [PICTURE...]
//
// Promotes approved pictures of a test scene to the reference store at REFERENCE_STORE_URL.
import cli
import io
import system
import web
import ./approval { Approval, OutsideBranch, UnknownPlatform, has_distinct_names }
import ./conflicts { Conflict }
import ./difference { Tolerance, are_close }
import ./picture { Picture }
import ./planner
import ./promotion { Unfinished, Unreviewed }
import ./scene { Revision, Scene }
import ./store as stores { Problem, Store, StoreError }
import ./tree { resolve }

// Every write is made by `carry_out`, for an `attempt` of `promote`, so their claims cover them
// all.
claim never uses network except [Store.read_scene, Store.download, promotion.carry_out]
claim never uses promotion.carry_out except [promotion.attempt]
claim never uses promotion.attempt except [promotion.promote]

// Makes each PICTURE, a file named PLATFORM.ppm, that platform's reference for SCENE, or shares one
// that's within tolerance of it. REFERENCE_STORE_URL says where the store is.
data Options {
  scene: SceneName,
  pictures: List<cli.File>,
  branch: Text?,  // let the parents from PLATFORM down follow their cards. PICTURE is optional
  inherit: List<Text>,  // let PLATFORM lose its override and inherit again. PICTURE is optional
  tolerance: u8 = 0,  // how many levels a pixel's red, green or blue may be off
  outliers: Size = 0,  // how many pixels may be off by more than that
  revision: Revision?,  // stop unless the scene is still at this revision
  dry_run: Bool,  // report what would happen, and change nothing
}
  where branch is not none or inherit.size > 0 or pictures.size > 0,
    "too few arguments for SCENE PICTURE...: expected at least 2",
    branch is none or inherit.is_empty(), "--inherit can't be used with --branch"

type SceneName = Text
  where not it.ends_with(".ppm") and it.split('/').all(part => part is not "" | "." | ".."),
    "isn't a scene's name"

Options is cli.Cli {
  scene as "SCENE",
  pictures as "PICTURE",
  branch as "--branch PLATFORM",
  inherit as "--inherit PLATFORM"
}

table Exit   | code: u8 {
  conflict   | 1
  bad_input  | 2
  unfinished | 3
}

type Failure { exit: Exit, message: Text }

fn bad_input(message: Str) -> Failure { Failure { exit: :bad_input, message } }

fn platform_named_by(path: Str) -> Str? { path.split('/').last()?.strip_suffix(".ppm") }

fn read_pictures(files: [cli.File], heirs: Set<Text>) -> List<(Text, Picture)> {
  claim if succeeds { has_distinct_names(result) }
  claim if succeeds {
    every (name, _) in result { not heirs.has(name) }
  }

  var pictures = List<(Text, Picture)>()
  for file in files {
    platform = platform_named_by(file.text())
      else fail bad_input("{file.text()}: its name has to be PLATFORM.ppm")
    if pictures.any(((name, _)) => name == platform) {
      fail bad_input("there are two pictures for {platform}")
    }

    if heirs.has(platform) {
      fail bad_input("{platform} can't both inherit and have a picture")
    }

    contents = io.read(file.path()) catch e { fail bad_input("{e.unquoted()}") }
    pixels = picture.from_ppm(contents) catch e { fail bad_input("{file.text()}: {e.message}") }
    pictures.push((platform, pixels))
  }

  pictures
}

fn unreviewed_failure(scene: Unreviewed) -> Failure {
  message =
    "the scene is at revision {scene.revision}, not {scene.reviewed}, so nothing was changed"
  Failure { exit: :conflict, message }
}

fn conflict_failure(conflict: Conflict) -> Failure {
  var message = "a colleague changed {conflict.contested.join(", ")}, so this approval stopped"
  if not conflict.promoted.is_empty() {
    message.add(" after it had promoted {conflict.promoted.join(", ")}")
  }

  if not conflict.is_certain {
    message.add(". Or else the store lost a write, which looks the same as one that was undone")
  }

  Failure { exit: :conflict, message }
}

fn describe(problem: Problem) -> Text {
  match problem {
    :stale => "others keep changing the scene"
    :unavailable(why) => "the store is unavailable: {why}"
    :refused(why) => "the store refused a request: {why}"
    :unusable(why) => "the store sent something unusable: {why}"
  }
}

// Without the revision, the next run would overrule an approval that this one didn't get to see.
fn unfinished_failure(run: Unfinished) -> Failure {
  when = if run.problem.is_temporary() { "To finish" } else { "Once that's mended" }
  message = "{describe(run.problem)}. {when}, run this again with --revision {run.revision}"
  Failure { exit: :unfinished, message }
}

spec fn is_reviewed(scene: Scene, options: Options) -> Bool {
  promotion.is_last_read(scene) and (options.revision is none or options.revision == scene.revision)
}

fn approve(store: Store, start: Scene, edit approval: Approval, options: Options) -> Text {
  claim before web.Client.send(_, _, call) { not options.dry_run or call.method == "GET" }
  claim before promotion.promote(_, from, _) {
    identical(from, start) and Store.read_scene never called
  }

  claim if succeeds and not options.dry_run {
    last promotion.attempt(_, final, _, _, _) returned _
      and (old approval).is_met(final.tree, final.overrides)
      and (old approval).is_released(final.tree, final.overrides)
      and approval.is_verified(final.tree, final.overrides)
      and planner.is_earned(approval.verified, old approval.verified)
  }

  if options.dry_run {
    return promotion.preview(store, start, edit approval, options.revision)
  }

  promotion.promote(store, start, edit approval)
}

fn run(options: Options) -> Text {
  // A dry run only reads.
  claim before web.Client.send(_, _, call) { not options.dry_run or call.method == "GET" }

  // An approval only begins at the revision that the user asked for.
  claim before promotion.promote(_, start, _) { is_reviewed(start, options) }

  // Each platform ends within the user's tolerance of the picture that was read for it.
  claim if succeeds and not options.dry_run {
    last read_pictures returned pictures
      and last promotion.attempt(_, final, _, _, _) returned _
      and every (name, own) in pictures {
        final.tree.find(name) is some(platform)
          and resolve(final.tree, final.overrides, platform) is some(id)
          and are_close(own.id(), id, Tolerance {
            levels: options.tolerance,
            max_outliers: options.outliers,
          })
      }
  }

  // Its reference is an image that this run downloaded intact or uploaded.
  claim if succeeds and not options.dry_run {
    last read_pictures returned pictures
      and last promotion.attempt(_, final, _, _, _) returned _
      and every (name, _) in pictures {
        final.tree.find(name) is some(platform)
          and resolve(final.tree, final.overrides, platform) is some(id)
          and planner.was_sent_or_received(id)
      }
  }

  // No platform that `--inherit` names ends with an override.
  claim if succeeds and not options.dry_run {
    last promotion.attempt(_, final, _, _, _) returned _ and every name in options.inherit {
      final.tree.find(name) is some(platform) and final.overrides.get(platform) == :inherit
    }
  }

  // A bad file is named even if no store is set, and before any request is sent.
  claim before stores.connect(_) { read_pictures returned _ }

  // A run can't notice a change from before it first reads the scene. So it hashes and compares no
  // picture until then, and that read is what it holds the later ones against.
  claim before Approval.new(_, _, _, _) { Store.read_scene returned _ }
  claim never uses Picture.id except [Approval.new, approve]
  claim never uses difference.measure except [Approval.new, approve]
  claim before promotion.promote(_, _, _) { Store.read_scene.calls.size <= 1 }

  heirs = Set.of(options.inherit)
  approved = read_pictures(options.pictures, heirs)
  store = stores.connect(options.scene) catch e { fail bad_input("{e}") }
  tolerance = Tolerance { levels: options.tolerance, max_outliers: options.outliers }
  {
    start = promotion.read_reviewed(store, options.revision)
    var approval = Approval(approved, tolerance, options.branch, heirs)
    approve(store, start, edit approval, options)
  } catch e {
    fail match e {
      Unreviewed(scene) => unreviewed_failure(scene)
      UnknownPlatform(unknown) => bad_input("the store has no platform named {unknown.name}")
      OutsideBranch(outside) => bad_input("{outside.name} isn't in the branch {outside.branch}")
      Conflict(conflict) => conflict_failure(conflict)
      Unfinished(unfinished) => unfinished_failure(unfinished)
      StoreError(error) => Failure { exit: :unfinished, message: describe(error.problem) }
    }
  }
}

fn Failure.report(self) -> u8 {
  io.report(@exit.code, "refapprove: {system.unquoted_line(@message)}")
}

// cli's own message wouldn't name a picture that's in SCENE's place.
fn report_usage(error: cli.Error) -> u8 {
  if error.name == "SCENE" and error.position is some(at) {
    argument = Env.args()[at]
    if argument.ends_with(".ppm") {
      return bad_input("{argument} is named like a picture, but SCENE comes first").report()
    }
  }

  cli.report(error)
}

fn main() -> u8 {
  options = cli.read<Options>("refapprove") catch e { return report_usage(e) }
  summary = run(options) catch failure { return failure.report() }

  Console.print(summary.trim_end())
  0
}
