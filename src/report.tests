import ./difference { Tolerance }
import ./members { Members }
import ./picture { Picture }
import ./plan
import ./samples { family, gray }

fn short(level: u8) -> Text { gray(level).id().first_bytes(12) }

// Returns the report's lines, without the padding between columns.
fn report_lines(approval: Approval, scene: Scene) -> List<Text> {
  members = Members { pictured: approval.matches_in(scene), followers: :heirs(Set()) }
  made = plan.make(scene, members, approval.unverified_pictures())
  var journal = Journal(scene)
  journal.add_plan(made, scene, Set())
  text = render(approval, journal, made.outcome(scene))
  text.lines().map(line => line.words().list().join(" "))
}

test "each kind of line" {
  pictures: List<(Text, Picture)> = [("p0", gray(50)), ("p1", gray(51)), ("p2", gray(30))]
  var approval = Approval(pictures, Tolerance { levels: 1 })
  for level in [u8(10), 20] { approval.measure(gray(level).id(), gray(level)) }

  scene = family([:own(gray(10).id()), :own(gray(20).id()), :own(gray(30).id()), :inherit])
  expect report_lines(approval, scene) == [
    "added p0 {short(50)} (exact) was {short(10)} (1 pixel off by up to 40)",
    "shared p1 {short(50)} (1 pixel off by up to 1) was {short(20)} (1 pixel off by up to 31)",
    "kept p2 {short(30)} (exact)",
    "pinned p3 {short(10)}",
    "removed override of p1",
    "removed image {short(20)}",
  ]
}

test "a new scene" {
  expect report_lines(Approval([("p0", gray(50))], Tolerance {}), family([:inherit, :inherit]))
    == ["added p0 {short(50)} (exact) was no reference", "pinned p1 no reference"]
}

test "a new resolution" {
  wide = Picture { width: 2, height: 1, samples: List.filled(6, u8(50)) }
  var approval = Approval([("p0", wide)], Tolerance {})
  approval.measure(gray(50).id(), gray(50))
  expect report_lines(approval, family([:own(gray(50).id())]))[0]
    .ends_with("was {short(50)} (another size)")
}
