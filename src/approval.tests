import ./samples { family, gray }

const tolerance = Tolerance { levels: 2 }

fn ids(levels: [u8]) -> List<ImageId> { levels.map(level => gray(level).id()) }

test "each picture has its own matches, closest first" {
  approval = Approval([("p0", gray(10)), ("p1", gray(12)), ("p2", gray(13))], tolerance)
  pictured = approval.matches_in(family([:inherit, :inherit, :inherit]))
  expect pictured[0] == ids([10, 12])
  expect pictured[1] == ids([12, 13, 10])
  expect pictured[2] == ids([13, 12])
}

test "a stored image is a match only while the scene has it" {
  var approval = Approval([("p0", gray(10))], tolerance)
  approval.measure(gray(11).id(), gray(11))
  expect approval.matches_in(family([:own(gray(11).id())]))[0] == ids([10, 11])
  expect approval.matches_in(family([:inherit]))[0] == ids([10])
}

test "a platform that the store doesn't know is refused" {
  approval = Approval([("amiga", gray(10))], tolerance)
  expect approval.matches_in(family([:inherit])) fails UnknownPlatform { name: "amiga" }
}
