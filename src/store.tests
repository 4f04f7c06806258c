import ./samples { a, family, gray }

fn sample_store() -> Store {
  Store { api: web.Client { site: web.site("https://store.example") }, scene_name: "water" }
}

fn scene_text(platforms: Str, overrides: Str) -> Text {
  `{"revision": 7, "platforms": {P}, "overrides": {O}, "images": ["A"]}`
    .replace("P", platforms)
    .replace("O", overrides)
    .replace("A", a)
}

test "a null override isn't the same as none at all" {
  scene =
    parse_scene(scene_text(`"all": null, "mac": "all", "pc": "all"`, `"all": "A", "mac": null`))
  expect scene.revision == 7 and scene.overrides == [:own(a), :own(none), :inherit]
}

test "an override for a platform that isn't in the tree is set apart, even if its image is gone" {
  id = each(a, gray(1).id())
  scene = parse_scene(scene_text(`"all": null`, "\"gone\": \"{id}\", \"blank\": null"))
  expect scene.overrides == [:inherit] and not scene.refers_to(id) and scene.is_kept_for_retired(id)
}

test "a scene that makes no sense is refused" {
  text = each(
    "<html>",
    scene_text(`"all": "all"`, ""),
    scene_text(`"all": null`, `"all": "A", "all": null`),
    scene_text(`"all": null`, `"all": "../x"`),
    scene_text(`"all": null`, "\"all\": \"{gray(1).id()}\""),
  )
  expect parse_scene(text) fails StoreError { problem: :unusable(_), .. }
}

test "each write names the revision that the one before it made" {
  var scene = family([:own(a)])
  var http = web.FakeHttp { replies: [web.reply(200, `{"revision": 5}`), web.reply(412)] }
  with Http = edit http {
    sample_store().change_override(edit scene, Change { platform: 0, to: :own(none) })
    expect sample_store().delete_image(edit scene, a) fails StoreError {
      problem: :stale,
      is_in_doubt: false,
    }
  }

  expect http.sent[0].header("if-match") == `"0"` and http.sent[1].header("if-match") == `"5"`
  expect scene.overrides == [:own(none)] and scene.images.has(a)
}

test "a download that isn't exactly the image gives nothing" {
  reply = each(
    web.reply(200, "P6\n1 1\n255\nabc"),
    web.reply(200, "P6\n1 1"),
    web.reply(200, "P3\n1 1\n255\n1 1 1\n"),
    web.reply(204),
    web.reply(404),
  )
  with Http = web.FakeHttp { replies: [reply] } {
    expect sample_store().download(gray(1).id()) is none
  }
}
