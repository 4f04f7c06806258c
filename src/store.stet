// The reference store's HTTP API, for one scene. STORE.md describes it.
import codec
import error
import json { Json }
import settings
import sha256
import system
import web
import ./order { Change }
import ./picture { ImageId, Picture }
import ./scene as scenes { Revision, Scene }
import ./tree { Override, Reference }

pub type Store { api: web.Client, scene_name: Text }

pub type Problem =
  | stale  // The scene has moved on.
  | unavailable(Text)
  | refused(Text)
  | unusable(Text)

pub fn Problem.is_temporary(self) -> Bool { self is :stale | :unavailable(_) }

// A write that's in doubt may have been made, or may be yet.
pub data StoreError { problem: Problem, is_in_doubt: Bool = false }

fn unusable(why: Str) -> StoreError { StoreError { problem: :unusable(why) } }

// An image may be a hundred megabytes.
const image_timeout = 3m

pub fn connect(scene_name: Str) -> Store {
  url = settings.url("REFERENCE_STORE_URL")
    else fail error.bad_request("REFERENCE_STORE_URL isn't set")

  // Every write names its revision, so one that's sent twice is made at most once.
  retry = web.Retry { statuses: [408, 429, 500, 502, 503, 504] }
  var api = web.Client { site: web.site(url), retry }
  if settings.has("REFERENCE_STORE_TOKEN") {
    api.auth = web.bearer_from_env("REFERENCE_STORE_TOKEN", url)
  }

  Store { api, scene_name }
}

fn Store.image_path(self, id: ImageId) -> Url { "/scenes/{@scene_name}/images/{id}" }

fn Store.override_path(self, platform: Str) -> Url { "/scenes/{@scene_name}/overrides/{platform}" }

// ## Reading

data SceneBody is Json {
  revision: Revision,
  platforms: Map<Text, Text?>,
  overrides: Map<Text, Reference>,
  images: List<ImageId>,
}

pub fn Store.read_scene(self) -> Scene {
  call = web.Request { headers: [("cache-control", "no-cache")], max_body: system.no_limit }
  parse_scene(successful(@api.send("/scenes/{@scene_name}", call)).body)
}

// Fails unless the store still holds exactly `scene`.
pub fn Store.confirm(self, scene: Scene) {
  if @read_scene().revision != scene.revision { fail StoreError { problem: :stale } }
}

fn parse_scene(text: [u8]) -> Scene {
  body = json.decode<SceneBody>(text) catch e { fail unusable("{e}") }
  platforms =
    tree.from_parents(body.platforms) else fail unusable("its platforms don't form a tree")

  overrides: List<Override> = platforms.nodes.map(node => {
    if body.overrides.has(node.name) { :own(body.overrides[node.name]) } else { :inherit }
  })

  var retired = copy body.overrides
  retired.retain((name, _) => not body.platforms.has(name))
  scenes.checked(body.revision, platforms, overrides, Set.of(body.images), retired)
    else fail unusable("an override refers to an image that it doesn't have")
}

// Returns none if the store gives a 404, or anything but that image's exact file.
pub fn Store.download(self, id: ImageId) -> Picture? {
  claim if succeeds and result is some(image) { image.has_id(id) }

  call = web.Request { timeout: image_timeout, max_body: system.no_limit }
  sent = @api.send(@image_path(id), call)
  if sent.status() == 404 { return none }

  file = successful(sent).body
  image = picture.from_ppm(file) catch _ { return none }
  if file.starts_with(image.header()) and image.id() == id { image } else { none }
}

// ## Writing
// The store only makes a write if it still holds exactly `scene`, which is then brought up to date.

data OverrideBody { image: Reference }
OverrideBody is Json { writes_null = true }

data Written is Json { revision: Revision }

fn tag_for(revision: Revision) -> Text { "\"{revision}\"" }

spec fn names_revision(call: web.Request, revision: Revision) -> Bool {
  call.headers is [("if-match", tag)] and tag == tag_for(revision)
}

pub fn Store.upload(self, edit scene: Scene, id: ImageId, image: Picture) {
  proved require image.has_id(id)
  claim before web.Client.send(_, _, sent) { names_revision(sent, old scene.revision) }

  // The bytes that are sent have the hash that they're stored under.
  claim before web.Client.send(_, path, sent) {
    sent.method == "PUT"
      and identical(path, @image_path(id))
      and sent.body is :bytes(_, bytes)
      and codec.hex(sha256.sha256(bytes)) == id
  }

  file = image.to_ppm()
  body: web.Body = :bytes("image/x-portable-pixmap", file)
  call = web.Request { method: "PUT", body, timeout: image_timeout }
  scene.add_image(id, @write(scene.revision, @image_path(id), call))
}

pub fn Store.change_override(self, edit scene: Scene, change: Change) {
  proved require if change.to is :own(some(id)) { scene.images.has(id) }
  claim before web.Client.send(_, _, sent) { names_revision(sent, old scene.revision) }

  // The store is asked for just the change that the plan was proved safe with.
  claim before web.Client.send(_, url, sent) {
    (old scene).tree.nodes.get(change.platform) is some(node)
      and identical(url, @override_path(node.name))
      and match change.to {
        :inherit => sent.method == "DELETE"
        :own(image) => sent.method == "PUT"
          and sent.body is :json(text)
          and text == json.encode(OverrideBody { image })
      }
  }

  path = @override_path(scene.tree.nodes[change.platform].name)
  revision = match change.to {
    :inherit => @write(scene.revision, path, web.Request { method: "DELETE" })
    :own(image) => {
      body = json.encode(OverrideBody { image })
      @write(scene.revision, path, web.Request { method: "PUT", body: :json(body) })
    }
  }

  scene.set_override(change.platform, change.to, revision)
}

pub fn Store.delete_image(self, edit scene: Scene, id: ImageId) {
  proved require not scene.overrides.has(:own(id)) and not scene.is_kept_for_retired(id)
  claim before web.Client.send(_, _, sent) { names_revision(sent, old scene.revision) }
  claim before web.Client.send(_, path, sent) {
    sent.method == "DELETE" and identical(path, @image_path(id))
  }

  call = web.Request { method: "DELETE" }
  scene.remove_image(id, @write(scene.revision, @image_path(id), call))
}

fn Store.write(self, revision: Revision, path: Url, call: web.Request) -> Revision {
  tag = tag_for(revision)
  response = successful(@api.send(path, web.Request { ..call, headers: [("if-match", tag)] }))
  written = json.decode<Written>(response.body) catch _ {
    problem = Problem.unavailable("its reply to a write has no revision")
    fail StoreError { problem, is_in_doubt: true }
  }

  written.revision
}

// ## Replies

fn successful(take sent: web.SendResult) -> web.Response {
  match take sent {
    :response(response) if 200 <= response.status <= 299 => response
    other => fail StoreError {
      problem: problem_with(other),
      is_in_doubt: not is_turned_away(other),
    }
  }
}

// Whether no try of a call was carried out. Once a try of a write may have been, the client gives
// :lost in place of any later refusal.
fn is_turned_away(sent: web.SendResult) -> Bool {
  sent is :not_sent(_) | :invalid(_)
    or (sent.status() is some(status) and 400 <= status <= 499 and status != 408)
}

// What to tell the user, and whether to try again. It says nothing of whether a write was made.
fn problem_with(sent: web.SendResult) -> Problem {
  if sent is :invalid(_) { return :unusable(sent.describe()) }  // a name such as ".."
  :response(response) = sent else return :unavailable(sent.describe())
  match response.status {
    412 => :stale
    408 | 429 | 500..=599 => :unavailable("status {response.status}")
    else => :refused("status {response.status}")
  }
}
