// A store for the scene "water", written from STORE.md. It checks the spec's rules at every write,
// and shares no code with the program.
//
// A colleague gets in during a run by `apply_before`, which counts requests, or by
// `set_before_write`, which goes by the revision. The store records both, and checks rule 4 by
// them. A change that a test makes directly, as by `set` or `apply`, isn't recorded.
import codec
import json
import sha256
import server/scenarios { FakeResponse, PeerRequest, Peers }

pub const platforms: List<(Text, Text?)> = [
  ("all", none),
  ("mac", "all"),
  ("windows", "all"),
  ("arc", "windows"),
  ("nvidia", "windows"),
  ("rtx3080", "nvidia"),
  ("rtx4090", "nvidia"),
]

// Gray N is a 2 by 2 picture whose samples are all N.
pub fn gray_file(level: u8) -> List<u8> { concat(["P6\n2 2\n255\n", List.filled(12, level)]) }

pub fn id_of(file: [u8]) -> Text { codec.hex(sha256.sha256(file)) }

pub fn gray_id(level: u8) -> Text { id_of(gray_file(level)) }

// What a colleague does to a platform's override.
pub type Edit = remove | blank | picture(List<u8>)

// Each of these responds with its status, where 0 drops the connection.
pub type Fault =
  | request_lost(Int)
  | reply_lost(Int)
  | late(Int, until: Int)  // It's carried out just ahead of the request with that number.

// A platform that joins the tree, and the platforms that move under it in the same change.
pub data Newcomer { name: Text, parent: Text, children: List<Text> = [] }

pub type Writer = program | colleague

pub data Contents {
  revision: Int = 0,
  parents: Map<Text, Text?> = Map.of_pairs(platforms),
  overrides: Map<Text, Text?> = Map(),
  images: Map<Text, List<u8>> = Map(),
  damage: Map<Text, List<u8>?> = Map(),  // what a download gives instead, where none is a 404
}

pub fn Contents.is_intact(self, id: Str) -> Bool { @images.has(id) and not @damage.has(id) }

// The image that a platform resolves to.
pub fn Contents.file(self, platform: Str) -> List<u8>? {
  if not @overrides.has(platform) { return @file(try @parents[platform]) }
  @images[try @overrides[platform]]
}

pub fn Contents.is_in_branch(self, platform: Str, top: Str) -> Bool {
  platform == top or (@parents[platform] is some(parent) and @is_in_branch(parent, top))
}

// The platforms at or below `top` that have children.
pub fn Contents.groups_from(self, top: Str) -> List<Text> {
  @parents.keys().filter(name => @is_in_branch(name, top) and @parents.values().has(name))
}

// Unlike `apply`, this takes just one revision, even for a new image.
fn Contents.set(edit self, platform: Str, level: u8) {
  @images[gray_id(level)] = gray_file(level)
  @overrides[platform] = gray_id(level)
  @revision += 1
}

// Each write raises the revision, as it would through the API.
fn Contents.apply(edit self, platform: Str, change: Edit) {
  match change {
    :remove => _ = @overrides.swap_remove(platform)
    :blank => @overrides[platform] = none
    :picture(file) => {
      if not @is_intact(id_of(file)) { @revision += 1 }
      _ = @damage.swap_remove(id_of(file))
      @images[id_of(file)] = file
      @overrides[platform] = id_of(file)
    }
  }

  @revision += 1
}

pub fn Contents.join(edit self, newcomer: Newcomer) {
  @parents[newcomer.name] = newcomer.parent
  for child in newcomer.children { @parents[child] = newcomer.name }
  @revision += 1
}

fn Contents.tag(self) -> Text { "\"{@revision}\"" }

fn Contents.to_json(self) -> Text {
  json.object()
    .put("revision", @revision)
    .put("platforms", @parents)
    .put("overrides", @overrides)
    .put("images", @images.keys())
    .finish()
}

fn Contents.write(edit self, request: PeerRequest) {
  match request.route {
    ["PUT", "scenes", "water", "images", id] => {
      file = request.binary_body else copy request.body.bytes
      expect id_of(file) == id
      @images[id] = file
      _ = @damage.swap_remove(id)
    }
    ["DELETE", "scenes", "water", "images", id] => {
      _ = @images.swap_remove(id)
      _ = @damage.swap_remove(id)
    }
    ["PUT", "scenes", "water", "overrides", platform] => {
      body = json.try_decode<Map<Text, Text?>>(request.body) else panic("it isn't an override")
      @overrides[platform] = body["image"]
    }
    ["DELETE", "scenes", "water", "overrides", platform] => _ = @overrides.swap_remove(platform)
    else => panic("there's no such route")
  }

  @revision += 1
}

pub shared data FakeStore {
  contents: Contents = Contents {},
  approved: Set<Text> = Set(),  // the platforms that the program may change
  heirs: Set<Text> = Set(),     // those of them that are to inherit again
  requests: Int = 0,
  edits: List<(Int, Text, Edit)> = [],          // what colleagues will do, by the request
  interruptions: Map<Int, (Text, u8)> = Map(),  // and by the revision
  newcomers: List<(Int, Newcomer)> = [],
  faults: Map<Int, Fault> = Map(),
  outage: (Int, Int)? = none,  // the first request that fails, and the status of all from then on
  versions: Map<Text, Contents> = Map(),  // those that the program has been told of, by their tags
  delayed: List<(Int, PeerRequest)> = [],
  // The approved platforms that a colleague has changed during the run, with what each had before.
  taken: Map<Text, List<u8>?> = Map(),
  ever_taken: Set<Text> = Set(),
  // The heirs that have followed a colleague's change to an outsider, and the platforms that have
  // joined the tree below a colleague's change, with what each would have without it.
  followed: Map<Text, List<u8>?> = Map(),
  rewired: Set<Text> = Set(),  // those whose override, or an heir's above them, a colleague changed
  last_writers: Map<Text, Writer> = Map(),  // of each override that was written during the run
  lost_writes: List<(Text, List<u8>?)> = [],  // what those with unclear replies would have changed
  not_found: List<Text> = [],  // the images whose downloads gave 404
  repaired: Set<Text> = Set(),  // the damaged images that the program uploaded
  has_late_repair: Bool = false,  // whether one came after a write to an override
}

pub fn FakeStore.set(edit self, platform: Str, level: u8) { @contents.set(platform, level) }

// Like `set`, but also deletes the platform's old image.
pub fn FakeStore.replace_image(edit self, platform: Str, level: u8) {
  if @level(platform) is some(old_level) { _ = @contents.images.swap_remove(gray_id(old_level)) }
  @set(platform, level)
}

// Deletes an unused image, as a colleague's run would at its end.
pub fn FakeStore.delete_image(edit self, id: Str) {
  _ = @contents.images.swap_remove(id)
  @contents.revision += 1
}

// Has the scene list this image, but give other bytes for it, or a 404.
pub fn FakeStore.damage(edit self, file: [u8], instead: List<u8>?) {
  @contents.images[id_of(file)] = file
  @contents.damage[id_of(file)] = instead
}

pub fn FakeStore.apply(edit self, platform: Str, change: Edit) { @contents.apply(platform, change) }

// Has a colleague get in just ahead of a request. The first is number 1, and reads count too.
pub fn FakeStore.apply_before(edit self, request: Int, platform: Str, change: Edit) {
  @edits.push((request, platform, change))
}

// Has a colleague get in just ahead of the write that finds the scene at this revision.
pub fn FakeStore.set_before_write(edit self, revision: Int, platform: Str, level: u8) {
  @interruptions[revision] = (platform, level)
}

pub fn FakeStore.add_platform(edit self, name: Str, parent: Text?) {
  @contents.parents[name] = parent
  @contents.revision += 1
}

// Changes the tree just ahead of a request, and of any colleague who gets in then.
pub fn FakeStore.join_before(edit self, request: Int, newcomer: Newcomer) {
  @newcomers.push((request, newcomer))
}

// Drops a card from the tree, and keeps its override.
pub fn FakeStore.retire(edit self, card: Str) {
  _ = @contents.parents.swap_remove(card)
  @contents.revision += 1
}

pub fn FakeStore.fail_at(edit self, request: Int, fault: Fault) { @faults[request] = fault }

pub fn FakeStore.fail_from(edit self, request: Int, status: Int) { @outage = (request, status) }

pub fn FakeStore.end_outage(edit self) { @outage = none }

pub fn FakeStore.allow(edit self, platform: Str) { @approved.add(platform) }

pub fn FakeStore.allow_heir(edit self, platform: Str) {
  @allow(platform)
  @heirs.add(platform)
}

// The gray that a platform resolves to.
pub fn FakeStore.level(self, platform: Str) -> u8? { @contents.file(platform)?.last() }

// Prepares for another run, with no faults or colleagues to come.
pub fn FakeStore.restart(edit self, contents: Contents) {
  self = FakeStore { contents, approved: @approved, heirs: @heirs }
}

pub FakeStore is Peers {
  fn respond(edit self, request: PeerRequest) -> FakeResponse {
    @requests += 1
    for (number, earlier) in copy @delayed {
      if number == @requests { _ = @serve(earlier) }
    }

    for (number, newcomer) in copy @newcomers {
      if number == @requests { @join(newcomer) }
    }

    for (number, platform, change) in copy @edits {
      if number != @requests { continue }
      before = copy @contents
      @apply(platform, change)
      @record_colleague(platform, before)
    }

    if @outage is some((first, status)) and @requests >= first { return @lose(request, status) }

    fault = @faults.get(@requests) else return @serve(request)
    match fault {
      :request_lost(status) => @lose(request, status)
      :late(status, until) => {
        @delayed.push((until, request))
        @lose(request, status)
      }
      :reply_lost(status) => {
        // A write whose rejection is lost looks just like one that never arrived.
        if @serve(request).status == 412 { @lose(request, status) } else { FakeResponse { status } }
      }
    }
  }
}

fn FakeStore.lose(edit self, request: PeerRequest, status: Int) -> FakeResponse {
  is_refusal = 400 <= status <= 499 and status != 408
  if not is_refusal and request.header("if-match") is some(tag) {
    before = @versions[tag]
    var outcome = copy before
    outcome.write(request)
    for name in @approved.filter(name => before.parents.has(name)) {
      if outcome.file(name) != before.file(name) { @lost_writes.push((name, outcome.file(name))) }
    }
  }

  FakeResponse { status }
}

fn FakeStore.join(edit self, newcomer: Newcomer) {
  @contents.join(newcomer)
  parent = newcomer.parent
  if @taken.has(parent) {
    @followed[newcomer.name] = @taken[parent]
  } else if @followed.has(parent) {
    @followed[newcomer.name] = @followed[parent]
  }
}

// Works out which approved platforms a colleague has taken, by changing this one's override.
fn FakeStore.record_colleague(edit self, platform: Str, before: Contents) {
  @last_writers[platform] = :colleague
  for name in @approved.filter(name => before.parents.has(name)) {
    now = @contents.file(name)
    if now == before.file(name) { continue }

    if not @approved.has(platform) and @is_heir_of_outsider(name) {
      _ = @followed.get_or_insert(name, before.file(name))
      if @taken.has(name) and @taken[name] == now { _ = @taken.swap_remove(name) }
      continue
    }

    @ever_taken.add(name)

    // Putting an heir back to what it had before it followed looks just like pinning it first.
    had = if @followed.has(name) { @followed[name] } else { before.file(name) }
    if @taken.get_or_insert(name, had) == now { _ = @taken.swap_remove(name) }
  }

  // An heir that has a new reference hasn't only followed its parent, if its override changed too.
  if @heirs.has(platform) and before.overrides != @contents.overrides {
    @rewired.add_all(@heirs.filter(name => @contents.is_in_branch(name, platform)))
  }

  @ever_taken.add_all(@rewired.filter(name => @followed.has(name)))
}

// Whether the first platform from `name` upward that isn't an heir is outside the approval.
fn FakeStore.is_heir_of_outsider(self, name: Str) -> Bool {
  if not @heirs.has(name) { return false }
  parent = @contents.parents[name] else return true
  not @approved.has(parent) or @is_heir_of_outsider(parent)
}

fn FakeStore.serve(edit self, request: PeerRequest) -> FakeResponse {
  if request.route is ["GET", "scenes", "water"] {
    @versions[@contents.tag()] = @contents
    return FakeResponse { body: @contents.to_json() }
  }

  if request.route is ["GET", "scenes", "water", "images", id] {
    held = if @contents.damage.has(id) { @contents.damage[id] } else { @contents.images.get(id) }
    file = held else {
      @not_found.push(id)
      return FakeResponse { status: 404 }
    }

    return FakeResponse { binary_body: file }
  }

  if @interruptions.swap_remove(@contents.revision) is some((platform, level)) {
    earlier = copy @contents
    @set(platform, level)
    @record_colleague(platform, earlier)
  }

  if request.header("if-match") != @contents.tag() { return FakeResponse { status: 412 } }

  before = copy @contents
  @contents.write(request)
  if request.route is [_, _, _, "overrides", platform] { @last_writers[platform] = :program }
  if request.route is ["PUT", _, _, "images", id] and before.images.has(id) {
    expect before.damage.has(id)  // Only damage calls for a second upload.
    if not @last_writers.is_empty() { @has_late_repair = true }
    @repaired.add(id)
  }

  @versions[@contents.tag()] = @contents
  for platform, image in @contents.overrides {
    id = image else continue
    was_unlisted = before.overrides.get(platform) == id and not before.images.has(id)
    expect @contents.images.has(id) or (was_unlisted and not before.parents.has(platform))
  }

  for platform, _ in before.parents {
    expect @approved.has(platform) or @contents.file(platform) == before.file(platform)
  }

  // A colleague's reference stays. If it's just what a lost write would have given, though, no
  // program could tell whose it is.
  for platform, _ in @taken {
    theirs = before.file(platform)
    expect @contents.file(platform) == theirs or @lost_writes.has((platform, theirs))
  }

  FakeResponse { body: json.object().put("revision", @contents.revision).finish() }
}
