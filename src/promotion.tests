import system { FakeEnv }
import ./samples { a, family }

// What one try of a write gets, short of a confirmation.
table Answer    | is_unclear: Bool {
  too_many      | false
  come_back     | false  // a 429 with Retry-After
  cut_off_429   | false
  overtaken     | false
  cut_off_412   | false
  forbidden     | false
  no_connection | false
  redirected    | true
  timeout_408   | true
  crashed       | true
  bad_gateway   | true
  overloaded    | true  // a 503 with Retry-After, which STORE.md doesn't promise is a refusal
  full          | true  // likewise, with 507
  dropped       | true
  silence       | true
  no_revision   | true
}

fn Answer.result(self) -> web.SendResult {
  later: [(Str, Str)] = [("retry-after", "1")]
  match self {
    :too_many => web.reply(429)
    :come_back => web.reply(429, headers: later)
    :cut_off_429 => :truncated(429, :stalled)
    :overtaken => web.reply(412)
    :cut_off_412 => :truncated(412, :ended_early)
    :forbidden => web.reply(403)
    :redirected => web.reply(302)
    :no_connection => :not_sent(:timed_out)
    :timeout_408 => web.reply(408)
    :crashed => web.reply(500)
    :bad_gateway => web.reply(502)
    :overloaded => web.reply(503, headers: later)
    :full => web.reply(507, headers: later)
    :dropped => :lost(:no_response)
    :silence => :timed_out
    :no_revision => web.reply(200)
  }
}

with Env = FakeEnv { vars: Map.of_pairs([("REFERENCE_STORE_URL", "https://store.example")]) }

test "a write is in doubt just if one of its tries got an unclear answer" (answers: [Answer; 4]) {
  var scene = family([:own(a)]), watch = Watch(["p0"], scene)
  var http = web.FakeHttp { replies: answers.map(answer => answer.result()) }
  with Http = edit http {
    change = Change { platform: 0, to: :inherit }
    expect make_change(store.connect("water"), edit scene, change, edit watch) fails _
  }

  is_unclear = answers[..http.sent.size].any(answer => answer.is_unclear)
  expect watch.unconfirmed.size == if is_unclear { 1 } else { 0 }
}
