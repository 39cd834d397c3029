// What an app does, and what it's sent. That's the school app "kura", unless another is named.
import json
import server/scenarios { close }
import /src/entries { Audience, EntryId }
import /src/model { AppCopy }
import /src/publishing { Message }
import ./as_editor { put_many }
import ./connection { send, sign_in }

pub fn reconnect_app() {
  close("app")
  sign_in("app", "school", "kura")
}

pub fn updated(id: EntryId, connection: Str = "app") -> Text { send(connection, "UPDATED {id}") }

// The app "kura" follows a feed of five steps on the connections "old" and "new", as it may after a
// reconnect.
pub fn follow_twice() {
  put_many(5)
  for connection in ["old", "new"] {
    sign_in(connection, "school", "kura")
    expect send(connection, "FOLLOW").ends_with("PAUSE 5 5")
  }
}

// Returns the reply that the app "kura" gets to FOLLOW on another connection.
pub fn resume() -> Text {
  sign_in("later", "school", "kura")
  reply = Text(send("later", "FOLLOW").lines()[0])
  close("later")
  reply
}

// ## Steps

pub fn entry_step(position: Int, id: Int, headword: Str) -> Text {
  "STEP {position} " + `{"type":"entry","id":` + "{id},\"headword\":\"{headword}\",\"senses\":[]}"
}

pub fn link_step(position: Int, from: Int, to: Int) -> Text {
  "STEP {position} " + `{"type":"link","link":` + "{position},\"from\":{from},\"to\":{to}}"
}

// Applies the steps among these lines, which checks the app's links after each one.
pub fn apply_steps(edit app: AppCopy, lines: Str) {
  for line in lines.lines() {
    if not line.starts_with("STEP ") { continue }
    body = line.strip_prefix("STEP {app.position + 1} ") else panic("a step is out of order")
    app.apply(json.decode<Message>(body))
  }
}

// ## Marks

pub fn mark_of(step: Str) -> Text {
  mark = json.parse(step[step.find_or_end('{')..]).at("mark").text()
  expect 1 <= mark.size <= 64 and mark.bytes.all(byte => byte.is_letter() or byte.is_digit())
  mark
}

pub fn marks_in(feed: Str) -> List<Text> {
  feed.lines().filter(line => line.starts_with("STEP ")).map(mark_of)
}

// Sends a FOLLOW on a new connection "app", and returns the marks that come back.
pub fn marks_from(request: Str) -> List<Text> {
  reconnect_app()
  marks_in(send("app", request))
}

// Sends a FOLLOW on the connection "app". Each step has to have a mark, which is then left out.
pub fn follow_and_strip_marks(request: Str) -> Text {
  var feed = send("app", request)
  for mark in marks_in(feed) { feed = feed.replace(",\"mark\":\"{mark}\"", "") }
  feed
}

// An app that keeps its copy between connections, and does as README.md says.
pub data Device { audience: Audience = :school, stored: AppCopy = AppCopy {}, mark: Text = "-" }

fn Device.follow(self) -> Text { send("device", "FOLLOW {@stored.position} {@mark}") }

// Connects, applies at most this many steps, and returns whether it had to start over.
pub fn Device.read(edit self, most: Size = 1_000) -> Bool {
  sign_in("device", @audience.name, ["kura", "site", "vault"][Int(@audience)])
  var feed = @follow()
  is_refused = feed == "ERR stale"
  if is_refused {
    self = Device { audience: @audience }
    feed = @follow()
  }

  expect feed.starts_with("OK {@stored.position}\n")
  for line in feed.lines().filter(line => line.starts_with("STEP ")).first_items(most) {
    apply_steps(edit @stored, line)
    @mark = mark_of(line)
  }

  close("device")
  is_refused
}
