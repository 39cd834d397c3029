// What an app is sent mustn't depend on what's hidden from it. So these tests keep a second world,
// whose editors only ever write what one audience may see, and compare that audience's two feeds.
import json
import ./entries { Audience, Entry, EntryId, Link, Sense }
import ./model
import ./state { State }

pub type BareWorld { audience: Audience, state: State }

pub fn BareWorld.new(audience: Audience) -> BareWorld {
  var state = State()
  for id in 1..=model.entry_count { _ = state.put(placeholder(id), none, Moment.epoch()) }
  BareWorld { audience, state }
}

// Stands for an entry that's hidden, or that doesn't exist.
fn placeholder(id: EntryId) -> Entry {
  Entry { id, revision: 0, headword: "?", audiences: [], senses: [] }
}

fn is_visible(records: Map<Int, Entry>, id: EntryId, audience: Audience) -> Bool {
  records.get(id) is some(entry) and entry.audiences.has(audience)
}

fn visible_part(records: Map<Int, Entry>, id: EntryId, audience: Audience) -> Entry {
  if not is_visible(records, id, audience) { return placeholder(id) }
  entry = records[id]
  senses = entry.senses.filter(sense => sense.audiences.has(audience))
  links = entry.links.filter(link => {
    link.audiences.has(audience) and is_visible(records, link.to, audience)
  })

  Entry {
    ..placeholder(id),
    headword: entry.headword,
    audiences: [audience],
    senses: senses.map(sense => Sense { text: sense.text, audiences: [audience] }),
    links: links.map(link => Link { to: link.to, audiences: [audience] }),
  }
}

// Catches up with the full world's records, after an edit to one entry. Other entries get their
// links to it just before it appears, and lose them just after it goes.
pub fn BareWorld.follow(edit self, records: Map<Int, Entry>, edited: EntryId) {
  if not is_visible(records, edited, @audience) { @copy_entry(records, edited) }
  for id in 1..=model.entry_count {
    if id != edited { @copy_entry(records, id) }
  }

  @copy_entry(records, edited)
}

fn BareWorld.copy_entry(edit self, records: Map<Int, Entry>, id: EntryId) {
  stored = @state.dictionary.entry(id)
  wanted = Entry { ..visible_part(records, id, @audience), revision: stored.revision }
  if wanted != stored { _ = @state.put(wanted, none, Moment.epoch()) }
}

pub fn BareWorld.latest(self) -> Size { @state.feed(@audience).latest }

pub fn BareWorld.lines_after(self, position: Size) -> Text {
  lines_after(@state, @audience, position)
}

// What an app at this position would be sent.
fn lines_after(state: State, audience: Audience, reached: Size) -> Text {
  latest = state.feed(audience).latest
  var lines = ""
  for position in reached + 1..=latest {
    lines.add("STEP {position} {json.encode(state.message_at(audience, position))}\n")
  }

  lines + "PAUSE {latest} {latest}"
}

test "a feed is the same, positions included, whatever is hidden from its audience" (
  audience: Audience,
) {
  var state = State(), records = Map<Int, Entry>(), bare = BareWorld(audience)
  for _ in 0..20 {
    edited = model.make_random_edit(edit state, edit records)
    bare.follow(records, edited)
    expect lines_after(state, audience, 0) == bare.lines_after(0)
  }
}
