// Editors change their minds at random, while apps read their feeds a step at a time and sometimes
// start over. The model is written from the spec, and uses none of the server's rules.
import json { Json }
import sim
import ./entries { Article, Audience, Edit, Edits, Entry, EntryId, Link, Sense }
import ./publishing { EndedLink, Message, NewLink, Removal }
import ./state { State }

pub const entry_count = 4

// What an app has built from its feed. It follows README.md, and knows nothing else.
pub type AppCopy {
  pub position: Size = 0,
  pub texts: Map<Int, List<Text>> = Map(),  // Each entry's headword, and then its senses.
  pub links: Map<Int, (Int, Int)> = Map(),
}

pub fn AppCopy.apply(edit self, message: Message) {
  @position += 1
  match message {
    :entry(article) => @texts[article.id] = [article.headword] + article.senses
    :remove(removal) => _ = @texts.swap_remove(removal.id)
    :link(added) => @links[added.link] = (added.from, added.to)
    :unlink(ended) => _ = @links.swap_remove(ended.link)
    :skip => {}
  }

  for _, (from, to) in @links { expect @texts.has(from) and @texts.has(to) }
}

// Works out from scratch what an audience may see.
pub fn approved_texts(model: Map<Int, Entry>, audience: Audience) -> Map<Int, List<Text>> {
  var texts = Map<Int, List<Text>>()
  for id, entry in model {
    if not entry.audiences.has(audience) { continue }
    var parts: List<Text> = [entry.headword]
    for sense in entry.senses {
      if sense.audiences.has(audience) { parts.push(sense.text) }
    }

    texts[id] = parts
  }

  texts
}

pub fn approved_links(model: Map<Int, Entry>, audience: Audience) -> List<(Int, Int)> {
  texts = approved_texts(model, audience)
  var links = List<(Int, Int)>()
  for id, entry in model {
    for link in entry.links {
      if link.audiences.has(audience) and texts.has(id) and texts.has(link.to) {
        links.push((id, link.to))
      }
    }
  }

  links.sorted()
}

// Leans toward approval, so that links often have both of their ends.
fn random_audiences() -> List<Audience> { Audience.all.filter(_ => Sim.below(4) > 0) }

fn random_entry(model: Map<Int, Entry>, id: EntryId, known: [Int]) -> Entry {
  targets = known.filter(to => to != id and Sim.below(3) > 0)
  Entry {
    id,
    revision: model.get(id)?.revision else 0,
    headword: if Sim.below(4) == 0 { "kēkē {id}" } else { "keke {id}" },
    audiences: random_audiences(),
    senses: List.filled_by(Sim.below(3), i => Sense { text: "{i}", audiences: random_audiences() }),
    links: targets.map(to => Link { to, audiences: random_audiences() }),
  }
}

// Makes an edit to the model, and returns it.
pub fn random_edit(edit model: Map<Int, Entry>) -> Edit {
  random_edit_of(edit model, Sim.below(entry_count) + 1, model.keys())
}

// Makes edits to any of the model's entries, in any order. They may link to one another.
pub fn random_batch(edit model: Map<Int, Entry>) -> Edits {
  var ids = List<Int>(), known = model.keys()
  for _ in 0..Sim.below(2 * entry_count) { ids.push_unique(Sim.below(entry_count) + 1) }
  for id in ids { known.push_unique(id) }
  ids.map(id => Frozen.of(random_edit_of(edit model, id, known)))
}

// Any links are to the entries `known`.
fn random_edit_of(edit model: Map<Int, Entry>, id: EntryId, known: [Int]) -> Edit {
  if Sim.below(4) == 0 and edit model.get(id) is some(entry) {
    audiences = random_audiences()
    entry.audiences = entry.audiences.filter(audience => not audiences.has(audience))
    entry.revision += 1
    return :withdraw(entry.id, audiences)
  }

  entry = random_entry(model, id, known)
  model[entry.id] = Entry { ..entry, revision: entry.revision + 1 }
  :put(entry, none)
}

// Makes an edit to both the server's state and the model, and returns the entry's id.
pub fn make_random_edit(
  edit state: State,
  edit model: Map<Int, Entry>,
  now: Moment = Moment.epoch(),
) -> EntryId {
  change = random_edit(edit model)
  revision = match change {
    :put(entry, stamp) => state.put(entry, stamp, now)
    :withdraw(id, audiences) => state.withdraw(id, audiences, now)
  }

  expect model.get(change.id())?.revision == revision
  change.id()
}

fn read_steps(
  edit app: AppCopy,
  most: Int,
  state: State,
  model: Map<Int, Entry>,
  audience: Audience,
) {
  texts = approved_texts(model, audience)
  links = approved_links(model, audience)
  latest = state.feed(audience).latest
  for position in app.position + 1..=min(app.position + most, latest) {
    message = state.message_at(audience, position)
    if message is :entry(sent) { expect texts.get(sent.id) == [sent.headword] + sent.senses }
    if message is :link(sent) { expect links.has((sent.from, sent.to)) }
    app.apply(message)
  }

  if app.position == latest {
    expect app.texts == texts and app.links.values().sorted() == links
  }
}

test "an app is sent only what's approved, never has a broken link, and ends up with everything" (
  audience: Audience,
  pace: u8,
) {
  var state = State(), model = Map<Int, Entry>(), app = AppCopy {}
  for _ in 0..30 {
    _ = make_random_edit(edit state, edit model)
    if Sim.below(15) == 0 { app = AppCopy {} }
    read_steps(edit app, Sim.below(Int(pace) % 16 + 2), state, model, audience)
  }

  read_steps(edit app, state.feed(audience).latest, state, model, audience)
}

// ## Batches

// What README.md says that PREVIEW lists.
data Listed is Json {
  added: List<Int>,
  changed: List<Int>,
  removed: List<Int>,
  linked: List<(Int, Int)>,
  unlinked: List<(Int, Int)>,
}

fn listed(before: Map<Int, Entry>, after: Map<Int, Entry>, audience: Audience) -> Listed {
  (had, has) = (approved_texts(before, audience), approved_texts(after, audience))
  (old_links, links) = (approved_links(before, audience), approved_links(after, audience))
  Listed {
    added: has.keys().filter(id => not had.has(id)).sorted(),
    changed: has.keys().filter(id => had.has(id) and had[id] != has[id]).sorted(),
    removed: had.keys().filter(id => not has.has(id)).sorted(),
    linked: links.filter(link => not old_links.has(link)),
    unlinked: old_links.filter(link => not links.has(link)),
  }
}

// The steps that README.md gives an app which had read to the end before the batch.
fn Listed.steps(self, app: AppCopy, texts: Map<Int, List<Text>>) -> List<Message> {
  var steps = List<Message>()
  for link in app.links.keys().sorted() {
    if @unlinked.has(app.links[link]) { steps.push(:unlink(EndedLink { link })) }
  }

  for id in @removed { steps.push(:remove(Removal { id })) }
  for id in 1..=entry_count {
    if not @added.has(id) and not @changed.has(id) { continue }
    steps.push(:entry(Article { id, headword: texts[id][0], senses: texts[id][1..] }))
  }

  for (from, to) in @linked {
    steps.push(:link(NewLink { link: app.position + steps.size + 1, from, to }))
  }

  steps
}

// The model's steps come from just what's visible, and it's never shown the edits or their order.
test "a batch's preview and its steps are just the difference that its audience sees" (
  audience: Audience,
) {
  var state = State(), model = Map<Int, Entry>(), app = AppCopy {}, slow = AppCopy {}
  for _ in 0..12 {
    if Sim.below(2) == 0 { _ = make_random_edit(edit state, edit model) }
    read_steps(edit app, state.feed(audience).latest, state, model, audience)

    before = copy model
    edits = random_batch(edit model)
    expected = listed(before, model, audience)
    expect json.encode(state.preview(edits, audience)) == json.encode(expected)

    state.apply_batch(edits, Moment.epoch())
    count = state.feed(audience).latest - app.position
    expect List.filled_by(count, i => state.message_at(audience, app.position + i + 1))
      == expected.steps(app, approved_texts(model, audience))
    for id, entry in model { expect state.dictionary.entry(id) == entry }
    read_steps(edit slow, Sim.below(6), state, model, audience)
  }

  read_steps(edit slow, state.feed(audience).latest, state, model, audience)
}

// ## Times

// When each entry that an audience may see was added for it, or last had its text changed.
pub fn times_after(
  times: Map<Int, Moment>,
  before: Map<Int, Entry>,
  after: Map<Int, Entry>,
  audience: Audience,
  now: Moment,
) -> Map<Int, Moment> {
  had = approved_texts(before, audience)
  var next = Map<Int, Moment>()
  for id, text in approved_texts(after, audience) {
    next[id] = if had.get(id) == text { times[id] } else { now }
  }

  next
}

// The clock may stand still or go back.
test "an entry's time is that of the last edit or batch that changed its audience's text" (
  audience: Audience,
) {
  var state = State(), model = Map<Int, Entry>(), times = Map<Int, Moment>()
  for _ in 0..30 {
    (before, now) = (copy model, Moment.from_seconds(Sim.below(100)))
    if Sim.below(3) == 0 {
      state.apply_batch(random_batch(edit model), now)
    } else {
      _ = make_random_edit(edit state, edit model, now)
    }

    times = times_after(times, before, model, audience, now)
    for id in 1..=entry_count {
      if times.has(id) {
        expect state.feed(audience).last_updated(id) == times[id]
      } else {
        expect state.feed(audience).last_updated(id) fails :missing
      }
    }
  }
}
