// Editors change their minds at random, while apps read their feeds a step at a time and sometimes
// start over. The model is written from the spec, and uses none of the server's rules.
import sim
import ./entries { Audience, Edit, Entry, EntryId, Link, Sense }
import ./publishing { Message }
import ./state { State }

pub const entry_count = 4

// What an app has built from its feed. It follows README.md, and knows nothing else.
pub type AppCopy {
  pub position: Size = 0,
  pub texts: Map<Int, List<Text>> = Map(),  // Each entry's headword, and then its senses.
  pub links: Map<Int, (Int, Int)> = Map(),
}

pub fn AppCopy.apply(edit self, message: Message) {
  @position += 1
  match message {
    :entry(article) => @texts[article.id] = [article.headword] + article.senses
    :remove(removal) => _ = @texts.swap_remove(removal.id)
    :link(added) => @links[added.link] = (added.from, added.to)
    :unlink(ended) => _ = @links.swap_remove(ended.link)
    :skip => {}
  }

  for _, (from, to) in @links { expect @texts.has(from) and @texts.has(to) }
}

// Works out from scratch what an audience may see.
pub fn approved_texts(model: Map<Int, Entry>, audience: Audience) -> Map<Int, List<Text>> {
  var texts = Map<Int, List<Text>>()
  for id, entry in model {
    if not entry.audiences.has(audience) { continue }
    var parts: List<Text> = [entry.headword]
    for sense in entry.senses {
      if sense.audiences.has(audience) { parts.push(sense.text) }
    }

    texts[id] = parts
  }

  texts
}

pub fn approved_links(model: Map<Int, Entry>, audience: Audience) -> List<(Int, Int)> {
  texts = approved_texts(model, audience)
  var links = List<(Int, Int)>()
  for id, entry in model {
    for link in entry.links {
      if link.audiences.has(audience) and texts.has(id) and texts.has(link.to) {
        links.push((id, link.to))
      }
    }
  }

  links.sorted()
}

// Leans toward approval, so that links often have both of their ends.
fn random_audiences() -> List<Audience> { Audience.all.filter(_ => Sim.below(4) > 0) }

fn random_entry(model: Map<Int, Entry>) -> Entry {
  id = Sim.below(entry_count) + 1
  targets = model.keys().filter(to => to != id and Sim.below(3) > 0)
  Entry {
    id,
    revision: model.get(id)?.revision else 0,
    headword: if Sim.below(4) == 0 { "kēkē {id}" } else { "keke {id}" },
    audiences: random_audiences(),
    senses: List.filled_by(Sim.below(3), i => Sense { text: "{i}", audiences: random_audiences() }),
    links: targets.map(to => Link { to, audiences: random_audiences() }),
  }
}

// Makes an edit to the model, and returns it.
pub fn random_edit(edit model: Map<Int, Entry>) -> Edit {
  if Sim.below(4) == 0 and edit model.get(Sim.below(entry_count) + 1) is some(entry) {
    audiences = random_audiences()
    entry.audiences = entry.audiences.filter(audience => not audiences.has(audience))
    entry.revision += 1
    return :withdraw(entry.id, audiences)
  }

  entry = random_entry(model)
  model[entry.id] = Entry { ..entry, revision: entry.revision + 1 }
  :put(entry)
}

// Makes an edit to both the server's state and the model, and returns the entry's id.
pub fn make_random_edit(edit state: State, edit model: Map<Int, Entry>) -> EntryId {
  change = random_edit(edit model)
  revision = match change {
    :put(entry) => state.put(entry)
    :withdraw(id, audiences) => state.withdraw(id, audiences)
  }

  expect model.get(change.id())?.revision == revision
  change.id()
}

fn read_steps(
  edit app: AppCopy,
  most: Int,
  state: State,
  model: Map<Int, Entry>,
  audience: Audience,
) {
  texts = approved_texts(model, audience)
  links = approved_links(model, audience)
  latest = state.feed(audience).latest
  for position in app.position + 1..=min(app.position + most, latest) {
    message = state.message_at(audience, position)
    if message is :entry(sent) { expect texts.get(sent.id) == [sent.headword] + sent.senses }
    if message is :link(sent) { expect links.has((sent.from, sent.to)) }
    app.apply(message)
  }

  if app.position == latest {
    expect app.texts == texts and app.links.values().sorted() == links
  }
}

test "an app is sent only what's approved, never has a broken link, and ends up with everything" (
  audience: Audience,
  pace: u8,
) {
  var state = State(), model = Map<Int, Entry>(), app = AppCopy {}
  for _ in 0..30 {
    _ = make_random_edit(edit state, edit model)
    if Sim.below(15) == 0 { app = AppCopy {} }
    read_steps(edit app, Sim.below(Int(pace) % 16 + 2), state, model, audience)
  }

  read_steps(edit app, state.feed(audience).latest, state, model, audience)
}
