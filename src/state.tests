// What editors' changes put in each feed.
import ./entries { Link, Sense }
import ./samples { everyone, word }

// Saves an entry over whatever revision is there.
fn State.overwrite(edit self, entry: Entry, second: u8 = 0) {
  _ = @put(
    Entry { ..entry, revision: @dictionary.revision(entry.id) },
    none,
    Moment.from_seconds(second),
  )
}

// Describes the steps that an app would now get after a position.
fn State.replay(self, audience: Audience, after: Position = 0) -> Text {
  var steps = List<Text>()
  for position in after + 1..=@feed(audience).latest {
    steps.push(match @message_at(audience, position) {
      :entry(article) => ([article.headword] + article.senses).join(" ")
      :remove(removal) => "remove {removal.id}"
      :link(link) => "link {link.from} to {link.to}"
      :unlink(ended) => "unlink {ended.link}"
      :skip => "skip"
    })
  }

  steps.join("; ")
}

test "each audience gets only its own entries and senses" {
  var state = State()
  senses: entries.Senses = [
    Sense { text: "water", audiences: everyone },
    Sense { text: "ritual", audiences: [:archive] },
  ]
  state.overwrite(Entry { ..word(1, "wai", [:school, :archive]), senses })
  state.overwrite(word(2, "ahi", [:public]))
  expect state.replay(:school) == "wai water"
  expect state.replay(:public) == "ahi"
  expect state.replay(:archive) == "wai water ritual"
}

test "senses arrive in the editors' order, as often as they were written" {
  var state = State()
  senses: entries.Senses = [
    Sense { text: "sun", audiences: everyone },
    Sense { text: "sail", audiences: [:archive] },
    Sense { text: "day", audiences: [:school, :school] },
    Sense { text: "sun", audiences: everyone },
  ]
  state.overwrite(Entry { ..word(1, "rā"), senses })
  expect state.replay(:school) == "rā sun day sun"

  state.overwrite(Entry { ..word(1, "rā"), senses: [senses[2], senses[0], senses[3]] })
  expect state.replay(:school, after: 1) == "rā day sun sun"
}

test "a withdrawn entry is removed, and a replay skips it" {
  var state = State()
  state.overwrite(word(1, "tapu"))
  state.overwrite(word(1, "tapū"))
  state.overwrite(word(1, "tapū", [:archive]))
  expect state.replay(:public) == "skip; skip; remove 1"

  state.overwrite(word(1, "tapu"))
  expect state.replay(:public) == "skip; skip; remove 1; tapu"
}

test "a replay has no sense that was withdrawn, and no spelling that was corrected" {
  var state = State()
  state.overwrite(word(1, "keke", senses: ["secret"]))
  state.overwrite(word(1, "keke"))
  state.overwrite(word(1, "kēkē"))
  expect state.replay(:school) == "kēkē; skip; kēkē"
}

test "an edit that an audience can't see adds nothing to its feed" {
  var state = State()
  state.overwrite(word(1, "wai"))
  senses: entries.Senses = [Sense { text: "ritual", audiences: [:archive] }]
  state.overwrite(Entry { ..word(1, "wai"), senses })
  expect state.replay(:school, after: 1) == ""
  expect state.replay(:archive, after: 1) == "wai ritual"
}

// ## Links

fn Entry.linked_to(self, to: EntryId, audiences: List<Audience> = everyone) -> Entry {
  Entry { ..self, links: @links + [Link { to, audiences }] }
}

// The entries 1 and 2 link to each other, by steps 3 and 4 of every feed.
fn linked_pair() -> State {
  var state = State()
  state.overwrite(word(1, "noa"))
  state.overwrite(word(2, "tapu").linked_to(1))
  state.overwrite(word(1, "noa").linked_to(2))
  state
}

test "a withdrawal removes an entry's links first, and approving it again repairs them" {
  var state = linked_pair()
  expect state.replay(:public) == "noa; tapu; link 2 to 1; link 1 to 2"

  state.overwrite(word(2, "tapu", [:archive]).linked_to(1))
  expect state.replay(:public) == "noa; skip; skip; skip; unlink 4; unlink 3; remove 2"
  expect state.replay(:archive, after: 4) == ""

  state.overwrite(word(2, "tapu").linked_to(1))
  expect state.replay(:public, after: 7) == "tapu; link 2 to 1; link 1 to 2"
}

test "a link can be withdrawn from an audience that still sees both of its ends" {
  var state = linked_pair()
  state.overwrite(word(1, "noa").linked_to(2, [:archive]))
  expect state.replay(:school) == "noa; tapu; link 2 to 1; skip; unlink 4"
  expect state.replay(:archive, after: 4) == ""
}

test "a link waits until its target is approved" {
  var state = State()
  state.overwrite(word(1, "tapu", []))
  state.overwrite(word(2, "noa").linked_to(1))
  expect state.replay(:school) == "noa"

  state.overwrite(word(1, "tapu", [:school]))
  expect state.replay(:school) == "noa; tapu; link 2 to 1"
}

test "a link has to be to another entry, and be listed once" {
  var state = linked_pair()
  expect state.overwrite(word(3, "wai").linked_to(3)) fails :bad_link(3)
  expect state.overwrite(word(4, "ahi").linked_to(9)) fails :bad_link(9)
  expect state.overwrite(word(5, "rā").linked_to(1).linked_to(1, [])) fails :bad_link(1)
}

// ## Times

// Describes when an entry was last updated for school, public and archive, in seconds.
fn State.times(self, id: EntryId) -> Text {
  Audience.all
    .map(audience => {
      updated = @feed(audience).last_updated(id) catch :missing { return Text("missing") }
      "{(updated else panic("it was saved with a time")).seconds()}"
    })
    .join(" ")
}

test "each audience's time is that of the last change that it could see" {
  var state = State()
  (sun, day) = (Sense { text: "sun", audiences: everyone }, Sense { text: "day", audiences: [] })
  state.overwrite(word(1, "rā", [:archive]), second: 1)
  expect state.times(1) == "missing missing 1"
  state.overwrite(word(1, "rā"), second: 2)
  expect state.times(1) == "2 2 1"
  state.overwrite(Entry { ..word(1, "rā"), senses: [sun] }, second: 3)
  state.overwrite(Entry { ..word(1, "rā"), senses: [day, sun] }, second: 4)
  expect state.times(1) == "3 3 3"

  approved = Sense { ..day, audiences: [:public] }
  state.overwrite(Entry { ..word(1, "rā"), senses: [approved, sun] }, second: 5)
  expect state.times(1) == "3 5 3"
  state.overwrite(Entry { ..word(1, "rā"), senses: [sun, approved] }, second: 6)
  expect state.times(1) == "3 6 3"
}

// ## The rules

// Returns whether the rules allow this edit, which the commands may be unable to make.
fn is_allowed(make_edit: fn(edit State) fails Rejection) -> Bool {
  before = linked_pair()
  var after = copy before, tx = saved_state.fake_tx("", Moment.epoch())
  tx.skip_proof()
  make_edit(edit after)
  saved_state.run_rules(before, after, edit tx)
  tx.broken_rule is none
}

test "an entry can't be withdrawn without its feeds being told" {
  withdrawn = word(2, "tapu", [], revision: 1)
  expect is_allowed(state => state.overwrite(withdrawn))
  expect not is_allowed(state => state.dictionary.put(withdrawn, none))
}
