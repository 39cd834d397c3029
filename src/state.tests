// What editors' changes put in each feed.
import ./entries { Sense }

const everyone: List<Audience> = [:school, :public, :archive]

fn word(id: EntryId, headword: entries.Headword, audiences: List<Audience> = everyone) -> Entry {
  Entry { id, revision: 0, headword, audiences, senses: [] }
}

// Saves an entry over whatever revision is there.
fn State.overwrite(edit self, entry: Entry) {
  _ = @put(Entry { ..entry, revision: @dictionary.revision(entry.id) })
}

// Describes the steps that an app would now get after a position.
fn State.replay(self, audience: Audience, after: Position = 0) -> Text {
  var steps = List<Text>()
  for position in after + 1..=@feed(audience).latest {
    steps.push(match @message_at(audience, position) {
      :entry(article) => ([article.headword] + article.senses).join(" ")
      :remove(removal) => "remove {removal.id}"
      :skip => "skip"
    })
  }

  steps.join("; ")
}

test "each audience gets only its own entries and senses" {
  var state = State()
  senses: entries.Senses = [
    Sense { text: "water", audiences: everyone },
    Sense { text: "ritual", audiences: [:archive] },
  ]
  state.overwrite(Entry { ..word(1, "wai", [:school, :archive]), senses })
  state.overwrite(word(2, "ahi", [:public]))
  expect state.replay(:school) == "wai water"
  expect state.replay(:public) == "ahi"
  expect state.replay(:archive) == "wai water ritual"
}

test "a withdrawn entry is removed, and a replay skips it" {
  var state = State()
  state.overwrite(word(1, "tapu"))
  state.overwrite(word(1, "tapū"))
  state.overwrite(word(1, "tapū", [:archive]))
  expect state.replay(:public) == "skip; skip; remove 1"

  state.overwrite(word(1, "tapu"))
  expect state.replay(:public) == "skip; skip; remove 1; tapu"
}

test "a replay has no sense that was withdrawn, and no spelling that was corrected" {
  var state = State()
  senses: entries.Senses = [Sense { text: "secret", audiences: everyone }]
  state.overwrite(Entry { ..word(1, "keke"), senses })
  state.overwrite(word(1, "keke"))
  state.overwrite(word(1, "kēkē"))
  expect state.replay(:school) == "kēkē; skip; kēkē"
}

test "an edit that an audience can't see adds nothing to its feed" {
  var state = State()
  state.overwrite(word(1, "wai"))
  senses: entries.Senses = [Sense { text: "ritual", audiences: [:archive] }]
  state.overwrite(Entry { ..word(1, "wai"), senses })
  expect state.replay(:school, after: 1) == ""
  expect state.replay(:archive, after: 1) == "wai ritual"
}
