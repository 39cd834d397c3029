// Sample entries, for any test.
import ./entries { Audience, Entry, EntryId, Headword, Link, Sense, SenseText }

pub const everyone: List<Audience> = [:school, :public, :archive]

// An entry whose senses and links are for the same audiences as it is.
pub fn word(
  id: EntryId,
  headword: Headword,
  audiences: List<Audience> = everyone,
  revision: Size = 0,
  senses: [SenseText] = [],
  links: [EntryId] = [],
) -> Entry {
  Entry {
    id,
    revision,
    headword,
    audiences,
    senses: senses.map(text => Sense { text, audiences }),
    links: links.map(to => Link { to, audiences }),
  }
}
