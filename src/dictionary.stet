// The editors' records, with every audience's material in them.
import server/store
import ./entries { Article, Audience, Entry, EntryId }
import ./rejection { Rejection }

pub type Dictionary { pub readonly entries: store.Table<EntryId, Entry> = store.Table() }
pub Dictionary is store.Tables

pub fn Dictionary.new() -> Dictionary { Dictionary {} }

pub fn Dictionary.entry(self, id: EntryId) -> Entry { @entries.get(id) else fail Rejection.missing }

// An entry that has never been saved is at revision 0.
pub fn Dictionary.revision(self, id: EntryId) -> Size { @entries.get(id)?.revision else 0 }

pub fn Dictionary.article(self, id: EntryId, audience: Audience) -> Article? {
  (try @entries.get(id)).article_for(audience)
}

// Adds or replaces an entry, whose `revision` is the one that its editor started from.
pub fn Dictionary.put(edit self, entry: Entry) {
  current = @revision(entry.id)
  if entry.revision != current { fail Rejection.conflict(current) }
  @entries.put(entry.id, Entry { ..entry, revision: current + 1 })
}
