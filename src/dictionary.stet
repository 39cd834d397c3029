// The editors' records, with every audience's material in them.
import server/store
import ./batch_limits { bytes_per_replaced_link }
import ./entries { Article, Audience, Edit, Edits, Entry, EntryId }
import ./rejection { Rejection }
import ./stamps { Stamp, stamp_of }

// A withdrawal removes every link to an entry in one change, so this keeps that change small enough
// to save.
const max_referrers = 10_000

pub data EntryIndexes { target: store.Index<EntryId> }

pub EntryIndexes is store.Indexes<EntryId, Entry> {
  fn add_keys(edit self, _id: EntryId, entry: Entry) {
    claim every to: EntryId {
      @target.has(to) == ((old @target).has(to) or any link in entry.links { link.to == to })
    }

    for link in entry.links { @target.add(link.to) }
  }
}

pub type Dictionary {
  pub readonly entries: store.Table<EntryId, Entry, store.InMemory, EntryIndexes> = store.Table(),
}

pub Dictionary is store.Tables

pub fn Dictionary.new() -> Dictionary { Dictionary {} }

// Each entry is stored under its own id.
pub spec fn Dictionary.is_valid(self) -> Bool {
  every id: EntryId {
    if @entries.row(id) is some(entry) { entry.id == id }
  }
}

pub fn Dictionary.entry(self, id: EntryId) -> Entry { @entries.get(id) else fail Rejection.missing }

// An entry that has never been saved is at revision 0.
pub fn Dictionary.revision(self, id: EntryId) -> Size { @entries.get(id)?.revision else 0 }

// What an audience may read of an entry, or none if it's hidden from them or doesn't exist.
pub spec fn Dictionary.approved_article(self, id: EntryId, audience: Audience) -> Article? {
  entry = try @entries.row(id)
  if not entry.audiences.has(audience) { return none }
  Article { id: entry.id, headword: entry.headword, senses: entry.senses_for(audience) }
}

pub fn Dictionary.article(self, id: EntryId, audience: Audience) -> Article? {
  claim result == @approved_article(id, audience)
  claim if result is some(article) {
    @entries.row(id) is some(entry) and entry.is_shown_as(article, audience)
  }

  (try @entries.get(id)).article_for(audience)
}

pub fn Dictionary.sense(self, id: EntryId, audience: Audience, index: Size) -> Text? {
  claim result
    == if @approved_article(id, audience) is some(article) {
      article.senses.get(index)
    } else {
      none
    }

  try @entries.read(id, entry => entry.sense_for(audience, index))
}

pub spec fn Dictionary.allows_entry(self, id: EntryId, audience: Audience) -> Bool {
  @entries.row(id) is some(entry) and entry.audiences.has(audience)
}

pub fn Dictionary.shows(self, id: EntryId, audience: Audience) -> Bool {
  claim result == @allows_entry(id, audience)

  @entries.read(id, entry => entry.audiences.has(audience)) == true
}

// An audience sees a link only if it's approved for them, and so are the entries at both ends.
pub spec fn Dictionary.allows_link(self, from: EntryId, to: EntryId, audience: Audience) -> Bool {
  @entries.row(from) is some(source)
    and @entries.row(to) is some(target)
    and source.approves_link(to, audience)
    and source.audiences.has(audience)
    and target.audiences.has(audience)
}

pub fn Dictionary.shows_link(self, from: EntryId, to: EntryId, audience: Audience) -> Bool {
  claim result == @allows_link(from, to, audience)

  is_approved = @entries.read(from, entry => {
    entry.links.any(link => link.to == to and link.audiences.has(audience))
  })

  is_approved == true and @shows(from, audience) and @shows(to, audience)
}

// The entries that an audience may see this one link to, in the editors' order.
pub spec fn Dictionary.approved_targets(self, id: EntryId, audience: Audience) -> [EntryId] {
  claim every to: EntryId { result.has(to) == @allows_link(id, to, audience) }

  entry = @entries.row(id) else return []
  if not entry.audiences.has(audience) { return [] }
  entry.links_for(audience).filter(to => @allows_entry(to, audience))
}

pub fn Dictionary.targets(self, id: EntryId, audience: Audience) -> List<EntryId> {
  claim result == @approved_targets(id, audience)
  claim every to: EntryId { result.has(to) == @allows_link(id, to, audience) }

  @marked_targets(id, audience).filter(to => @shows(to, audience))
}

// Like `targets`, but with those that are hidden from the audience too.
pub fn Dictionary.marked_targets(self, id: EntryId, audience: Audience) -> List<EntryId> {
  claim if @entries.row(id) is some(entry) and entry.audiences.has(audience) {
    result == entry.links_for(audience)
  } else {
    result.is_empty()
  }

  claim every to: EntryId {
    @allows_link(id, to, audience) == (result.has(to) and @allows_entry(to, audience))
  }

  marked = @entries.read(id, entry => {
    if not entry.audiences.has(audience) { return List<EntryId>() }
    entry.links.filter(link => link.audiences.has(audience)).map(link => link.to)
  })

  marked else []
}

// Returns the entries that an audience may see link to this one, in order of id.
pub fn Dictionary.referrers(self, id: EntryId, audience: Audience) -> List<EntryId> {
  claim every from: EntryId { result.has(from) == @allows_link(from, id, audience) }
  claim result.strictly_sorted((a, b) => a < b)

  @all_referrers(id).filter(from => @shows_link(from, id, audience))
}

// Returns the entries that link to this one, whoever may see that.
pub fn Dictionary.all_referrers(self, id: EntryId) -> List<EntryId> {
  claim every from: EntryId {
    result.has(from)
      == (@entries.row(from) is some(source) and any link in source.links { link.to == id })
  }

  claim result.strictly_sorted((a, b) => a < b)

  @entries.all_with_key(it => it.target, id).keys()
}

// What an edit counts toward its batch's `max_rewritten_bytes`.
pub fn Dictionary.bytes_rewritten_by(self, change: Edit) -> Size {
  match change {
    :put(entry, _) => {
      replaced = @entries.read(entry.id, stored => stored.links.size) else 0
      entry.text_size() + replaced * bytes_per_replaced_link
    }
    :withdraw(id, _) => @entries.read(id, stored => stored.text_size()) else 0
  }
}

// Whether this edit would only take something away.
pub fn Dictionary.only_loses_by(self, change: Edit) -> Bool {
  :put(entry, _) = change else return true
  @entries.read(entry.id, stored => entry.only_takes_from(stored)) == true
}

// A PUT is from the latest revision. If it was made from a reply to GET, and still has that reply's
// id and revision, then what's saved has that reply's stamp.
pub spec fn Dictionary.is_start_of(self, entry: Entry, stamp: Stamp?) -> Bool {
  entry.revision == (@entries.row(entry.id)?.revision else 0)
    and if stamp is some(given) and given.id == entry.id and given.revision == entry.revision {
      @entries.row(entry.id) is some(saved) and stamp_of(saved) == given
    } else {
      true
    }
}

// Adds or replaces an entry, whose `revision` is the one that its editor started from. If this
// fails, discard the dictionary, which may have been changed.
pub fn Dictionary.put(edit self, entry: Entry, stamp: Stamp?) {
  // An edit that started from any other version is refused.
  claim if succeeds { (old self).is_start_of(entry, stamp) }

  // The entry is stored exactly as it was given, and no other is touched.
  claim if succeeds {
    @entries.row(entry.id) is some(stored)
      and stored.revision == entry.revision + 1
      and Entry { ..stored, revision: entry.revision } == entry
  }

  claim @entries.differs_only_at(old @entries, entry.id)

  // An edit from the latest version is accepted, unless something is wrong with its links.
  claim if (old self).is_start_of(entry, stamp) { succeeds == @has_good_links(entry) }

  @put_unchecked(entry, stamp)
  var checked = Set<EntryId>()
  @check_links(entry, edit checked)
}

// Like `put`, but it leaves the links for its caller to check.
fn Dictionary.put_unchecked(edit self, entry: Entry, stamp: Stamp?) {
  current = @revision(entry.id)
  if entry.revision != current { fail Rejection.conflict(current) }
  if stamp is some(given)
      and given.applies_to(entry)
      and @entries.read(entry.id, stamp_of) != given {
    fail Rejection.conflict(current)
  }

  @entries.put(entry.id, Entry { ..entry, revision: current + 1 })
}

// The entry has lost just these audiences since `before`, and has a new revision.
pub spec fn Dictionary.has_withdrawn(
  self,
  before: Dictionary,
  id: EntryId,
  audiences: [Audience],
) -> Bool {
  was = before.entries.row(id) else return @entries.row(id) is none
  @entries.row(id) is some(now)
    and now.revision > was.revision
    and Entry { ..now, revision: was.revision, audiences: was.audiences } == was
    and every audience: Audience {
      now.audiences.has(audience) == (was.audiences.has(audience) and not audiences.has(audience))
    }
}

// Takes an entry away from some audiences, whatever its revision. The revision rises even if they
// couldn't see it, in case an editor is about to save a version that they could.
pub fn Dictionary.withdraw(edit self, id: EntryId, audiences: [Audience]) {
  claim succeeds == ((old @entries).row(id) is not none)
  claim @has_withdrawn(old self, id, audiences)
  claim @entries.differs_only_at(old @entries, id)

  var entry = @entry(id)
  entry.audiences.retain(audience => not audiences.has(audience))
  entry.revision += 1
  @entries.put(id, entry)
}

// Makes a batch's edits, and only then checks their links, so that one may link to a later one. If
// this fails, discard the dictionary, which may have been changed.
pub fn Dictionary.edit_all(edit self, edits: Edits) {
  claim @differs_only_in(old self, edits.map(change => change.id()))
  claim @revises(old self)

  // It's accepted just if each edit could be made alone, and the links are good once all are made.
  claim if are_distinct(edits) {
    succeeds
      == ((every change in edits { (old self).can_make(change) }) and @links_are_good_in(edits))
  }

  claim if succeeds and are_distinct(edits) {
    every change in edits { @has_made(old self, change) }
  }

  @make_all(edits)
  @check_all_links(edits)
}

// No two edits are to the same entry.
pub spec fn are_distinct(edits: Edits) -> Bool {
  every i in 0..edits.size {
    every j in 0..i { edits[j].id() != edits[i].id() }
  }
}

pub spec fn Dictionary.differs_only_in(self, other: Dictionary, ids: [EntryId]) -> Bool {
  every id: EntryId {
    ids.has(id) or identical(@entries.row(id), other.entries.row(id))
  }
}

// Any entry that has changed since `before` has a higher revision.
pub spec fn Dictionary.revises(self, before: Dictionary) -> Bool {
  (not before.is_valid() or @is_valid()) and every id: EntryId {
    identical(@entries.row(id), before.entries.row(id))
      or (@entries.row(id) is some(now)
        and now.revision > (before.entries.row(id)?.revision else 0))
  }
}

// A PUT is from the latest version, or a WITHDRAW is of an entry that exists.
pub spec fn Dictionary.can_make(self, change: Edit) -> Bool {
  match change {
    :put(entry, stamp) => @is_start_of(entry, stamp)
    :withdraw(id, _) => @entries.row(id) is not none
  }
}

// The edit's entry is as that edit alone would have left it, one revision on from `before`.
pub spec fn Dictionary.has_made(self, before: Dictionary, change: Edit) -> Bool {
  stored = @entries.row(change.id()) else return false
  stored.revision == (before.entries.row(change.id())?.revision else 0) + 1 and match change {
    :put(entry, _) => Entry { ..stored, revision: entry.revision } == entry
    :withdraw(id, audiences) => @has_withdrawn(before, id, audiences)
  }
}

pub spec fn Dictionary.links_are_good_in(self, edits: Edits) -> Bool {
  every change in edits {
    if change is :put(entry, _) { @has_good_links(entry) }
  }
}

fn Dictionary.make_all(edit self, edits: Edits) {
  claim @differs_only_in(old self, edits.map(change => change.id()))
  claim @revises(old self)
  claim if are_distinct(edits) {
    succeeds == every change in edits { (old self).can_make(change) }
  }

  claim if succeeds and are_distinct(edits) {
    every change in edits { @has_made(old self, change) }
  }

  for done, change in edits {
    invariant every id: EntryId {
      (any i in 0..done { edits[i].id() == id })
        or identical(@entries.row(id), (old @entries).row(id))
    }

    invariant if are_distinct(edits) {
      every i in 0..done {
        (old self).can_make(edits[i]) and @has_made(old self, edits[i])
      }
    }

    @make(change) catch reason { fail Rejection.entry(change.id(), reason) }
  }
}

fn Dictionary.make(edit self, change: Edit) {
  claim @entries.differs_only_at(old @entries, change.id()) and @revises(old self)
  claim succeeds == (old self).can_make(change)
  claim if succeeds { @has_made(old self, change) }

  match change {
    :put(entry, stamp) => @put_unchecked(entry, stamp)
    :withdraw(id, audiences) => @withdraw(id, audiences)
  }
}

fn Dictionary.check_all_links(self, edits: Edits) {
  claim succeeds == @links_are_good_in(edits)

  var checked = Set<EntryId>()
  for change in edits {
    :put(entry, _) = change else continue
    @check_links(entry, edit checked) catch reason { fail Rejection.entry(entry.id, reason) }
  }
}

// Each link is to another entry that exists, is listed once, and isn't one too many for its target.
pub spec fn Dictionary.has_good_links(self, entry: Entry) -> Bool {
  every i in 0..entry.links.size { @is_good_link(entry, i) }
}

spec fn Dictionary.is_good_link(self, entry: Entry, at: Int) -> Bool {
  link = entry.links.get(at) else return false
  to = link.to
  to != entry.id
    and (every earlier in 0..at { entry.links[earlier].to != to })
    and @is_good_target(to)
}

spec fn Dictionary.is_good_target(self, to: EntryId) -> Bool {
  @entries.row(to) is not none and @entries.rows_with(it => it.target, to).size() <= max_referrers
}

// This counts the entry's own links, so it has to be in the table already. Counting is slow in a
// large change, so it skips the targets in `checked`, and adds those that pass.
fn Dictionary.check_links(self, entry: Entry, edit checked: Set<EntryId>) {
  proved require every to in checked { @is_good_target(to) }
  claim every to in checked { @is_good_target(to) }
  claim succeeds == @has_good_links(entry)

  var targets = Set<EntryId>()
  for link in entry.links {
    if link.to == entry.id or not @entries.has(link.to) or not targets.add(link.to) {
      fail Rejection.bad_link(link.to)
    }

    if not checked.has(link.to) and @entries.count_by(it => it.target, link.to) > max_referrers {
      fail Rejection.crowded(link.to)
    }

    checked.add(link.to)
  }
}
