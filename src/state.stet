// The stored data, and the rules that every change to it has to follow.
part up_to_date

import server/saved_state
import server/store
import ./dictionary { are_distinct, Dictionary }
import ./differences { Difference, publishing_catches_up }
import ./entries { Audience, Edits, Entry, EntryId }
import ./feed { empty_replica, Feed, Position, Replica }
import ./marks { Marks }
import ./planning { plan_batch }
import ./publishing { dates_changes, leads_to, Message, mirrors }
import ./rejection { Rejection }
import ./stamps { Stamp }

// The apps of one audience all read the same feed.
pub type State {
  pub readonly dictionary: Dictionary = Dictionary(),
  school: Feed = Feed(),
  public: Feed = Feed(),
  archive: Feed = Feed(),
  confirmed: store.Table<(Text, Text), Position> = store.Table(),  // By audience and app.
  pub readonly marks: Marks = Marks(),
}

pub State is store.Tables

pub const database = saved_state.Database<State>.new()

pub fn State.new() -> State { State {} }

pub State is saved_state.Stored {
  // This runs after every change, and nothing is saved if a rule is broken.
  fn rules(before: State, after: State, edit tx: saved_state.Tx) {
    revisions_rise = after.dictionary.entries.all_changes(
      before.dictionary.entries,
      (_, was, now) => {
        now is some(entry) and entry.revision > (was?.revision else 0)
      },
    )
    kept_revisions_rise =
      tx.keeps_rule("each change to an entry raises its revision", revisions_rise)
    proved require kept_revisions_rise

    feeds_follow = after.dictionary.entries.all_changes(before.dictionary.entries, (id, _, _) => {
      Audience.all.all(audience => {
        after.feed(audience).shows(id) == after.dictionary.shows(id, audience)
      })
    })

    tx.guard_rule("an edited entry is in the feeds of just its audiences", feeds_follow)

    // These are proved of every change that the server can make.
    if not tx.skips_proof {
      // **No broken links.**
      proved require after.school.safely_follows(before.school)
      proved require after.public.safely_follows(before.public)
      proved require after.archive.safely_follows(before.archive)

      // **An app can always catch up,** wherever it has read to.
      proved require if before.is_valid() { after.is_valid() and after.leads_on_from(before) }

      // **No change moves a time, unless its audience sees the entry differently.**
      proved require if before.is_valid() { after.keeps_times_of(before) }

      // **Every step can be marked, and no change makes a mark stale.**
      proved require every audience: Audience { after.can_mark(audience) }
      proved require after.marks.keeps_keys_of(before.marks)
    }
  }
}

// ## Feeds

pub fn State.feed(self, audience: Audience) -> read Feed {
  match audience {
    :school => @school
    :public => @public
    :archive => @archive
  }
}

pub fn State.step_count(self) -> Int { @school.latest + @public.latest + @archive.latest }

pub fn State.link_count(self) -> Int {
  @school.link_count() + @public.link_count() + @archive.link_count()
}

pub fn State.message_at(self, audience: Audience, position: Position) -> Message {
  // **Nothing leaks.** Whatever the feed holds, and however old the position is, an audience is
  // only given what's approved for it now.
  claim match result {
    :entry(article) => any id: EntryId {
      @dictionary.entries.row(id) is some(entry) and entry.is_shown_as(article, audience)
    }
    :link(link) => @dictionary.allows_link(link.from, link.to, audience)
    :remove(_) | :unlink(_) | :skip => true  // These hold one number at most.
  }

  publishing.message_at(@feed(audience), audience, @dictionary, position)
}

// ## Times

// Returns when an entry was last updated, as far as an audience can tell, if that's known.
pub fn State.last_updated(self, audience: Audience, id: EntryId) -> Moment? {
  // A hidden entry can't be told from one that doesn't exist.
  claim if @is_valid() { succeeds == @dictionary.allows_entry(id, audience) }
  claim if fails { fails Rejection.missing }
  claim if succeeds { result == @feed(audience).time_of(id) }

  @feed(audience).last_updated(id)
}

spec fn State.dates_changes_since(self, before: State, now: Moment) -> Bool {
  dates_changes(before.school, @school, before.dictionary, @dictionary, :school, now)
    and dates_changes(before.public, @public, before.dictionary, @dictionary, :public, now)
    and dates_changes(before.archive, @archive, before.dictionary, @dictionary, :archive, now)
}

spec fn State.keeps_times_of(self, before: State) -> Bool {
  every audience: Audience {
    every id: EntryId {
      if @dictionary.approved_article(id, audience)
          == before.dictionary.approved_article(id, audience) {
        @feed(audience).time_of(id) == before.feed(audience).time_of(id)
      }
    }
  }
}

// ## Marks

pub fn State.mark_at(self, audience: Audience, position: Position) -> Text {
  // An app can resume with any mark that it's sent.
  claim if position <= @feed(audience).latest { @marks.accepts(audience, position, result) }

  @marks.mark(audience, position, @feed(audience).latest) else panic("a feed has a key at its end")
}

pub fn State.can_mark(self, audience: Audience) -> Bool {
  @marks.covers(audience, @feed(audience).latest)
}

// Gives a key to each feed that has grown since its last one.
pub fn State.cover_feeds(edit self, new_key: [u8]) {
  for audience in Audience.all { @marks.cover(audience, @feed(audience).latest, new_key) }
}

// Writes each feed's newest key again as it is.
pub fn State.rewrite_keys(edit self) {
  for audience in Audience.all { @marks.rewrite(audience, @feed(audience).latest) }
}

// ## Apps' positions

pub fn State.confirmed_position(self, audience: Audience, app: Str) -> Position {
  @confirmed.get((audience.name, app)) else 0
}

pub fn State.confirm(edit self, audience: Audience, app: Str, position: Position) {
  require position <= @feed(audience).latest

  // A confirmation is refused just if it goes back, and otherwise it's where the app will resume.
  claim succeeds == (position >= (old self).confirmed_position(audience, app))
  claim @confirmed_position(audience, app)
    == max(position, (old self).confirmed_position(audience, app))
  claim @confirmed.differs_only_at(old @confirmed, (audience.name, app))

  if position < @confirmed_position(audience, app) { fail Rejection.position }
  @confirmed.put((audience.name, app), position)
}

// Forgets that an app has confirmed anything after a position.
pub fn State.rewind(edit self, audience: Audience, app: Str, position: Position) {
  claim @confirmed_position(audience, app)
    == min(position, (old self).confirmed_position(audience, app))
  claim @confirmed.differs_only_at(old @confirmed, (audience.name, app))

  @confirmed.put((audience.name, app), min(position, @confirmed_position(audience, app)))
}

// ## Editing

// Saves an editor's entry, and returns its new revision.
pub fn State.put(edit self, entry: Entry, stamp: Stamp?, now: Moment) -> Size {
  // An editor who started from before a withdrawal, or any other change, can't overwrite it.
  claim if succeeds {
    (old @dictionary).is_start_of(entry, stamp)
      and result == entry.revision + 1
      and @dictionary.entries.row(entry.id) is some(stored)
      and Entry { ..stored, revision: entry.revision } == entry
  }

  claim if (old @dictionary).is_start_of(entry, stamp) {
    succeeds == @dictionary.has_good_links(entry)
  }

  claim @dictionary.entries.differs_only_at((old @dictionary).entries, entry.id)
  claim identical(@confirmed, old @confirmed)
  claim if succeeds and (old self).is_valid() { @dates_changes_since(old self, now) }

  @edit_entry(entry.id, now, dictionary => dictionary.put(entry, stamp))
}

// Withdraws an entry from some audiences, and returns its new revision.
pub fn State.withdraw(edit self, id: EntryId, audiences: [Audience], now: Moment) -> Size {
  // Any entry can be withdrawn, and those audiences then may see neither it nor a link to it.
  claim succeeds == ((old @dictionary).entries.row(id) is not none)
  claim every audience in audiences { not @dictionary.allows_entry(id, audience) }

  // Nothing else is taken away, and the editor is told the revision that it's now at.
  claim @dictionary.has_withdrawn(old @dictionary, id, audiences)
  claim @dictionary.entries.differs_only_at((old @dictionary).entries, id)
  claim if succeeds { @dictionary.entries.row(id)?.revision == result }
  claim identical(@confirmed, old @confirmed)
  claim if succeeds and (old self).is_valid() { @dates_changes_since(old self, now) }

  @edit_entry(id, now, dictionary => dictionary.withdraw(id, audiences))
}

// Every edit outside a batch goes through here, so that it's saved together with its steps.
fn State.edit_entry(
  edit self,
  id: EntryId,
  now: Moment,
  make_edit: fn(edit Dictionary) fails Rejection,
) -> Size {
  before = copy @dictionary
  make_edit(edit @dictionary)
  publishing.update(edit @school, :school, before, @dictionary, id, now)
  publishing.update(edit @public, :public, before, @dictionary, id, now)
  publishing.update(edit @archive, :archive, before, @dictionary, id, now)
  @dictionary.revision(id)
}

// ## Batches

pub fn State.preview(self, edits: Edits, audience: Audience) -> Difference {
  var draft = copy @dictionary

  // allow(lost-edit): a preview saves nothing.
  plan_batch(edit draft, edits).difference(audience)
}

pub fn State.apply_batch(edit self, edits: Edits, now: Moment) {
  // Each edit is from what was saved, and is stored as it was given. No other entry is touched.
  claim if succeeds and are_distinct(edits) {
    @dictionary.links_are_good_in(edits) and every change in edits {
      (old @dictionary).can_make(change) and @dictionary.has_made(old @dictionary, change)
    }
  }

  claim @dictionary.differs_only_in(old @dictionary, edits.map(change => change.id()))
  claim @dictionary.revises(old @dictionary)
  claim identical(@confirmed, old @confirmed) and identical(@marks, old @marks)
  claim @school.safely_follows(old @school)
  claim @public.safely_follows(old @public)
  claim @archive.safely_follows(old @archive)
  claim if succeeds and (old self).is_valid() { @is_valid() and @leads_on_from(old self) }
  claim if succeeds and (old self).is_valid() { @dates_changes_since(old self, now) }

  plan = plan_batch(edit @dictionary, edits)
  plan.school.publish(edit @school, now)
  plan.public.publish(edit @public, now)
  plan.archive.publish(edit @archive, now)

  proof publishing_catches_up(
    plan.school,
    old @school,
    @school,
    old @dictionary,
    @dictionary,
    :school,
  )
  proof publishing_catches_up(
    plan.public,
    old @public,
    @public,
    old @dictionary,
    @dictionary,
    :public,
  )
  proof publishing_catches_up(
    plan.archive,
    old @archive,
    @archive,
    old @dictionary,
    @dictionary,
    :archive,
  )
}
