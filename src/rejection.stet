// Why a request was rejected. README.md explains each reply.
import ./entries { EntryId }

pub type Rejection =
  | denied  // The first line isn't a HELLO with a token for that role.
  | busy  // The server has no room, or this address has tried too many wrong tokens.
  | unknown  // There's no such command, or it has the wrong number of arguments.
  | invalid(why: Text)  // An argument is malformed or out of range.
  | missing  // There's no such entry, or the app may not see it.
  | conflict(now: Size)  // The saved entry has another revision, or another stamp, than the PUT.
  | bad_link(to: EntryId)  // A link is to its own entry, to no entry, or is listed twice.
  | crowded(to: EntryId)  // Too many entries already link to that one.
  | entry(id: EntryId, reason: Rejection)  // One of a batch's edits has one of the four above.
  | too_big  // A batch would rewrite too much, or add too many steps to a feed.
  | batch  // A batch is already open, or isn't open.
  | spoiled  // One of the batch's edits couldn't be held.
  | position  // The app can't have read that far, or has since said that it's somewhere else.
  | stale  // The app's mark isn't one that this feed has sent for that position.
  | down  // The change couldn't be saved, or it isn't known whether it was.

pub fn Rejection.reply(self) -> Text { "ERR {@words()}" }

fn Rejection.words(self) -> Text {
  match self {
    :denied => "denied"
    :busy => "busy"
    :unknown => "unknown"
    :invalid(why) => "invalid {why}"
    :missing => "missing"
    :conflict(now) => "conflict {now}"
    :bad_link(to) => "bad_link {to}"
    :crowded(to) => "crowded {to}"
    :entry(id, reason) => "entry {id} {reason.words()}"
    :too_big => "too_big"
    :batch => "batch"
    :spoiled => "spoiled"
    :position => "position"
    :stale => "stale"
    :down => "down"
  }
}
