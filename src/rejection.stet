// Why a request was rejected. README.md explains each reply.
import ./entries { EntryId }

pub type Rejection =
  | denied  // The first line isn't a HELLO with a token for that role.
  | busy  // The server has no room, or this address has tried too many wrong tokens.
  | unknown  // There's no such command, or it has the wrong number of arguments.
  | invalid(why: Text)  // An argument is malformed or out of range.
  | missing  // There's no such entry.
  | conflict(now: Size)  // The entry isn't at the revision that the editor started from.
  | bad_link(to: EntryId)  // A link is to its own entry, to no entry, or is listed twice.
  | crowded(to: EntryId)  // Too many entries already link to that one.
  | position  // The app can't have read that far, or has since said that it's somewhere else.
  | stale  // The app's mark isn't one that this feed has sent for that position.
  | down  // The change couldn't be saved, or it isn't known whether it was.

pub fn Rejection.reply(self) -> Text {
  match self {
    :denied => "ERR denied"
    :busy => "ERR busy"
    :unknown => "ERR unknown"
    :invalid(why) => "ERR invalid {why}"
    :missing => "ERR missing"
    :conflict(now) => "ERR conflict {now}"
    :bad_link(to) => "ERR bad_link {to}"
    :crowded(to) => "ERR crowded {to}"
    :position => "ERR position"
    :stale => "ERR stale"
    :down => "ERR down"
  }
}
