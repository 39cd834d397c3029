// A stamp says which version of an entry a reply to GET showed. Its revision alone can't, since the
// same ones are given out again after a restore.
import codec
import format
import json { Json }
import sha256
import ./entries { Entry, EntryId }

const digest_size = 16

// The id and the revision are here so that the server can tell if an editor has changed the
// entry's.
pub data Stamp { id: EntryId, revision: Size, digest: List<u8> }

// It depends on nothing but the entry, so a restart doesn't change it.
pub fn stamp_of(entry: Entry) -> Stamp {
  hash = sha256.sha256(json.encode(entry))
  Stamp { id: entry.id, revision: entry.revision, digest: copy hash[..digest_size] }
}

// Whether a PUT has the id and the revision of the reply that this stamp came with.
pub fn Stamp.applies_to(self, entry: Entry) -> Bool {
  @id == entry.id and @revision == entry.revision
}

pub Stamp is Shown {
  fn text(self) -> Text { "{@id}x{@revision}x{codec.hex(@digest)}" }
}

pub Stamp is FromText {
  misfit = "must be as GET gave it"

  fn read(text: Str) -> Stamp? {
    [id, revision, hex] = text.split('x').list() else return none
    digest = try codec.from_hex(hex)
    if digest.size != digest_size { return none }
    Stamp {
      id: try EntryId.of(try id.parse_digits(10)),
      revision: try Size.of(try revision.parse_digits(10)),
      digest,
    }
  }
}

// An entry as GET gives it and PUT takes it.
pub data StampedEntry is Json { entry: format.Flat<Entry>, stamp: Stamp? = none }

pub fn stamped(take entry: Entry) -> StampedEntry {
  StampedEntry { stamp: stamp_of(entry), entry: format.Flat(entry) }
}
