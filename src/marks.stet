// Marks tell a copy that was built from this feed from one that wasn't.
//
// Each change that adds steps to a feed saves a random key with them, under the position where the
// feed then ends. So a restore that loses steps loses their key too, and no later change makes the
// same one. A step is marked with the feed's newest key and not its own, since what's sent for an
// old step depends on the later ones.
import codec
import sha256
import server/store
import ./entries { Audience }
import ./feed { Position }

pub const key_size = 16
const code_size = 16

// No key leaves this module. It's told nothing of the dictionary, so a mark can't hint at that.
pub type Marks {
  keys: store.Table<(Text, Position), List<u8>> = store.Table(),  // By audience and position.
}

pub Marks is store.Tables

pub fn Marks.new() -> Marks { Marks {} }

// Whether the steps of a feed that ends at `latest` can be marked.
pub fn Marks.covers(self, audience: Audience, latest: Position) -> Bool {
  latest == 0 or @keys.has((audience.name, latest))
}

pub fn Marks.cover(edit self, audience: Audience, latest: Position, new_key: [u8]) {
  if not @covers(audience, latest) { @keys.insert((audience.name, latest), new_key) }
}

// Writes a key again as it is, if there is one.
pub fn Marks.rewrite(edit self, audience: Audience, latest: Position) {
  if @keys.get((audience.name, latest)) is some(key) { @keys.put((audience.name, latest), key) }
}

// No key has been lost or changed since `before`.
pub spec fn Marks.keeps_keys_of(self, before: Marks) -> Bool {
  every at: (Text, Position) {
    if before.keys.row(at) is some(key) { @keys.row(at) == key }
  }
}

// Returns the mark for a step that's sent while its feed ends at `latest`, or none if there's no
// key for that.
pub fn Marks.mark(self, audience: Audience, position: Position, latest: Position) -> Text? {
  claim if latest > 0 { (result is not none) == @covers(audience, latest) }

  key = try @keys.get((audience.name, latest))
  code = sha256.hmac_bytes(key, "{audience.name} {position} {latest}")
  "{latest}x{codec.hex(code[..code_size])}"
}

// Whether a copy with this position and mark can go on reading an audience's feed.
pub fn Marks.accepts(self, audience: Audience, position: Position, mark: Str) -> Bool {
  // Past position 0, it takes just the marks that this feed's keys give for that very position.
  claim result
    == (position == 0 or any latest: Position {
      position <= latest and @mark(audience, position, latest) == Text(mark)
    })

  if position == 0 { return true }
  latest = Position.of(mark.cut('x').0.parse_digits(10) else return false) else return false
  position <= latest and @mark(audience, position, latest) is some(sent) and sent == mark
}

// `State.rules` has the proof that every change keeps the keys.
pub proof fn a_mark_stays_good(
  before: Marks,
  after: Marks,
  audience: Audience,
  position: Position,
  latest: Position,
) {
  require after.keeps_keys_of(before), position <= latest
  claim if before.mark(audience, position, latest) is some(sent) {
    after.accepts(audience, position, sent) and after.mark(audience, position, latest) == sent
  }
}
