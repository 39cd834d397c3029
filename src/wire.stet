// Lines and words, as editors and apps both use them.
import server/listener
import ./entries { EntryId }
import ./rejection { Rejection }

// Sends bytes at once, even if more requests are waiting.
pub fn send_now(edit connection: listener.Connection, bytes: [u8]) {
  connection.send(bytes)
  connection.flush()
}

pub fn send_line(edit connection: listener.Connection, line: Str) {
  send_now(edit connection, "{line}\n")
}

pub fn words(line: [u8]) -> List<Str> { (line.utf8() else fail Rejection.unknown).words().list() }

pub fn parse_number(word: Str) -> Int {
  word.parse_digits(10) else fail Rejection.invalid("expected a number")
}

pub fn parse_id(word: Str) -> EntryId {
  EntryId.of(parse_number(word)) else fail Rejection.invalid("the id is out of range")
}
