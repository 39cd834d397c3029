// A client's connection, which a scene knows by a name of its choosing.
import server/scenarios { write_bytes }

pub fn sign_in(connection: Str, role: Str, name: Str) {
  expect send(connection, "HELLO {role} secret-token-of-{name}") == "OK"
}

// Sends a line on the named connection, which stays open, and returns the lines that come back.
pub fn send(connection: Str, line: Str) -> Text {
  write_bytes(connection, "{line}\n", 5s).bytes().utf8_lossy().trim_end()
}

pub fn receive(connection: Str) -> Text {
  write_bytes(connection, "", 1s).bytes().utf8_lossy().trim_end()
}
