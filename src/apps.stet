// An app's side of the protocol.
import server/listener
import ./access { App }
import ./rejection { Rejection }
import ./wire

const max_line_size = 256

pub fn serve(edit connection: listener.Connection, _app: App) {
  connection.mark_idle()
  _ = connection.read_line(max_line_size)
  wire.send_line(edit connection, Rejection.unknown.reply())
}
