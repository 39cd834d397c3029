// Handles one connection, from its start to its end.
import net
import tasks
import server/listener
import ./access { Keyring }
import ./apps
import ./budget
import ./connections
import ./editors
import ./rejection { Rejection }
import ./wire

const max_hello_size = 1_024
const hello_timeout = 10s

pub const options: listener.Options = listener.Options {
  idle_timeout: 30m,
  read_timeout: 60s,
  request_read_timeout: 60s,
  shutdown_timeout: 4s,
  behind_proxy: true,  // Or apps could use up the share of an address that editors have too.
  files_per_connection: 0,
  memory_per_connection: budget.memory_per_slot,
  limits: tasks.Limits { cpu: :per_slice(10s), memory: budget.max_memory_per_connection },
}

pub fn handle_connection(edit connection: listener.Connection, keyring: Keyring) {
  connection.idle_timeout = hello_timeout
  connection.mark_idle()
  hello = connection.read_line(max_hello_size)
  client = keyring.sign_in(connection.socket, hello) catch rejection {
    return wire.send_line(edit connection, rejection.reply())
  }

  var seat: connections.Seat? = none
  if client is :app(app) {
    seat = connections.admit(app, connection.socket, options)
    if seat is none {
      return wire.send_line(edit connection, Rejection.busy.reply())
    }
  }

  connection.idle_timeout = options.idle_timeout
  wire.send_line(edit connection, "OK")
  match client {
    :editor(editor) => editors.serve(edit connection, editor, keyring)
    :app(app) => apps.serve(edit connection, app)
  }
}

// The listener calls this whenever a connection ends, unless handle_connection returned normally.
pub fn send_goodbye(socket: net.Conn, reason: listener.EndReason) {
  match reason {
    :full => _ = Net.write(socket, "ERR busy\n")
    :too_long => _ = Net.write(socket, "ERR too_long\n")
    :draining | :idle | :stopped(_) | :closed | :aborted => {}
  }
}
