// feeds --listen HOST:PORT [--data DIR]
//
// Gives each dictionary app a feed of what its audience may see. README.md has the protocol.
import cli
import net
import system
import tasks
import server/listener
import server/saved_state
import ./access { Keyring }
import ./dictionary { Dictionary }
import ./editors
import ./no_hints  // so that it's proved
import ./positions
import ./room
import ./saving
import ./state { database, State }
import ./talk

// Only a signed-in editor changes the dictionary, and only an app's FOLLOW moves its position back.
claim never uses Dictionary.put except [editors.serve]
claim never uses Dictionary.withdraw except [editors.serve]
claim never uses Dictionary.edit_all except [editors.serve]
claim never uses State.rewind except [positions.start_at]

// An edit that runs out of memory can't take its editor's connection with it.
claim before Dictionary.put(_, _, _) inside room.unless_stopped { true }
claim before Dictionary.withdraw(_, _, _) inside room.unless_stopped { true }
claim before Dictionary.edit_all(_, _) inside room.unless_stopped { true }

data Options is cli.Cli {
  listen: net.Address,  // where editors and apps connect
  data: cli.File?,      // the folder that holds the dictionary and its feeds (data by default)
}

fn run_listener(address: net.Address, keyring: Keyring) {
  has_listened = listener.serve(
    address.host,
    address.port,
    talk.options,
    port => Console.line("listening on {address.line_with_port(port)}"),
    connection => talk.handle_connection(edit connection, keyring),
    talk.send_goodbye,
  )
  if not has_listened { tasks.quit(1) }
}

// The exit code is 2 for a bad setting, 3 if the data is in use, 4 if it's damaged, and 1 for any
// other failure.
fn main() {
  system.private_file_modes()  // so that this machine's other users can't read what it saves
  options = cli.read<Options>("feeds")
  keyring = access.read_keyring()
  data: Path = options.data?.path() else "data"
  with saved_state.Store = database.open_in(data, saving.store_options) {
    saving.prepare_marks()
    database.upkeep().run(() => run_listener(options.listen, keyring))
  }
}
