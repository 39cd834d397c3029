// Keeps one app from taking every connection that the server has room for. One that's following may
// be silent for ever, so nothing else would end those that an app has leaked.
import net
import ./access { App }

const max_per_app = 4

// Each app's connections, oldest first.
type SocketTable { sockets: Map<Text, List<net.ConnId>> = Map() }

shared port Sockets = SocketTable { add }
default Sockets = SocketTable {}

// Returns the connection that this one replaces, if the app has too many.
fn SocketTable.add(edit self, app: Str, socket: net.ConnId) -> net.ConnId? {
  edit open = @sockets.get_or_insert(app, [])
  open.retain(earlier => Net.is_open(earlier))
  open.push(socket)
  if open.size > max_per_app { open.remove(0) } else { none }
}

// The newest connection is always let in, so that dead ones can't keep an app from its feed.
pub fn admit(app: App, socket: net.ConnId) {
  if Sockets.add(app.key(), socket) is some(oldest) { Net.close(oldest) }
}
