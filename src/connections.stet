// Keeps apps from taking the connections that editors need. One that's following may be silent for
// ever, so nothing else would end those that an app has leaked.
import net
import runtime
import server/listener
import ./access { App }
import ./budget

const max_per_app = 4

// Each app's connections, oldest first, and how many there are in all.
type SocketTable { sockets: Map<Text, List<net.ConnId>> = Map(), count: Size = 0 }

shared port Sockets = SocketTable { add, remove }
default Sockets = SocketTable {}

// A connection's place in the table. It's given up however that connection ends.
pub unique type Seat { app: Text, socket: net.ConnId } cleanup Sockets.remove(app, socket)

// Closes the app's oldest connection if it has too many. Returns none if there's no room.
fn SocketTable.add(edit self, app: Str, socket: net.ConnId, most: Int) -> Seat? {
  edit open = @sockets.get_or_insert(app, [])
  if open.size >= max_per_app {
    Net.close(open.remove(0))
  } else if @count < most {
    @count += 1
  } else {
    return none
  }

  open.push(socket)
  Seat { app, socket }
}

// One that was replaced has gone already.
fn SocketTable.remove(edit self, app: Str, socket: net.ConnId) {
  edit open = @sockets[app]
  _ = open.remove(open.find(socket) else return)
  @count -= 1
}

// An app's fifth connection is always let in, so that dead ones can't keep it from its feed.
pub fn admit(app: App, socket: net.ConnId, options: listener.Options) -> Seat? {
  slots = options.effective_max_connections()
  Sockets.add(app.key(), socket, budget.max_app_connections(slots, runtime.read(:memory_limit)))
}
