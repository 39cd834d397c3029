// Where each app has read to. An app may be on several connections, as after a reconnect, and they
// all share its one confirmed position.
import server/rate
import server/slots
import ./access { App }
import ./feed { Position }
import ./rejection { Rejection }
import ./saving { Change, save, save_urgently }
import ./state { database }

// An app starts a new round each time that it says where its copy is. What it read in an earlier
// round may have been lost, and can no longer be confirmed.
pub type Round = Size

// Where a connection starts to follow its feed.
pub data Start { round: Round, position: Position }

// These aren't in the store, so that an app can start a round while the disk is bad. No connection
// outlasts the process, so they needn't be saved.
type RoundTable { rounds: Map<Text, Round> = Map() }

shared port Rounds = RoundTable { current, start }
default Rounds = RoundTable {}

fn RoundTable.current(self, app: Str) -> Round { @rounds.get(app) else 0 }

fn RoundTable.start(edit self, app: Str) -> Round {
  round = @current(app) + 1
  @rounds[app] = round
  round
}

// Starts from the position that the app last confirmed.
pub fn resume(app: App) -> Start {
  in_turn(app, () => Start { round: Rounds.current(app.key()), position: confirmed_by(app) })
}

// Starts from the position that the app says its copy is at.
pub fn start_at(app: App, position: Position) -> Start {
  if position > database.state().feed(app.audience).latest { fail Rejection.position }
  in_turn(app, () => {
    round = Rounds.start(app.key())

    // An app that goes back has lost what it confirmed, so a later FOLLOW mustn't resume past that.
    if position < confirmed_by(app) {
      save_position(app, (state, _) => state.rewind(app.audience, app.name, position))
    }

    Start { round, position }
  })
}

pub fn confirm(app: App, round: Round, position: Position) {
  in_turn(app, () => {
    if round != Rounds.current(app.key()) { fail Rejection.position }
    save_position(app, (state, _) => state.confirm(app.audience, app.name, position))
  })
}

// Withdrawals need the store's reserve, so each app gets only this much of it.
const reserve_share = rate.Rate { name: "positions saved in the reserve", n: 100, per: 24h }

fn save_position(app: App, apply: Change<()>) fails Rejection {
  save(apply) catch :down {
    if not rate.spend(reserve_share, app.key(), 1) { fail Rejection.down }
    save_urgently(apply)
  }
}

fn confirmed_by(app: App) -> Position {
  database.state().confirmed_position(app.audience, app.name)
}

// An app's connections take turns, so that no round starts while a confirmation is being saved.
fn in_turn<T>(app: App, work: fn() -> T fails Rejection) -> T fails Rejection {
  slots.run_when_free(app.key(), () => 1, forever, work) else fail Rejection.down
}
