// After a restore or a change of audience, an app with marks ends up with just what's approved.
import sim
import server/scenarios { kill, power_loss, send_sigterm }
import /src/entries { Audience, Entry }
import /src/main { with_server }
import /src/model { approved_links, approved_texts }
import /src/samples { word }
import ./helpers/as_app { Device }
import ./helpers/as_editor { put, send_random_edit }
import ./helpers/machine { Backup, restart, restore, take_backup }

with scenarios

test "an app that read steps which a restore has lost gets no broken link, and keeps no lost text" {
  with_server(() => {
    var device = Device {}
    expect put(word(1, "wai", [:school])) == "OK 1"
    backup = take_backup()
    expect put(word(2, "karakia", [:school])) == "OK 1"
    _ = device.read()

    restore(backup)
    expect put(word(3, "awa", [:school])) == "OK 1"
    expect put(word(4, "moana", [:school], links: [3])) == "OK 1"
    _ = device.read()
    expect device.stored.texts.keys() == [1, 3, 4] and device.stored.links.values() == [(4, 3)]
  })
}

test "an archive app that's given a school token doesn't keep its restricted text" {
  with_server(() => {
    var device = Device { audience: :archive }
    expect put(word(1, "tapu", [:archive])) == "OK 1"
    expect put(word(2, "awa", [:school])) == "OK 1"
    expect put(word(3, "moana", [:school])) == "OK 1"
    _ = device.read()

    device.audience = :school
    _ = device.read()
    expect device.stored.texts.keys() == [2, 3]
  })
}

// A model of the server's data. `history` has each edit that made a difference to an audience, by a
// number that no other edit has, even after a restore.
type Timeline { records: Map<Int, Entry> = Map(), history: List<(Audience, Int)> = [] }

fn Timeline.make_edit(edit self, number: Int) {
  before = copy @records
  _ = send_random_edit(edit @records)
  for audience in Audience.all {
    if approved_texts(before, audience) != approved_texts(@records, audience)
        or approved_links(before, audience) != approved_links(@records, audience) {
      @history.push((audience, number))
    }
  }
}

// A device, and the edits that its feed had when it was sent the last step that it applied.
type Reader { device: Device, built_from: List<(Audience, Int)> = [] }

fn Reader.read(edit self, timeline: Timeline, most: Size) {
  history = timeline.history.filter(change => change.0 == @device.audience)
  is_stale = not @built_from.all(change => history.has(change))
  reached = if is_stale { 0 } else { @device.stored.position }
  expect @device.read(most) == is_stale
  if is_stale { @built_from = [] }
  if @device.stored.position > reached { @built_from = history }
}

fn Reader.catch_up(edit self, timeline: Timeline) {
  @read(timeline, 1_000)
  expect @device.stored.texts == approved_texts(timeline.records, @device.audience)
  expect @device.stored.links.values().sorted()
    == approved_links(timeline.records, @device.audience)
}

// The first backup is empty, so restoring it makes another dictionary.
test "whatever is restored, an app gets just what's approved, and starts over just if it must" (
  audience: Audience,
) {
  set_time_limit(120s)
  with_server(() => {
    var timeline = Timeline {}
    var backups: List<(Backup, Timeline)> = [(take_backup(), timeline)]
    var readers = List.filled(2, Reader { device: Device { audience } })
    for number in 0..40 {
      edit reader = readers[Sim.below(2)]
      match Sim.below(16) {
        0..=5 => timeline.make_edit(number)
        6..=8 => reader.read(timeline, Sim.below(4))
        9..=10 => reader.catch_up(timeline)
        11 => reader.device.audience = Audience.all[Sim.below(3)]
        12 => backups.push((take_backup(), timeline))
        13 => {
          match Sim.below(3) {
            0 => kill()
            1 => power_loss()
            else => send_sigterm()
          }

          backups.push((take_backup(), timeline))
          restart()
        }
        else => {
          (files, earlier) = backups[Sim.below(backups.size)]
          restore(files)
          timeline = earlier
        }
      }
    }

    for edit reader in readers { reader.catch_up(timeline) }
  })
}
