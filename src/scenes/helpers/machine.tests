// What happens to the server's machine: its process, its disk and its clock.
import time
import server/scenarios {
  checkpoint, close, main_host, remove_file, send_sigterm, start, write_file,
}
import /src/samples { word }
import ./as_editor { put, sign_in_editor }

// Starts the server again, and signs the editor back in.
pub fn restart() {
  start([])
  close("editor")
  sign_in_editor("editor")
}

// Takes all of the disk's free space, and saves entries that no audience sees until the store has
// filled its own files too. `set_disk_fault(:full)` would also fail a write to the store's reserve.
pub fn fill_disk() {
  main_host().edit_disk(disk => { disk.free_bytes = 0 })
  for id in 1_000..2_000 {
    reply = put(word(id, "kupu", [], senses: ["a".repeat(4000)]))
    if reply == "ERR down" { return }
    expect reply == "OK 1"
  }

  panic("the disk never filled")
}

// Moves the server's clock on to the start of a minute, and returns what UPDATED gives for that.
// Each line that's sent then takes a tenth of a second.
pub fn next_minute() -> Text {
  now = Moment.from_ms(checkpoint().at)
  next = (now + 2s).round_up(1m)
  scenarios.move_clock(next - now)
  "OK {time.format(next).replace(".000", "")}"
}

// ## Backups

pub type Backup = Map<Text, List<u8>>

// Copies the data folder, whether or not the server is running.
pub fn take_backup() -> Backup {
  var files = main_host().edit_disk(disk => disk.files)
  files.retain((path, _) => path.starts_with("data/"))
  files
}

// Stops the server, and replaces its data.
pub fn put_back(backup: Backup) {
  send_sigterm()
  for path in take_backup().keys() { remove_file(path) }
  for path, contents in backup { write_file(path, contents) }
}

pub fn restore(backup: Backup) {
  put_back(backup)
  restart()
}
