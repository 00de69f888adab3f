// Helpers that look at a store's files, or tamper with them.
import server/scenarios { CommandResult, read_file_bytes, run_command, write_file }
import /src/main { failure }

pub const file_names: List<Text> = ["live", "side", "catalog"]

// Returns those of a store's files that are there, by name.
pub fn store_files(store: Str = "shots.store") -> Map<Text, List<u8>> {
  Map.of_pairs(file_names.filter_map(name => (copy name, try read_file_bytes("{store}/{name}"))))
}

pub fn store_file(name: Str, store: Str = "shots.store") -> List<u8> {
  copy store_files(store)[name]
}

pub fn write_store_file(name: Str, contents: [u8], store: Str = "shots.store") {
  write_file("{store}/{name}", contents)
}

// Returns the live file in the blocks that a disk writes whole, and zeros after its end.
pub fn live_blocks(store: Str) -> List<List<u8>> {
  var live = store_file("live", store)
  live.grow_to(8 * 4096, 0)
  live.chunks(512).map(block => copy block)
}

pub type Damage = flipped_bit | cut_short | emptied

pub fn damage_file(name: Str, damage: Damage) {
  var contents = store_file(name)
  match damage {
    // The last byte of a page is padding, so only the checksum can notice.
    :flipped_bit => contents[contents.size - 1] ^= 1
    :cut_short => _ = contents.pop()
    :emptied => contents.clear()
  }

  write_store_file(name, contents)
}

pub const every_read: List<Text> = [
  "list",
  "list --at r1",
  "list --at r2",
  "list --at r3",
  "list --at r4",
]

// Returns all that a store shows.
pub fn views_of(store: Str) -> List<CommandResult> {
  every_read.map(read => run_command("--store {store} {read}"))
}

// Runs a command on a copy of a store, and returns its result and what the copy then shows. The
// copy is left in the folder "rehearsal".
pub fn rehearse(store: Str, command: Str) -> (CommandResult, List<CommandResult>) {
  for name in file_names { write_store_file(name, store_file(name, store), "rehearsal") }
  (run_command("--store rehearsal {command}"), views_of("rehearsal"))
}

// Checks that an edit and its dry run are refused alike, and change nothing.
pub fn expect_refused(command: Str, exit_code: Int, message: Str) {
  before = store_files()
  for flag in ["--dry-run", ""] {
    expect run_command("{command} {flag}") == failure(exit_code, message)
    expect store_files() == before
  }
}

// Kills an edit just after its commit, before it has written a page. Its first write is the
// catalog's.
pub fn kill_after_commit(command: Str) {
  _ = simulate(replay: "crash(Disk.write_at, 2)", () => run_command(command))
}

// Faults to replay in a command that changes the side file. It syncs the folder as it opens the
// store, the new catalog and the folder again as it commits, and then `side`, and then `live`.
pub const side_sync_fails = "error(Disk.sync_yielding, 4, failed(other))"
pub const live_sync_fails = "error(Disk.sync_yielding, 5, failed(other))"

// Runs an edit that's committed, but that warns of a failure in this file as it's put in place.
pub fn expect_left_waiting(command: Str, file_name: Str) {
  warning = run_command(command).stderr
  expect warning.contains("the edit is saved") and warning.contains("shots.store/{file_name}")
}
