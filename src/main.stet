// The command line of `shots`.
import cli
import io
import system
import ./catalog { Refusal }
import ./commands
import ./failures { Failure }
import ./pager { StoreError }
import ./shot { Edit, Fields, Name }
import ./shot_list { ListError }
import ./spreadsheet { BadSheet }

// No command writes to the store in another way, so the claims of these functions cover them all.
claim never uses files except [
  files.read,
  io.Folder.lock,
  io.File.lock,
  io.File.unlock,
  pager.create,
  pager.open_to_write,
  pager.Pager.commit,
  pager.Pager.checkpoint,
  pager.Pager.finish_shrink,
]

// Keeps a shot list, and snapshots of how it stood at each review.
data Options {
  store: cli.File?,  // the store's folder (default: shots.store)
  command: Command,
}

type Command =
  | init(InitOptions)  // make an empty store
  | set(shot: Name, Fields, EditOptions)  // add a shot, or change some of its fields
  | remove(shot: Name, EditOptions)  // remove a shot
  | import_csv(file: cli.File, EditOptions)  // set many shots from a CSV file, as one edit
  | list(shots: List<Name>, ListOptions)  // show these shots, or all of them
  | diff(snapshot: Name, shots: List<Name>, DiffOptions)  // show what changed since a snapshot
  | restore(RestoreOptions, EditOptions)  // put shots back as they stood in a snapshot
  | snapshot(name: Name, SnapshotOptions)  // keep the shot list as it stands now
  | snapshots  // show the snapshots, and what each costs
  | protect(snapshot: Name)  // refuse edits rather than give up this snapshot
  | unprotect(snapshot: Name)  // let a snapshot be given up or dropped
  | priority(snapshot: Name, priority: Int)  // change a snapshot's priority
  | drop(snapshot: Name)  // delete a snapshot, and free the copies that only it needs
  | grow(side_pages: Size)  // raise the side area's limit to this many pages
  | shrink(side_pages: Size)  // lower that limit, and give the disk space back

data InitOptions {
  side_pages: Size = 256,  // how many pages of 4 KiB the side area may hold
}

data EditOptions {
  dry_run: Bool,  // only show what would change, and which snapshots would be given up
}

data ListOptions {
  at: Name?,  // show them as they stood in this snapshot
}

data DiffOptions {
  to: Name?,  // compare with this snapshot, and not with today's list
}

data RestoreOptions {
  source: Name,
  shots: List<Name>,
  all: Bool,  // put the whole list back
} where all == shots.is_empty(), "name some shots or give --all, but not both"

data SnapshotOptions {
  priority: Int = 0,  // snapshots with a lower priority are given up first
  protect: Bool,      // refuse edits rather than give up this snapshot
}

Options is cli.Cli { store as "--store DIR", command as "COMMAND" }
Command is cli.Cli { import_csv as "import" }
InitOptions is cli.Cli
EditOptions is cli.Cli
ListOptions is cli.Cli { at as "--at SNAPSHOT" }
DiffOptions is cli.Cli { to as "--to SNAPSHOT" }
RestoreOptions is cli.Cli { source as "SNAPSHOT", shots as "SHOTS" }
SnapshotOptions is cli.Cli

// Returns the text to print.
fn run(options: Options) -> Text {
  folder: Path = if options.store is some(named) { named.path() } else { "shots.store" }
  match options.command {
    :init(init) => {
      pager.create(folder, init.side_pages)
      ""
    }
    :set(name, fields, mode) =>
      commands.edit_shots(folder, mode.dry_run, (edit shots) => shots.set(Edit { name, fields }))
    :remove(name, mode) =>
      commands.edit_shots(folder, mode.dry_run, (edit shots) => shots.remove(name))
    :import_csv(file, mode) => commands.import_shots(folder, mode.dry_run, file.path())
    :list(names, list) => commands.list_shots(folder, names, list.at)
    :diff(snapshot, names, diff) => commands.diff_shots(folder, snapshot, names, diff.to)
    :restore(restore, mode) =>
      commands.restore_shots(folder, mode.dry_run, restore.source, restore.shots)
    :snapshot(name, snapshot) => commands.change_catalog(folder, (edit catalog) => {
      catalog.take_snapshot(name, Clock.now(), snapshot.priority, snapshot.protect)
    })
    :snapshots => commands.list_snapshots(folder)
    :protect(name) =>
      commands.change_catalog(folder, (edit catalog) => catalog.set_protection(name, true))
    :unprotect(name) =>
      commands.change_catalog(folder, (edit catalog) => catalog.set_protection(name, false))
    :priority(name, priority) =>
      commands.change_catalog(folder, (edit catalog) => catalog.set_priority(name, priority))
    :drop(name) => commands.drop_snapshot(folder, name)
    :grow(pages) => commands.change_catalog(folder, (edit catalog) => catalog.grow(pages))
    :shrink(pages) => commands.shrink_side_area(folder, pages)
  }
}

fn report(failure: Failure) -> u8 {
  io.report(failure.exit_code, "shots: {system.unquoted_line(failure.message)}")
}

fn main() -> u8 {
  options = cli.read<Options>("shots") catch e { return cli.report(e) }
  output = run(options) catch e {
    return report(match e {
      Refusal(refusal) => failures.of_refusal(refusal)
      StoreError(error) => failures.of_store(error)
      ListError(error) => failures.of_list(error)
      BadSheet(error) => failures.of_sheet(error)
      io.Error(error) => Failure { exit_code: failures.exit_file_trouble, message: "{error}" }
    })
  }

  io.with_stdout(print => print(output)) catch e {
    message = "the command is done, but its output was lost: {e}"
    return report(Failure { exit_code: failures.exit_file_trouble, message })
  }

  0
}
