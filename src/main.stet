// The command line of `shots`.
import cli
import io
import system
import ./catalog { Refusal }
import ./commands
import ./failures { Failure }
import ./pager { StoreError }
import ./shot { Edit, Fields, Name }
import ./shot_list { ListError }

// Keeps a shot list, and snapshots of how it stood at each review.
data Options {
  store: cli.File?,  // the store's folder (default: shots.store)
  command: Command,
}

type Command =
  | init(InitOptions)        // make an empty store
  | set(shot: Name, Fields)  // add a shot, or change some of its fields
  | remove(shot: Name)       // remove a shot
  | list(shots: List<Name>)  // show these shots, or all of them

data InitOptions {
  side_pages: Size = 256,  // how many pages of 4 KiB the side area may hold
}

Options is cli.Cli { store as "--store DIR", command as "COMMAND" }
InitOptions is cli.Cli

// Returns the text to print.
fn run(options: Options) -> Text {
  folder: Path = if options.store is some(named) { named.path() } else { "shots.store" }
  match options.command {
    :init(init) => {
      pager.create(folder, init.side_pages)
      ""
    }
    :set(name, fields) =>
      commands.edit_shots(folder, (edit shots) => shots.set(Edit { name, fields }))
    :remove(name) => commands.edit_shots(folder, (edit shots) => shots.remove(name))
    :list(names) => commands.list_shots(folder, names)
  }
}

fn report(failure: Failure) -> u8 {
  io.report(failure.exit_code, "shots: {system.unquoted_line(failure.message)}")
}

fn main() -> u8 {
  options = cli.read<Options>("shots") catch e { return cli.report(e) }
  output = run(options) catch e {
    return report(match e {
      Refusal(refusal) => failures.of_refusal(refusal)
      StoreError(error) => failures.of_store(error)
      ListError(error) => failures.of_list(error)
      io.Error(error) => Failure { exit_code: failures.file_trouble, message: "{error}" }
    })
  }

  io.with_stdout(print => print(output)) catch e {
    message = "the command is done, but its output was lost: {e}"
    return report(Failure { exit_code: failures.file_trouble, message })
  }

  0
}
