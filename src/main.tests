// Runs the real main on a simulated machine. The tests here are of the command line itself, and the
// rest are in scenes/, with a file for each topic.
import server/scenarios { CommandResult, run_command, start_command }

pub fn with_tool(scene: fn()) { scenarios.run(main, autostart: false, scene) }

// Runs a command that has to succeed, and returns what it printed.
pub fn ok(arguments: Str) -> Text {
  outcome = run_command(arguments)
  expect outcome.stderr == "" and outcome.exit_code == 0
  outcome.stdout
}

pub fn failure(exit_code: Int, message: Str) -> CommandResult {
  CommandResult { exit_code, stderr: "shots: {message}\n" }
}

pub const no_differences = "0 added, 0 removed, 0 changed\n"

// Returns the words of each line of a command's table, after the heading.
pub fn rows_of(command: Str) -> List<List<Text>> {
  ok(command).lines()[1..].map(line => line.words().map(word => copy word))
}

test "shots are added, edited, listed and removed" with scenarios {
  with_tool(() => {
    _ = ok("init")
    _ = ok("set SH020 --status layout --frames 120")
    _ = ok("set SH010 --artist Chloé --note flou")
    _ = ok("set SH010 --status anim --frames 48")
    expect ok("list") == """
      shot   status  artist  frames  note
      SH010  anim    Chloé       48  flou
      SH020  layout             120

      """
    expect ok("list SH020").lines().size == 2
    _ = ok("remove SH020")
    expect run_command("list SH020") == failure(1, "there's no shot named SH020")
    expect run_command("remove SH020") == failure(1, "there's no shot named SH020")
  })
}

test "a store has to be made once, and only once" with scenarios {
  with_tool(() => {
    expect run_command("--store film set a")
      == failure(1, "there's no store here: name one with --store, or make one with init")
    _ = ok("--store film init")
    _ = ok("--store film set a")
    expect run_command("--store film init") == failure(1, "the folder already has a store's files")
    expect run_command("list").exit_code == 1
  })
}

test "bad values are refused" with scenarios {
  with_tool(() => {
    expect run_command("init --side-pages -1").exit_code == 2
    _ = ok("init")
    expect run_command("set a --frames -1").exit_code == 2
    expect run_command("set ' a'").exit_code == 2
    expect run_command("set a --note {"x".repeat(4096)}")
      == failure(1, "a would take over 4094 bytes, and not fit in a page")
    expect ok("list").lines().size == 1
  })
}

test "a reader that goes away ends the tool with 141" with scenarios {
  with_tool(() => {
    _ = ok("init")
    process = start_command("list")
    process.close_output()
    expect process.wait_for_exit(1m) == 141
  })
}
