// These tests run the real main on a simulated machine.
import server/scenarios { CommandResult, run_command, start_command, write_file }
import ./scenes/samples { init_three_pages, init_two_reviews, init_wrong_import }
import ./scenes/store { damage_file, expect_refused, rehearse, store_file, store_files }

pub fn with_tool(scene: fn()) { scenarios.run(main, autostart: false, scene) }

// Runs a command that has to succeed, and returns what it printed.
pub fn ok(arguments: Str) -> Text {
  outcome = run_command(arguments)
  expect outcome.stderr == "" and outcome.exit_code == 0
  outcome.stdout
}

pub fn failure(exit_code: Int, message: Str) -> CommandResult {
  CommandResult { exit_code, stderr: "shots: {message}\n" }
}

pub const no_differences = "0 added, 0 removed, 0 changed\n"

// Returns the words of each line of a command's table, after the heading.
pub fn rows_of(command: Str) -> List<List<Text>> {
  ok(command).lines()[1..].map(line => line.words().map(word => copy word))
}

test "shots are added, edited, listed and removed" with scenarios {
  with_tool(() => {
    _ = ok("init")
    _ = ok("set SH020 --status layout --frames 120")
    _ = ok("set SH010 --artist Chloé --note flou")
    _ = ok("set SH010 --status anim --frames 48")
    expect ok("list") == """
      shot   status  artist  frames  note
      SH010  anim    Chloé       48  flou
      SH020  layout             120

      """
    expect ok("list SH020").lines().size == 2
    _ = ok("remove SH020")
    expect run_command("list SH020") == failure(1, "there's no shot named SH020")
    expect run_command("remove SH020") == failure(1, "there's no shot named SH020")
  })
}

test "an import is one edit, which happens whole or not at all" with scenarios {
  with_tool(() => {
    init_three_pages(1)
    _ = ok("snapshot r1 --protect")
    before = ok("list")
    write_file("bad.csv", "shot;frames\na;1\nb;many\n")
    expect run_command("import bad.csv")
      == failure(1, "line 3: frames must be a whole number, from 0 up")
    write_file("two-pages.csv", "shot;frames\na;1\nb;2\n")
    expect run_command("import two-pages.csv").exit_code == 4
    expect run_command("import missing.csv").exit_code == 3
    expect ok("list") == before

    // The row for b changes nothing, so it needs no copy.
    write_file("one-page.csv", "shot;frames\na;111\nb;0\n")
    _ = ok("import one-page.csv")
    expect ok("list a").contains("111") and ok("list --at r1") == before
  })
}

test "an import goes back to the first page with room, and so keeps a review" with scenarios {
  protection = each("", "--protect")
  with_tool(() => {
    for command in [
      "init --side-pages 2",
      "set A --note {"x".repeat(2800)}",
      "set B --note {"x".repeat(2000)}",
      "set C --note {"x".repeat(2000)}",
      "snapshot lun {protection}",
      "set A --status ok",
    ] {
      _ = ok(command)
    }

    write_file("new.csv", "shot,note\nD,{"x".repeat(1000)}\nE,{"x".repeat(100)}\n")
    expect ok("import new.csv") == ""
    expect ok("diff lun") == """
      shot  change   field   before  after
      A     changed  status          ok
      D     added
      E     added
      2 added, 0 removed, 1 changed

      """
  })
}

test "one import can change a shot and fill its page, beside a protected review" with scenarios {
  with_tool(() => {
    (a, b) = ("x".repeat(2800), "x".repeat(2000))
    write_file("abc.csv", "shot,note\nA,{a}\nB,{b}\nC,{b}\n")
    write_file(
      "new.csv",
      "shot,status,note\nA,ok,{a}\nD,,{"x".repeat(1000)}\nE,,{"x".repeat(100)}\n",
    )
    for command in [
      "init --side-pages 2",
      "import abc.csv",
      "snapshot lun --protect",
      "import new.csv",
    ] {
      expect ok(command) == ""
    }

    expect ok("diff lun").ends_with("2 added, 0 removed, 1 changed\n")
  })
}

test "two sheets that were joined are refused at the second header" with scenarios {
  sheet = each(
    "shot,status\nF,anim\nshot,artist\nA,Léo\n",
    "\u{feff}shot;status\r\nF;anim\r\n\u{feff}status;shot\r\nlayout;G\r\n",
  )
  with_tool(() => {
    _ = ok("init")
    write_file("joined.csv", sheet)
    expect_refused(
      "import joined.csv",
      1,
      "line 3: this is a second header. Import each sheet by itself",
    )
  })
}

test "a store has to be made once, and only once" with scenarios {
  with_tool(() => {
    expect run_command("--store film set a")
      == failure(1, "there's no store here: name one with --store, or make one with init")
    _ = ok("--store film init")
    _ = ok("--store film set a")
    expect run_command("--store film init") == failure(1, "the folder already has a store's files")
    expect run_command("list").exit_code == 1
  })
}

test "bad values are refused" with scenarios {
  with_tool(() => {
    expect run_command("init --side-pages -1").exit_code == 2
    _ = ok("init")
    expect run_command("set a --frames -1").exit_code == 2
    expect run_command("set ' a'").exit_code == 2
    expect run_command("set a --note {"x".repeat(4096)}")
      == failure(1, "a would take over 4094 bytes, and not fit in a page")
    expect ok("list").lines().size == 1
  })
}

test "a reader that goes away ends the tool with 141" with scenarios {
  with_tool(() => {
    _ = ok("init")
    process = start_command("list")
    process.close_output()
    expect process.wait_for_exit(1m) == 141
  })
}

test "a diff compares a review with today's list, or with any review" with scenarios {
  with_tool(() => {
    init_two_reviews()
    forward = ok("diff lun")
    expect forward == """
      shot   change   field   before  after
      SH010  changed  status  layout  anim
      SH010  changed  frames  48      60
      SH020  removed
      SH030  added
      1 added, 1 removed, 1 changed

      """
    _ = ok("remove SH040")
    expect ok("diff lun --to mar") == forward and ok("diff lun --to lun") == no_differences
    expect ok("diff mar --to lun") == """
      shot   change   field   before  after
      SH010  changed  status  anim    layout
      SH010  changed  frames  60      48
      SH020  added
      SH030  removed
      1 added, 1 removed, 1 changed

      """
  })
}

test "a diff counts each named shot once, and refuses what it can't find" with scenarios {
  with_tool(() => {
    init_two_reviews()
    expect ok("diff lun SH030 SH040 SH020 SH030") == """
      shot   change   field  before  after
      SH020  removed
      SH030  added
      1 added, 1 removed, 0 changed

      """
    expect ok("diff lun SH040") == no_differences
    expect run_command("diff mar SH010 SH020") == failure(1, "there's no shot named SH020")
    for command in ["diff mer", "diff lun --to mer"] {
      expect run_command(command) == failure(1, "there's no snapshot named mer")
    }
  })
}

test "fields differ byte for byte, even if they print alike" with scenarios {
  with_tool(() => {
    write_file("lun.csv", "shot;artist;note\na;L\u{e9}o;\"x\ny\"\n")
    write_file("mar.csv", "shot;artist;note\na;Le\u{301}o;x\ty\n")
    for command in ["init", "import lun.csv", "snapshot lun", "import mar.csv"] { _ = ok(command) }
    expect ok("diff lun") == """
      shot  change   field   before  after
      a     changed  artist  L\u{e9}o     Le\u{301}o
      a     changed  note    x\u{fffd}y     x\u{fffd}y
      0 added, 0 removed, 1 changed

      """
  })
}

test "a shot that moved page, and was changed back, doesn't differ" with scenarios {
  with_tool(() => {
    for command in [
      "init",
      "set a --note {"x".repeat(2000)}",
      "set b --note flou",
      "snapshot lun",
      "set b --note {"x".repeat(3000)}",
      "set b --note flou",
    ] {
      _ = ok(command)
    }

    expect store_file("live").size == 2 * 4096
    expect ok("diff lun") == no_differences
  })
}

test "a restore puts back the shots that it names, or all of them" with scenarios {
  with_tool(() => {
    init_two_reviews()
    reviews = (ok("list --at lun"), ok("list --at mar"))
    expect ok("restore lun SH020") == "1 added, 0 removed, 0 changed\n"
    expect rows_of("diff mar").size == 2 and rows_of("diff mar")[0] == ["SH020", "added"]
    expect ok("restore lun --all") == "0 added, 1 removed, 1 changed\n"
    expect ok("list") == reviews.0 and (ok("list --at lun"), ok("list --at mar")) == reviews

    // Shots that already match aren't written, so this parts no twins.
    before = store_files()
    expect ok("restore lun --all") == no_differences and store_files() == before
  })
}

test "a restore removes first, and then sets shots in order of name" with scenarios {
  with_tool(() => {
    note = "x".repeat(2000)
    for command in [
      "init",
      "set b --note {note}",
      "set a --note {note}",
      "snapshot lun",
      "remove a",
      "remove b",
      "set y --note {note}",
      "set z --note {note}",
    ] {
      for store in ["shots.store", "by-hand"] { _ = ok("--store {store} {command}") }
    }

    _ = ok("restore lun z y b a")
    for command in ["remove y", "remove z", "set a --note {note}", "set b --note {note}"] {
      _ = ok("--store by-hand {command}")
    }

    expect store_file("live") == store_file("live", "by-hand")
  })
}

type NoteSize = Size where it <= 4000
type Notes = List<NoteSize> where it.size <= 8

test "an import or a restore leaves the pages that its changes would, made one at a time" (
  reviewed: Notes,
  imported: Notes,
) with scenarios {
  with_tool(() => {
    var steps: List<Text> = ["init"]
    for at, size in reviewed { steps.push("set s{at} --note '{"x".repeat(size)}'") }
    steps.push("snapshot lun")
    for step in steps { _ = ok(step) }

    // The sheet isn't in order of name, and has shots that are new, that grow and that shrink.
    var sheet = "shot,note\n"
    for at, size in reverse imported {
      sheet.add("s{at},{"y".repeat(size)}\n")
      steps.push("set s{at} --note '{"y".repeat(size)}'")
    }

    write_file("sheet.csv", sheet)
    _ = ok("import sheet.csv")
    for step in steps { _ = ok("--store by-hand {step}") }
    expect store_file("live") == store_file("live", "by-hand")

    _ = ok("restore lun --all")
    for at in reviewed.size..imported.size { _ = ok("--store by-hand remove s{at}") }
    for at in 0..reviewed.size { _ = ok("--store by-hand restore lun s{at}") }
    expect store_file("live") == store_file("live", "by-hand")
  })
}

test "a restore gives up another review, where an edit would give up its source" with scenarios {
  with_tool(() => {
    init_wrong_import()
    expect ok("restore lun --all --dry-run") == """
      shot   change   field   before  after
      SH010  changed  status  anim    layout
      SH010  changed  frames  120     48
      SH020  changed  artist  Inès    Léo
      SH020  changed  note            à revoir
      SH030  removed
      0 added, 1 removed, 2 changed
      would give up mar to make room

      """
    expect ok("restore lun SH030 SH010 SH040 SH010")
      == "0 added, 1 removed, 1 changed\ngave up mar to make room\n"
    expect ok("diff lun") == """
      shot   change   field   before    after
      SH020  changed  artist  Léo       Inès
      SH020  changed  note    à revoir
      0 added, 0 removed, 1 changed

      """
    expect run_command("restore mar --all") == run_command("list --at mar")
  })
}

test "a restore is refused rather than cost a protected review or a higher priority"
    with scenarios {
  (setting, reason) = each(
    (
      "protect mar",
      "lun and any protected snapshots would need 2 pages, and the side area holds 1",
    ),
    ("priority mar 1", "keeping lun would cost mar, which has a higher priority"),
  )
  with_tool(() => {
    init_wrong_import()
    _ = ok(setting)
    expect_refused(
      "restore lun --all",
      4,
      "the restore is refused: {reason}. Grow the side area with `shots grow`",
    )
    _ = ok("grow 2")
    expect ok("restore lun --all") == "0 added, 1 removed, 2 changed\n"
  })
}

test "a restore needs a known source, and either known shots or --all" with scenarios {
  with_tool(() => {
    init_two_reviews()
    for command in ["restore lun", "restore lun SH010 --all", "restore --all"] {
      expect run_command(command).exit_code == 2
    }

    expect_refused("restore mer --all", 1, "there's no snapshot named mer")
    expect_refused("restore lun SH010 SH050", 1, "there's no shot named SH050")
  })
}

test "a dry run names the changes and the lost reviews of the edit that follows" with scenarios {
  (command, lost) = each(
    ("set a --frames 9", "ven sam"),
    ("remove b", "ven sam"),
    ("import new.csv", "ven sam"),
    ("set d --note {"x".repeat(2000)}", ""),
    ("set a --frames 0", ""),
  )
  with_tool(() => {
    write_file("new.csv", "shot;frames\nz;1\na;2\nb;0\n")
    init_three_pages(0)
    for name in ["ven", "sam"] { _ = ok("snapshot {name}") }
    _ = rehearse("shots.store", "grow 3")
    _ = ok("--store rehearsal {command}")

    before = store_files()
    expect ok("{command} --dry-run")
      == ok("--store rehearsal diff ven")
        + lost.words().map(name => "would give up {name} to make room\n").join("")
    expect store_files() == before
    expect ok(command) == lost.words().map(name => "gave up {name} to make room\n").join("")
  })
}

test "a dry run is refused as its edit would be" with scenarios {
  with_tool(() => {
    init_three_pages(0)
    _ = ok("snapshot signed --protect")
    write_file("twice.csv", "shot;frames\na;1\na;0\n")
    expect_refused("import twice.csv", 1, "line 3: a is listed twice")
    expect_refused("remove z", 1, "there's no shot named z")
    expect_refused(
      "set a --note {"x".repeat(4096)}",
      1,
      "a would take over 4094 bytes, and not fit in a page",
    )
    expect_refused(
      "remove a",
      4,
      "the edit is refused: protected snapshots would need 1 page, and the side area holds 0. "
        + "Grow it, or unprotect a snapshot",
    )
    damage_file("live", :flipped_bit)
    expect_refused("set a", 3, "page 2 of the live file is damaged")
  })
}
