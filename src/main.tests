// These tests run the real main on a simulated machine.
import server/scenarios { CommandResult, power_loss, run_command, start_command, write_file }
import ./scenes/samples { init_grown_store, init_three_pages, init_two_reviews, init_wrong_import }
import ./scenes/store { damage_file, expect_refused, rehearse, store_file, store_files, views_of }

pub fn with_tool(scene: fn()) { scenarios.run(main, autostart: false, scene) }

// Runs a command that has to succeed, and returns what it printed.
pub fn ok(arguments: Str) -> Text {
  outcome = run_command(arguments)
  expect outcome.stderr == "" and outcome.exit_code == 0
  outcome.stdout
}

pub fn failure(exit_code: Int, message: Str) -> CommandResult {
  CommandResult { exit_code, stderr: "shots: {message}\n" }
}

pub const no_differences = "0 added, 0 removed, 0 changed\n"

// Returns the words of each line of a command's table, after the heading.
pub fn rows_of(command: Str) -> List<List<Text>> {
  ok(command).lines()[1..].map(line => line.words().map(word => copy word))
}

test "shots are added, edited, listed and removed" with scenarios {
  with_tool(() => {
    _ = ok("init")
    _ = ok("set SH020 --status layout --frames 120")
    _ = ok("set SH010 --artist Chloé --note flou")
    _ = ok("set SH010 --status anim --frames 48")
    expect ok("list") == """
      shot   status  artist  frames  note
      SH010  anim    Chloé       48  flou
      SH020  layout             120

      """
    expect ok("list SH020").lines().size == 2
    _ = ok("remove SH020")
    expect run_command("list SH020") == failure(1, "there's no shot named SH020")
    expect run_command("remove SH020") == failure(1, "there's no shot named SH020")
  })
}

test "a snapshot shows the list as it stood" with scenarios {
  with_tool(() => {
    _ = ok("init")
    _ = ok("snapshot empty")
    _ = ok("set a --status layout")
    _ = ok("set b")
    reviewed = ok("list")
    _ = ok("snapshot 'revue 1'")
    _ = ok("set a --status anim")
    _ = ok("remove b")
    _ = ok("set c")
    expect ok("list --at 'revue 1'") == reviewed and ok("list") != reviewed
    expect ok("list --at empty").lines().size == 1
    expect run_command("list c --at 'revue 1'") == failure(1, "there's no shot named c")
    expect run_command("list --at other") == failure(1, "there's no snapshot named other")
    expect run_command("snapshot empty") == failure(1, "there's already a snapshot named empty")
  })
}

test "the table shows what each snapshot costs, and a drop frees that" with scenarios {
  with_tool(() => {
    init_three_pages(8)
    _ = ok("snapshot r1 --priority -2")
    _ = ok("set a --frames 1")
    _ = ok("snapshot r2 --protect")
    _ = ok("set b --frames 1")
    _ = ok("set c --frames 1")
    expect ok("snapshots") == """
      snapshot  taken (UTC)       protected  priority  copies  shared  frees
      r1        2027-03-01 09:00  no               -2       3       2      1
      r2        2027-03-01 09:00  yes               0       2       2      0
      side area: 3 of 8 pages used, 2 by protected snapshots

      """
    expect ok("drop r1") == "freed 1 page\n"
    expect run_command("drop r2") == failure(1, "r2 is protected, so unprotect it first")
    _ = ok("unprotect r2")
    expect ok("drop r2") == "freed 2 pages\n"
  })
}

test "a full side area costs the snapshot with the lowest priority" with scenarios {
  with_tool(() => {
    init_three_pages(1)
    _ = ok("snapshot r1")
    _ = ok("set a --frames 1")
    _ = ok("snapshot r2")
    _ = ok("priority r2 -1")
    expect ok("set a --frames 2") == "gave up r2 to make room\n"
    expect run_command("list --at r2") == failure(1, "r2 was given up when the side area was full")
    expect ok("snapshots").ends_with("given up: r2\n")
  })
}

test "twins go together, before a newer review that frees no more" with scenarios {
  with_tool(() => {
    for command in [
      "init --side-pages 1",
      "set A --status layout",
      "snapshot ven",
      "snapshot sam",
      "set A --status anim",
      "snapshot lun",
    ] {
      _ = ok(command)
    }

    reviewed = ok("list")
    expect ok("set A --status ok") == "gave up ven to make room\ngave up sam to make room\n"
    expect ok("list --at lun") == reviewed
  })
}

test "the copies that an edit would have made count toward what twins free" with scenarios {
  with_tool(() => {
    write_file("ven.csv", "shot;status;note\nSH010;anim;\nSH020;layout;{"x".repeat(3100)}\n")
    write_file("lun.csv", "shot;status\nSH010;ok\nSH020;anim\n")
    for command in [
      "init --side-pages 2",
      "set SH010 --status layout",
      "snapshot jeu",
      "import ven.csv",
      "snapshot ven",
      "snapshot sam",
    ] {
      expect ok(command) == ""
    }

    expect ok("import lun.csv") == "gave up ven to make room\ngave up sam to make room\n"
    expect ok("list --at jeu")
      == "shot   status  artist  frames  note\nSH010  layout               0\n"
  })
}

// Runs `between` after ven is taken, and then has ven and sam share the side area's two copies.
// Returns what's printed by an edit that needs a third, for lun.
fn compete_with_lun(between: fn()) -> Text {
  init_three_pages(2)
  _ = ok("snapshot ven")
  between()
  write_file("both.csv", "shot;frames\na;7\nb;7\n")
  for command in ["snapshot sam", "import both.csv", "snapshot lun"] { expect ok(command) == "" }
  ok("set a --frames 8")
}

test "an edit that's refused, or changes nothing, doesn't part twins" with scenarios {
  with_tool(() => {
    write_file("same.csv", "shot;frames\na;0\nb;0\n")
    write_file("twice.csv", "shot;frames\na;1\na;0\n")
    write_file("all.csv", "shot;frames\na;1\nb;1\nc;1\n")
    printed = compete_with_lun(() => {
      _ = ok("snapshot signed --protect")
      for command, exit_code in Map.of_pairs([
        ("set a --frames 0", 0),
        ("import same.csv", 0),
        ("import twice.csv", 1),
        ("remove z", 1),
        ("import all.csv", 4),
        ("unprotect signed", 0),
        ("drop signed", 0),
      ]) {
        expect run_command(command).exit_code == exit_code
      }
    })

    expect printed == "gave up ven to make room\ngave up sam to make room\n"
  })
}

test "an edit that only adds a page parts twins, even if it's undone" with scenarios {
  is_undone = each(false, true)
  with_tool(() => {
    printed = compete_with_lun(() => {
      _ = ok("set d --note {"x".repeat(2000)}")
      if is_undone { _ = ok("remove d") }
    })

    expect printed == "gave up lun to make room\n"
  })
}

test "an edit that's undone parts twins, though their pages have the same bytes" with scenarios {
  with_tool(() => {
    init_three_pages(3)
    write_file("both.csv", "shot;frames\na;7\nb;7\n")
    for command in [
      "snapshot ven", "set c --frames 1", "set c --frames 0", "snapshot sam", "import both.csv",
      "snapshot lun",
    ] {
      expect ok(command) == ""
    }

    expect ok("set a --frames 8") == "gave up ven to make room\n"
  })
}

test "the table and a drop take each twin alone" with scenarios {
  with_tool(() => {
    init_three_pages(1)
    for command in ["snapshot ven", "snapshot sam", "set a --frames 1"] { _ = ok(command) }
    expect rows_of("snapshots")[..2].map(row => row[5..].join(" ")) == ["1 1 0", "1 1 0"]
    expect ok("drop ven") == "freed 0 pages\n"
    expect ok("drop sam") == "freed 1 page\n"
  })
}

test "an edit is refused rather than give up a protected snapshot" with scenarios {
  with_tool(() => {
    init_three_pages(1)
    _ = ok("snapshot r1")
    _ = ok("protect r1")
    _ = ok("set a --frames 1")
    before = (ok("list"), ok("snapshots"))
    expect run_command("set b --frames 1") == failure(
      4,
      "the edit is refused: protected snapshots would need 2 pages, and the side area holds 1. "
        + "Grow it, or unprotect a snapshot",
    )
    expect (ok("list"), ok("snapshots")) == before

    // These need no new copy.
    _ = ok("set a --frames 2")
    _ = ok("set b --frames 0")
  })
}

test "growing the side area lets a refused edit through" with scenarios {
  with_tool(() => {
    init_three_pages(0)
    before = ok("list")
    _ = ok("snapshot r1 --protect")
    expect run_command("remove a").exit_code == 4
    _ = ok("grow 1")
    _ = ok("remove a")
    expect ok("list --at r1") == before
    expect run_command("grow 0")
      == failure(1, "the side area's limit is 1. Lower it with `shots shrink`")
  })
}

test "an import is one edit, which happens whole or not at all" with scenarios {
  with_tool(() => {
    init_three_pages(1)
    _ = ok("snapshot r1 --protect")
    before = ok("list")
    write_file("bad.csv", "shot;frames\na;1\nb;many\n")
    expect run_command("import bad.csv")
      == failure(1, "line 3: frames must be a whole number, from 0 up")
    write_file("two-pages.csv", "shot;frames\na;1\nb;2\n")
    expect run_command("import two-pages.csv").exit_code == 4
    expect run_command("import missing.csv").exit_code == 3
    expect ok("list") == before

    // The row for b changes nothing, so it needs no copy.
    write_file("one-page.csv", "shot;frames\na;111\nb;0\n")
    _ = ok("import one-page.csv")
    expect ok("list a").contains("111") and ok("list --at r1") == before
  })
}

test "an import goes back to the first page with room, and so keeps a review" with scenarios {
  protection = each("", "--protect")
  with_tool(() => {
    for command in [
      "init --side-pages 2",
      "set A --note {"x".repeat(2800)}",
      "set B --note {"x".repeat(2000)}",
      "set C --note {"x".repeat(2000)}",
      "snapshot lun {protection}",
      "set A --status ok",
    ] {
      _ = ok(command)
    }

    write_file("new.csv", "shot,note\nD,{"x".repeat(1000)}\nE,{"x".repeat(100)}\n")
    expect ok("import new.csv") == ""
    expect ok("diff lun") == """
      shot  change   field   before  after
      A     changed  status          ok
      D     added
      E     added
      2 added, 0 removed, 1 changed

      """
  })
}

test "one import can change a shot and fill its page, beside a protected review" with scenarios {
  with_tool(() => {
    (a, b) = ("x".repeat(2800), "x".repeat(2000))
    write_file("abc.csv", "shot,note\nA,{a}\nB,{b}\nC,{b}\n")
    write_file(
      "new.csv",
      "shot,status,note\nA,ok,{a}\nD,,{"x".repeat(1000)}\nE,,{"x".repeat(100)}\n",
    )
    for command in [
      "init --side-pages 2",
      "import abc.csv",
      "snapshot lun --protect",
      "import new.csv",
    ] {
      expect ok(command) == ""
    }

    expect ok("diff lun").ends_with("2 added, 0 removed, 1 changed\n")
  })
}

test "two sheets that were joined are refused at the second header" with scenarios {
  sheet = each(
    "shot,status\nF,anim\nshot,artist\nA,Léo\n",
    "\u{feff}shot;status\r\nF;anim\r\n\u{feff}status;shot\r\nlayout;G\r\n",
  )
  with_tool(() => {
    _ = ok("init")
    write_file("joined.csv", sheet)
    expect_refused(
      "import joined.csv",
      1,
      "line 3: this is a second header. Import each sheet by itself",
    )
  })
}

test "a store has to be made once, and only once" with scenarios {
  with_tool(() => {
    expect run_command("--store film set a")
      == failure(1, "there's no store here: name one with --store, or make one with init")
    _ = ok("--store film init")
    _ = ok("--store film set a")
    expect run_command("--store film init") == failure(1, "the folder already has a store's files")
    expect run_command("list").exit_code == 1
  })
}

test "bad values are refused" with scenarios {
  with_tool(() => {
    expect run_command("init --side-pages -1").exit_code == 2
    _ = ok("init")
    expect run_command("set a --frames -1").exit_code == 2
    expect run_command("set ' a'").exit_code == 2
    expect run_command("set a --note {"x".repeat(4096)}")
      == failure(1, "a would take over 4094 bytes, and not fit in a page")
    expect ok("list").lines().size == 1
  })
}

test "a reader that goes away ends the tool with 141" with scenarios {
  with_tool(() => {
    _ = ok("init")
    process = start_command("list")
    process.close_output()
    expect process.wait_for_exit(1m) == 141
  })
}

test "a diff compares a review with today's list, or with any review" with scenarios {
  with_tool(() => {
    init_two_reviews()
    forward = ok("diff lun")
    expect forward == """
      shot   change   field   before  after
      SH010  changed  status  layout  anim
      SH010  changed  frames  48      60
      SH020  removed
      SH030  added
      1 added, 1 removed, 1 changed

      """
    _ = ok("remove SH040")
    expect ok("diff lun --to mar") == forward and ok("diff lun --to lun") == no_differences
    expect ok("diff mar --to lun") == """
      shot   change   field   before  after
      SH010  changed  status  anim    layout
      SH010  changed  frames  60      48
      SH020  added
      SH030  removed
      1 added, 1 removed, 1 changed

      """
  })
}

test "a diff counts each named shot once, and refuses what it can't find" with scenarios {
  with_tool(() => {
    init_two_reviews()
    expect ok("diff lun SH030 SH040 SH020 SH030") == """
      shot   change   field  before  after
      SH020  removed
      SH030  added
      1 added, 1 removed, 0 changed

      """
    expect ok("diff lun SH040") == no_differences
    expect run_command("diff mar SH010 SH020") == failure(1, "there's no shot named SH020")
    for command in ["diff mer", "diff lun --to mer"] {
      expect run_command(command) == failure(1, "there's no snapshot named mer")
    }
  })
}

test "fields differ byte for byte, even if they print alike" with scenarios {
  with_tool(() => {
    write_file("lun.csv", "shot;artist;note\na;L\u{e9}o;\"x\ny\"\n")
    write_file("mar.csv", "shot;artist;note\na;Le\u{301}o;x\ty\n")
    for command in ["init", "import lun.csv", "snapshot lun", "import mar.csv"] { _ = ok(command) }
    expect ok("diff lun") == """
      shot  change   field   before  after
      a     changed  artist  L\u{e9}o     Le\u{301}o
      a     changed  note    x\u{fffd}y     x\u{fffd}y
      0 added, 0 removed, 1 changed

      """
  })
}

test "a shot that moved page, and was changed back, doesn't differ" with scenarios {
  with_tool(() => {
    for command in [
      "init",
      "set a --note {"x".repeat(2000)}",
      "set b --note flou",
      "snapshot lun",
      "set b --note {"x".repeat(3000)}",
      "set b --note flou",
    ] {
      _ = ok(command)
    }

    expect store_file("live").size == 2 * 4096
    expect ok("diff lun") == no_differences
  })
}

test "a restore puts back the shots that it names, or all of them" with scenarios {
  with_tool(() => {
    init_two_reviews()
    reviews = (ok("list --at lun"), ok("list --at mar"))
    expect ok("restore lun SH020") == "1 added, 0 removed, 0 changed\n"
    expect rows_of("diff mar").size == 2 and rows_of("diff mar")[0] == ["SH020", "added"]
    expect ok("restore lun --all") == "0 added, 1 removed, 1 changed\n"
    expect ok("list") == reviews.0 and (ok("list --at lun"), ok("list --at mar")) == reviews

    // Shots that already match aren't written, so this parts no twins.
    before = store_files()
    expect ok("restore lun --all") == no_differences and store_files() == before
  })
}

test "a restore removes first, and then sets shots in order of name" with scenarios {
  with_tool(() => {
    note = "x".repeat(2000)
    for command in [
      "init",
      "set b --note {note}",
      "set a --note {note}",
      "snapshot lun",
      "remove a",
      "remove b",
      "set y --note {note}",
      "set z --note {note}",
    ] {
      for store in ["shots.store", "by-hand"] { _ = ok("--store {store} {command}") }
    }

    _ = ok("restore lun z y b a")
    for command in ["remove y", "remove z", "set a --note {note}", "set b --note {note}"] {
      _ = ok("--store by-hand {command}")
    }

    expect store_file("live") == store_file("live", "by-hand")
  })
}

type NoteSize = Size where it <= 4000
type Notes = List<NoteSize> where it.size <= 8

test "an import or a restore leaves the pages that its changes would, made one at a time" (
  reviewed: Notes,
  imported: Notes,
) with scenarios {
  with_tool(() => {
    var steps: List<Text> = ["init"]
    for at, size in reviewed { steps.push("set s{at} --note '{"x".repeat(size)}'") }
    steps.push("snapshot lun")
    for step in steps { _ = ok(step) }

    // The sheet isn't in order of name, and has shots that are new, that grow and that shrink.
    var sheet = "shot,note\n"
    for at, size in reverse imported {
      sheet.add("s{at},{"y".repeat(size)}\n")
      steps.push("set s{at} --note '{"y".repeat(size)}'")
    }

    write_file("sheet.csv", sheet)
    _ = ok("import sheet.csv")
    for step in steps { _ = ok("--store by-hand {step}") }
    expect store_file("live") == store_file("live", "by-hand")

    _ = ok("restore lun --all")
    for at in reviewed.size..imported.size { _ = ok("--store by-hand remove s{at}") }
    for at in 0..reviewed.size { _ = ok("--store by-hand restore lun s{at}") }
    expect store_file("live") == store_file("live", "by-hand")
  })
}

test "a restore gives up another review, where an edit would give up its source" with scenarios {
  with_tool(() => {
    init_wrong_import()
    expect ok("restore lun --all --dry-run") == """
      shot   change   field   before  after
      SH010  changed  status  anim    layout
      SH010  changed  frames  120     48
      SH020  changed  artist  Inès    Léo
      SH020  changed  note            à revoir
      SH030  removed
      0 added, 1 removed, 2 changed
      would give up mar to make room

      """
    expect ok("restore lun SH030 SH010 SH040 SH010")
      == "0 added, 1 removed, 1 changed\ngave up mar to make room\n"
    expect ok("diff lun") == """
      shot   change   field   before    after
      SH020  changed  artist  Léo       Inès
      SH020  changed  note    à revoir
      0 added, 0 removed, 1 changed

      """
    expect run_command("restore mar --all") == run_command("list --at mar")
  })
}

test "a restore is refused rather than cost a protected review or a higher priority"
    with scenarios {
  (setting, reason) = each(
    (
      "protect mar",
      "lun and any protected snapshots would need 2 pages, and the side area holds 1",
    ),
    ("priority mar 1", "keeping lun would cost mar, which has a higher priority"),
  )
  with_tool(() => {
    init_wrong_import()
    _ = ok(setting)
    expect_refused(
      "restore lun --all",
      4,
      "the restore is refused: {reason}. Grow the side area with `shots grow`",
    )
    _ = ok("grow 2")
    expect ok("restore lun --all") == "0 added, 1 removed, 2 changed\n"
  })
}

test "a restore needs a known source, and either known shots or --all" with scenarios {
  with_tool(() => {
    init_two_reviews()
    for command in ["restore lun", "restore lun SH010 --all", "restore --all"] {
      expect run_command(command).exit_code == 2
    }

    expect_refused("restore mer --all", 1, "there's no snapshot named mer")
    expect_refused("restore lun SH010 SH050", 1, "there's no shot named SH050")
  })
}

test "a dry run names the changes and the lost reviews of the edit that follows" with scenarios {
  (command, lost) = each(
    ("set a --frames 9", "ven sam"),
    ("remove b", "ven sam"),
    ("import new.csv", "ven sam"),
    ("set d --note {"x".repeat(2000)}", ""),
    ("set a --frames 0", ""),
  )
  with_tool(() => {
    write_file("new.csv", "shot;frames\nz;1\na;2\nb;0\n")
    init_three_pages(0)
    for name in ["ven", "sam"] { _ = ok("snapshot {name}") }
    _ = rehearse("shots.store", "grow 3")
    _ = ok("--store rehearsal {command}")

    before = store_files()
    expect ok("{command} --dry-run")
      == ok("--store rehearsal diff ven")
        + lost.words().map(name => "would give up {name} to make room\n").join("")
    expect store_files() == before
    expect ok(command) == lost.words().map(name => "gave up {name} to make room\n").join("")
  })
}

test "a dry run is refused as its edit would be" with scenarios {
  with_tool(() => {
    init_three_pages(0)
    _ = ok("snapshot signed --protect")
    write_file("twice.csv", "shot;frames\na;1\na;0\n")
    expect_refused("import twice.csv", 1, "line 3: a is listed twice")
    expect_refused("remove z", 1, "there's no shot named z")
    expect_refused(
      "set a --note {"x".repeat(4096)}",
      1,
      "a would take over 4094 bytes, and not fit in a page",
    )
    expect_refused(
      "remove a",
      4,
      "the edit is refused: protected snapshots would need 1 page, and the side area holds 0. "
        + "Grow it, or unprotect a snapshot",
    )
    damage_file("live", :flipped_bit)
    expect_refused("set a", 3, "page 2 of the live file is damaged")
  })
}

test "a shrink gives up reviews as an edit would, and grow raises the limit again" with scenarios {
  with_tool(() => {
    for command in [
      "init --side-pages 8",
      "set SH010 --status layout",
      "snapshot lun --priority 1",
      "set SH010 --status anim",
      "snapshot mar",
      "set SH010 --status ok",
    ] {
      expect ok(command) == ""
    }

    expect ok("shrink 1") == "gave up mar to make room\n" and store_file("side").size == 4096
    expect run_command("shrink 2")
      == failure(1, "the side area's limit is 1. Raise it with `shots grow`")
    expect ok("snapshots").ends_with("1 of 1 pages used, 0 by protected snapshots\ngiven up: mar\n")

    _ = ok("snapshot mer")
    expect ok("set SH010 --frames 1") == "gave up mer to make room\n"
      and store_file("side").size == 4096
    for command in ["grow 2", "snapshot jeu", "set SH010 --frames 2"] { expect ok(command) == "" }
    expect ok("shrink 0") == "gave up lun to make room\ngave up jeu to make room\n"
    expect store_file("side").size == 0
  })
}

test "if the pages in use fit, a shrink costs no review, wherever they lie" with scenarios {
  (limit, file_pages) = each((8, 4), (5, 4), (4, 4), (3, 3))
  with_tool(() => {
    init_grown_store()
    before = views_of("shots.store")
    expect ok("shrink {limit}") == ""
    power_loss()
    expect views_of("shots.store") == before and store_file("side").size == file_pages * 4096
    expect ok("snapshots").contains("3 of {limit} pages used")
    expect store_file("catalog").size < 4096
  })
}

test "a shrink that's refused changes nothing" with scenarios {
  with_tool(() => {
    init_grown_store()
    before = store_files()
    expect run_command("shrink 0") == failure(
      4,
      "the shrink is refused: protected snapshots need 1 page, and the side area would hold 0. "
        + "Choose a higher limit, or unprotect a snapshot",
    )
    expect run_command("shrink 9").exit_code == 1
    for wrong in ["", "-1", "1.5", "few", "3 --dry-run"] {
      expect run_command("shrink {wrong}").exit_code == 2
    }

    expect store_files() == before
  })
}

test "the largest limit can be kept or lowered" with scenarios {
  with_tool(() => {
    _ = ok("init --side-pages {1 << 56}")
    for limit in [1 << 56, 1 << 55, 0] {
      expect ok("shrink {limit}") == "" and store_file("side").size == 0
    }
  })
}

test "a shrink doesn't part twins" with scenarios {
  with_tool(() => {
    printed = compete_with_lun(() => for command in ["grow 5", "shrink 2"] { _ = ok(command) })
    expect printed == "gave up ven to make room\ngave up sam to make room\n"
  })
}
