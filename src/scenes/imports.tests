// Importing a sheet, and which pages its shots go on.
import server/scenarios { run_command, write_file }
import /src/main { failure, ok, with_tool }
import ./samples { init_three_pages }
import ./store { expect_refused, store_file }

test "an import is one edit, which happens whole or not at all" with scenarios {
  with_tool(() => {
    init_three_pages(1)
    _ = ok("snapshot r1 --protect")
    before = ok("list")
    write_file("bad.csv", "shot;frames\na;1\nb;many\n")
    expect run_command("import bad.csv")
      == failure(1, "line 3: frames must be a whole number, from 0 up")
    write_file("two-pages.csv", "shot;frames\na;1\nb;2\n")
    expect run_command("import two-pages.csv").exit_code == 4
    expect run_command("import missing.csv").exit_code == 3
    expect ok("list") == before

    // The row for b changes nothing, so it needs no copy.
    write_file("one-page.csv", "shot;frames\na;111\nb;0\n")
    _ = ok("import one-page.csv")
    expect ok("list a").contains("111") and ok("list --at r1") == before
  })
}

test "two sheets that were joined are refused at the second header" with scenarios {
  sheet = each(
    "shot,status\nF,anim\nshot,artist\nA,Léo\n",
    "\u{feff}shot;status\r\nF;anim\r\n\u{feff}status;shot\r\nlayout;G\r\n",
  )
  with_tool(() => {
    _ = ok("init")
    write_file("joined.csv", sheet)
    expect_refused(
      "import joined.csv",
      1,
      "line 3: this is a second header. Import each sheet by itself",
    )
  })
}

test "an import goes back to the first page with room, and so keeps a review" with scenarios {
  protection = each("", "--protect")
  with_tool(() => {
    for command in [
      "init --side-pages 2",
      "set A --note {"x".repeat(2800)}",
      "set B --note {"x".repeat(2000)}",
      "set C --note {"x".repeat(2000)}",
      "snapshot lun {protection}",
      "set A --status ok",
    ] {
      _ = ok(command)
    }

    write_file("new.csv", "shot,note\nD,{"x".repeat(1000)}\nE,{"x".repeat(100)}\n")
    expect ok("import new.csv") == ""
    expect ok("diff lun") == """
      shot  change   field   before  after
      A     changed  status          ok
      D     added
      E     added
      2 added, 0 removed, 1 changed

      """
  })
}

test "one import can change a shot and fill its page, beside a protected review" with scenarios {
  with_tool(() => {
    (a, b) = ("x".repeat(2800), "x".repeat(2000))
    write_file("abc.csv", "shot,note\nA,{a}\nB,{b}\nC,{b}\n")
    write_file(
      "new.csv",
      "shot,status,note\nA,ok,{a}\nD,,{"x".repeat(1000)}\nE,,{"x".repeat(100)}\n",
    )
    for command in [
      "init --side-pages 2",
      "import abc.csv",
      "snapshot lun --protect",
      "import new.csv",
    ] {
      expect ok(command) == ""
    }

    expect ok("diff lun").ends_with("2 added, 0 removed, 1 changed\n")
  })
}

type NoteSize = Size where it <= 4000
type Notes = List<NoteSize> where it.size <= 8

test "an import or a restore leaves the pages that its changes would, made one at a time" (
  reviewed: Notes,
  imported: Notes,
) with scenarios {
  with_tool(() => {
    var steps: List<Text> = ["init"]
    for at, size in reviewed { steps.push("set s{at} --note '{"x".repeat(size)}'") }
    steps.push("snapshot lun")
    for step in steps { _ = ok(step) }

    // The sheet isn't in order of name, and has shots that are new, that grow and that shrink.
    var sheet = "shot,note\n"
    for at, size in reverse imported {
      sheet.add("s{at},{"y".repeat(size)}\n")
      steps.push("set s{at} --note '{"y".repeat(size)}'")
    }

    write_file("sheet.csv", sheet)
    _ = ok("import sheet.csv")
    for step in steps { _ = ok("--store by-hand {step}") }
    expect store_file("live") == store_file("live", "by-hand")

    _ = ok("restore lun --all")
    for at in reviewed.size..imported.size { _ = ok("--store by-hand remove s{at}") }
    for at in 0..reviewed.size { _ = ok("--store by-hand restore lun s{at}") }
    expect store_file("live") == store_file("live", "by-hand")
  })
}
