// Taking and dropping reviews, and which are given up when the side area is full.
import server/scenarios { run_command, write_file }
import /src/main { failure, ok, rows_of, with_tool }
import ./samples { init_three_pages }

test "a snapshot shows the list as it stood" with scenarios {
  with_tool(() => {
    _ = ok("init")
    _ = ok("snapshot empty")
    _ = ok("set a --status layout")
    _ = ok("set b")
    reviewed = ok("list")
    _ = ok("snapshot 'revue 1'")
    _ = ok("set a --status anim")
    _ = ok("remove b")
    _ = ok("set c")
    expect ok("list --at 'revue 1'") == reviewed and ok("list") != reviewed
    expect ok("list --at empty").lines().size == 1
    expect run_command("list c --at 'revue 1'") == failure(1, "there's no shot named c")
    expect run_command("list --at other") == failure(1, "there's no snapshot named other")
    expect run_command("snapshot empty") == failure(1, "there's already a snapshot named empty")
  })
}

test "the table shows what each snapshot costs, and a drop frees that" with scenarios {
  with_tool(() => {
    init_three_pages(8)
    _ = ok("snapshot r1 --priority -2")
    _ = ok("set a --frames 1")
    _ = ok("snapshot r2 --protect")
    _ = ok("set b --frames 1")
    _ = ok("set c --frames 1")
    expect ok("snapshots") == """
      snapshot  taken (UTC)       protected  priority  copies  shared  frees
      r1        2027-03-01 09:00  no               -2       3       2      1
      r2        2027-03-01 09:00  yes               0       2       2      0
      side area: 3 of 8 pages used, 2 by protected snapshots

      """
    expect ok("drop r1") == "freed 1 page\n"
    expect run_command("drop r2") == failure(1, "r2 is protected, so unprotect it first")
    _ = ok("unprotect r2")
    expect ok("drop r2") == "freed 2 pages\n"
  })
}

test "a full side area costs the snapshot with the lowest priority" with scenarios {
  with_tool(() => {
    init_three_pages(1)
    _ = ok("snapshot r1")
    _ = ok("set a --frames 1")
    _ = ok("snapshot r2")
    _ = ok("priority r2 -1")
    expect ok("set a --frames 2") == "gave up r2 to make room\n"
    expect run_command("list --at r2") == failure(1, "r2 was given up when the side area was full")
    expect ok("snapshots").ends_with("given up: r2\n")
  })
}

test "an edit is refused rather than give up a protected snapshot" with scenarios {
  with_tool(() => {
    init_three_pages(1)
    _ = ok("snapshot r1")
    _ = ok("protect r1")
    _ = ok("set a --frames 1")
    before = (ok("list"), ok("snapshots"))
    expect run_command("set b --frames 1") == failure(
      4,
      "the edit is refused: protected snapshots would need 2 pages, and the side area holds 1. "
        + "Grow it, or unprotect a snapshot",
    )
    expect (ok("list"), ok("snapshots")) == before

    // These need no new copy.
    _ = ok("set a --frames 2")
    _ = ok("set b --frames 0")
  })
}

test "with no side area, a removal is refused until it may cost the review" with scenarios {
  with_tool(() => {
    write_file(
      "shots.tsv",
      "shot\tstatus\tartist\tframes\tnote\nSH020\tanim\tInès\t96\t\"flou\nraccord\"\n"
        + "\t\t\t\t\nSH010\tlayout\tChloé\t48\t\n",
    )
    for command in ["init --side-pages 0", "import shots.tsv", "snapshot lun --protect"] {
      expect ok("--store film {command}") == ""
    }

    refused = run_command("--store film remove SH010")
    expect refused.exit_code == 4 and refused.stdout == "" and refused.stderr.contains("protected")
    expect ok("--store film unprotect lun") == ""
    expect ok("--store film remove SH010") == "gave up lun to make room\n"
    expect ok("--store film snapshots") == """
      snapshot  taken (UTC)  protected  priority  copies  shared  frees
      side area: 0 of 0 pages used, 0 by protected snapshots
      given up: lun

      """
    expect ok("--store film list") == """
      shot   status  artist  frames  note
      SH020  anim    Inès        96  flou\u{fffd}raccord

      """
  })
}

test "growing the side area lets a refused edit through" with scenarios {
  with_tool(() => {
    init_three_pages(0)
    before = ok("list")
    _ = ok("snapshot r1 --protect")
    expect run_command("remove a").exit_code == 4
    _ = ok("grow 1")
    _ = ok("remove a")
    expect ok("list --at r1") == before
    expect run_command("grow 0")
      == failure(1, "the side area's limit is 1. Lower it with `shots shrink`")
  })
}

test "twins go together, before a newer review that frees no more" with scenarios {
  with_tool(() => {
    for command in [
      "init --side-pages 1",
      "set A --status layout",
      "snapshot ven",
      "snapshot sam",
      "set A --status anim",
      "snapshot lun",
    ] {
      _ = ok(command)
    }

    reviewed = ok("list")
    expect ok("set A --status ok") == "gave up ven to make room\ngave up sam to make room\n"
    expect ok("list --at lun") == reviewed
  })
}

test "the copies that an edit would have made count toward what twins free" with scenarios {
  with_tool(() => {
    write_file("ven.csv", "shot;status;note\nSH010;anim;\nSH020;layout;{"x".repeat(3100)}\n")
    write_file("lun.csv", "shot;status\nSH010;ok\nSH020;anim\n")
    for command in [
      "init --side-pages 2",
      "set SH010 --status layout",
      "snapshot jeu",
      "import ven.csv",
      "snapshot ven",
      "snapshot sam",
    ] {
      expect ok(command) == ""
    }

    expect ok("import lun.csv") == "gave up ven to make room\ngave up sam to make room\n"
    expect ok("list --at jeu")
      == "shot   status  artist  frames  note\nSH010  layout               0\n"
  })
}

// Runs `between` after ven is taken, and then has ven and sam share the side area's two copies.
// Returns what's printed by an edit that needs a third, for lun.
fn compete_with_lun(between: fn()) -> Text {
  init_three_pages(2)
  _ = ok("snapshot ven")
  between()
  write_file("both.csv", "shot;frames\na;7\nb;7\n")
  for command in ["snapshot sam", "import both.csv", "snapshot lun"] { expect ok(command) == "" }
  ok("set a --frames 8")
}

test "an edit that's refused, or changes nothing, doesn't part twins" with scenarios {
  with_tool(() => {
    write_file("same.csv", "shot;frames\na;0\nb;0\n")
    write_file("twice.csv", "shot;frames\na;1\na;0\n")
    write_file("all.csv", "shot;frames\na;1\nb;1\nc;1\n")
    printed = compete_with_lun(() => {
      _ = ok("snapshot signed --protect")
      for command, exit_code in Map.of_pairs([
        ("set a --frames 0", 0),
        ("import same.csv", 0),
        ("import twice.csv", 1),
        ("remove z", 1),
        ("import all.csv", 4),
        ("unprotect signed", 0),
        ("drop signed", 0),
      ]) {
        expect run_command(command).exit_code == exit_code
      }
    })

    expect printed == "gave up ven to make room\ngave up sam to make room\n"
  })
}

test "an edit that only adds a page parts twins, even if it's undone" with scenarios {
  is_undone = each(false, true)
  with_tool(() => {
    printed = compete_with_lun(() => {
      _ = ok("set d --note {"x".repeat(2000)}")
      if is_undone { _ = ok("remove d") }
    })

    expect printed == "gave up lun to make room\n"
  })
}

test "an edit that's undone parts twins, though their pages have the same bytes" with scenarios {
  with_tool(() => {
    init_three_pages(3)
    write_file("both.csv", "shot;frames\na;7\nb;7\n")
    for command in [
      "snapshot ven", "set c --frames 1", "set c --frames 0", "snapshot sam", "import both.csv",
      "snapshot lun",
    ] {
      expect ok(command) == ""
    }

    expect ok("set a --frames 8") == "gave up ven to make room\n"
  })
}

test "a shrink doesn't part twins" with scenarios {
  with_tool(() => {
    printed = compete_with_lun(() => for command in ["grow 5", "shrink 2"] { _ = ok(command) })
    expect printed == "gave up ven to make room\ngave up sam to make room\n"
  })
}

test "the table and a drop take each twin alone" with scenarios {
  with_tool(() => {
    init_three_pages(1)
    for command in ["snapshot ven", "snapshot sam", "set a --frames 1"] { _ = ok(command) }
    expect rows_of("snapshots")[..2].map(row => row[5..].join(" ")) == ["1 1 0", "1 1 0"]
    expect ok("drop ven") == "freed 0 pages\n"
    expect ok("drop sam") == "freed 1 page\n"
  })
}
