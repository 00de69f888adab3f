// Putting shots back as they stood in a review.
import server/scenarios { run_command }
import /src/main { no_differences, ok, rows_of, with_tool }
import ./samples { init_two_reviews, init_wrong_import }
import ./store { expect_refused, store_file, store_files }

test "a restore puts back the shots that it names, or all of them" with scenarios {
  with_tool(() => {
    init_two_reviews()
    reviews = (ok("list --at lun"), ok("list --at mar"))
    expect ok("restore lun SH020") == "1 added, 0 removed, 0 changed\n"
    expect rows_of("diff mar").size == 2 and rows_of("diff mar")[0] == ["SH020", "added"]
    expect ok("restore lun --all") == "0 added, 1 removed, 1 changed\n"
    expect ok("list") == reviews.0 and (ok("list --at lun"), ok("list --at mar")) == reviews

    // Shots that already match aren't written, so this parts no twins.
    before = store_files()
    expect ok("restore lun --all") == no_differences and store_files() == before
  })
}

test "a restore removes first, and then sets shots in order of name" with scenarios {
  with_tool(() => {
    note = "x".repeat(2000)
    for command in [
      "init",
      "set b --note {note}",
      "set a --note {note}",
      "snapshot lun",
      "remove a",
      "remove b",
      "set y --note {note}",
      "set z --note {note}",
    ] {
      for store in ["shots.store", "by-hand"] { _ = ok("--store {store} {command}") }
    }

    _ = ok("restore lun z y b a")
    for command in ["remove y", "remove z", "set a --note {note}", "set b --note {note}"] {
      _ = ok("--store by-hand {command}")
    }

    expect store_file("live") == store_file("live", "by-hand")
  })
}

test "a restore gives up another review, where an edit would give up its source" with scenarios {
  with_tool(() => {
    init_wrong_import()
    expect ok("restore lun --all --dry-run") == """
      shot   change   field   before  after
      SH010  changed  status  anim    layout
      SH010  changed  frames  120     48
      SH020  changed  artist  Inès    Léo
      SH020  changed  note            à revoir
      SH030  removed
      0 added, 1 removed, 2 changed
      would give up mar to make room

      """
    expect ok("restore lun SH030 SH010 SH040 SH010")
      == "0 added, 1 removed, 1 changed\ngave up mar to make room\n"
    expect ok("diff lun") == """
      shot   change   field   before    after
      SH020  changed  artist  Léo       Inès
      SH020  changed  note    à revoir
      0 added, 0 removed, 1 changed

      """
    expect run_command("restore mar --all") == run_command("list --at mar")
  })
}

test "a restore is refused rather than cost a protected review or a higher priority"
    with scenarios {
  (setting, reason) = each(
    (
      "protect mar",
      "lun and any protected snapshots would need 2 pages, and the side area holds 1",
    ),
    ("priority mar 1", "keeping lun would cost mar, which has a higher priority"),
  )
  with_tool(() => {
    init_wrong_import()
    _ = ok(setting)
    expect_refused(
      "restore lun --all",
      4,
      "the restore is refused: {reason}. Grow the side area with `shots grow`",
    )
    _ = ok("grow 2")
    expect ok("restore lun --all") == "0 added, 1 removed, 2 changed\n"
  })
}

test "a restore needs a known source, and either known shots or --all" with scenarios {
  with_tool(() => {
    init_two_reviews()
    for command in ["restore lun", "restore lun SH010 --all", "restore --all"] {
      expect run_command(command).exit_code == 2
    }

    expect_refused("restore mer --all", 1, "there's no snapshot named mer")
    expect_refused("restore lun SH010 SH050", 1, "there's no shot named SH050")
  })
}
