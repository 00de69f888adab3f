// A command is killed, the power is cut or the disk fails.
import server/scenarios { check_all_or_nothing, power_loss, run_command, set_disk_fault }
import /src/catalog_file
import /src/main { no_differences, ok, with_tool }
import ./samples { init_full_store, init_grown_store, init_wrong_import, wrong_import_reads }
import ./store {
  every_read, expect_left_waiting, kill_after_commit, live_blocks, live_sync_fails, rehearse,
  side_sync_fails, store_file, store_files, views_of, write_store_file,
}

test "whatever fails, a store is made whole or can be made again" with scenarios {
  with_tool(() => check_all_or_nothing("init", reads: ["list", "snapshots"]))
}

test "whatever fails, an edit and its eviction happen together or not at all" with scenarios {
  with_tool(() => {
    init_full_store()
    check_all_or_nothing("import change.csv", reads: every_read + ["snapshots"])
  })
}

test "whatever fails, a restore happens whole or not at all" with scenarios {
  with_tool(() => {
    init_wrong_import()
    check_all_or_nothing("restore lun --all", reads: wrong_import_reads)
  })
}

test "whatever fails, a snapshot is taken whole" with scenarios {
  with_tool(() => {
    init_full_store()

    // The table of snapshots isn't compared, since a second try rightly shows a later time.
    check_all_or_nothing("snapshot r4", reads: every_read)
  })
}

test "whatever fails, a snapshot is dropped whole" with scenarios {
  with_tool(() => {
    init_full_store()
    check_all_or_nothing("drop r1", reads: every_read + ["snapshots"])
  })
}

test "whatever fails, a shrink happens whole or not at all" with scenarios {
  // The first moves a copy to a free slot, the second over a victim's, and the third moves none.
  (setting, limit) = each(("protect r4", 3), ("protect r4", 1), ("unprotect r4", 0))
  with_tool(() => {
    init_grown_store()
    _ = ok(setting)
    check_all_or_nothing("shrink {limit}", reads: every_read + ["snapshots"])
  })
}

test "whatever fails, a shrink only succeeds once the space is given back for good" with scenarios {
  (kept, limit) = each(("r4", 1), ("r2", 1), ("r2", 0))
  with_tool(() => {
    init_grown_store()
    for command in ["unprotect r4", "priority {kept} 1"] { _ = ok(command) }
    if simulate(() => run_command("shrink {limit}")).exit_code != 0 { _ = ok("shrink {limit}") }
    power_loss()
    expect store_file("side").size == limit * 4096
      and ok("snapshots").contains("of {limit} pages used")
  })
}

test "a protected snapshot outlasts faults in several commands, and a power cut" with scenarios {
  with_tool(() => {
    init_full_store()
    reviewed = ok("list --at r2")
    last = simulate(() => {
      _ = run_command("import change.csv")
      _ = run_command("drop r3")
      run_command("set b --frames 777")
    })

    power_loss()
    expect ok("list --at r2") == reviewed
    if last.exit_code == 0 { expect ok("list b").contains("777") }
    _ = ok("set c --frames 2")
    expect ok("list --at r2") == reviewed
  })
}

test "a protected snapshot outlasts faults as the limit is lowered and raised" with scenarios {
  with_tool(() => {
    init_grown_store()
    reviewed = ok("list --at r4")
    simulate(
      () => for command in ["shrink 1", "grow 2", "set b --frames 7"] { _ = run_command(command) }
    )

    power_loss()
    expect ok("list --at r4") == reviewed
  })
}

test "on a full disk, an edit fails, costs no snapshot and leaves the store readable"
    with scenarios {
  with_tool(() => {
    init_full_store()
    before = (ok("list"), ok("list --at r1"))
    set_disk_fault(:full)
    outcome = run_command("import change.csv")
    expect outcome.exit_code == 3 and outcome.stderr.contains("the change may not be saved")
    expect (ok("list"), ok("list --at r1")) == before
  })
}

test "a new page isn't lost because its first sync failed" with scenarios {
  with_tool(() => {
    init_full_store()
    simulate(replay: live_sync_fails, () => {
      expect_left_waiting("import change.csv", "live")
      _ = ok("set b --frames 777")
    })

    power_loss()
    expect ok("list d").contains("yyy")
  })
}

test "a dry run or a refusal sees an edit that waits to be put in place, and leaves it waiting"
    with scenarios {
  with_tool(() => {
    init_full_store()
    simulate(replay: live_sync_fails, () => expect_left_waiting("import change.csv", "live"))

    _ = ok("snapshot r4 --priority 1")
    before = store_files()
    expect ok("remove d --dry-run") == """
      shot  change   field  before  after
      d     removed
      0 added, 1 removed, 0 changed
      would give up r4 to make room

      """
    expect ok("set d --dry-run") == no_differences

    // The two slots are r2's, and both later reviews would need a copy of b's page.
    expect ok("restore r2 --all --dry-run")
      .ends_with("2 changed\nwould give up r3 to make room\nwould give up r4 to make room\n")
    expect run_command("restore r3 --all").exit_code == 4
    expect store_files() == before
  })
}

test "a shrink that isn't put in place names its victims, and can be run again" with scenarios {
  with_tool(() => {
    init_grown_store()
    reviewed = ok("list --at r4")
    simulate(replay: side_sync_fails, () => {
      outcome = run_command("shrink 2")
      expect outcome.exit_code == 3 and outcome.stderr.starts_with("shots: the new limit is saved")
      expect outcome.stderr.contains("shots.store/side")
      expect outcome.stderr.ends_with("It gave up r2 to make room. Run the shrink again\n")
    })

    expect ok("list --at r4") == reviewed
    expect ok("shrink 2") == ""
      and store_file("side").size == 2 * 4096
      and ok("list --at r4") == reviewed
  })
}

test "a shrink finishes an edit that waits to be put in place, unless it's refused" with scenarios {
  with_tool(() => {
    init_grown_store()
    simulate(replay: side_sync_fails, () => expect_left_waiting("set b --frames 7", "side"))

    power_loss()
    files = store_files()
    listings = (ok("list"), ok("list --at r4"))
    expect run_command("shrink 1").exit_code == 4 and run_command("shrink 9").exit_code == 1
    expect store_files() == files
    expect ok("shrink 2") == "gave up r2 to make room\ngave up r3 to make room\n"
    expect (ok("list"), ok("list --at r4")) == listings and store_file("side").size == 2 * 4096
  })
}

type Block = unwritten | written | garbled

test "whichever blocks of a page a power cut leaves, the store opens by itself" (
  first: Block,
  middle: Block,
  rest: Block,
  is_new_page: Bool,
  is_earlier_release: Bool,
) with scenarios {
  with_tool(() => {
    for command in ["init", "set a --note {"x".repeat(2000)}"] { _ = ok(command) }

    // Any mix of the two notes reads as a shot, though it's neither the old one nor the new.
    killed = "set {if is_new_page { "b" } else { "a" }} --note {"y".repeat(2000)}"
    (_, after) = rehearse("shots.store", killed)
    (unwritten, written) = (live_blocks("shots.store"), live_blocks("rehearsal"))
    kill_after_commit(killed)

    var live = if is_new_page { store_file("live") } else { [] }
    for block in [first, middle] + List.filled(6, rest) {
      at = live.size / 512
      live.extend(match block {
        :unwritten => copy unwritten[at]
        :written => copy written[at]
        :garbled => List.filled_by(512, i => u8(i * 37 % 256))
      })
    }

    write_store_file("live", live)
    if is_earlier_release {
      var saved = catalog_file.decode(store_file("catalog")) else panic("it was just saved")
      saved.old_blocks.by_page.clear()
      write_store_file("catalog", saved.encode())
    }

    expect views_of("shots.store") == after
    _ = ok(killed)
    expect store_file("live") == store_file("live", "rehearsal")
  })
}
