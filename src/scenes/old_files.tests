// One file is put back alone, from an earlier day.
import server/scenarios { CommandResult, run_command, write_file }
import /src/fixtures { Length }
import /src/main { failure, ok, with_tool }
import ./samples { catalog_changes, init_full_store, init_three_pages, page_changes }
import ./store {
  file_names, kill_after_commit, live_blocks, rehearse, store_file, store_files, write_store_file,
}
import ./studio { Action, Actions, Key, Studio }

test "a catalog from another day neither hides newer shots nor lets an edit erase them"
    with scenarios {
  with_tool(() => {
    init_three_pages(1)
    _ = ok("snapshot signed --protect")
    reviewed = ok("list")
    backup = store_file("catalog")
    _ = ok("set d --note {"x".repeat(2000)}")
    write_store_file("catalog", backup)
    before = store_files()
    for command in ["list", "set a --frames 1", "snapshot r1", "shrink 0"] {
      expect run_command(command) == failure(
        3,
        "the live file is longer than the catalog says. "
          + "If one came from a backup, restore all three files from it",
      )
    }

    expect store_files() == before and ok("list --at signed") == reviewed
  })
}

test "with an old catalog, a shrink reports damage before any refusal, and erases no review"
    with scenarios {
  limit = each(8, 0, 9)
  with_tool(() => {
    for command in ["init --side-pages 8", "set A --status 1"] { _ = ok(command) }
    (backup, reviewed) = (store_file("catalog"), ok("list"))
    for command in ["snapshot lun --protect", "set A --status 2"] { _ = ok(command) }
    newer = store_file("catalog")
    write_store_file("catalog", backup)
    before = store_files()
    expect run_command("shrink {limit}") == failure(3, "page 0 of the live file is damaged")
    expect store_files() == before
    write_store_file("catalog", newer)
    expect ok("list --at lun") == reviewed
  })
}

test "a catalog that was backed up after a kill neither hides newer shots nor erases them"
    with scenarios {
  with_tool(() => {
    for command in ["init", "set A --status layout"] { _ = ok(command) }
    kill_after_commit("set A --status anim")
    backup = store_file("catalog")
    expect backup.size > 4096 and ok("list A").contains("anim")

    _ = ok("set B --status ok")
    (newer, listing) = (store_file("catalog"), ok("list"))
    write_store_file("catalog", backup)
    before = store_files()
    for command in ["list", "set C"] {
      expect run_command(command) == failure(3, "page 0 of the live file is damaged")
    }

    expect store_files() == before
    write_store_file("catalog", newer)
    expect ok("list") == listing
  })
}

test "a catalog from the day of a kill stops every change, and its reviews still read"
    with scenarios {
  // The killed edit overwrites c's page, and adds d's.
  (later, page) = each(("set c --frames 1", 2), ("remove c", 2), ("set d --frames 1", 3))
  with_tool(() => {
    init_full_store()
    reviewed = ok("list --at r2")
    kill_after_commit("import change.csv")
    _ = ok("priority r3 1")  // This saves the catalog again, with the edit still waiting.
    backup = store_file("catalog")
    _ = ok(later)
    write_store_file("catalog", backup)
    before = store_files()
    for command in [
      "list", "diff r2", "set a --dry-run", "restore r2 --all", "snapshot r4", "shrink 2",
    ] {
      expect run_command(command) == failure(3, "page {page} of the live file is damaged")
    }

    expect store_files() == before and ok("list --at r2") == reviewed
  })
}

// Checks that the store either lists and keeps these shots, or reports damage and is left alone.
fn expect_right_or_refused(listing: Str) {
  listed = run_command("list")
  if listed.exit_code == 3 {
    before = store_files()
    expect run_command("set z").exit_code == 3 and store_files() == before
    return
  }

  expect listed == CommandResult { stdout: listing }
  _ = ok("grow 256")  // A shrink may have left no room for the next edit.
  _ = ok("set z")
  _ = ok("remove z")
  expect ok("list") == listing
}

test "if one file is restored from any earlier day, no shot goes missing without a word" (
  actions: Actions,
) with scenarios {
  with_tool(() => {
    _ = ok("init")
    var studio = Studio { limit: 256 }, backups = List<Map<Text, List<u8>>>()
    for step, action in actions {
      backups.push_unique(store_files())
      studio.act(action, step)
    }

    (today, listing) = (store_files(), ok("list"))
    for backup in backups {
      for stale in file_names {
        for name in file_names {
          write_store_file(name, if name == stale { backup[name] } else { today[name] })
        }

        expect_right_or_refused(listing)
      }
    }
  })
}

test "while the catalog and the live file are from different days, no command erases a page" (
  actions: Actions,
  is_catalog_stale: Bool,
) with scenarios {
  with_tool(() => {
    _ = ok("init")
    write_file("z.csv", "shot\nz\n")
    var studio = Studio { limit: 256 }, backups = List<(List<u8>, List<u8>)>()
    opening: List<Action> = [:set(:a, :short), :snapshot(:r1, true)]
    for step, action in opening + actions {
      backups.push_unique((store_file("live"), store_file("catalog")))
      studio.act(action, step)
    }

    today = (store_file("live"), store_file("catalog"))
    for backup in backups {
      if backup.0 == today.0 { continue }
      write_store_file("live", if is_catalog_stale { today.0 } else { backup.0 })
      write_store_file("catalog", if is_catalog_stale { backup.1 } else { today.1 })
      before = store_files()
      for command in page_changes {
        exit_code = run_command(command).exit_code
        expect store_files() == before

        // A restore looks for its source first.
        expect exit_code == 3 or (command.starts_with("restore") and exit_code == 1)
      }

      for command in catalog_changes { _ = run_command(command) }
      expect store_file("live") == before["live"] and store_file("side") == before["side"]
    }
  })
}

test "a catalog from the day of a kill shows today's list, or is refused" (
  earlier: Actions,
  key: Key,
  length: Length?,
  later: Actions,
) with scenarios {
  with_tool(() => {
    _ = ok("init")
    var studio = Studio { limit: 256 }
    for step, action in earlier { studio.act(action, step) }
    _ = ok("grow 256")
    studio.limit = 256
    studio.act(:set(key, :short), 40)

    var killed = "remove {key.name}"
    _ = studio.shots.swap_remove(key.name)
    if length is some(new) {
      note = "y".repeat(new.bytes)
      killed = "set {key.name} --frames 50 --note {note}"
      studio.shots[key.name] = "{key.name} 50 {note}"
    }

    _ = rehearse("shots.store", killed)
    (unwritten, written) = (live_blocks("shots.store"), live_blocks("rehearsal"))
    kill_after_commit(killed)
    (backup, waiting) = (store_file("catalog"), ok("list"))

    for step, action in later {
      studio.act(action, 100 + step)
      (today, listing) = (store_files(), ok("list"))

      // If the later edits have only undone some of the killed one, it may as well be half written.
      blocks = live_blocks("shots.store")
      is_half_written = every at, block in blocks { block == unwritten[at] or block == written[at] }
      write_store_file("catalog", backup)
      expect_right_or_refused(if is_half_written { waiting } else { listing })
      for name in file_names { write_store_file(name, today[name]) }
    }
  })
}
