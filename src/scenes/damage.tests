// A file of the store is damaged or lost.
import server/scenarios { run_command }
import /src/main { failure, ok, with_tool }
import ./samples { init_full_store, init_grown_store, init_three_pages }
import ./store {
  Damage, damage_file, expect_refused, file_names, store_file, store_files, write_store_file,
}

test "a damaged catalog stops every command, and is left as it is" with scenarios {
  damage = each(Damage.all)
  with_tool(() => {
    init_full_store()
    damage_file("catalog", damage)
    before = store_files()
    for command in [
      "list", "list --at r2", "snapshots", "set a --frames 9", "snapshot r4", "drop r1", "shrink 1",
    ] {
      expect run_command(command) == failure(3, "the catalog is damaged")
    }

    expect store_files() == before
  })
}

test "a store that has lost a file says which, and isn't taken for no store" with scenarios {
  name = each(file_names)
  with_tool(() => {
    init_full_store()
    scenarios.remove_file("shots.store/{name}")
    before = store_files()
    for command in ["list", "snapshots", "set a --frames 9", "drop r1"] {
      expect run_command(command) == failure(3, "\"shots.store/{name}\": no such file or folder")
    }

    expect store_files() == before
  })
}

test "a damaged live page is never shown, or copied for a snapshot" with scenarios {
  (damage, page) = each((Damage.flipped_bit, 2), (Damage.cut_short, 2), (Damage.emptied, 0))
  with_tool(() => {
    init_full_store()
    damage_file("live", damage)
    before = store_files()
    for command in [
      "list", "list --at r3", "import change.csv", "shrink 2", "shrink 0", "shrink 9",
    ] {
      expect run_command(command) == failure(3, "page {page} of the live file is damaged")
    }

    expect store_files() == before
  })
}

test "a damaged copy stops only the snapshots that read it" with scenarios {
  damage = each(Damage.all)
  with_tool(() => {
    init_full_store()
    before = (ok("list"), ok("list --at r3"))
    damage_file("side", damage)
    expect run_command("list --at r2") == failure(3, "slot 1 of the side file is damaged")
    expect (ok("list"), ok("list --at r3")) == before
  })
}

test "a diff is stopped by just what stops a listing of either side" with scenarios {
  trouble = each("given up", "side", "live", "long live")
  with_tool(() => {
    init_full_store()
    match trouble {
      "given up" => _ = ok("import change.csv")
      "long live" => write_store_file("live", store_file("live") + [u8(0)])
      else => damage_file(trouble, :flipped_bit)
    }

    for review in ["r1", "r2", "r3"] {
      for (to, at) in [("", ""), ("--to r1", "--at r1"), ("--to r3", "--at r3")] {
        listings = [run_command("list --at {review}"), run_command("list {at}")]
        outcome = run_command("diff {review} a {to}")
        match listings.first_where(listing => listing.exit_code != 0) {
          some(stopped) => expect outcome == stopped
          none => expect outcome.exit_code == 0
        }
      }
    }
  })
}

test "damage on either side stops a restore, even of a shot on a sound page" with scenarios {
  (file, place) = each(("side", "slot 1"), ("live", "page 2"))
  with_tool(() => {
    init_full_store()
    damage_file(file, :flipped_bit)
    expect_refused("restore r1 a", 3, "{place} of the {file} file is damaged")
  })
}

test "a live file that's shorter than a page stops a shrink that would move nothing"
    with scenarios {
  with_tool(() => {
    init_three_pages(2)
    for command in ["snapshot lun --protect", "set a --frames 1", "set b --frames 1"] {
      _ = ok(command)
    }

    write_store_file("live", "not the live file\n")
    expect run_command("shrink 2") == failure(3, "page 0 of the live file is damaged")
  })
}

test "a damaged copy stops a shrink only if it has to be moved" with scenarios {
  damage = each(Damage.flipped_bit, Damage.cut_short)
  with_tool(() => {
    init_grown_store()
    damage_file("side", damage)
    (before, damaged) = (store_files(), failure(3, "slot 3 of the side file is damaged"))
    expect run_command("shrink 3") == damaged and store_files() == before
    expect ok("shrink 4") == "" and run_command("list --at r4") == damaged
    for command in ["unprotect r4", "priority r4 -1"] { _ = ok(command) }
    expect ok("shrink 2") == "gave up r4 to make room\n"
  })
}
