// Several commands use one store, or its folder changes under them.
import file_details
import io
import sim
import tasks
import server/scenarios { HostProcess, check_concurrent, run_command, start_command, write_file }
import /src/main { ok, with_tool }
import ./samples {
  catalog_changes, init_full_store, init_grown_store, init_wrong_import, page_changes,
  wrong_import_reads,
}
import ./store { every_read, file_names, rehearse, views_of }

table Rival      | arguments: Str {
  edit_shot      | "set c --frames 5"
  read_live      | "list"
  read_victim    | "list --at r1"
  protect_victim | "protect r1"
  drop_victim    | "drop r1"
  take_snapshot  | "snapshot r4"
}

test "two commands at once act as if one ran after the other" with scenarios {
  rival = each(Rival.all).arguments
  (first, second) = each(("import change.csv", rival), (rival, "import change.csv"))
  with_tool(() => {
    init_full_store()
    check_concurrent(first, second, reads: every_read)
  })
}

test "no command comes between the reads of a diff, or a restore's and its write" with scenarios {
  command = each("restore lun --all", "diff lun")
  rival = each("set SH040 --frames 1", "drop lun", "protect mar", "restore mar --all")
  with_tool(() => {
    init_wrong_import()
    check_concurrent(command, rival, reads: wrong_import_reads)
  })
}

test "a shrink and another command act as if one ran after the other" with scenarios {
  rival = each("list --at r4", "set b --frames 7", "protect r2", "shrink 2")
  (first, second) = each(("shrink 1", rival), (rival, "shrink 1"))
  with_tool(() => {
    init_grown_store()
    check_concurrent(first, second, reads: every_read + ["snapshots"])
  })
}

test "no edit is lost when several coordinators write at once" with scenarios {
  with_tool(() => {
    _ = ok("init")
    _ = simulate(only: [], () => tasks.map_index(3, number => ok("set s{number}")))
    expect ok("list").lines().size == 4
  })
}

const every_listing: List<Text> = ["list", "list --at r2", "diff r2", "snapshots"]

// Holds the store as a command that's under way does, until the result is dropped.
fn hold_store(is_listing: Bool) -> io.Lock { io.lock("shots.store/", shared: is_listing) }

// Starts a command, and gives it time to end or to begin its wait.
fn start_and_pause(command: Str) -> HostProcess {
  process = start_command(command)
  scenarios.wait(200ms)
  process
}

test "a command that changes the store waits for no listing that came after it" with scenarios {
  change = each(page_changes + catalog_changes + ["set z --dry-run", "restore r1 --all --dry-run"])
  with_tool(() => {
    init_full_store()
    write_file("z.csv", "shot\nz\n")
    (expected, _) = rehearse("shots.store", change)

    under_way = hold_store(is_listing: true)
    waiting = start_and_pause(change)
    later = every_listing.map(listing => start_and_pause(listing))
    expect waiting.exit_code() is none and later.all(listing => listing.exit_code() is none)

    _ = take under_way
    expect waiting.wait_for_exit(1s) == expected.exit_code
    for at, listing in later {
      expect listing.wait_for_exit(1s) == 0
      if every_listing[at] != "snapshots" { expect listing.stdout() == ok(every_listing[at]) }
    }
  })
}

test "a listing waits for one edit, however many more are waiting" with scenarios {
  with_tool(() => {
    _ = ok("init")
    under_way = hold_store(is_listing: false)
    edits = List.filled_by(3, number => start_and_pause("set s{number}"))
    listing = start_and_pause("list")
    _ = take under_way
    expect listing.wait_for_exit(1s) == 0 and listing.stdout().lines().size <= 2
    expect edits.all(change => change.wait_for_exit(1s) == 0) and ok("list").lines().size == 4
  })
}

test "listings run side by side, and a command that's killed while it waits holds nobody up"
    with scenarios {
  with_tool(() => {
    init_full_store()
    _under_way = hold_store(is_listing: true)
    for change in ["set a", "drop r1"].map(command => start_and_pause(command)) {
      change.signal(:kill)
    }

    for listing in every_listing { expect start_and_pause(listing).exit_code() == 0 }
    expect start_and_pause("init").exit_code() == 1
  })
}

test "a store that's read-only can be listed" with scenarios {
  with_tool(() => {
    init_full_store()
    before = every_listing.map(listing => ok(listing))
    for name in file_names { file_details.chmod("shots.store/{name}", 0o444) }
    file_details.chmod("shots.store", 0o555)
    expect every_listing.map(listing => ok(listing)) == before
    expect run_command("set z").exit_code == 3
  })
}

fn swap_stores() {
  io.rename("shots.store", "aside")
  io.rename("other", "shots.store")
  io.rename("aside", "other")
}

test "whenever two stores swap names, a command acts on one and leaves the other alone"
    with scenarios {
  command = each("import change.csv", "drop r1", "list --at r2")
  operation = each(1..=60)
  with_tool(() => {
    init_full_store()
    for step in ["init", "set z", "snapshot r2", "set z --frames 1", "snapshot r1"] {
      _ = ok("--store other {step}")
    }

    (first_result, first_after) = rehearse("shots.store", command)
    (second_result, second_after) = rehearse("other", command)
    allowed = [
      (first_result, first_after, views_of("other")),
      (second_result, views_of("shots.store"), second_after),
    ]

    (outcome, swapped) =
      sim.pause_at_file_operation(operation, 1m, () => run_command(command), _ => swap_stores())
    if operation == 60 { expect swapped is none }  // So no operation was left out.
    if swapped is not none { swap_stores() }
    expect allowed.has((outcome, views_of("shots.store"), views_of("other")))
  })
}
