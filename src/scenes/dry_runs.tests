// Trying an edit without making it.
import server/scenarios { write_file }
import /src/main { ok, with_tool }
import ./samples { init_three_pages }
import ./store { damage_file, expect_refused, rehearse, store_files }

test "a dry run names the changes and the lost reviews of the edit that follows" with scenarios {
  (command, lost) = each(
    ("set a --frames 9", "ven sam"),
    ("remove b", "ven sam"),
    ("import new.csv", "ven sam"),
    ("set d --note {"x".repeat(2000)}", ""),
    ("set a --frames 0", ""),
  )
  with_tool(() => {
    write_file("new.csv", "shot;frames\nz;1\na;2\nb;0\n")
    init_three_pages(0)
    for name in ["ven", "sam"] { _ = ok("snapshot {name}") }
    _ = rehearse("shots.store", "grow 3")
    _ = ok("--store rehearsal {command}")

    before = store_files()
    expect ok("{command} --dry-run")
      == ok("--store rehearsal diff ven")
        + lost.words().map(name => "would give up {name} to make room\n").join("")
    expect store_files() == before
    expect ok(command) == lost.words().map(name => "gave up {name} to make room\n").join("")
  })
}

test "a dry run is refused as its edit would be" with scenarios {
  with_tool(() => {
    init_three_pages(0)
    _ = ok("snapshot signed --protect")
    write_file("twice.csv", "shot;frames\na;1\na;0\n")
    expect_refused("import twice.csv", 1, "line 3: a is listed twice")
    expect_refused("remove z", 1, "there's no shot named z")
    expect_refused(
      "set a --note {"x".repeat(4096)}",
      1,
      "a would take over 4094 bytes, and not fit in a page",
    )
    expect_refused(
      "remove a",
      4,
      "the edit is refused: protected snapshots would need 1 page, and the side area holds 0. "
        + "Grow it, or unprotect a snapshot",
    )
    damage_file("live", :flipped_bit)
    expect_refused("set a", 3, "page 2 of the live file is damaged")
  })
}
