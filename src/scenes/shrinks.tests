// Lowering the side area's limit.
import server/scenarios { power_loss, run_command }
import /src/main { failure, ok, with_tool }
import ./samples { init_grown_store }
import ./store { store_file, store_files, views_of }

test "a shrink gives up reviews as an edit would, and grow raises the limit again" with scenarios {
  with_tool(() => {
    for command in [
      "init --side-pages 8",
      "set SH010 --status layout",
      "snapshot lun --priority 1",
      "set SH010 --status anim",
      "snapshot mar",
      "set SH010 --status ok",
    ] {
      expect ok(command) == ""
    }

    expect ok("shrink 1") == "gave up mar to make room\n" and store_file("side").size == 4096
    expect run_command("shrink 2")
      == failure(1, "the side area's limit is 1. Raise it with `shots grow`")
    expect ok("snapshots").ends_with("1 of 1 pages used, 0 by protected snapshots\ngiven up: mar\n")

    _ = ok("snapshot mer")
    expect ok("set SH010 --frames 1") == "gave up mer to make room\n"
      and store_file("side").size == 4096
    for command in ["grow 2", "snapshot jeu", "set SH010 --frames 2"] { expect ok(command) == "" }
    expect ok("shrink 0") == "gave up lun to make room\ngave up jeu to make room\n"
    expect store_file("side").size == 0
  })
}

test "if the pages in use fit, a shrink costs no review, wherever they lie" with scenarios {
  (limit, file_pages) = each((8, 4), (5, 4), (4, 4), (3, 3))
  with_tool(() => {
    init_grown_store()
    before = views_of("shots.store")
    expect ok("shrink {limit}") == ""
    power_loss()
    expect views_of("shots.store") == before and store_file("side").size == file_pages * 4096
    expect ok("snapshots").contains("3 of {limit} pages used")
    expect store_file("catalog").size < 4096
  })
}

test "a shrink that's refused changes nothing" with scenarios {
  with_tool(() => {
    init_grown_store()
    before = store_files()
    expect run_command("shrink 0") == failure(
      4,
      "the shrink is refused: protected snapshots need 1 page, and the side area would hold 0. "
        + "Choose a higher limit, or unprotect a snapshot",
    )
    expect run_command("shrink 9").exit_code == 1
    for wrong in ["", "-1", "1.5", "few", "3 --dry-run"] {
      expect run_command("shrink {wrong}").exit_code == 2
    }

    expect store_files() == before
  })
}

test "the largest limit can be kept or lowered" with scenarios {
  with_tool(() => {
    _ = ok("init --side-pages {1 << 56}")
    for limit in [1 << 56, 1 << 55, 0] {
      expect ok("shrink {limit}") == "" and store_file("side").size == 0
    }
  })
}
