// The stores that tests start from, and lists of commands to try on them.
import server/scenarios { write_file }
import /src/main { ok, with_tool }
import ./store { store_file }

// Makes a store in which the shots a, b and c have a page each.
pub fn init_three_pages(side_pages: Int) {
  _ = ok("init --side-pages {side_pages}")
  for name in ["a", "b", "c"] { _ = ok("set {name} --note {"x".repeat(2000)}") }
}

// Fills a side area of two pages. `change.csv` then has to give up r1 and reuse its slot, overwrite
// a page that r2 and r3 share, and add a page.
pub fn init_full_store() {
  init_three_pages(2)
  _ = ok("snapshot r1")
  _ = ok("set a --frames 1")
  _ = ok("snapshot r2 --protect")
  _ = ok("set b --frames 1")
  _ = ok("snapshot r3")
  write_file("change.csv", "shot;note\nc;changed\nd;{"y".repeat(3050)}\n")
}

test "the full store's change does all that the fault tests need it to" with scenarios {
  with_tool(() => {
    init_full_store()
    expect ok("import change.csv") == "gave up r1 to make room\n"
    expect store_file("live").size == 4 * 4096
    expect store_file("side").size == 2 * 4096
  })
}

// Leaves four slots in the side file. The first is free, and the others are r2's, r3's and r4's.
pub fn init_grown_store() {
  init_three_pages(8)
  for review in 1..=4 {
    _ = ok("snapshot r{review}")
    _ = ok("set a --frames {review}")
  }

  for command in ["protect r4", "drop r1"] { _ = ok(command) }
}

// Between lun and mar, SH010 is changed, SH020 removed and SH030 added. SH040 stays as it is.
pub fn init_two_reviews() {
  for command in [
    "init",
    "set SH040",
    "set SH020",
    "set SH010 --status layout --frames 48",
    "snapshot lun",
    "set SH030",
    "remove SH020",
    "set SH010 --status anim --frames 60",
    "snapshot mar",
  ] {
    expect ok(command) == ""
  }
}

// Fills a side area of one page for lun, so that the next edit has to give up lun or mar.
pub fn init_wrong_import() {
  header = "shot;status;artist;frames;note\n"
  write_file(
    "lun.csv",
    header + "SH020;layout;Léo;96;à revoir\nSH010;layout;Chloé;48;\nSH040;ok;Léo;12;\n",
  )
  write_file(
    "mar.csv",
    header + "SH030;layout;;24;\nSH020;layout;Inès;96;\nSH010;anim;Chloé;120;\n",
  )
  for command in [
    "init --side-pages 1",
    "import lun.csv",
    "snapshot lun",
    "import mar.csv",
    "snapshot mar",
  ] {
    expect ok(command) == ""
  }
}

pub const wrong_import_reads: List<Text> = ["list", "list --at lun", "list --at mar", "snapshots"]

// One of each command that may write or cut pages. The import needs a sheet named z.csv.
pub const page_changes: List<Text> = [
  "set z", "remove a", "import z.csv", "restore r1 --all", "shrink 0", "shrink 1", "shrink 256",
  "shrink 257",
]

// One of each command that changes only the catalog.
pub const catalog_changes: List<Text> = [
  "snapshot r4", "protect r1", "unprotect r1", "priority r1 1", "drop r1", "grow 300",
]
