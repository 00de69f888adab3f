// Comparing a review with today's list, or with another review.
import server/scenarios { run_command, write_file }
import /src/main { failure, no_differences, ok, with_tool }
import ./samples { init_two_reviews }
import ./store { store_file }

test "a diff compares a review with today's list, or with any review" with scenarios {
  with_tool(() => {
    init_two_reviews()
    forward = ok("diff lun")
    expect forward == """
      shot   change   field   before  after
      SH010  changed  status  layout  anim
      SH010  changed  frames  48      60
      SH020  removed
      SH030  added
      1 added, 1 removed, 1 changed

      """
    _ = ok("remove SH040")
    expect ok("diff lun --to mar") == forward and ok("diff lun --to lun") == no_differences
    expect ok("diff mar --to lun") == """
      shot   change   field   before  after
      SH010  changed  status  anim    layout
      SH010  changed  frames  60      48
      SH020  added
      SH030  removed
      1 added, 1 removed, 1 changed

      """
  })
}

test "a diff counts each named shot once, and refuses what it can't find" with scenarios {
  with_tool(() => {
    init_two_reviews()
    expect ok("diff lun SH030 SH040 SH020 SH030") == """
      shot   change   field  before  after
      SH020  removed
      SH030  added
      1 added, 1 removed, 0 changed

      """
    expect ok("diff lun SH040") == no_differences
    expect run_command("diff mar SH010 SH020") == failure(1, "there's no shot named SH020")
    for command in ["diff mer", "diff lun --to mer"] {
      expect run_command(command) == failure(1, "there's no snapshot named mer")
    }
  })
}

test "fields differ byte for byte, even if they print alike" with scenarios {
  with_tool(() => {
    write_file("lun.csv", "shot;artist;note\na;L\u{e9}o;\"x\ny\"\n")
    write_file("mar.csv", "shot;artist;note\na;Le\u{301}o;x\ty\n")
    for command in ["init", "import lun.csv", "snapshot lun", "import mar.csv"] { _ = ok(command) }
    expect ok("diff lun") == """
      shot  change   field   before  after
      a     changed  artist  L\u{e9}o     Le\u{301}o
      a     changed  note    x\u{fffd}y     x\u{fffd}y
      0 added, 0 removed, 1 changed

      """
  })
}

test "a shot that moved page, and was changed back, doesn't differ" with scenarios {
  with_tool(() => {
    for command in [
      "init",
      "set a --note {"x".repeat(2000)}",
      "set b --note flou",
      "snapshot lun",
      "set b --note {"x".repeat(3000)}",
      "set b --note flou",
    ] {
      _ = ok(command)
    }

    expect store_file("live").size == 2 * 4096
    expect ok("diff lun") == no_differences
  })
}
