// The tables that commands print.
import time
import unicode
import ./catalog { Catalog }
import ./shot { Shot }

pub fn shot_table(shots: [Shot]) -> Text {
  var rows: List<List<Text>> = [["shot", "status", "artist", "frames", "note"]]
  for shot in shots {
    rows.push([shot.name, shot.status, shot.artist, "{shot.frames}", shot.note])
  }

  unicode.format_table(rows, [:left, :left, :left, :right])
}

pub fn snapshot_table(catalog: Catalog) -> Text {
  var rows: List<List<Text>> = [
    ["snapshot", "taken (UTC)", "protected", "priority", "copies", "shared", "frees"],
  ]

  costs = catalog.costs()
  for at, snapshot in catalog.snapshots {
    cost = costs[at]
    rows.push([
      snapshot.name,
      to_the_minute(snapshot.taken),
      if snapshot.is_protected { "yes" } else { "no" },
      "{snapshot.priority}",
      "{cost.copies}",
      "{cost.shared}",
      "{cost.freed}",
    ])
  }

  var report = unicode.format_table(rows, [:left, :left, :left, :right, :right, :right, :right])
  report.add("side area: {catalog.used()} of {catalog.capacity} pages used, ")
  report.add("{catalog.used_by_protected()} by protected snapshots\n")
  for name in catalog.given_up.keys().sorted() { report.add("given up: {name}\n") }
  report
}

fn to_the_minute(moment: Moment) -> Text {
  clock = time.time_of_day(moment)
  "{time.date(moment)} {clock.hour.zero_pad(2)}:{clock.minute.zero_pad(2)}"
}
