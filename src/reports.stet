// The tables that commands print.
import time
import unicode
import ./catalog { Catalog }
import ./differences { Difference }
import ./shot { Shot }
import ./snapshots { Snapshot }

pub fn shot_table(shots: [Shot]) -> Text {
  var rows: List<List<Text>> = [["shot", "status", "artist", "frames", "note"]]
  for shot in shots {
    rows.push([shot.name, shot.status, shot.artist, "{shot.frames}", shot.note])
  }

  unicode.format_table(rows, [:left, :left, :left, :right])
}

// Ends with the line of counts, which stands alone if there are no differences.
pub fn difference_table(found: [Difference]) -> Text {
  if found.is_empty() { return difference_counts(found) }

  var rows: List<List<Text>> = [["shot", "change", "field", "before", "after"]]
  for one in found {
    if one.before is some(before) and one.after is some(after) {
      rows.append(changed_rows(before, after))
    } else {
      rows.push([one.name, if one.before is none { "added" } else { "removed" }])
    }
  }

  unicode.format_table(rows, []) + difference_counts(found)
}

fn changed_rows(before: Shot, after: Shot) -> List<List<Text>> {
  fields: [(Str, Text, Text); 4] = [
    ("status", before.status, after.status),
    ("artist", before.artist, after.artist),
    ("frames", "{before.frames}", "{after.frames}"),
    ("note", before.note, after.note),
  ]

  var rows = List<List<Text>>()
  for (field, was, now) in fields {
    if was != now { rows.push([before.name, "changed", field, was, now]) }
  }

  rows
}

pub fn difference_counts(found: [Difference]) -> Text {
  added = found.count(one => one.before is none)
  removed = found.count(one => one.after is none)
  "{added} added, {removed} removed, {found.size - added - removed} changed\n"
}

pub fn given_up_lines(given_up: [Snapshot]) -> Text {
  given_up.map(snapshot => "gave up {snapshot.name} to make room\n").join("")
}

pub fn snapshot_table(catalog: Catalog) -> Text {
  var rows: List<List<Text>> = [
    ["snapshot", "taken (UTC)", "protected", "priority", "copies", "shared", "frees"],
  ]

  costs = catalog.costs()
  for at, snapshot in catalog.snapshots {
    cost = costs[at]
    rows.push([
      snapshot.name,
      to_the_minute(snapshot.taken),
      if snapshot.is_protected { "yes" } else { "no" },
      "{snapshot.priority}",
      "{cost.copies}",
      "{cost.shared}",
      "{cost.freed}",
    ])
  }

  var report = unicode.format_table(rows, [:left, :left, :left, :right, :right, :right, :right])
  report.add("side area: {catalog.used()} of {catalog.capacity} pages used, ")
  report.add("{catalog.used_by_protected()} by protected snapshots\n")
  for name in catalog.given_up.keys().sorted() { report.add("given up: {name}\n") }
  report
}

fn to_the_minute(moment: Moment) -> Text {
  clock = time.time_of_day(moment)
  "{time.date(moment)} {clock.hour.zero_pad(2)}:{clock.minute.zero_pad(2)}"
}
