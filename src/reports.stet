// The tables that commands print.
import unicode
import ./shot { Shot }

pub fn shot_table(shots: [Shot]) -> Text {
  var rows: List<List<Text>> = [["shot", "status", "artist", "frames", "note"]]
  for shot in shots {
    rows.push([shot.name, shot.status, shot.artist, "{shot.frames}", shot.note])
  }

  unicode.format_table(rows, [:left, :left, :left, :right])
}
