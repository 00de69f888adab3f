test "commas or semicolons separate the cells" {
  text =
    each("note,shot,frames\n\"flou, net\",a,48\n", "\u{feff}note;shot;frames\r\nflou, net;a;48")
  expect read_edits(text) == [Edit { name: "a", fields: Fields { frames: 48, note: "flou, net" } }]
}

test "a note of several lines with commas doesn't hide the semicolons" {
  note = "image 12, flou\nimage 30, trop sombre\nimage 41, raccord"
  expect read_edits("shot;note\r\nSH010;\"{note}\"\r\n")
    == [Edit { name: "SH010", fields: Fields { note } }]
}

test "an empty cell clears its field, and an empty row is skipped" {
  expect read_edits("shot;status;frames\n;;\n\n a ;;\n")
    == [Edit { name: "a", fields: Fields { status: "", frames: 0 } }]
}

test "a mistake is reported with its line" {
  expect read_edits("") fails BadSheet { line: 1, problem: "there's no column named shot" }
  expect read_edits("shot,statut\n") fails BadSheet { line: 1, .. }
  expect read_edits("shot\na\nb\na\n") fails BadSheet { line: 4, problem: "a is listed twice" }
  expect read_edits("shot,note\n,x\n") fails BadSheet { line: 2, .. }
  expect read_edits("shot,note\na,x\nb,x,y\n") fails BadSheet { line: 3, .. }
  expect read_edits("shot,frames\na,{each("-1", "1.5", "99999999999999999999")}\n") fails BadSheet {
    line: 2,
    ..,
  }
}

test "no text makes it panic" (rows: Text) {
  _ = read_edits("shot,frames\n{rows}") catch BadSheet(_) { return }
}
