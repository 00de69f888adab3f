// One line of the shot list, and an edit to it.
import bytes { Bytes }
import cli

// The name of a shot or a snapshot. It has to be possible to type what a listing shows.
pub type Name = Text
  where is_name(it), "can't be blank, have a space at either end or hold a control character"

pub fn is_name(text: Str) -> Bool {
  first = text.chars.first() else return false
  last = text.chars.last() else return false
  not (first.is_space() or last.is_space() or text.chars.any(c => c.is_unsafe_to_print()))
}

pub data Shot {
  name: Text,
  status: Text = "",
  artist: Text = "",
  frames: Size = 0,
  note: Text = "",
}

pub Shot is Bytes { is_saved = true }

// A field that's none is left as it is.
pub data Fields {
  status: Text? = none,  // such as layout, animation or approved
  artist: Text? = none,  // who is working on it
  frames: Size? = none,  // its length
  note: Text? = none,    // any remark
}

pub Fields is cli.Cli

pub data Edit { name: Name, fields: Fields }

pub fn Shot.edited(self, fields: Fields) -> Shot {
  Shot {
    name: @name,
    status: fields.status else @status,
    artist: fields.artist else @artist,
    frames: fields.frames else @frames,
    note: fields.note else @note,
  }
}

expect is_name("SQ010 éclair") and not ["", " a", "a ", "a\nb"].any(text => is_name(text))
