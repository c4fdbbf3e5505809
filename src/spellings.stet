// How a row names a recording, and the clues in that which can be looked up.
import unicode
import ./sheets { Row }

// The cells as they were written. Any of them may be empty.
pub data Spelling { isrc: Text, artist: Text, title: Text }

pub data Columns { isrc: Size, artist: Size, title: Size }

pub fn Columns.find(header: Row) -> Columns {
  Columns {
    isrc: header.column("isrc"),
    artist: header.column("artist"),
    title: header.column("title"),
  }
}

pub fn Columns.read(self, row: Row) -> Spelling {
  Spelling { isrc: row.cells[@isrc], artist: row.cells[@artist], title: row.cells[@title] }
}

// Two names have the same key if they differ only in case, spacing or how accents are encoded.
pub fn name_key(name: Str) -> Text {
  var spaced = ""
  for c in name.chars {
    spaced.push_char(if c.is_space() { ' ' } else { c })
  }

  unicode.name_key(spaced.words().list().join(" "))
}

expect name_key(" Cafe\u{301}\u{a0} NOIR") == name_key("café noir")
expect name_key("cafe noir") != name_key("café noir")
