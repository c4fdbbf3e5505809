// How a row names a recording, and the clues in that which can be looked up.
import unicode
import ./sheets { Row }

// The cells as they were written. Any of them may be empty.
pub data Spelling { isrc: Text, artist: Text, title: Text }

pub data Columns { isrc: Size, artist: Size, title: Size }

pub fn Columns.find(header: Row) -> Columns {
  Columns {
    isrc: header.column("isrc"),
    artist: header.column("artist"),
    title: header.column("title"),
  }
}

pub fn Columns.read(self, row: Row) -> Spelling {
  Spelling { isrc: row.cells[@isrc], artist: row.cells[@artist], title: row.cells[@title] }
}

// Something that a recording can be looked up by, in a standard form.
pub type Clue = isrc(Text) | name(artist: Text, title: Text)

pub data Clues { isrc: Clue?, name: Clue? }

pub fn Spelling.clues(self) -> Clues {
  has_name = not (@artist.is_empty() and @title.is_empty())
  Clues {
    isrc: standard_isrc(@isrc).map(code => Clue.isrc(code)),
    name: if has_name { :name(name_key(@artist), name_key(@title)) } else { none },
  }
}

// Any kind of space or hyphen, or a mark that can't be seen. U+2212 is the minus sign.
fn is_separator(c: Char) -> Bool {
  c.is_space()
    or unicode.category(c) == :dash_punctuation
    or c == '\u{2212}'
    or unicode.is_default_ignorable(c)
}

// An ISRC is two letters, three letters or digits, and seven digits. Anything else, such as N/A or
// a row of zeros, stands for many recordings and mustn't be looked up.
fn standard_isrc(cell: Str) -> Text? {
  var code = ""
  for c in sheets.with_plain_i(cell).chars {
    if not is_separator(c) { code.push_char(c.upper_ascii()) }
  }

  is_isrc = code.size == 12
    and code.bytes[..2].all(byte => byte.is_letter())
    and code.bytes[2..5].all(byte => byte.is_letter() or byte.is_digit())
    and code.bytes[5..].all(byte => byte.is_digit())
  if is_isrc { code } else { none }
}

expect standard_isrc("gb-aa1-26-00001") == "GBAA12600001"
expect standard_isrc(each("", "N/A", "000000000000", "GBAAA260001", "GBAAA26000é")) is none

// Two names have the same key if they differ only in case, spacing or how accents are encoded.
pub fn name_key(name: Str) -> Text {
  key = folded(name)
  if key.is_ascii() { key } else { unicode.nfc(sheets.with_plain_i(key)) }
}

// Evens out the spacing, and folds case as Unicode does, which keeps İ and ı apart from i. Old
// ledgers are read by this, so it mustn't change.
pub fn folded(name: Str) -> Text {
  var spaced = ""
  for c in name.chars {
    spaced.push_char(if c.is_space() { ' ' } else { c })
  }

  unicode.name_key(spaced.words().list().join(" "))
}

expect name_key(" Cafe\u{301}\u{a0} NOIR") == name_key("café noir")
expect name_key("cafe noir") != name_key("café noir")
