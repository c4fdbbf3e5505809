const spaces = " \t\u{a0}\u{2007}\u{2009}\u{202f}\u{3000}"
const hyphens = "-\u{2010}\u{2011}\u{2012}\u{2013}\u{2014}\u{2212}\u{ff0d}"
const invisibles = "\u{ad}\u{200b}\u{200e}\u{202c}\u{2060}\u{feff}"

test "no kind of space or hyphen changes an ISRC, wherever it is, and anything else does" {
  code = "GBAA12600001"
  at = each(0..=code.size)
  for c in "{spaces}{hyphens}{invisibles}".chars {
    expect standard_isrc("{code[..at]}{c}{code[at..]}") == code
  }

  for c in "A1é?".chars { expect standard_isrc("{code[..at]}{c}{code[at..]}") is none }
}

fn turkish_upper(text: Str) -> Text { unicode.upper(text.replace("i", "İ")) }
fn turkish_lower(text: Str) -> Text { unicode.lower(text.replace("I", "ı").replace("İ", "i")) }

fn recasings(text: Str) -> List<Text> {
  [unicode.upper(text), unicode.lower(text), turkish_upper(text), turkish_lower(text)].flat_map(
    recased => [recased, unicode.nfd(recased)]
  )
}

test "no change of case, in Turkish or any other language, changes any letter's key" {
  for code in unicode.case_pairs() + [Int('ı'), Int('İ')] {
    letter = Char.of(u32(code)) else panic("it's a letter")

    // The accents go in their standard order, since a capital moves a Greek ι out from among them.
    for name in ["a{letter}b", unicode.nfd("{letter}\u{301}"), unicode.nfd("{letter}\u{323}")] {
      for recased in recasings(name) { expect name_key(recased) == name_key(name) }
    }
  }
}

test "a key that an earlier release saved leads to the name's key" (name: Text) {
  whole = each("", "İ", "ı", "I\u{307}", "\u{fb01}") + name
  expect name_key(folded(whole)) == name_key(whole)
}

test "no change of case changes an ISRC" {
  for recased in recasings("ITi1I2600001") { expect standard_isrc(recased) == "ITI1I2600001" }
}

test "other letters and accents still count" {
  names = ["i", "í", "ï", "î", "j", "l", "z", "ż", "iz", "iż", "s", "ş"]
  expect Set.of(names.map(name => name_key(name))).size == names.size
}
