const spaces = " \t\u{a0}\u{2007}\u{2009}\u{202f}\u{3000}"
const hyphens = "-\u{2010}\u{2011}\u{2012}\u{2013}\u{2014}\u{2212}\u{ff0d}"
const invisibles = "\u{ad}\u{200b}\u{200e}\u{202c}\u{2060}\u{feff}"

test "no kind of space or hyphen changes an ISRC, wherever it is, and anything else does" {
  code = "GBAA12600001"
  at = each(0..=code.size)
  for c in "{spaces}{hyphens}{invisibles}".chars {
    expect standard_isrc("{code[..at]}{c}{code[at..]}") == code
  }

  for c in "A1é?".chars { expect standard_isrc("{code[..at]}{c}{code[at..]}") is none }
}
