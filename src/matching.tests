import ./catalogs
import ./spellings { Spelling }

const recordings = """
  recording,isrc,artist,title
  R1,GBAAA2600001,Ana Lux,Night Bus
  R1,GBAAA2600001,Ana Lux,Night Bus
  R2,GBAAA2600002,Ana Lux,Harbor
  R3,GBAAA2600003,Ana Lux,Harbor
  R4,GBAAA2600004,The Pines,Frost
  R5,GBAAA2600004,The Pines,Thaw
  """

const aliases = """
  recording,isrc,artist,title
  R1,USOLD1900001,,
  R1,,A. Lux,Nightbus
  R9,,The Pines,Unreleased
  """

fn verdict(isrc: Str, artist: Str, title: Str) -> Verdict {
  rows = catalogs.parse(recordings, is_alias: false) + catalogs.parse(aliases, is_alias: true)
  judge(Catalog.of(rows), Spelling { isrc, artist, title }.clues())
}

test "a line is matched by its ISRC, its name or an alias" {
  expect verdict("gb-aaa-26-00001", "", "") == :matched("R1")
  expect verdict("GBAAA2600001", "Ana Lux", "Night Bus (Radio Edit)") == :matched("R1")
  expect verdict(each("", "N/A"), "ANA  LUX", "night bus") == :matched("R1")
  expect verdict("USOLD1900001", "Ana Lux", "Night Bus") == :matched("R1")
  expect verdict("", "A. Lux", "Nightbus") == :matched("R1")
}

test "an ISRC tells two recordings of one name apart" {
  expect verdict("GBAAA2600003", "Ana Lux", "Harbor") == :matched("R3")
}

test "a line that fits two recordings stays parked" {
  expect verdict("", "Ana Lux", "Harbor") == :parked(:ambiguous(:name("ana lux", "harbor")))
  expect verdict("GBAAA2600004", "The Pines", "Frost") == :parked(:ambiguous(:isrc("GBAAA2600004")))
  expect verdict("GBAAA2600001", "The Pines", "Frost")
    == :parked(:conflict(:isrc("GBAAA2600001"), :name("the pines", "frost")))
}

test "an ISRC that was pasted from a document still counts" {
  expect verdict("GB\u{2011}AAA\u{2011}26\u{a0}00002", "Ana Lux", "Night Bus")
    == :parked(:conflict(:isrc("GBAAA2600002"), :name("ana lux", "night bus")))
}

test "a parked line says which fact it lacks" {
  expect verdict("GBAAA2600099", "Ana Lux", "Night Bus") == :parked(:unknown(:isrc("GBAAA2600099")))
  expect verdict("", "Ana Lux", "Day Bus") == :parked(:unknown(:name("ana lux", "day bus")))
  expect verdict("", "", "Night Bus") == :parked(:unknown(:name("", "night bus")))
  expect verdict("", "The Pines", "Unreleased") == :parked(:unlisted("R9"))
  expect verdict("N/A", "", "") == :parked(:unidentified)
}
