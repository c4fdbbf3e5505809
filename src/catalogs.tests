fn refusal(file: Str) -> Text {
  _ = parse(file, is_alias: false) catch e { return e.reason }
  "accepted"
}

test "columns are found by name, and others are ignored" {
  expect parse("Title,Year,Artist,ISRC,Recording\nNight Bus,2026,Ana Lux,,R1\n", is_alias: true)
    == [
      CatalogRow {
        recording: "R1",
        clues: Clues { isrc: none, name: :name("ana lux", "night bus") },
        is_alias: true,
      },
    ]
}

test "a refusal says what to mend" {
  header = "recording,isrc,artist,title\n"
  expect refusal(header) == "accepted"
  expect refusal("") == "it has no header"
  expect refusal("isrc,artist,title\n") == "line 1: the header has no recording column"
  expect refusal(header + ",,Ana Lux,Night Bus") == "line 2: the recording is missing"
  expect refusal(header + "R1,GBAAA26,Ana Lux,Night Bus") == "line 2: \"GBAAA26\" isn't an ISRC"
  expect refusal(header + "R1,,,") == "line 2: it has no ISRC and no name"
  expect refusal(header + "R1,,Ana Lux") == "line 2: it has 3 cells, and the header has 4"
}
