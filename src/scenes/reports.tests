// The ranked list, problems.txt and the printed reports.
import server/scenarios { main_host, read_file, remove_file, run_command, wait, write_file }
import ../samples { catalog_file, statement_file }
import ./files { bus_row }
import ./label {
  deliver, postings, problems, ranked, scan_label, status_words, with_catalog, with_watcher,
}

fn duplicate_rows() -> List<Str> { [bus_row, "R2,GBAAA2600001,Ana,Bus"] }

// The second line has only the ISRC, and the third only the name.
fn deliver_with_name_at(amount: Str) -> Int {
  deliver("1", statement_file("1", [
    ",,,500.00",
    "GBAAA2600001,,,30.00",
    ",Ana,Bus,{amount}",
    "GBAAA2600007,The Pines,Frost,40.00",
  ]))
}

test "the reports can be printed beside a running watcher" with scenarios {
  with_watcher(() => {
    expect status_words() == "matched 1.00 parked 2.00 total of 1 statement 3.00"
    expect run_command("missing label").stdout.contains("a recording with the name Pines / Frost")
    expect run_command("missing label -n 0").stdout.ends_with("and 1 more\n")
    expect run_command("parked label").stdout.lines()[1]
      == "Tunewave,jan,5,,Pines,Frost,2.00,a recording with the name Pines / Frost"
    expect run_command("statements label").stdout.lines()[1..]
      == ["Tunewave,jan,1,2,1.00,2.00,3.00"]
  })
}

test "the ranked list follows each new statement" with scenarios {
  with_watcher(() => {
    write_file("label/inbox/feb.csv", statement_file("feb", [",Pines,Thaw,4"]))
    wait(3s)
    expect read_file("label/reports/missing.csv")?.lines()[1]
      == "1,4.00,1,a recording with the name Pines / Thaw,,Pines,Thaw"
  })
}

test "a duplicate row is one entry, and lines that nothing can clear come last" with scenarios {
  with_catalog(duplicate_rows(), () => {
    expect deliver_with_name_at("30.00") == 0
    expect read_file("label/reports/missing.csv") == """
      rank,amount,lines,lacks,isrc,artist,title
      1,60.00,2,just one recording with ISRC GBAAA2600001 and the name Ana / Bus (fits R1 R2),GBAAA2600001,,
      2,40.00,1,a recording with ISRC GBAAA2600007,GBAAA2600007,The Pines,Frost
      ,500.00,1,an ISRC or a name in the statement,,,

      """
    expect run_command("missing label -n 3").stdout.lines().map(row => row.first_bytes(19)) == [
      "rank  amount  lines",
      "   1   60.00      2",
      "   2   40.00      1",
      "      500.00      1",
    ]
    expect run_command("missing label -n 2").stdout.lines()[3..] == ["and 1 more"]

    write_file("label/catalog/songs.csv", catalog_file([bus_row]))
    expect scan_label() == 0 and postings() == "matched R1 30.00, matched R1 30.00"
  })
}

test "a name that's owed nothing stays by itself" with scenarios {
  with_catalog(duplicate_rows(), () => {
    amount = each("-10.00", "0.00")
    expect deliver_with_name_at(amount) == 0
    expect ranked() == ["1|40.00|GBAAA2600007", "2|30.00|GBAAA2600001", "3|{amount}|", "|500.00|"]
  })
}

test "a name that fits other recordings than the ISRC does stays by itself" with scenarios {
  with_catalog(duplicate_rows() + ["R3,,Ana,Bus"], () => {
    expect deliver_with_name_at("30.00") == 0
    expect ranked() == ["1|40.00|GBAAA2600007", "2|30.00|GBAAA2600001", "3|30.00|", "|500.00|"]
  })
}

test "a report that can't be saved doesn't stop the intake" with scenarios {
  with_watcher(() => {
    main_host().edit_disk(disk => disk.denied = ["label/reports/missing.csv"])
    write_file("label/aliases/pines.csv", catalog_file(["R1,,Pines,Frost"]))
    wait(3s)
    expect postings() == "matched R1 1.00, matched R1 2.00"
    expect problems().starts_with("reports/missing.csv: ")

    main_host().edit_disk(disk => disk.denied = [])
    wait(31s)
    expect read_file("label/reports/missing.csv")?.lines().size == 1
  })
}

test "deleted reports are back by the next regular scan" with scenarios {
  with_watcher(() => {
    write_file("label/inbox/broken.csv", "")
    wait(5s)
    paths = ["label/reports/missing.csv", "label/reports/problems.txt"]
    reports_before = paths.map(path => read_file(path) else panic("both have been saved"))
    for path in paths { remove_file(path) }
    wait(31s)
    expect paths.filter_map(path => read_file(path)) == reports_before
  })
}
