// Correcting and withdrawing a statement that has a statement row.
import csv
import server/scenarios { read_file, run_command, start_command, wait, write_file }
import ../samples { revision_file, statement_file }
import ./files { bus_line, bus_row, corrected_lines, frost_line, november, november_revision_2 }
import ./label {
  batch, deliver, expect_november_is_at_revision_2, listed, postings, problems, ranked, scan_label,
  set_catalog, status_words, with_catalog,
}

test "a correction replaces the original, whose parked line no edit wakes" with scenarios {
  with_catalog([bus_row], () => {
    expect deliver("a", november()) == 0 and deliver("b", november_revision_2()) == 0
    expect_november_is_at_revision_2()
    set_catalog([bus_row, "R7,GBAAA2600007,The Pines,Frost"])
    expect scan_label() == 0 and batch(3) is none
  })
}

test "a lower revision is superseded, and the same one is a repeat" with scenarios {
  with_catalog([bus_row], () => {
    expect deliver("b", november_revision_2()) == 0
    write_file("label/inbox/a.csv", november())
    scanned = run_command("scan label")
    expect scanned.exit_code == 0 and scanned.stderr.contains("inbox/a.csv: superseded")
    expect deliver("c", revision_file("2026-11", "02", corrected_lines.reversed())) == 0
    expect listed() == ["Tunewave,2026-11,2,2,13.00,5.00,18.00"]
    expect batch(1)?.size == 1 and batch(2) is none
  })
}

test "a refused revision leaves the counted one standing" with scenarios {
  with_catalog([bus_row], () => {
    expect deliver("a", november()) == 0
    refused = ["0", "-1", "1.5", "two", "1000000000"].map(
      revision => revision_file("2026-11", revision, corrected_lines)
    )
    for file in refused + [november_revision_2().replace("18.00", "18.01")] {
      expect deliver("b", file) == 3 and batch(2) is none
      expect listed() == ["Tunewave,2026-11,1,2,12.50,40.00,52.50"]
    }

    expect deliver("b", revision_file("2026-11", "2,,", corrected_lines)) == 0
    expect_november_is_at_revision_2()

    with_column = "revision,isrc,artist,title,amount\n2,{bus_line}\ntotal,12.50\n"
    expect deliver("c", "source,Tunewave\nstatement,2026-12\n{with_column}") == 0
    expect listed()[1] == "Tunewave,2026-12,1,1,12.50,0.00,12.50"
  })
}

test "a revision's lines have only just arrived, but its statement keeps its place" with scenarios {
  with_catalog([bus_row], () => {
    expect deliver("A", statement_file("A", [frost_line])) == 0
      and deliver("B", statement_file("B", [",Cy,Rain,40.00"])) == 0
    expect ranked() == ["1|40.00|GBAAA2600007", "2|40.00|"]
    expect deliver("A2", revision_file("A", "2", [frost_line])) == 0
    expect batch(3)?.size == 0
    expect ranked() == ["1|40.00|", "2|40.00|GBAAA2600007"]
    expect listed() == ["Tunewave,A,2,1,0.00,40.00,40.00", "Tunewave,B,1,1,0.00,40.00,40.00"]
    expect csv.rows(run_command("parked label").stdout, ',')[1..].map(row => row[1..6].join(","))
      == ["B,4,,Cy,Rain", "A,5,GBAAA2600007,The Pines,Frost"]
  })
}

test "a withdrawal reverses each match from the recording that has it now" with scenarios {
  with_catalog([bus_row], () => {
    expect deliver("a", november()) == 0
    set_catalog(["R9,GBAAA2600001,Ana,Bus", "R7,GBAAA2600007,The Pines,Frost"])
    expect deliver("b", revision_file("2026-11", "2", [])) == 0
    expect batch(3) == [
      "reversed,R9,-12.50,Tunewave,2026-11,4,GBAAA2600001,Ana,Bus",
      "reversed,R7,-40.00,Tunewave,2026-11,5,GBAAA2600007,The Pines,Frost",
    ]

    expect deliver("c", november()) == 0 and batch(4) is none
    expect listed() == ["Tunewave,2026-11,2,0,0.00,0.00,0.00"]
    expect deliver("d", revision_file("2026-11", "3", [bus_line, frost_line])) == 0
    expect status_words() == "matched 52.50 parked 0.00 total of 1 statement 52.50"
  })
}

test "a withdrawal keeps its statement's spelling, and leaves the others alone" with scenarios {
  with_catalog([bus_row], () => {
    expect deliver("a", november()) == 0
    expect deliver("b", november().replace("2026-11", "Nov-26")) == 0
    expect deliver("c", november().replace("Tunewave", "Beatbox")) == 0
    expect deliver("d", revision_file("nov-26", "2", []).replace("Tunewave", "TUNEWAVE")) == 0
    expect batch(4) == ["reversed,R1,-12.50,Tunewave,Nov-26,4,GBAAA2600001,Ana,Bus"]
    expect status_words() == "matched 25.00 parked 80.00 total of 3 statements 105.00"
    expect read_file("label/reports/missing.csv")?.lines()[1..]
      == ["1,80.00,2,a recording with ISRC GBAAA2600007,GBAAA2600007,The Pines,Frost"]
    expect listed()[1] == "Tunewave,Nov-26,2,0,0.00,0.00,0.00"
  })
}

test "a line that's parked where a withdrawn match was isn't reversed at a start" with scenarios {
  with_catalog([bus_row], () => {
    expect deliver("1", statement_file("1", [bus_line])) == 0
      and deliver("b", revision_file("1", "2", [])) == 0
    set_catalog([])
    expect deliver("2", statement_file("2", [bus_line])) == 0 and scan_label() == 0
    expect postings() == "matched R1 12.50, reversed R1 -12.50"
  })
}

test "a changed revision is a problem until a higher one is counted" with scenarios {
  with_catalog([bus_row], () => {
    expect deliver("b", november_revision_2()) == 0 and deliver("a", november()) == 0
    watcher = start_command("watch label")
    write_file("label/inbox/c.csv", revision_file("2026-11", "2", ["GBAAA2600001,Ana,Bus,14.00"]))
    wait(3s)
    expect problems().contains(" revision,3 ")
    expect listed() == ["Tunewave,2026-11,2,2,13.00,5.00,18.00"]

    write_file("label/inbox/d.csv", revision_file("2026-11", "7", ["GBAAA2600001,Ana,Bus,14.00"]))
    wait(3s)
    expect status_words() == "matched 14.00 parked 0.00 total of 1 statement 14.00"
    expect problems() == ""
    expect read_file("label/reports/missing.csv")?.lines().size == 1
    watcher.signal(:term)
  })
}

test "one scan clears a changed file that it overtakes, whichever it reads first" with scenarios {
  with_catalog([bus_row], () => {
    expect deliver("a", november()) == 0
    write_file("label/inbox/c.csv", statement_file("2026-11", [bus_line]))
    expect deliver(each("b", "d"), november_revision_2()) == 0
    expect problems() == ""
    expect_november_is_at_revision_2()
  })
}

test "a change to the last possible revision isn't told to use a higher one" with scenarios {
  with_catalog([bus_row], () => {
    expect deliver("a", revision_file("1", "999999999", [bus_line])) == 0
    expect deliver("b", revision_file("1", "999999999", [])) == 3
    expect problems()
      == "inbox/b.csv: its source and number have already been counted, with other lines. "
        + "It can't be corrected, since no revision is higher than 999999999\n"
  })
}
