// Statements with no statement row, which are numbered by their files' names.
import server/scenarios { run_command, write_file }
import ../samples { revision_file, statement_file, without_statement_row }
import ./files {
  bus_at, bus_line, bus_row, listed_november, november, unnumbered, unnumbered_revision,
  unnumbered_sale,
}
import ./label {
  batch, deliver, listed, problems, rename, scan_label, status_words, with_catalog, with_november,
}

const listed_corrected_sale = "Tunewave,2026-11,2,1,13.00,0.00,13.00"

test "a statement with no statement row is numbered by its file's name" with scenarios {
  with_november(() => {
    expect batch(1) == ["matched,R1,12.50,Tunewave,2026-11,3,GBAAA2600001,Ana,Bus"]
    expect run_command("parked label").stdout
      .lines()[1]
      .starts_with("Tunewave,2026-11,4,GBAAA2600007,")
    expect listed() == [listed_november]
    expect scan_label() == 0 and batch(2) is none
  })
}

test "a name keeps its other dots, and two sources may use the same one" with scenarios {
  with_november(() => {
    write_file("label/inbox/Q4 v1.2.CSV", unnumbered_sale("3.00"))
    expect scan_label() == 0
    expect deliver("2026-11", unnumbered_sale("7.00").replace("Tunewave", "Beatbox")) == 0
    expect listed() == [
      listed_november,
      "Tunewave,Q4 v1.2,1,1,3.00,0.00,3.00",
      "Beatbox,2026-11,1,1,7.00,0.00,7.00",
    ]
  })
}

test "a statement row outranks the file's name" with scenarios {
  with_catalog([bus_row], () => {
    expect deliver("2026-11", statement_file("A7", [bus_line])) == 0
    expect listed() == ["Tunewave,A7,1,1,12.50,0.00,12.50"]
  })
}

test "a number from a name is compared with those from statement rows" with scenarios {
  with_catalog([bus_row], () => {
    expect deliver("a", statement_file("42", [bus_line])) == 0
    expect deliver("0042", unnumbered_sale("9.00")) == 3
    expect problems().starts_with("inbox/0042.csv: its source and number have already been counted")
    expect status_words() == "matched 12.50 parked 0.00 total of 1 statement 12.50"
  })
}

test "a file with no statement row has to be whole, and have a name" with scenarios {
  with_catalog([bus_row], () => {
    whole = without_statement_row(november())
    (name, file) = each(
      ("2026-11", whole.replace("source,Tunewave\n", "")),
      ("2026-11", whole.replace("total,52.50\n", "")),
      ("2026-11", whole.replace("52.50", "52.51")),
      ("2026-11", whole.replace("isrc,", "statement,\nisrc,")),
      (" ", unnumbered_sale("1.00")),
    )
    expect deliver(name, file) == 3 and listed() == [] and batch(1) is none
    expect problems().contains("add a statement row") == (name == " ")
  })
}

test "a column named statement is ignored, and a file may have just three rows" with scenarios {
  with_catalog([bus_row], () => {
    with_column = "statement,isrc,artist,title,amount\n99,{bus_at("2.00")}\ntotal,2.00\n"
    expect deliver("2026-12", "source,Tunewave\n{with_column}") == 0
    expect deliver("2027-01", unnumbered([])) == 0
    expect listed()
      == ["Tunewave,2026-12,1,1,2.00,0.00,2.00", "Tunewave,2027-01,1,0,0.00,0.00,0.00"]
  })
}

test "any number of months may be empty, or be withdrawn, with no statement row" with scenarios {
  with_november(() => {
    for name in ["2026-12", "2027-01"] { expect deliver(name, unnumbered([])) == 0 }
    for name in ["2026-11", "2026-12"] { expect deliver(name, unnumbered_revision("2", [])) == 0 }

    expect listed() == [
      "Tunewave,2026-11,2,0,0.00,0.00,0.00",
      "Tunewave,2026-12,2,0,0.00,0.00,0.00",
      "Tunewave,2027-01,1,0,0.00,0.00,0.00",
    ]
  })
}

test "a statement that's numbered by its name can be corrected and withdrawn" with scenarios {
  with_november(() => {
    expect deliver("2026-11", unnumbered_sale("13.00")) == 3
    expect problems()
      == "inbox/2026-11.csv: its source and number have already been counted, with other lines. "
        + "To make it a correction, give it the row revision,2 below its source row. If it's "
        + "another statement, add a statement row below its source row\n"
    expect deliver("2026-11", unnumbered_sale("13.00", revision: 2)) == 0
    expect batch(2) == [
      "reversed,R1,-12.50,Tunewave,2026-11,3,GBAAA2600001,Ana,Bus",
      "matched,R1,13.00,Tunewave,2026-11,4,GBAAA2600001,Ana,Bus",
    ]

    expect deliver("fix", revision_file("2026-11", "3", [])) == 0
    expect listed() == ["Tunewave,2026-11,3,0,0.00,0.00,0.00"]
  })
}

test "a file that was refused as changed is counted once it has its right name" with scenarios {
  with_november(() => {
    expect deliver("2026-11", unnumbered_sale("13.00")) == 3
    rename("label/inbox/2026-11.csv", "label/inbox/2026-12.csv")
    expect scan_label() == 0
      and listed() == [listed_november, "Tunewave,2026-12,1,1,13.00,0.00,13.00"]
  })
}

test "a changed file with no statement row is told that it may need one" with scenarios {
  with_catalog([bus_row], () => {
    expect deliver("report", unnumbered_sale("12.50")) == 0
    expect deliver("report", unnumbered_sale("80.00")) == 3
    expect problems().contains("revision,2") and problems().contains("add a statement row")
  })
}

test "a correction under another name is refused, until it has its statement's" with scenarios {
  with_catalog([bus_row], () => {
    expect deliver("2026-11", unnumbered_sale("12.50")) == 0
    expect deliver("2026-11 (1)", unnumbered_sale("13.00", revision: 2)) == 3 and batch(2) is none
    expect problems()
      == "inbox/2026-11 (1).csv: it's a revision above 1, but its name isn't the number of a "
        + "counted statement. Add a statement row below its source row, with the number of the "
        + "statement that it corrects, or its own if there's none\n"

    rename("label/inbox/2026-11 (1).csv", "label/inbox/2026-11.csv")
    expect scan_label() == 0 and listed() == [listed_corrected_sale]
  })
}

test "a correction that comes first is counted by the scan that counts its statement"
    with scenarios {
  with_catalog([bus_row], () => {
    expect deliver("2026-11", unnumbered_sale("13.00", revision: 2)) == 3 and listed() == []
    expect deliver(each("0", "z"), statement_file("2026-11", [bus_line])) == 0
    expect listed() == [listed_corrected_sale]
  })
}

test "a withdrawal needs a counted statement of its own source too, or a statement row"
    with scenarios {
  with_november(() => {
    (name, source) = each(("2026-12", "Tunewave"), ("2026-11", "Beatbox"))
    expect deliver(name, unnumbered_revision("2", []).replace("Tunewave", source)) == 3
    expect listed() == [listed_november]
    expect deliver(name, revision_file(name, "2", []).replace("Tunewave", source)) == 0
    expect listed() == [listed_november, "{source},{name},2,0,0.00,0.00,0.00"]
  })
}

test "a new month with a corrected one's name is refused, until it has a statement row"
    with scenarios {
  with_catalog([bus_row], () => {
    for file in [
      unnumbered_sale("12.50"),
      unnumbered_sale("13.00", revision: 2),
      unnumbered_sale("12.50"),
    ] {
      expect deliver("November", file) == 0
    }

    expect deliver("November", unnumbered_sale("80.00")) == 3
    expect problems()
      == "inbox/November.csv: its source and number have been counted at a higher revision, and "
        + "never with these lines. If it's an old version, remove it. If it's another statement, "
        + "add a statement row below its source row\n"

    rename("label/inbox/November.csv", "label/inbox/November 2027.csv")
    expect scan_label() == 3 and batch(3) is none
    expect deliver("November 2027", statement_file("2027-11", [bus_at("80.00")])) == 0
    expect status_words() == "matched 93.00 parked 0.00 total of 2 statements 93.00"
  })
}

test "a lower revision needs no attention if it has a row, no lines, or any revision's lines"
    with scenarios {
  with_november(() => {
    expect deliver("2026-11", unnumbered_sale("13.00", revision: 2)) == 0
    lower =
      each(statement_file("2026-11", [bus_at("80.00")]), unnumbered(each([], [bus_at("13.00")])))
    expect deliver("2026-11", lower) == 0 and listed() == [listed_corrected_sale]
  })
}
