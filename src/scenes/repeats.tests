// Delivering a statement again, with its statement row.
import server/scenarios { read_file, remove_file, write_file }
import ../samples { statement_file }
import ./files { bus_line, bus_row, january, yildiz_row }
import ./label {
  deliver, listed, postings, problems, scan_label, status_words, with_catalog, with_label,
}

test "a statement that's renamed, or taken away and delivered again, counts once" with scenarios {
  with_label(() => {
    for name in ["a.csv", "copy.csv"] { write_file("label/inbox/{name}", january()) }
    expect scan_label() == 0
    for name in ["a.csv", "copy.csv"] { remove_file("label/inbox/{name}") }
    expect scan_label() == 0
    write_file("label/inbox/b.CSV", january().replace("\n", "\r\n"))
    expect scan_label() == 0
    expect postings() == "matched R1 1.00"
  })
}

test "a statement that has lost its number's leading zeros is the same statement" with scenarios {
  with_catalog([bus_row], () => {
    expect deliver("0042", statement_file("0042", [bus_line])) == 0
    expect deliver("42", statement_file("42", [bus_line])) == 0
    expect deliver("042", statement_file("042", ["GBAAA2600001,Ana,Bus,13.00"])) == 3
    expect problems()
      == "inbox/042.csv: its source and number have already been counted, with other lines. "
        + "To make it a correction, give it the row revision,2 below its statement row\n"
    expect status_words() == "matched 12.50 parked 0.00 total of 1 statement 12.50"
    expect read_file("label/outbox/00000001.csv")?.contains(",Tunewave,0042,") == true
    expect read_file("label/outbox/00000002.csv") is none
  })
}

test "other zeros in a statement's number count" with scenarios {
  with_catalog([bus_row], () => {
    for number in ["42", "420", "2026-01", "2026-1", "0", "000"] {
      expect deliver(number, statement_file(number, [bus_line])) == 0
    }

    expect status_words() == "matched 62.50 parked 0.00 total of 5 statements 62.50"
  })
}

test "Turkish in capitals is the same name, and the same number" with scenarios {
  with_catalog([bus_row, yildiz_row], () => {
    lines: List<Str> = [",YILDIZ,IŞIK,4.00", "GBAAA2600001,YILDIZ,IŞIK,2.00"]
    expect deliver("a", statement_file("Ekim", lines)) == 0
    expect deliver("b", statement_file("EKİM", lines)) == 0
    expect postings() == "matched R2 4.00" and listed() == ["Tunewave,Ekim,1,2,4.00,2.00,6.00"]
  })
}
