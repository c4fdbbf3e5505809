// Ledgers that earlier releases wrote.
import server/scenarios { read_file, write_file }
import ../samples { revision_file, statement_file }
import ./files { bus_at, bus_line, bus_row, unnumbered_sale, yildiz_row }
import ./label { batch, deliver, listed, problems, scan_label, status_words, with_catalog }

fn install_ledger(files: [(Str, [u8])]) {
  for (name, contents) in files { write_file("label/ledger/{name}", contents) }
}

// The release that took 0042 and 42 for two statements wrote this ledger.
const ledger_with_both_spellings = embed "../golden/both_spellings/"

// The release that told I, İ and ı apart wrote these ledgers.
const ledger_with_kasim_twice = embed "../golden/kasim_twice/"
const ledger_with_kasim_revised = embed "../golden/kasim_revised/"
const ledger_with_yildiz = embed "../golden/yildiz/"

test "books that have counted both spellings of a number keep both" with scenarios {
  with_catalog([bus_row], () => {
    install_ledger(ledger_with_both_spellings)

    both = "matched 25.00 parked 0.00 total of 2 statements 25.00"
    expect status_words() == both
    for number in ["0042", "42", "042"] {
      expect deliver(number, statement_file(number, [bus_line])) == 0
    }

    expect status_words() == both and read_file("label/outbox/00000003.csv") is none
  })
}

test "a revision replaces both spellings of a number that old books counted" with scenarios {
  with_catalog([bus_row], () => {
    install_ledger(ledger_with_both_spellings)

    expect listed() == ["Tunewave,0042,1,1,12.50,0.00,12.50", "Tunewave,42,1,1,12.50,0.00,12.50"]
    expect deliver("a", revision_file("042", "2", [bus_line])) == 0
    expect batch(3) == [
      "reversed,R1,-12.50,Tunewave,0042,4,GBAAA2600001,Ana,Bus",
      "reversed,R1,-12.50,Tunewave,42,4,GBAAA2600001,Ana,Bus",
      "matched,R1,12.50,Tunewave,0042,5,GBAAA2600001,Ana,Bus",
    ]
    expect deliver("42", statement_file("42", [bus_line])) == 0 and batch(4) is none
    expect listed() == ["Tunewave,0042,2,1,12.50,0.00,12.50"]
    expect status_words() == "matched 12.50 parked 0.00 total of 1 statement 12.50"
  })
}

test "books that have counted Kasım and KASIM keep both, until a revision replaces both"
    with scenarios {
  with_catalog([bus_row], () => {
    install_ledger(ledger_with_kasim_twice)
    expect status_words() == "matched 25.00 parked 0.00 total of 2 statements 25.00"
    expect scan_label() == 0 and batch(3) is none
    expect deliver("a", revision_file("kasim 2026", "2", [bus_at("13.00")])) == 0
    expect listed() == ["Tunewave,Kasım 2026,2,1,13.00,0.00,13.00"]
  })
}

test "books that have counted such spellings at different revisions keep each as it was paid"
    with scenarios {
  with_catalog([bus_row], () => {
    install_ledger(ledger_with_kasim_revised)

    expect deliver("Kasım", unnumbered_sale("4", revision: 2)) == 0
    expect deliver("a", revision_file("Kasım", "3", [bus_at("16")])) == 3
    expect problems().contains("revision,4") and batch(5) is none
    expect listed() == [
      "Tunewave,Kasım,2,1,4.00,0.00,4.00",
      "Tunewave,KASIM,3,1,2.00,0.00,2.00",
      "Tunewave,KASİM,1,1,8.00,0.00,8.00",
    ]

    expect deliver("a", revision_file("KASIM", "4", [bus_at("16")])) == 0
    expect batch(5)?.map(row => copy row.split(',').list()[2])
      == ["-2.00", "-4.00", "-8.00", "16.00"]
    expect scan_label() == 0 and batch(6) is none
    expect listed() == ["Tunewave,Kasım,4,1,16.00,0.00,16.00"]
  })
}

// This ledger also has an alias file with both a title and a TİTLE column, and a superseded file.
test "the next scan puts old books' Turkish matches right, and they forget no superseded file"
    with scenarios {
  with_catalog([bus_row, yildiz_row], () => {
    install_ledger(ledger_with_yildiz)
    expect scan_label() == 0
    expect batch(2) == [
      "matched,R2,4.00,Kıyı,1,5,,YILDIZ,IŞIK",
      "reversed,R1,-2.00,Kıyı,1,6,GBAAA2600001,YILDIZ,IŞIK",
    ]

    renamed = unnumbered_sale("1").replace("Tunewave", each("Kıyı", "KIYI"))
    expect deliver("renamed", renamed) == 3 and batch(3) is none
  })
}
