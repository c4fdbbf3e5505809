// Files with no statement row that may be copies, or other files renamed.
import server/scenarios {
  CommandResult, power_loss, remove_file, run_command, start_command, wait, write_file,
}
import ../samples { revision_file, statement_file, without_statement_row }
import ./files {
  bus_at, bus_line, bus_row, corrected_lines, frost_line, listed_november, november,
  november_revision_2, unnumbered, unnumbered_revision, unnumbered_sale,
}
import ./label {
  batch, deliver, listed, problems, refused_names, rename, scan_label, status_words, sync_label,
  with_catalog, with_november,
}

// November comes after its correction, so the next scan refuses it, and remembers it.
fn with_november_too_late(scene: fn()) {
  with_catalog([bus_row], () => {
    expect deliver("fix", november_revision_2()) == 0
    write_file("label/inbox/2026-11.csv", without_statement_row(november()))
    sync_label()
    scene()
  })
}

fn expect_corrected_beside_copy() {
  expect refused_names() == ["inbox/2026-11 (1).csv"] and batch(3) is none
  expect batch(2) == [
    "reversed,R1,-12.50,Tunewave,2026-11,3,GBAAA2600001,Ana,Bus",
    "matched,R1,13.00,Tunewave,2026-11,4,GBAAA2600001,Ana,Bus",
  ]
}

// Leaves A7.csv refused as changed, and b.csv as its copy.
fn with_refused_pair(scene: fn()) {
  with_catalog([bus_row], () => {
    write_file("label/inbox/a.csv", unnumbered_sale("12.50"))
    expect deliver("zz", statement_file("A7", [bus_line])) == 3
    expect refused_names() == ["inbox/a.csv"]
    expect listed() == ["Tunewave,A7,1,1,12.50,0.00,12.50"]

    write_file("label/inbox/A7.csv", unnumbered_sale("9.00"))
    expect deliver("b", unnumbered_sale("9.00")) == 3
    scene()
  })
}

test "a file that's numbered by its name isn't counted again under another" with scenarios {
  with_november(() => {
    if each(true, false) { remove_file("label/inbox/2026-11.csv") }
    resaved = unnumbered([frost_line, bus_at("12.5")]).replace("Tunewave", "TUNEWAVE")
    expect deliver("2026-11 (1)", each(without_statement_row(november()), resaved)) == 3
    expect problems()
      == "inbox/2026-11 (1).csv: it has the same lines as statement 2026-11, and may be that file "
        + "renamed. If it is, remove it. If it's another statement, add a statement row below its "
        + "source row\n"
    expect listed() == [listed_november] and batch(2) is none

    rename("label/inbox/2026-11 (1).csv", "label/inbox/2026-11 .CSV")
    expect scan_label() == 0 and batch(2) is none
  })
}

test "a statement whose row was typed in isn't counted again without it" with scenarios {
  with_catalog([bus_row], () => {
    expect deliver("2026-11", november()) == 0
    expect deliver("2026-11", without_statement_row(november())) == 0
    expect deliver("2026-11 (1)", without_statement_row(november())) == 3
      and listed() == [listed_november]
  })
}

test "a rename doesn't bring back a replaced revision" with scenarios {
  with_november(() => {
    expect deliver("fix", revision_file("2026-11", "2", each(copy corrected_lines, []))) == 0
    rename("label/inbox/2026-11.csv", "label/inbox/old.csv")
    expect scan_label() == 3 and batch(3) is none and listed().size == 1
  })
}

test "a correction that's given another statement's name doesn't replace it" with scenarios {
  with_november(() => {
    expect deliver("2026-12", unnumbered([])) == 0
    expect deliver("2026-12", unnumbered_revision("2", corrected_lines)) == 0
    rename("label/inbox/2026-12.csv", "label/inbox/2026-11.csv")
    expect scan_label() == 3 and batch(4) is none and listed()[0] == listed_november
  })
}

test "what can't be a renamed file is counted, though its lines are the same" with scenarios {
  with_november(() => {
    (name, file) = each(
      ("2026-12", statement_file("2026-12", [bus_line, frost_line])),
      ("2026-12", without_statement_row(november()).replace("Tunewave", "Beatbox")),
      ("2026-11", unnumbered_revision("2", [bus_line, frost_line])),
    )
    expect deliver(name, file) == 0 and batch(2) is not none
  })
}

test "a month that's just like another is a problem until it comes with its row" with scenarios {
  with_november(() => {
    watcher = start_command("watch label")
    write_file("label/inbox/2026-12.csv", without_statement_row(november()))
    wait(3s)
    expect problems().contains("the same lines as statement 2026-11")

    write_file("label/inbox/typed.csv", statement_file("2026-12", [bus_line, frost_line]))
    wait(3s)
    expect problems() == ""
      and listed() == [listed_november, "Tunewave,2026-12,1,2,12.50,40.00,52.50"]
    watcher.signal(:term)
  })
}

test "whatever fails, a file that was superseded isn't counted by renaming it" with scenarios {
  with_november_too_late(() => {
    simulate(() => { _ = scan_label() })
    expect scan_label() == 3
    power_loss()
    rename("label/inbox/2026-11.csv", "label/inbox/old.csv")
    expect scan_label() == 3 and problems().contains("the same lines as statement 2026-11,")
    expect listed() == ["Tunewave,2026-11,2,2,13.00,5.00,18.00"] and batch(2) is none
  })
}

test "a damaged record of superseded files isn't taken for an empty one" with scenarios {
  with_november_too_late(() => {
    expect scan_label() == 3
    write_file("label/ledger/superseded", "")
    expect run_command("scan label") == CommandResult {
      exit_code: 1,
      stderr: "royalties: \"label/ledger/superseded\" is damaged or missing, so restore the ledger "
        + "from a backup\n",
    }
  })
}

test "a file that comes with its copy keeps its number, and so can be corrected" with scenarios {
  with_catalog([bus_row], () => {
    write_file("label/inbox/2026-11 (1).csv", unnumbered_sale("12.50"))
    expect deliver("2026-11", unnumbered_sale("12.50")) == 3
    expect refused_names() == ["inbox/2026-11 (1).csv"]
    expect listed() == ["Tunewave,2026-11,1,1,12.50,0.00,12.50"]

    write_file("label/inbox/2026-11 (1).csv", unnumbered_sale("13.00", revision: 2))
    expect deliver("2026-11", unnumbered_sale("13.00", revision: 2)) == 3
    expect_corrected_beside_copy()
  })
}

// One mv is a rename for each file, and the first wakes the watcher.
test "a watcher that sees the copy a moment early still prefers the file" with scenarios {
  with_catalog([bus_row], () => {
    watcher = start_command("watch label")
    wait(3s)
    gap = each(0ms, 1ms, 500ms)
    for file in [unnumbered_sale("12.50"), unnumbered_sale("13.00", revision: 2)] {
      write_file("label/inbox/2026-11 (1).csv", file)
      wait(gap)
      write_file("label/inbox/2026-11.csv", file)
      wait(3s)
    }

    expect_corrected_beside_copy()
    watcher.signal(:term)
  })
}

test "a copy isn't counted though the file that's preferred is refused" with scenarios {
  with_refused_pair(() => {
    [changed, _, copied] = problems().lines() else panic("three files are refused")
    expect changed.starts_with("inbox/A7.csv: ") and changed.contains("revision,2")
    expect changed.contains("add a statement row")
    expect copied.starts_with("inbox/b.csv: it has the same lines as statement A7,")
    expect status_words() == "matched 12.50 parked 0.00 total of 1 statement 12.50"
  })
}

test "a copy isn't counted once its original has been made a correction" with scenarios {
  with_refused_pair(() => {
    rename("label/inbox/b.csv", "label/inbox/0 (1).csv")
    corrected =
      each(unnumbered_sale("9.00", revision: 2), revision_file("Q", "2", [bus_at("9.00")]))
    expect deliver("A7", corrected) == 3
    remove_file("label/inbox/A7.csv")
    expect scan_label() == 3 and refused_names() == ["inbox/0 (1).csv", "inbox/a.csv"]
    expect batch(2) is not none and batch(3) is none
  })
}

test "a copy of a superseded file isn't counted once that file has gone" with scenarios {
  with_catalog([bus_row], () => {
    expect deliver("fix", november_revision_2()) == 0
    write_file("label/inbox/a.csv", without_statement_row(november()))
    write_file("label/inbox/old.csv", november())
    sync_label()
    expect scan_label() == 3 and refused_names() == ["inbox/a.csv"]
    power_loss()
    remove_file("label/inbox/old.csv")
    expect scan_label() == 3 and batch(2) is none

    write_file("label/ledger/copies", "")
    expect scan_label() == 1 and batch(2) is none
  })
}

test "a copy is counted once a refused original has gone, and not while it's away for a moment"
    with scenarios {
  with_refused_pair(() => {
    watcher = start_command("watch label")
    wait(3s)
    rename("label/inbox/A7.csv", "label/A7.csv")
    wait(1s)
    rename("label/A7.csv", "label/inbox/A7.csv")
    wait(5s)
    expect batch(2) is none

    remove_file("label/inbox/A7.csv")
    wait(3s)
    expect listed()[1..] == ["Tunewave,b,1,1,9.00,0.00,9.00"] and refused_names() == ["inbox/a.csv"]
    watcher.signal(:term)
  })
}

test "files that aren't copies are counted in the order of their names, beside a busy one"
    with scenarios {
  with_catalog([bus_row], () => {
    watcher = start_command("watch label")
    wait(3s)
    for name, file in Map.of_pairs([
      ("a", unnumbered_sale("1")),
      ("b", statement_file("b", [bus_at("2")])),
      ("cc", unnumbered_sale("3")),
      ("é", unnumbered_sale("3")),
    ]) {
      write_file("label/inbox/{name}.csv", file)
    }

    for second in 4..8 {
      write_file("label/inbox/busy.csv", unnumbered_sale("{second}"))
      wait(1s)
    }

    expect listed().map(row => copy row.split(',').list()[1]) == ["a", "b", "é"]
    watcher.signal(:term)
  })
}

test "a copy that comes first and alone gives the number" with scenarios {
  with_catalog([bus_row], () => {
    expect deliver("2026-11 (1)", unnumbered_sale("12.50")) == 0
    expect deliver("2026-11", unnumbered_sale("12.50")) == 3
    expect problems()
      .starts_with("inbox/2026-11.csv: it has the same lines as statement 2026-11 (1),")
    expect deliver("2026-11", unnumbered_sale("13.00", revision: 2)) == 3
    expect problems().contains("its name isn't the number of a counted statement")
    expect listed() == ["Tunewave,2026-11 (1),1,1,12.50,0.00,12.50"]
  })
}

test "of two names of one length, the first in byte order is preferred" with scenarios {
  with_catalog([bus_row], () => {
    write_file("label/inbox/a.csv", unnumbered_sale("12.50"))
    expect deliver("B", unnumbered_sale("12.50")) == 3 and refused_names() == ["inbox/a.csv"]
    expect listed() == ["Tunewave,B,1,1,12.50,0.00,12.50"]
  })
}

test "a correction that's a copy of another statement's file is refused until it has its row"
    with scenarios {
  with_catalog([bus_row], () => {
    expect deliver("2026-11", unnumbered_sale("12.50")) == 0
    write_file("label/inbox/2026-11.csv", unnumbered_sale("12.50", revision: 2))
    expect deliver("x", revision_file("A7", "2", [bus_line])) == 3
    expect problems().starts_with("inbox/2026-11.csv: it has the same lines as statement A7,")
    expect listed() == ["Tunewave,2026-11,1,1,12.50,0.00,12.50", "Tunewave,A7,2,1,12.50,0.00,12.50"]

    expect deliver("2026-11", revision_file("2026-11", "2", [bus_line])) == 0
    expect batch(3) == [
      "reversed,R1,-12.50,Tunewave,2026-11,3,GBAAA2600001,Ana,Bus",
      "matched,R1,12.50,Tunewave,2026-11,5,GBAAA2600001,Ana,Bus",
    ]
  })
}
