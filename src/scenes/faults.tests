// Kills, power cuts, disk errors and commands that run at the same time.
import sim
import server/scenarios { power_loss, run_command, start_command, wait, write_file }
import ../samples { catalog_file, statement_file }
import ./files { bus_row, january, november, november_revision_2 }
import ./label {
  batch, deliver, expect_november_is_at_revision_2, listed, postings, scan_label, single_spaced,
  sync_label, with_catalog, with_label,
}

// Leaves a changed catalog and two copies of a new statement for the next scan.
fn with_work_waiting(scene: fn()) {
  with_label(() => {
    write_file("label/inbox/jan.csv", january())
    expect scan_label() == 0
    write_file("label/catalog/songs.csv", catalog_file(["R2,,Ana Lux,Harbor"]))
    for name in ["feb.csv", "feb-again.csv"] {
      write_file("label/inbox/{name}", statement_file("feb", [",Ana Lux,Harbor,4"]))
    }

    sync_label()
    scene()
  })
}

const all_postings = "matched R1 1.00, reversed R1 -1.00, matched R2 1.00, matched R2 4.00"

// A run that can't read the edited catalog matches February by the last good one, and the edit then
// moves both months. Those are the only two orders that the work can be done in.
const all_postings_if_edit_is_late = "matched R1 1.00, matched R1 4.00, "
  + "reversed R1 -1.00, matched R2 1.00, reversed R1 -4.00, matched R2 4.00"

// Leaves two copies of the correction for the next scan.
fn with_correction_waiting(scene: fn()) {
  with_catalog([bus_row], () => {
    expect deliver("a", november()) == 0
    for name in ["b.csv", "c.csv"] { write_file("label/inbox/{name}", november_revision_2()) }
    sync_label()
    scene()
  })
}

test "whatever fails during a scan, the next one finishes its work exactly" with scenarios {
  with_work_waiting(() => {
    simulate(() => { _ = scan_label() })
    expect scan_label() == 0
    passed = postings()
    expect passed == all_postings or passed == all_postings_if_edit_is_late

    power_loss()
    expect scan_label() == 0
    expect postings() == passed
  })
}

test "whatever fails under a watcher, the next run finishes its work exactly" with scenarios {
  with_work_waiting(() => {
    simulate(() => {
      watcher = start_command("watch label")
      wait(5s)
      watcher.signal(:kill)
    })

    expect scan_label() == 0
    expect postings() == all_postings or postings() == all_postings_if_edit_is_late
  })
}

test "whatever fails during a replacement, it's passed along once" with scenarios {
  with_correction_waiting(() => {
    simulate(() => { _ = scan_label() })
    expect scan_label() == 0
    power_loss()
    expect scan_label() == 0 and batch(3) is none
    expect_november_is_at_revision_2()
  })
}

test "a command that runs in the middle of a scan sees whole books, and doubles nothing"
    with scenarios {
  with_work_waiting(() => {
    command = each("status label", "scan label")
    operation = each(1..=250)
    (first, second) =
      sim.pause_at_file_operation(operation, 1m, () => scan_label(), _ => run_command(command))
    if operation == 250 { expect second is none }  // So no operation was left out.

    expect first == 0 and postings() == all_postings
    if command == "status label" and second is some(status) {
      expect single_spaced(status.stdout) is "matched 1.00 parked 2.00 total of 1 statement 3.00"
        | "matched 5.00 parked 2.00 total of 2 statements 7.00"
    }
  })
}

test "a scan that runs in the middle of a report doesn't make the ledger seem out of date"
    with scenarios {
  with_work_waiting(() => {
    operation = each(1..=60)
    (status, scanned) = sim.pause_at_file_operation(
      operation,
      1m,
      () => run_command("status label"),
      _ => scan_label(),
    )
    if operation is 1 | 60 { expect (scanned is none) == (operation == 60) }  // None was left out.

    expect status.exit_code == 0
    expect status.stdout.words().last() is some("3.00" | "7.00")
  })
}

test "a list that's printed in the middle of a replacement has one whole version" with scenarios {
  with_correction_waiting(() => {
    operation = each(1..=220)
    (scanned, rows) = sim.pause_at_file_operation(operation, 1m, () => scan_label(), _ => listed())
    if operation is 1 | 220 { expect (rows is none) == (operation == 220) }  // None was left out.

    expect scanned == 0
    if rows is some(printed) {
      expect printed == ["Tunewave,2026-11,1,2,12.50,40.00,52.50"]
        or printed == ["Tunewave,2026-11,2,2,13.00,5.00,18.00"]
    }
  })
}
