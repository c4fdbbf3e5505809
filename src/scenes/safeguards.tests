// The lock, and ledgers and outboxes that can't be trusted.
import server/scenarios {
  CommandResult, read_file, read_file_bytes, remove_file, run_command, start_command, wait,
  write_file,
}
import ../samples { statement_file }
import ./files { bus_line, bus_row, january }
import ./label { deliver, postings, rename, scan_label, with_catalog, with_label, with_watcher }

test "a second watcher refuses to start" with scenarios {
  with_watcher(() => {
    expect run_command(each("watch label", "scan label"))
      == CommandResult { exit_code: 1, stderr: "royalties: another watcher is using the folder\n" }
  })
}

test "a restart waits a moment for the old watcher to go" with scenarios {
  with_label(() => {
    first = start_command("watch label")
    wait(1s)
    second = start_command("scan label")
    wait(100ms)
    first.signal(:kill)
    expect second.wait_for_exit(1m) == 0
  })
}

test "no batch comes twice if someone removes the lock to run a scan" with scenarios {
  with_label(() => {
    watcher = start_command("watch label --settle 10s")
    write_file("label/inbox/jan.csv", january())
    wait(1s)
    remove_file("label/ledger/lock")
    expect scan_label() == 0 and postings() == "matched R1 1.00"
    remove_file("label/outbox/00000001.csv")

    expect watcher.wait_for_exit(1m) == 1
    expect scan_label() == 0
    expect postings() == ""
  })
}

test "an older ledger is refused, though the outbox has been emptied" with scenarios {
  with_label(() => {
    write_file("label/inbox/1.csv", january())
    write_file("label/inbox/2.csv", statement_file("feb", [",Ana Lux,Harbor,4"]))
    expect scan_label() == 0
    entry = read_file_bytes("label/ledger/00000002.entry") else panic("two were counted")
    for name in ["outbox/00000001.csv", "outbox/00000002.csv", "ledger/00000002.entry"] {
      remove_file("label/{name}")
    }

    command = each("scan", "watch", "status", "missing", "parked", "statements")
    expect run_command("{command} label") == CommandResult {
      exit_code: 1,
      stderr: "royalties: the ledger is out of date, since the outbox has had a later batch\n",
    }

    write_file("label/ledger/00000002.entry", entry)
    expect scan_label() == 0
    expect read_file("label/outbox/00000002.csv") is none
  })
}

test "a ledger that has lost its catalog isn't started again with an empty one" with scenarios {
  with_label(() => {
    write_file("label/inbox/jan.csv", january())
    expect scan_label() == 0
    remove_file("label/ledger/catalog")
    codes = (run_command("init label").exit_code, scan_label())
    expect postings() == "matched R1 1.00" and codes == (1, 1)
  })
}

test "a stray file in the outbox is named, and can be moved away" with scenarios {
  with_catalog([bus_row], () => {
    expect deliver("1", statement_file("1", [bus_line])) == 0
    write_file("label/outbox/20270108.csv", "someone's summary")
    command = each("scan", "watch", "status", "missing", "parked", "statements")
    expect run_command("{command} label") == CommandResult {
      exit_code: 1,
      stderr: "royalties: the ledger hasn't sent outbox/20270108.csv. A file that isn't one of "
        + "this program's batches can be moved away. If it is one, the ledger is out of date\n",
    }

    rename("label/outbox/20270108.csv", "20270108.csv")
    expect scan_label() == 0 and run_command("status label").exit_code == 0
    expect postings() == "matched R1 12.50"
  })
}
