// Files and folders that are still changing.
import sim
import server/scenarios { run_command, start_command, wait, write_file }
import ../samples { catalog_file, statement_file }
import ./files { january }
import ./label { make_folder, postings, problems, rename, scan_label, with_label, with_watcher }

test "a statement whose upload stalls is counted once it's whole" with scenarios {
  with_watcher(() => {
    february = statement_file("feb", [",Ana Lux,Harbor,4", ",Ana Lux,Harbor,8"])
    write_file("label/inbox/feb.csv", february.lines()[..4].join("\n"))
    wait(1m)
    expect postings() == "matched R1 1.00"
    write_file("label/inbox/feb.csv", february)
    wait(3s)
    expect postings() == "matched R1 1.00, matched R1 4.00, matched R1 8.00"
    expect problems() == ""
  })
}

test "a catalog file that's away for a moment, or rewritten in pieces, reverses nothing"
    with scenarios {
  with_watcher(() => {
    rename("label/catalog/songs.csv", "label/songs.csv")
    wait(1500ms)
    rename("label/songs.csv", "label/catalog/renamed.csv")
    wait(5s)
    write_file("label/catalog/renamed.csv", catalog_file([]))
    wait(1500ms)
    write_file("label/catalog/renamed.csv", catalog_file(["R1,,Ana Lux,Harbor"]))
    wait(5s)
    expect postings() == "matched R1 1.00"
  })
}

test "a catalog save that begins just as the file is read isn't taken half done" with scenarios {
  with_label(() => {
    write_file("label/inbox/jan.csv", january())
    expect scan_label() == 0

    // The first second is spent in the settle time, after the scan has seen the whole file.
    running = start_command("scan label")
    wait(1s)
    operation = each(1..=80)
    (_, written) = sim.pause_at_file_operation(
      operation,
      1m,
      () => running.wait_for_exit(1m),
      _ => write_file("label/catalog/songs.csv", catalog_file([])),
    )

    // So none was left out.
    if operation is 1 | 80 { expect (written is none) == (operation == 80) }

    expect postings() == "matched R1 1.00"
  })
}

test "a catalog folder that's made again isn't read before it's filled" with scenarios {
  with_watcher(() => {
    rename("label/catalog", "label/away")
    wait(5s)
    make_folder("label/catalog")
    wait(500ms)
    rename("label/away/songs.csv", "label/catalog/songs.csv")
    wait(5s)
    expect postings() == "matched R1 1.00"
  })
}

test "a log that keeps growing in the catalog folder doesn't hold up an edit" with scenarios {
  with_watcher(() => {
    write_file("label/catalog/live.csv", catalog_file(["R2,,Ana Lux,Harbor"]))
    for second in 0..10 {
      write_file("label/catalog/sync.log", "{second}")
      wait(1s)
    }

    expect postings() == "matched R1 1.00, reversed R1 -1.00"
  })
}

test "a statement isn't matched ahead of an edit that was saved before it came" with scenarios {
  with_watcher(() => {
    write_file("label/catalog/live.csv", catalog_file(["R2,,Ana Lux,Harbor"]))
    wait(500ms)
    write_file("label/inbox/feb.csv", statement_file("feb", [",Ana Lux,Harbor,4"]))
    wait(1s)
    write_file("label/aliases/pines.csv", catalog_file([]))
    wait(3s)
    expect postings() == "matched R1 1.00, reversed R1 -1.00"
    expect run_command("parked label").stdout.contains("Tunewave,feb,4,")
  })
}
