// Saving, breaking, renaming and removing catalog and alias files.
import server/scenarios { read_file, remove_file, wait, write_file }
import ../samples { catalog_file, statement_file }
import ./files { bus_line, bus_row, january, unnumbered }
import ./label {
  batch, deliver, postings, problems, rename, scan_label, status_words, with_catalog, with_label,
  with_watcher,
}

test "saving an alias clears a parked line, and a second recording reverses a match"
    with scenarios {
  with_watcher(() => {
    write_file("label/aliases/pines.csv", catalog_file(["R1,,Pines,Frost"]))
    wait(1s)
    expect postings() == "matched R1 1.00"
    wait(2s)
    expect postings() == "matched R1 1.00, matched R1 2.00"
    expect read_file("label/reports/missing.csv")?.lines().size == 1

    write_file("label/catalog/live.csv", catalog_file(["R2,,Ana Lux,Harbor"]))
    wait(3s)
    expect postings() == "matched R1 1.00, matched R1 2.00, reversed R1 -1.00"
  })
}

test "a broken catalog file keeps its last good version, and a removed one doesn't" with scenarios {
  with_label(() => {
    expect scan_label() == 0
    write_file("label/catalog/songs.csv", "")
    write_file("label/inbox/jan.csv", january())
    expect scan_label() == 3 and postings() == "matched R1 1.00"

    remove_file("label/catalog/songs.csv")
    expect scan_label() == 0 and postings() == "matched R1 1.00, reversed R1 -1.00"
  })
}

test "renaming an alias file reverses nothing" with scenarios {
  with_watcher(() => {
    write_file("label/aliases/pines.csv", catalog_file(["R1,,Pines,Frost"]))
    wait(3s)
    rename("label/aliases/pines.csv", "label/aliases/renamed.csv")
    wait(5s)
    expect postings() == "matched R1 1.00, matched R1 2.00"
  })
}

test "renaming a refused catalog file keeps its last good rows" with scenarios {
  with_catalog([bus_row], () => {
    expect deliver("1", statement_file("1", [bus_line])) == 0
    write_file("label/catalog/songs.csv", catalog_file([bus_row, "R2,bad,x,y"]))
    expect scan_label() == 3
    rename("label/catalog/songs.csv", "label/catalog/2027.csv")
    for _ in 0..2 {
      expect scan_label() == 3 and postings() == "matched R1 12.50"
      expect status_words() == "matched 12.50 parked 0.00 total of 1 statement 12.50"
      expect problems() == """
        catalog/2027.csv: line 3: "bad" isn't an ISRC
        catalog/songs.csv: it's gone, but its rows stay while another file in its folder is refused

        """
    }

    if each(true, false) {
      write_file("label/catalog/2027.csv", catalog_file([bus_row]))
      expect scan_label() == 0 and read_file("label/outbox/00000002.csv") is none
    } else {
      remove_file("label/catalog/2027.csv")
      expect scan_label() == 0 and postings() == "matched R1 12.50, reversed R1 -12.50"
    }
  })
}

test "a deleted alias is reversed, though its file is now what a refused one was" with scenarios {
  with_catalog([bus_row], () => {
    write_file("label/aliases/a.csv", catalog_file([]))
    write_file("label/aliases/b.csv", catalog_file(["R1,,Cy,Rain"]))
    expect deliver("1", unnumbered([",Cy,Rain,5.00"])) == 0
    write_file("label/aliases/a.csv", catalog_file(["R1,x"]))
    expect scan_label() == 3
    write_file("label/aliases/b.csv", catalog_file([]))
    expect scan_label() == 3 and batch(2) == ["reversed,R1,-5.00,Tunewave,1,3,,Cy,Rain"]
  })
}

test "a catalog folder that's gone isn't taken for an empty catalog" with scenarios {
  with_watcher(() => {
    rename("label/catalog", "label/away")
    wait(5s)
    expect problems() == "catalog: no such file or folder\n"
    rename("label/away", "label/catalog")
    wait(5s)
    expect problems() == "" and postings() == "matched R1 1.00"
  })
}

test "a deleted alias stays while its file and a newly refused one may have swapped names"
    with scenarios {
  with_catalog([bus_row], () => {
    write_file("label/aliases/a.csv", catalog_file([]))
    write_file("label/aliases/b.csv", catalog_file(["R1,,Cy,Rain"]))
    expect deliver("1", unnumbered([",Cy,Rain,5.00"])) == 0 and postings() == "matched R1 5.00"
    write_file("label/aliases/a.csv", catalog_file(["R1,x"]))
    write_file("label/aliases/b.csv", catalog_file([]))
    expect scan_label() == 3 and batch(2) is none

    write_file("label/aliases/a.csv", catalog_file([]))
    expect scan_label() == 0 and batch(2) == ["reversed,R1,-5.00,Tunewave,1,3,,Cy,Rain"]
  })
}
