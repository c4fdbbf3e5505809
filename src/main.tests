// These tests run the real main on a simulated machine. Those of each subject are in scenes/.
import server/scenarios { CommandResult, read_file, run_command, start_command, wait, write_file }
import ./samples { statement_file }
import ./scenes/files { january }
import ./scenes/label { postings, problems, scan_label, with_label }

pub fn with_program(scene: fn()) { scenarios.run(main, autostart: false, scene) }

test "a scan passes along what matches, and ranks the rest" with scenarios {
  with_label(() => {
    write_file("label/inbox/jan.csv", january())
    expect scan_label() == 0
    expect postings() == "matched R1 1.00"
    expect problems() == ""
    expect read_file("label/reports/missing.csv")?.lines()[1]
      == "1,2.00,1,a recording with the name Pines / Frost,,Pines,Frost"
  })
}

test "each file that can't be used is reported, and the others are taken in" with scenarios {
  with_label(() => {
    write_file("label/inbox/a.csv", january())
    write_file("label/inbox/b.csv", statement_file("jan", [",Ana Lux,Harbor,3"]))
    write_file("label/inbox/c.csv", january().replace("total,3", "total,4"))
    write_file("label/inbox/d\n.xlsx", "")
    write_file("label/aliases/e.csv", "recording\n")
    for name in [".f.csv", "~$f.csv", "f.csv~"] { write_file("label/inbox/{name}", "") }
    expect scan_label() == 3 and postings() == "matched R1 1.00"
    expect problems() == """
      inbox/b.csv: its source and number have already been counted, with other lines. To make it a correction, give it the row revision,2 below its statement row
      inbox/c.csv: its lines add up to 3.00, but its total is 4.00
      inbox/d\u{fffd}.xlsx: it's skipped, since only plain .csv files are read
      aliases/e.csv: line 1: the header has no isrc column

      """
  })
}

test "a wrong command line exits with 2, and a wrong folder with 1" with scenarios {
  with_label(() => {
    expect run_command("scan label --settle 1ms").exit_code == 2
    expect run_command("scan lable") == CommandResult {
      exit_code: 1,
      stderr: "royalties: the folder has no ledger, so run init first\n",
    }

    expect run_command("init label").exit_code == 1
  })
}

test "a scan that leaves a file unsettled exits with 3" with scenarios {
  with_label(() => {
    running = start_command("scan label")
    wait(1s)
    write_file("label/inbox/jan.csv", january())
    expect running.wait_for_exit(1m) == 3 and postings() == ""
  })
}
