// Statements with a cell that was mistyped.
import server/scenarios
import ./files { bus_row, unnumbered }
import ./label { batch, deliver, listed, problems, with_catalog }

test "a line whose ISRC has lost a digit goes by its name, but an unknown ISRC is parked"
    with scenarios {
  with_catalog([bus_row], () => {
    expect deliver("1", unnumbered(["GBAAA260002,Ana,Bus,1.00", "GBAAA2600002,Ana,Bus,2.00"])) == 0
    expect batch(1) == ["matched,R1,1.00,Tunewave,1,3,GBAAA260002,Ana,Bus"]
    expect listed() == ["Tunewave,1,1,2,1.00,2.00,3.00"]
  })
}

test "a stray quote refuses its statement, until the cell is quoted" with scenarios {
  with_catalog([bus_row], () => {
    expect deliver("1", unnumbered([`,Ana,Bus 12" Mix,1.00`])) == 3 and batch(1) is none
    expect problems()
      == "inbox/1.csv: an unquoted cell contains a quote, on line 3 (put the whole cell in quotes, "
        + "and double any quote inside it)\n"

    expect deliver("1", unnumbered([`,Ana,"Bus 12"" Mix",1.00`])) == 0 and batch(1)?.size == 0
    expect listed() == ["Tunewave,1,1,1,0.00,1.00,1.00"]
  })
}
