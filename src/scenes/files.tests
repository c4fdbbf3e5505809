// The rows and statements that several scenes use.
import ../samples { revision_file, statement_file, without_statement_row }

pub const bus_row = "R1,GBAAA2600001,Ana,Bus"
pub const yildiz_row = "R2,,Yıldız,Işık"
pub const bus_line = "GBAAA2600001,Ana,Bus,12.50"
pub const frost_line = "GBAAA2600007,The Pines,Frost,40.00"
pub const corrected_lines: List<Str> = ["GBAAA2600001,Ana,Bus,13.00", ",Cy,Rain,5.00"]

pub fn bus_at(amount: Str) -> Text { "GBAAA2600001,Ana,Bus,{amount}" }

pub fn january() -> Text {
  statement_file("jan", [",Ana Lux,Harbor,1", ",Pines,Frost,2"])
}

pub fn november() -> Text { statement_file("2026-11", [bus_line, frost_line]) }

pub fn november_revision_2() -> Text { revision_file("2026-11", "2", corrected_lines) }

// November's row in `statements`.
pub const listed_november = "Tunewave,2026-11,1,2,12.50,40.00,52.50"

// A statement that only its file's name can number.
pub fn unnumbered(lines: [Str]) -> Text { without_statement_row(statement_file("", lines)) }

pub fn unnumbered_revision(revision: Str, lines: [Str]) -> Text {
  without_statement_row(revision_file("", revision, lines))
}

// A file with no statement row, whose only line is a sale of Bus.
pub fn unnumbered_sale(amount: Str, revision: Int? = none) -> Text {
  number = revision else return unnumbered([bus_at(amount)])
  unnumbered_revision("{number}", [bus_at(amount)])
}
