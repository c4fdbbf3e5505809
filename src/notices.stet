// What people are told of a statement's file: a line in the log, or a refusal with advice.
import ./books { Delivery }
import ./statements { Revision }

pub type Notice = taken(how: LogLine) | refused(reason: Text)

const row_advice = "If it's another statement, add a statement row below its source row"

pub fn of_delivery(delivery: Delivery, revision: Revision, is_numbered_by_name: Bool) -> Notice {
  match delivery {
    :counted => :taken("counted")
    :replaced(_) => :taken("counted in place of an earlier revision")
    :superseded(_) => :taken("superseded by a higher revision")
    :repeated => :taken("already counted")
    :changed => :refused(
      "its source and number have already been counted, with other lines. "
        + advice_on_change(revision, is_numbered_by_name)
    )
    :too_low(_) => :refused(
      "its source and number have been counted at a higher revision, and never with these lines. "
        + "If it's an old version, remove it. {row_advice}"
    )
    :copied(number) => :refused(
      "it has the same lines as statement {number}, and may be that file renamed. If it is, "
        + "remove it. {row_advice}"
    )
    :unplaced => :refused(
      "it's a revision above 1, but its name isn't the number of a counted statement. Add a "
        + "statement row below its source row, with the number of the statement that it corrects, "
        + "or its own if there's none"
    )
  }
}

fn advice_on_change(counted: Revision, is_numbered_by_name: Bool) -> Text {
  row_above = if is_numbered_by_name { "source" } else { "statement" }
  remedy = if counted < statements.max_revision {
    "To make it a correction, give it the row revision,{counted + 1} below its {row_above} row"
  } else {
    "It can't be corrected, since no revision is higher than {counted}"
  }

  if is_numbered_by_name { "{remedy}. {row_advice}" } else { remedy }
}
