// A slow model of the rules, written from README.md's words. It calls nothing of the program's, and
// its world is tiny, so that generated rows often collide.
import csv

pub table Code | cell: Str {
  absent       | ""
  first        | "GBAAA2600001"
  second       | "GBAAA2600002"
}

pub table Name | cells: Str {
  absent       | ","
  bus          | "Ana Lux,Night Bus"
  harbor       | "Ana Lux,Harbor"
}

// Statement numbers that have the same meaning are one statement.
pub table Number | cell: Str | meaning: Str {
  jan            | "jan"     | "January"
  capital_jan    | "JAN"     | "January"
  kasim          | "Kasım"   | "November"
  capital_kasim  | "KASIM"   | "November"
  padded_jan     | "0jan"    | "not January"
  plain          | "42"      | "forty-two"
  padded         | "0042"    | "forty-two"
  tenfold        | "420"     | "four hundred and twenty"
}

pub table Revision | row: Str        | value: Int {
  unmarked         | ""              | 1
  first            | "revision,1\n"  | 1
  second           | "revision,02\n" | 2
  ninth            | "revision,9\n"  | 9
  tenth            | "revision,10\n" | 10
}

pub type Recording = r1 | r2 | r3
pub data Sale { code: Code, name: Name, dollars: i8 }
pub data Row { recording: Recording, code: Code, name: Name, is_alias: Bool }

pub data Sheet {
  number: Number,
  revision: Revision = :unmarked,
  sales: List<Sale>,
  has_statement_row: Bool = true,
}

pub type Step = deliver(Sheet) | add_row(Row) | remove_row(u8)

// `sheets` has every delivery that can't be a renamed file or a stray correction, whether it counts
// or not.
pub data Model { rows: List<Row> = [], sheets: List<Sheet> = [] }

pub fn Model.apply(edit self, step: Step) {
  match step {
    :deliver(sheet) => if not @may_be_renamed(sheet) and not @is_stray_correction(sheet) {
      @sheets.push(sheet)
    }
    :add_row(row) => if row.code != :absent or row.name != :absent { @rows.push(row) }
    :remove_row(at) => if @rows.size > 0 { _ = @rows.remove(Int(at) % @rows.size) }
  }
}

// The highest revision of this sheet's statement among these, or 0.
fn highest_revision(sheets: [Sheet], sheet: Sheet) -> Int {
  versions = sheets.filter(other => other.number.meaning == sheet.number.meaning)
  versions.map(other => other.revision.value).max() else 0
}

fn Sheet.sorted_lines(self) -> List<Text> {
  @sales.map(sale => "{sale.code.cell},{sale.name.cells},{sale.dollars}").sorted()
}

fn Model.is_stray_correction(self, sheet: Sheet) -> Bool {
  not sheet.has_statement_row and sheet.revision.value > 1 and highest_revision(@sheets, sheet) == 0
}

fn Model.may_be_renamed(self, sheet: Sheet) -> Bool {
  would_count = sheet.revision.value > highest_revision(@sheets, sheet)
  if sheet.has_statement_row or sheet.sales.is_empty() or not would_count { return false }

  for at, other in @sheets {
    highest_then = highest_revision(@sheets[..at], other)
    was_counted = other.revision.value > highest_then
    was_superseded = other.revision.value < highest_then and not other.has_statement_row
    is_alike =
      other.revision.value == sheet.revision.value and other.sorted_lines() == sheet.sorted_lines()
    if is_alike and (was_counted or was_superseded) { return true }
  }

  false
}

// The first delivery of each statement's highest revision, in the order that those arrived. Each
// has the number that its statement first came under.
fn Model.counted(self) -> List<Sheet> {
  var counted = List<Sheet>()
  for sheet in @sheets {
    versions = @sheets.filter(other => other.number.meaning == sheet.number.meaning)
    is_highest = versions.all(other => other.revision.value <= sheet.revision.value)
    if is_highest and not counted.any(other => other.number == versions[0].number) {
      counted.push(Sheet { ..sheet, number: versions[0].number })
    }
  }

  counted
}

fn Model.named(self, name: Name) -> List<Recording> {
  Recording.all.filter(
    one => name != :absent and @rows.any(row => row.recording == one and row.name == name)
  )
}

fn Model.fitting(self, sale: Sale) -> List<Recording> {
  if sale.code == :absent { return @named(sale.name) }
  Recording.all.filter(one => @rows.any(row => row.recording == one and row.code == sale.code))
}

fn Model.bears_another_name(self, sale: Sale, recording: Recording) -> Bool {
  @named(sale.name).size > 0 and not @named(sale.name).has(recording)
}

pub fn Model.owner(self, sale: Sale) -> Recording? {
  [only] = @fitting(sale) else return none
  if @bears_another_name(sale, only) { return none }
  if @rows.any(row => row.recording == only and not row.is_alias) { only } else { none }
}

// The recording of each matched line, by its statement and its place in that file.
pub fn Model.matches(self) -> Map<(Text, Int), (Text, Int)> {
  var matches = Map<(Text, Int), (Text, Int)>()
  for sheet in @counted() {
    first_line = 3 + [sheet.has_statement_row, sheet.revision != :unmarked].count(has => has)
    for at, sale in sheet.sales {
      if @owner(sale) is some(owner) {
        matches[(sheet.number.cell, first_line + at)] = (owner.name, Int(sale.dollars) * 100)
      }
    }
  }

  matches
}

pub fn Model.stated_cents(self) -> Int { @counted().sum(sheet => dollars_in(sheet.sales) * 100) }

fn dollars_in(sales: [Sale]) -> Int { sales.sum(sale => Int(sale.dollars)) }

// The rows that `statements` prints.
pub fn Model.listed(self) -> List<Text> {
  counted = @counted().sorted_by(
    sheet => @sheets.find_where(one => one.number == sheet.number) else panic("it was delivered")
  )
  counted.map(sheet => {
    matched = dollars_in(sheet.sales.filter(sale => @owner(sale) is not none))
    parked = dollars_in(sheet.sales.filter(sale => @owner(sale) is none))
    "Tunewave,{sheet.number.cell},{sheet.revision.value},{sheet.sales.size},"
      + "{matched}.00,{parked}.00,{dollars_in(sheet.sales)}.00"
  })
}

// What a row of the ranked list is about.
type Topic =
  | nothing
  | code(Code)
  | name(Name)
  | code_against_name(Code, Name)
  | unlisted(Recording)
  | duplicates(List<Recording>)

fn Model.parked(self) -> List<Sale> {
  @counted().flat_map(sheet => sheet.sales.filter(sale => @owner(sale) is none))
}

fn Model.fact(self, sale: Sale) -> Topic {
  if @fitting(sale) is [only] {
    if @bears_another_name(sale, only) { return :code_against_name(sale.code, sale.name) }
    return :unlisted(only)
  }

  if sale.code != :absent { return :code(sale.code) }
  if sale.name != :absent { :name(sale.name) } else { :nothing }
}

fn Model.owed(self, fact: Topic) -> Int {
  @parked().filter(sale => @fact(sale) == fact).sum(sale => Int(sale.dollars))
}

// The unknown ISRC that each unknown name is listed with. The richest pairs are chosen first.
fn Model.pairs(self) -> Map<Name, Code> {
  candidates = @parked().filter(
    sale => @fitting(sale).is_empty()
      and @named(sale.name).is_empty()
      and @owed(:code(sale.code)) > 0
      and @owed(:name(sale.name)) > 0
  )
  var pairs = Map<Name, Code>()
  for sale in candidates.sorted_by(one => -@owed(:code(one.code)) - @owed(:name(one.name))) {
    if not pairs.has(sale.name) and not pairs.values().has(sale.code) {
      pairs[sale.name] = sale.code
    }
  }

  pairs
}

// The rank, amount and number of lines in each row of the ranked list.
pub fn Model.ranked(self) -> List<Text> {
  pairs = @pairs()
  var rows = Map<Topic, (Int, Int)>()
  for sale in @parked() {
    var topic = @fact(sale)
    if @fitting(sale).size > 1 and @owed(topic) > 0 { topic = :duplicates(@fitting(sale)) }
    if topic is :name(name) and pairs.get(name) is some(code) { topic = :code(code) }
    (dollars, lines) = rows.get(topic) else (0, 0)
    rows[topic] = (dollars + sale.dollars, lines + 1)
  }

  var ranked = List<Text>()
  for topic in rows.keys().filter(one => one != :nothing).sorted_by(one => -rows[one].0) {
    ranked.push("{ranked.size + 1} {rows[topic].0}.00 {rows[topic].1}")
  }

  if rows.get(:nothing) is some((dollars, lines)) { ranked.push(" {dollars}.00 {lines}") }
  ranked
}

pub fn Model.catalog_file(self, is_alias: Bool) -> Text {
  var file = "recording,isrc,artist,title\n"
  for row in @rows.filter(row => row.is_alias == is_alias) {
    file.add("{row.recording.name},{row.code.cell},{row.name.cells}\n")
  }

  file
}

pub fn Sheet.file_name(self) -> Text {
  if @has_statement_row { "420.csv" } else { "{@number.cell}.csv" }
}

pub fn Sheet.file(self) -> Text {
  statement_row = if @has_statement_row { "statement,{@number.cell}\n" } else { "" }
  var file = "source,Tunewave\n{statement_row}{@revision.row}isrc,artist,title,amount\n"
  for sale in @sales {
    file.add("{sale.code.cell},{sale.name.cells},{sale.dollars}\n")
  }

  "{file}total,{dollars_in(@sales)}\n"
}

// Plays whoever reads the batches. It refuses a second match of a line, and a reversal that doesn't
// undo a match exactly.
pub data Reader {
  matches: Map<(Text, Int), (Text, Int)> = Map(),
  // The rest of each match's cells, from its source on.
  details: Map<(Text, Int), List<Text>> = Map(),
}

pub fn Reader.read(edit self, batch: Str) {
  for row in csv.rows(batch, ',')[1..] {
    [kind, recording, amount, _, statement, line, ..] = row else panic("a short row")
    key: (Text, Int) = (statement, line.to_int() else panic("a bad line number"))
    cents = amount.replace(".", "").to_int() else panic("a bad amount")
    if kind == "matched" {
      expect @matches.put(key, (recording, cents)) is none
      @details[key] = row[3..]
    } else {
      expect kind == "reversed" and @matches.swap_remove(key) == (recording, -cents)
      expect @details[key] == row[3..]
    }
  }
}
