// The folders below the one that the program is given.

pub table Folder | holds_inputs: Bool {
  inbox          | true
  catalog        | true
  aliases        | true
  outbox         | false
  reports        | false
  ledger         | false
}

pub fn Folder.path(self, top: Path) -> Path { "{top}/{@name}" }
pub fn Folder.file(self, top: Path, name: Str) -> Path { "{@path(top)}/{name}" }
