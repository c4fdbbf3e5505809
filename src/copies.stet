// Tells which of the inbox's files are copies of others. Nothing here touches a file.
import ./books { Books }
import ./statements { Heading, Id, Likeness, Statement }

// What's kept of a statement while its file is in the inbox.
pub data Arrival { id: Id, number: Text, likeness: Likeness, depends_on_name: Bool }

pub fn Arrival.of(statement: Statement) -> Arrival {
  Arrival {
    id: statement.id(),
    number: statement.contents.number,
    likeness: statement.likeness(),
    depends_on_name: statement.depends_on_name(),
  }
}

// Of files with the same lines, the lowest is preferred.
fn rank(name: Str, arrival: Arrival, books: Books) -> (Bool, Bool, Int, Text) {
  (arrival.depends_on_name, books.revision_of(arrival.id) is none, name.char_count(), name)
}

// For each file that mustn't be counted since another is preferred, that one's number.
pub fn originals(arrivals: Map<Text, Arrival>, books: Books) -> Map<Text, Text> {
  var preferred = Map<Likeness, Text>()
  for name, arrival in arrivals {
    edit best = preferred.get_or_insert(arrival.likeness, name)
    if best != name and rank(name, arrival, books) < rank(best, arrivals[best], books) {
      best = name
    }
  }

  var found = Map<Text, Text>()
  for name, arrival in arrivals {
    best = preferred[arrival.likeness]
    if name != best and arrival.depends_on_name { found[name] = arrivals[best].number }
  }

  found
}

// Whether a file that was once refused as a copy of `original` is still one, though that file has
// changed or gone. It is if the original has been superseded, or counted under another revision,
// and while the inbox is busy, since such a revision may be on its way.
pub fn Arrival.is_still_copy(self, original: Str, books: Books, is_busy: Bool) -> Bool {
  Likeness { source, revision, fingerprint } = @likeness
  id = Heading.of(source, original).id
  if id == @id or not @depends_on_name { return false }

  is_busy
    or (books.revision_of(id) is some(counted) and counted > revision)
    or books.receipts.any(one => one.fingerprint == fingerprint and one.heading.id.source == source)
}
