// Tells which of the inbox's files are copies of others. Nothing here touches a file.
import ./books { Books }
import ./statements { Heading, Id, Likeness, Statement }

// What's kept of a statement while its file is in the inbox.
pub data Arrival { id: Id, number: Text, likeness: Likeness, depends_on_name: Bool }

pub fn Arrival.of(statement: Statement) -> Arrival {
  Arrival {
    id: statement.id(),
    number: statement.contents.number,
    likeness: statement.likeness(),
    depends_on_name: statement.depends_on_name(),
  }
}

// Of files with the same lines, the lowest is preferred.
fn rank(name: Str, arrival: Arrival, books: Books) -> (Bool, Bool, Int, Text) {
  (arrival.depends_on_name, books.revision_of(arrival.id) is none, name.char_count(), name)
}

// For each file that mustn't be counted since another is preferred, that one's number.
pub fn originals(arrivals: Map<Text, Arrival>, books: Books) -> Map<Text, Text> {
  // Of two alike files, one that depends on its name is let through only if the other isn't.
  claim every name, arrival in arrivals {
    every other_name, other in arrivals {
      if name != other_name and arrival.likeness == other.likeness and arrival.depends_on_name {
        result.has(name) or result.has(other_name)
      }
    }
  }

  // Only such a file is held back, and only if another is alike.
  claim every name, _ in result {
    arrivals.get(name) is some(arrival)
      and arrival.depends_on_name
      and any other_name, other in arrivals {
        other_name != name and other.likeness == arrival.likeness
      }
  }

  var preferred = Map<Likeness, Text>()
  for name, arrival in arrivals {
    invariant every likeness, chosen in preferred { arrivals.get(chosen)?.likeness == likeness }
    invariant every other_name, other in arrivals {
      _rest.has(other_name)
        or (preferred.get(other.likeness) is some(chosen)
          and (other.depends_on_name or arrivals.get(chosen)?.depends_on_name == false))
    }

    edit best = preferred.get_or_insert(arrival.likeness, name)
    if best != name and rank(name, arrival, books) < rank(best, arrivals[best], books) {
      best = name
    }
  }

  var found = Map<Text, Text>()
  for name, arrival in arrivals {
    invariant every other_name, other in arrivals {
      found.has(other_name)
        == (not _rest.has(other_name)
          and other.depends_on_name
          and preferred.get(other.likeness) != other_name)
    }

    invariant every held, _ in found { arrivals.has(held) }
    invariant every other_name, other in arrivals {
      _rest.has(other_name) or preferred.has(other.likeness)
    }

    best = preferred[arrival.likeness]
    if name != best and arrival.depends_on_name { found[name] = arrivals[best].number }
  }

  found
}

// Whether a file that was once refused as a copy of `original` is still one, though that file has
// changed or gone. It is if the original has been superseded, or counted under another revision,
// and while the inbox is busy, since such a revision may be on its way.
pub fn Arrival.is_still_copy(self, original: Str, books: Books, is_busy: Bool) -> Bool {
  Likeness { source, revision, fingerprint } = @likeness
  id = Heading.of(source, original).id
  if id == @id or not @depends_on_name { return false }

  is_busy
    or (books.revision_of(id) is some(counted) and counted > revision)
    or books.receipts.any(one => one.fingerprint == fingerprint and one.heading.id.source == source)
}
