// Tells which of the inbox's files are copies. Nothing here touches a file.
//
// Files are alike if they have the same source, revision and lines. One that has lines and no
// statement row is a copy for any of three reasons:
//
//   1. It was refused as a copy before, and that still holds     `standing_refusal`
//   2. An alike file in the inbox is preferred to it             `find_passed_over`
//   3. The books have counted an alike one, or seen it too late  `Books.number_of`
//
// `Comparison.copied_number` tries the first two. `Books.add` is given the answer, and tries the
// third itself.
import bytes { Bytes }
import ./books { Books }
import ./statements { Id, Likeness, Statement }

// What's kept of a statement while its file is in the inbox.
data Outline { id: Id, number: Text, likeness: Likeness, could_be_copy: Bool }

fn Outline.of(statement: Statement) -> Outline {
  Outline {
    id: statement.id(),
    number: statement.contents.number,
    likeness: statement.likeness(),
    could_be_copy: statement.could_be_copy(),
  }
}

// The copies that were refused for a file which the books didn't know, with that file's statement
// number. The ledger saves these, since the other file may change or go.
pub data RefusedCopies { numbers: Map<Likeness, Text> = Map() }

pub RefusedCopies is Bytes {
  is_saved = true
  numbers as "originals"
}

// The whole statements in the inbox, by their files' names.
pub type Comparison {
  files: Map<Text, Outline> = Map(),
  // As of the last `choose_preferred`.
  passed_over: Map<Text, Text> = Map(),
}

pub fn Comparison.new() -> Comparison { Comparison {} }

pub fn Comparison.add(edit self, name: Str, statement: Statement) {
  @files[name] = Outline.of(statement)
}

pub fn Comparison.retain(edit self, keeps: fn(Str) -> Bool) {
  @files.retain((name, _) => keeps(name))
}

// Call this once every file has been added, and before asking about any.
pub fn Comparison.choose_preferred(edit self, books: Books) {
  @passed_over = find_passed_over(@files, books)
}

// The number of the statement whose file this one is a copy of.
pub fn Comparison.copied_number(
  self,
  name: Str,
  refused: RefusedCopies,
  books: Books,
  is_busy: Bool,
) -> Text? {
  standing_refusal(@files[name], refused, books, is_busy) else @passed_over.get(name)
}

// Whether `copied_number` may have an answer, depending on what's counted meanwhile.
pub fn Comparison.is_suspect(self, name: Str, refused: RefusedCopies) -> Bool {
  refused.numbers.has(@files[name].likeness) or @passed_over.has(name)
}

// A refused copy stays one if the statement that it copied has reached a higher revision, or its
// lines have been counted at any revision. It also does while the inbox is busy, since such a
// revision may be on its way.
fn standing_refusal(file: Outline, refused: RefusedCopies, books: Books, is_busy: Bool) -> Text? {
  number = try refused.numbers.get(file.likeness)
  Likeness { source, revision, fingerprint } = file.likeness
  id = Id.of(source, number)
  if id == file.id or not file.could_be_copy { return none }

  stands = is_busy
    or (books.revision_of(id) is some(counted) and counted > revision)
    or books.receipts.any(one => one.fingerprint == fingerprint and one.id.source == source)
  if stands { number } else { none }
}

// Of files with the same lines, the lowest is preferred.
fn rank(name: Str, file: Outline, books: Books) -> (Bool, Bool, Int, Text) {
  (file.could_be_copy, books.revision_of(file.id) is none, name.char_count(), name)
}

// For each file that mustn't be counted since another is preferred, that one's number.
fn find_passed_over(files: Map<Text, Outline>, books: Books) -> Map<Text, Text> {
  // Of two alike files, one that depends on its name is let through only if the other isn't.
  claim every name, file in files {
    every other_name, other in files {
      if name != other_name and file.likeness == other.likeness and file.could_be_copy {
        result.has(name) or result.has(other_name)
      }
    }
  }

  // Only such a file is held back, and only if another is alike.
  claim every name, _ in result {
    files.get(name) is some(file)
      and file.could_be_copy
      and any other_name, other in files { other_name != name and other.likeness == file.likeness }
  }

  var preferred = Map<Likeness, Text>()
  for name, file in files {
    invariant every likeness, chosen in preferred { files.get(chosen)?.likeness == likeness }
    invariant every other_name, other in files {
      _rest.has(other_name)
        or (preferred.get(other.likeness) is some(chosen)
          and (other.could_be_copy or files.get(chosen)?.could_be_copy == false))
    }

    edit best = preferred.get_or_insert(file.likeness, name)
    if best != name and rank(name, file, books) < rank(best, files[best], books) { best = name }
  }

  var found = Map<Text, Text>()
  for name, file in files {
    invariant every other_name, other in files {
      found.has(other_name)
        == (not _rest.has(other_name)
          and other.could_be_copy
          and preferred.get(other.likeness) != other_name)
    }

    invariant every held, _ in found { files.has(held) }
    invariant every other_name, other in files {
      _rest.has(other_name) or preferred.has(other.likeness)
    }

    best = preferred[file.likeness]
    if name != best and file.could_be_copy { found[name] = files[best].number }
  }

  found
}
