fn listing(sizes: [(Text, Int)]) -> Map<Text, Stamp> {
  Map.of(
    sizes,
    ((name, size)) => (
      name,
      Stamp { kind: :file, inode: 1, size, changed: FileTime.from_seconds(0) },
    ),
  )
}

fn Tracker.settled_names(self, now: MonotonicTime) -> Text { @settled(now).join(" ") }

test "a file settles once it has stayed the same, whatever the others do" {
  start = Clock.monotonic()
  var tracker = Tracker.new(2s)
  tracker.observe(listing([("b", 1), ("a", 1)]), start)
  tracker.observe(listing([("b", 1), ("a", 2)]), start + 1s)
  expect tracker.settled_names(start + 1999ms) == ""
  expect tracker.settled_names(start + 2s) == "b"
  expect tracker.next_deadline(start + 2s) == start + 3s
  expect tracker.settled_names(start + 3s) == "a b"
}

test "a file's problem lasts until it changes, and a postponed file comes up again" {
  start = Clock.monotonic()
  var tracker = Tracker.new(2s)
  tracker.observe(listing([("a", 1), ("b", 1)]), start)
  tracker.finish("a", "broken")
  tracker.postpone("b", none, start + 2s)
  expect tracker.settled_names(start + 3s) == "" and tracker.settled_names(start + 4s) == "b"
  expect tracker.problems() == [("a", "broken")]

  tracker.observe(listing([("a", 2)]), start + 5s)
  expect tracker.problems() == [] and tracker.settled_names(start + 7s) == "a"
}

test "a removal has to settle too" {
  start = Clock.monotonic()
  var tracker = Tracker.new(2s)
  tracker.observe(listing([("a", 1)]), start)
  tracker.observe(listing([]), start + 5s)
  expect not tracker.is_quiet() and tracker.next_deadline(start + 5s) == start + 7s
  tracker.observe(listing([]), start + 7s)
  expect tracker.is_quiet() and tracker.next_deadline(start + 7s) is none
}
