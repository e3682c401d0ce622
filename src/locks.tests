import ./model { Listing }

// Each lock's step is its place in the list.
fn locked(held: [(Str, Mode, Str)]) -> Locks {
  var locks = Locks()
  for step, (holder, mode, item) in held { locks.acquire(holder, Access { mode, item }, step) }
  locks
}

fn Locks.waits(self, mode: Mode, item: Str, target: Listing) -> Text {
  blockers = @judge_all("me", Access { mode, item }, target.collection())
  blockers.map(blocker => "{blocker.holder} {blocker.step} {blocker.clash.name}").join(", ")
}

test "size waits for each other transaction that changed something, until it lets go" {
  var locks = locked([
    ("ann", :inserted, "a"),
    ("ann", :inserted, ""),
    ("bob", :inserted, "b"),
    ("me", :inserted, "c"),
  ])
  tags = Listing { kind: :set, items: ["a", "", "b", "c"] }
  expect locks.waits(:inserted, "d", tags) == ""
  expect locks.waits(:saw_size, "", tags) == "ann 1 size, bob 2 size"

  locks.release("ann")
  expect locks.waits(:saw_size, "", tags) == "bob 2 size"

  for holder in ["bob", "me"] { locks.release(holder) }
  expect locks.stakes_by_item.is_empty() and locks.items_by_holder.is_empty()
}

test "two unfinished adds aren't spares for each other" {
  locks = locked([("ann", :added, "x"), ("bob", :added, "x")])
  mode = each(Mode.removed, Mode.saw_present)
  expect locks.waits(mode, "x", Listing { kind: :bag, items: ["x", "x"] })
    == "ann 0 added_copy, bob 1 added_copy"
  expect locks.waits(mode, "x", Listing { kind: :bag, items: ["x", "x", "x"] }) == ""
}

test "a copy that was removed and put back isn't spare" {
  locks = locked([("ann", :removed, "x"), ("ann", :added, "x")])
  expect locks.waits(:removed, "x", Listing { kind: :bag, items: ["x"] }) == "ann 1 added_copy"
  expect locks.waits(:saw_present, "x", Listing { kind: :bag, items: ["x"] }) == ""
}

test "only the last copy that someone has seen is held back" {
  locks = locked([("ann", :saw_present, "x")])
  expect locks.waits(:removed, "x", Listing { kind: :bag, items: ["x", "x"] }) == ""
  expect locks.waits(:removed, "x", Listing { kind: :bag, items: ["x"] }) == "ann 0 seen_copy"
}

test "an item that someone saw first can be taken if the same one comes next" {
  locks = locked([("ann", :saw_first, "x")])
  expect locks.waits(:took, "x", Listing { kind: :queue, items: ["x", "x"] }) == ""
  expect locks.waits(:took, "x", Listing { kind: :queue, items: ["x", "y", "x"] })
    == "ann 0 seen_front"
}

test "a clash with another item is found behind repeats of the same one" {
  locks = locked([("ann", :pushed, "x"), ("ann", :pushed, "x"), ("ann", :pushed, "y")])
  expect locks.waits(:pushed, "x", Listing { kind: :queue, items: ["x", "x", "y"] })
    == "ann 2 order"
}

test "the operation that's blamed is the latest, since it may have outdated an earlier one" {
  locks = locked([("ann", :saw_absent, "x"), ("ann", :inserted, "x")])
  expect locks.waits(:deleted, "x", Listing { kind: :set, items: ["x"] }) == "ann 1 presence"
}

test "a holder that would be left short blames the operation that needs the copy" {
  locks = locked([("ann", :saw_present, "x"), ("ann", :added, "x")])
  expect locks.waits(:removed, "x", Listing { kind: :bag, items: ["x", "x"] }) == "ann 0 seen_copy"
}

test "a holder that only removed a copy doesn't hold up another remove" {
  locks = locked([("ann", :removed, "x"), ("bob", :added, "x")])
  expect locks.waits(:removed, "x", Listing { kind: :bag, items: ["x"] }) == "bob 1 added_copy"
}

test "a take waits only for the front of the queue until it knows which item it gets" {
  locks = locked([("ann", :took, "x"), ("ann", :pushed, "y"), ("bob", :pushed, "y")])
  expect locks.waits(:took, "y", Listing { kind: :queue, items: ["y", "y"] }) == "ann 0 front"
}
