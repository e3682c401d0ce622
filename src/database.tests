import ./change { Action }

fn with_collection(kind: Kind) -> Database {
  var database = Database()
  database.apply(:created("c", kind))
  database
}

fn Database.make(edit self, transaction: Str, action: Action, item: Str) {
  change = Change { action, item }
  @apply(:changed(transaction, "c", change, change.inverse()))
}

test "an abort keeps the copy that another transaction added afterward" {
  var database = with_collection(:bag)
  database.make("ann", :add, "nut")
  database.make("bob", :add, "nut")
  database.make("ann", :add, "bolt")
  database.apply(:aborted("ann"))
  expect database.collections["c"].tally.counts == Map.of_pairs([("nut", 1)])
  expect database.unfinished.keys() == ["bob"]
}

test "an abort puts taken items back in order, ahead of what was added since" {
  var database = with_collection(:queue)
  for item in ["a", "b"] { database.make("setup", :push_back, item) }
  database.apply(:committed("setup"))
  for item in ["a", "b"] { database.make("ann", :pop_front, item) }
  database.make("bob", :push_back, "c")

  expect database.undo_plan("ann").map(undo => copy undo.inverse.item) == ["b", "a"]
  database.apply(:aborted("ann"))
  expect database.collections["c"].order == Deque.of(["a", "b", "c"])
}

test "a record that doesn't fit is refused" {
  var database = with_collection(:set)
  expect database.apply(:created("c", :set)) fails Inconsistent {}
  expect database.make("ann", :remove, "missing") fails Inconsistent {}
  expect database.apply(:committed("nobody")) fails Inconsistent {}
}

test "a drop is refused unless its collection is there, of its kind and empty" {
  var database = with_collection(:set)
  expect database.apply(:dropped("other", :set)) fails Inconsistent {}
  expect database.apply(:dropped("c", :bag)) fails Inconsistent {}
  database.make("ann", :add, "red")
  expect database.apply(:dropped("c", :set)) fails Inconsistent {}
  database.apply(:aborted("ann"))
  database.apply(:dropped("c", :set))
  expect database.collections.is_empty()
}

test "a checkpoint is as if the dropped collection had never been, even in its order" {
  var database = with_collection(:set), fresh = Database()
  for name in ["z", "a", "m"] { database.apply(:created(name, :bag)) }
  database.apply(:dropped("c", :set))
  database.apply(:created("c", :bag))
  for name in ["z", "a", "m", "c"] { fresh.apply(:created(name, :bag)) }

  expect database.oldest_first().map(at => copy database.collections.key_at(at))
    == ["z", "a", "m", "c"]
  expect database.checkpoint() == fresh.checkpoint()
}
