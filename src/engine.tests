import ./collection { Run }
import ./operation { Verb }

// Returns an engine with one collection, "c", on which ann, bob and cy have begun.
fn started(kind: Kind) -> Engine {
  var engine = Engine(Database())
  engine.create("c", kind)
  for name in ["ann", "bob", "cy"] { engine.begin(name) }
  engine
}

fn Engine.news(edit self) -> Text {
  lines = @take_events().map(event => match event {
    :answered(name, step) => "{name} {step.answer}"
    :waiting(name, _, reasons) =>
      "{name} waits for {reasons.map(reason => reason.holder).join(" ")}"
    :committed(name) => "{name} committed"
    :aborted(name, :deadlock(cycle), _) => "{name} deadlocked in {cycle.join(" ")}"
    :aborted(name, _, undone) => "{name} undid {undone.size}"
  })

  lines.join(", ")
}

fn Engine.ask(edit self, name: Str, verb: Verb, item: Str = "") -> Text {
  @perform(name, Request { line: 0, collection: "c", operation: Operation { verb, item } })
  @news()
}

test "a waiter gets the answer that's right once the holder has ended" {
  var engine = started(:set)
  expect engine.ask("ann", :add, "red") == "ann yes"
  expect engine.ask("bob", :add, "blue") == "bob yes"
  expect engine.ask("bob", :contains, "red") == "bob waits for ann"
  if each(true, false) {
    engine.commit("ann")
    expect engine.news() == "ann committed, bob yes"
  } else {
    engine.abort("ann")
    expect engine.news() == "ann undid 1, bob no"
  }
}

test "the longest wait ends first, and the other is explained again" {
  var engine = started(:queue)
  expect engine.ask("ann", :add, "a") == "ann ok"
  expect engine.ask("cy", :add, "c") == "cy waits for ann"
  expect engine.ask("bob", :add, "b") == "bob waits for ann"
  engine.commit("ann")
  expect engine.news() == "ann committed, cy ok, bob waits for cy"
}

test "a wait ends as soon as the operations commute, even if the holder goes on" {
  var engine = started(:bag)
  _ = engine.ask("cy", :add, "nut")
  engine.commit("cy")
  expect engine.ask("ann", :remove, "nut") == "cy committed, ann yes"
  expect engine.ask("bob", :contains, "nut") == "bob waits for ann"
  expect engine.ask("ann", :add, "nut") == "ann ok, bob yes"
}

test "a transaction that only looks logs nothing" {
  var engine = started(:set)
  expect engine.ask("ann", :remove, "red") == "ann no"
  engine.commit("ann")
  engine.abort_all()
  expect engine.take_records() == [:created("c", :set)]
}

test "the wait that closes a cycle aborts its own transaction, and the others go on" {
  var engine = started(:set)
  for name in ["ann", "bob", "cy"] { expect engine.ask(name, :add, name) == "{name} yes" }
  expect engine.ask("ann", :contains, "bob") == "ann waits for bob"
  expect engine.ask("bob", :contains, "cy") == "bob waits for cy"
  expect engine.ask("cy", :contains, "ann")
    == "cy waits for ann, cy deadlocked in cy ann bob cy, bob no"
}

test "a cycle through a lock that was taken during the wait is found" {
  var engine = started(:set)
  _ = engine.ask("ann", :size)
  _ = engine.ask("bob", :contains, "blue")
  expect engine.ask("bob", :add, "red") == "bob waits for ann"
  expect engine.ask("cy", :contains, "red") == "cy no, bob waits for cy"
  expect engine.ask("cy", :add, "blue") == "cy waits for ann bob, cy deadlocked in cy bob cy"
}

test "a wait that only gains a holder outside the cycle isn't the one that closes it" {
  var engine = started(:bag)
  engine.begin("dan")
  _ = engine.ask("dan", :add, "nut")
  engine.commit("dan")
  engine.begin("dan")
  _ = engine.ask("ann", :remove, "nut")
  engine.begin("eve")
  expect engine.ask("eve", :count, "nut") == "eve waits for ann"
  _ = engine.ask("bob", :add, "bolt")
  _ = engine.ask("dan", :add, "nut")
  _ = engine.ask("dan", :contains, "pin")
  expect engine.ask("cy", :add, "pin") == "cy waits for dan"
  for name in each(["ann", "bob"], ["bob", "ann"]) {
    if name == "ann" {
      expect engine.ask("ann", :size) == "ann waits for bob dan"
    } else {
      expect engine.ask("bob", :contains, "nut") == "bob waits for dan"
    }
  }

  // This makes ann wait for cy too, and bob for ann.
  engine.abort("dan")
  expect engine.news().ends_with("bob deadlocked in bob ann bob")
}

test "a collection is in use until all who had an answer from it have ended" {
  var engine = started(:queue)
  expect engine.user_of("c") is none
  _ = engine.ask("ann", each(:size, :contains, :count, :first, :take_first))
  _ = engine.ask("bob", :size)
  expect engine.user_of("c") == "ann"
  engine.commit("ann")
  expect engine.user_of("c") == "bob"
  engine.abort("bob")
  expect engine.user_of("c") is none

  engine.drop_collection("c")
  expect engine.take_records() == [:created("c", :queue), :dropped("c", :queue)]
}

test "a wait is explained the same, however a dropped collection of that name was used" {
  // Only a collection from an earlier run can have a remove before its first add.
  var database = Database()
  database.apply(:created("c", :bag))
  database.apply(:holds("c", [Run { item: "nut", copies: 1 }]))
  var reused = Engine(database)
  for name in ["ann", "bob", "cy"] { reused.begin(name) }
  _ = reused.ask("cy", :remove, "nut")
  reused.commit("cy")
  reused.drop_collection("c")
  reused.create("c", :bag)

  expect wait_for_add_and_remove(reused) == wait_for_add_and_remove(started(:bag))
}

fn wait_for_add_and_remove(take engine: Engine) -> List<Event> {
  _ = engine.ask("ann", :add, "nut")
  _ = engine.ask("ann", :remove, "nut")
  engine.perform("bob", Request { line: 0, collection: "c", operation: Operation { verb: :size } })
  engine.take_events()
}
