import ./operation { Verb }

fn Collection.ask(edit self, verb: Verb, item: Str = "") -> Answer {
  operation = Operation { verb, item }
  answer = @answer(operation)
  if change_for(@kind, operation, answer) is some(change) { @apply(change) }
  answer
}

test "a set holds an item once, and says whether it changed" {
  var tags = Collection(:set)
  expect tags.ask(:add, "red") == :yes
  expect tags.ask(:add, "red") == :no
  expect tags.ask(:size) == :number(1)
  expect tags.ask(:remove, "red") == :yes
  expect tags.ask(:remove, "red") == :no
  expect tags.ask(:contains, "red") == :no
}

test "a bag counts copies, and removes one at a time" {
  var stock = Collection(:bag)
  for item in ["nut", "bolt", "nut"] { expect stock.ask(:add, item) == :ok }
  expect stock.ask(:count, "nut") == :number(2)
  expect stock.ask(:remove, "nut") == :yes
  expect stock.ask(:contains, "nut") == :yes
  expect stock.ask(:size) == :number(2)
}

test "a queue gives its items back in order" {
  var jobs = Collection(:queue)
  for item in ["b", "a", "b"] { expect jobs.ask(:add, item) == :ok }
  expect jobs.ask(:first) == :item("b")
  expect jobs.ask(:count, "b") == :number(2)
  for item in ["b", "a", "b"] { expect jobs.ask(:take_first) == :item(item) }
  expect jobs.ask(:take_first) == :empty
  expect jobs.ask(:contains, "b") == :no
}

test "a change that doesn't fit the collection isn't allowed" {
  var jobs = Collection(:queue)
  for item in ["a", "b"] { _ = jobs.ask(:add, item) }
  expect not jobs.allows(Change { action: each(:add, :remove, :pop_back), item: "a" })
  expect not jobs.allows(Change { action: :pop_front, item: "b" })
  expect not Collection(:bag).allows(Change { action: each(:remove, :push_back), item: "a" })
}
