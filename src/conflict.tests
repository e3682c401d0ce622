fn judge(kind: Kind, earlier: (Verb, Str, Answer), later: (Verb, Str, Answer)) -> Clash? {
  held = access_of(kind, Operation { verb: earlier.0, item: earlier.1 }, earlier.2)
  asked = access_of(kind, Operation { verb: later.0, item: later.1 }, later.2)
  clash(held.mode, asked.mode, held.item == asked.item)
}

test "the arguments matter" {
  expect judge(:set, (:add, "a", :yes), (:remove, "b", :yes)) is none
  expect judge(:set, (:add, "a", :yes), (:remove, "a", :yes)) == :presence
  expect judge(:queue, (:add, "a", :ok), (:add, "a", :ok)) is none
  expect judge(:queue, (:add, "a", :ok), (:add, "b", :ok)) == :order
}

test "the results matter" {
  expect judge(:set, (:size, "", :number(1)), (:add, "a", :no)) is none
  expect judge(:set, (:size, "", :number(1)), (:add, "a", :yes)) == :size
  expect judge(:queue, (:take_first, "", :item("a")), (:add, "b", :ok)) is none
  expect judge(:queue, (:take_first, "", :empty), (:add, "b", :ok)) == :emptiness
}
