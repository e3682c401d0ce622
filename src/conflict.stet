// Whether two operations on one collection commute, judged from their arguments and results.
import ./operation { Answer, Kind, Operation, Verb }

// The mode of an operation's lock: what it did to a collection, or learned of it.
pub table Mode | is_change: Bool {
  inserted     | true  // into a set
  deleted      | true  // from a set
  added        | true  // to a bag
  removed      | true  // from a bag
  pushed       | true  // onto a queue
  took         | true  // from a queue
  saw_present  | false
  saw_absent   | false
  saw_count    | false
  saw_first    | false
  saw_size     | false
  saw_empty    | false  // a queue
}

// `item` means nothing for :saw_size and :saw_empty.
pub data Access { mode: Mode, item: Text }

// An add or a remove that changed nothing has only looked, and so has a take from an empty queue.
table mode_of(kind: Kind, verb: Verb, answer: Answer) -> Mode {
  :set   | :add                  | :yes   => :inserted
  :set   | :add                  | _      => :saw_present
  :bag   | :add                  | _      => :added
  :queue | :add                  | _      => :pushed
  :set   | :remove               | :yes   => :deleted
  _      | :remove               | :yes   => :removed
  _      | :contains             | :yes   => :saw_present
  _      | :remove or :contains  | _      => :saw_absent
  _      | :count                | _      => :saw_count
  _      | :size                 | _      => :saw_size
  _      | :first or :take_first | :empty => :saw_empty
  _      | :first                | _      => :saw_first
  _      | :take_first           | _      => :took
}

pub fn access_of(kind: Kind, operation: Operation, answer: Answer) -> Access {
  item = if answer is :item(found) { found } else { operation.item }
  Access { mode: mode_of(kind, operation.verb, answer), item }
}

// What would differ if two operations ran in the other order.
pub type Clash =
  | size        // how many items there are
  | presence    // whether the item is there
  | copies      // how many copies of it there are
  | order       // which of two items is further back in a queue
  | front       // which item is first in a queue
  | emptiness   // whether a queue is empty
  // The rest make no difference if the collection has a copy to spare (see escrow.stet).
  | added_copy  // the later one needs a copy of the item that the earlier one added
  | seen_copy   // the later one removes a copy of the item that the earlier one saw
  | seen_front  // the later one takes the item that the earlier one saw first in a queue

// Returns none if the two commute. The judgment has a direction, since `later` got its answer after
// `earlier` had run: a bag's add can be moved ahead of a remove, but not always the other way.
pub fn clash(earlier: Mode, later: Mode, is_same_item: Bool) -> Clash? {
  if not earlier.is_change and not later.is_change { return none }
  if earlier is :saw_size or later is :saw_size { return :size }
  if earlier is :saw_empty {
    return if later is :pushed { :emptiness } else { none }
  }

  if later is :saw_empty {
    return if earlier is :took { :emptiness } else { none }
  }

  if is_same_item { same_item_clash(earlier, later) } else { other_item_clash(earlier, later) }
}

table same_item_clash(earlier: Mode, later: Mode) -> Clash? {
  :inserted or :deleted or :saw_absent | _                                    => :presence
  _                                    | :inserted or :deleted or :saw_absent => :presence
  :saw_count                           | _                                    => :copies
  _                                    | :saw_count                           => :copies
  :added or :pushed                    | :removed or :took                    => :added_copy
  :added or :pushed                    | :saw_present or :saw_first           => :added_copy
  :saw_present                         | :removed or :took                    => :seen_copy
  :saw_first                           | :took                                => :seen_front
  _                                    | _                                    => none
}

table other_item_clash(earlier: Mode, later: Mode) -> Clash? {
  :pushed | :pushed             => :order
  :took   | :took or :saw_first => :front
  _       | _                   => none
}

// Returns false if `done` can make no difference to a waiting access, or to what it waits for.
pub fn may_affect(done: Access, waiting: Access) -> Bool {
  done.item == waiting.item or may_affect_other_items(done.mode, waiting.mode)
}

pub fn may_affect_other_items(done: Mode, waiting: Mode) -> Bool {
  waiting is :saw_empty or clash(done, waiting, is_same_item: false) is not none
}
