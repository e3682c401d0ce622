// One set, bag or queue. An operation is worked out by `answer` and `change_for` before anything
// changes, since its result decides whether it has to wait.
import ./change { Change }
import ./operation { Answer, Kind, Operation, supports }
import ./tally { Tally }

// Only a queue uses `order`.
pub type Collection {
  pub readonly kind: Kind,
  pub readonly tally: Tally,
  pub readonly order: Deque<Text>,
  pub readonly serial: Int,  // higher for one that its database created later
}
  // A set never holds an item twice.
  claim if @kind is :set {
    every item: Text { @tally.count(item) <= 1 }
  }
  // A queue's tally agrees with its items.
  claim @order.size == if @kind is :queue { @tally.size } else { 0 }
  claim if @kind is :queue {
    every item: Text {
      @tally.count(item) == @order.items().count(queued => queued == item)
    }
  }

pub fn Collection.new(kind: Kind, serial: Int = 0) -> Collection {
  Collection { kind, tally: Tally(), order: Deque(), serial }
}

pub fn Collection.is_empty(self) -> Bool {
  claim result == every item: Text { @tally.count(item) == 0 }
  claim if result { @order.items().is_empty() }

  @tally.counts.is_empty()
}

pub fn Collection.has(self, item: Str) -> Bool { @tally.count(item) > 0 }

pub data Run { item: Text, copies: Size }

pub spec fn copies_in(runs: [Run], item: Text) -> Int {
  runs.sum(run => if run.item == item { run.copies } else { 0 })
}

pub spec fn items_in(runs: [Run]) -> [Text] { runs.flat_map(run => repeated(run.item, run.copies)) }

pub spec fn repeated(item: Text, copies: Int) -> [Text] {
  if copies <= 0 { [] } else { repeated(item, copies - 1) + [item] }
}

pub spec fn Collection.is_listed_by(self, runs: [Run]) -> Bool {
  every item: Text { copies_in(runs, item) == @tally.count(item) }
    and if @kind is :queue { items_in(runs) == @order.items() }
}

// Returns the contents: a queue's from front to back, and the others' in no particular order.
pub fn Collection.runs(self) -> List<Run> {
  claim @is_listed_by(result)

  if @kind is not :queue {
    return @tally.counts.map((item, copies) => Run { item, copies })
  }

  var runs = List<Run>()
  for at, item in @order {
    invariant items_in(runs) == @order.items()[..at]
    invariant every other: Text {
      copies_in(runs, other) == @order.items()[..at].count(queued => queued == other)
    }

    if runs.last()?.item != item { runs.push(Run { item, copies: 0 }) }
    runs[runs.size - 1].copies += 1
  }

  runs
}

fn yes_if(is_so: Bool) -> Answer {
  if is_so { :yes } else { :no }
}

// A set's `add` and any `remove` answer whether they changed anything.
pub fn Collection.answer(self, operation: Operation) -> Answer {
  require supports(@kind, operation.verb)

  match operation.verb {
    :add => if @kind is :set { yes_if(not @has(operation.item)) } else { :ok }
    :remove | :contains => yes_if(@has(operation.item))
    :count => :number(@tally.count(operation.item))
    :size => :number(@tally.size)
    :first | :take_first => if @order.first() is some(item) { :item(item) } else { :empty }
  }
}

// Returns what an operation with this answer does to a collection, or none if it only looks.
pub fn change_for(kind: Kind, operation: Operation, answer: Answer) -> Change? {
  match (operation.verb, answer) {
    (:add, :ok) if kind is :queue => Change { action: :push_back, item: operation.item }
    (:add, :ok | :yes) => Change { action: :add, item: operation.item }
    (:remove, :yes) => Change { action: :remove, item: operation.item }
    (:take_first, :item(item)) => Change { action: :pop_front, item }
    else => none
  }
}

pub fn Collection.allows(self, change: Change) -> Bool {
  match change.action {
    :add => @kind is :bag or (@kind is :set and not @has(change.item))
    :remove => @kind is not :queue and @has(change.item)
    :push_back | :push_front => @kind is :queue
    :pop_back => @order.last() == change.item
    :pop_front => @order.first() == change.item
  }
}

pub fn Collection.apply(edit self, change: Change) {
  require @allows(change)

  // No change, and so no undo, adds or removes a copy of any item but its own.
  claim every other: Text {
    other == change.item or @tally.count(other) == (old self).tally.count(other)
  }

  // It adds or removes exactly one copy, and leaves the rest of a queue in order.
  claim @tally.count(change.item) - (old self).tally.count(change.item)
    == if change.action is :add | :push_back | :push_front { 1 } else { -1 }
  claim match change.action {
    :add | :remove => true
    :push_back => @order.items() == (old self).order.items() + [change.item]
    :push_front => @order.items() == [change.item] + (old self).order.items()
    :pop_back => @order.items() + [change.item] == (old self).order.items()
    :pop_front => [change.item] + @order.items() == (old self).order.items()
  }

  match change.action {
    :add | :push_back | :push_front => @tally.add(change.item)
    :remove | :pop_back | :pop_front => @tally.remove(change.item)
  }

  match change.action {
    :add | :remove => {}
    :push_back => @order.push_back(change.item)
    :push_front => @order.push_front(change.item)
    :pop_back => @order.pop_back()
    :pop_front => @order.pop_front()
  }
}

pub spec fn hold_the_same(a: Collection, b: Collection) -> Bool {
  a.kind == b.kind
    and a.tally.size == b.tally.size
    and a.order.items() == b.order.items()
    and every item: Text { a.tally.count(item) == b.tally.count(item) }
}

// A change can always be followed by its inverse, which puts the collection back as it was.
pub fn inverse_restores(start: Collection, change: Change) -> ProofOnly<Bool> {
  require start.allows(change)

  claim result

  var changed = copy start
  changed.apply(change)
  if not changed.allows(change.inverse()) { return proof_only(false) }
  changed.apply(change.inverse())
  proof_only(hold_the_same(changed, start))
}
