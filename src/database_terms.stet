// The terms in which claims about a Database are stated.
part of database

pub spec fn Database.kind_of(self, name: Text) -> Kind? { @collections.get(name)?.kind }

pub spec fn Database.copies(self, name: Text, item: Text) -> Int {
  if @collections.get(name) is some(target) { target.tally.count(item) } else { 0 }
}

pub spec fn Database.queued(self, name: Text) -> [Text] {
  if @collections.get(name) is some(target) { target.order.items() } else { [] }
}

pub spec fn Database.undos(self, transaction: Text) -> [Undo] {
  if @unfinished.get(transaction) is some(undos) { undos } else { [] }
}

// The copies that there would be if no unfinished transaction had ever run.
pub spec fn Database.committed_copies(self, name: Text, item: Text) -> Int {
  @copies(name, item) + @unfinished.values().sum(undos => copies_undone(undos, name, item))
}

// The copies of an item that these inverses add to a collection, less those that they remove.
pub spec fn copies_undone(undos: [Undo], name: Text, item: Text) -> Int {
  undos.sum(undo => if undo.collection == name and undo.inverse.item == item {
    gain(undo.inverse.action)
  } else {
    0
  })
}

// The items that a transaction with these inverses took from a queue, in the order it took them.
pub spec fn taken(undos: [Undo], name: Text) -> [Text] { items_of(undos, name, :push_front) }

// Likewise, those that it added.
pub spec fn pushed(undos: [Undo], name: Text) -> [Text] { items_of(undos, name, :pop_back) }

spec fn items_of(undos: [Undo], name: Text, action: Action) -> [Text] {
  undos.flat_map(undo => if undo.collection == name and undo.inverse.action == action {
    [undo.inverse.item]
  } else {
    []
  })
}

// Operations only add at the back of a queue and take from its front.
pub spec fn are_of_operations(undos: [Undo]) -> Bool {
  every undo in undos { undo.inverse.action is not :push_back | :pop_front }
}

pub spec fn ends_only(transaction: Text, before: Database, after: Database) -> Bool {
  every other: Text {
    after.unfinished.get(other)
      == if other == transaction { none } else { before.unfinished.get(other) }
  }
}

// True if each inverse would find what it needs, once the later ones had been applied.
pub spec fn Database.can_undo(self, undos: [Undo]) -> Bool {
  every at in 0..undos.size { @can_undo_first(undos[at], undos[at + 1..]) }
}

spec fn Database.can_undo_first(self, undo: Undo, later: [Undo]) -> Bool {
  name = undo.collection
  item = undo.inverse.item
  kind = @kind_of(name) else return false
  copies = @copies(name, item) + copies_undone(later, name, item)
  queue = taken(later, name) + @queued(name)
  match undo.inverse.action {
    :add => kind is :bag or (kind is :set and copies == 0)
    :remove => kind is not :queue and copies > 0
    :push_front => kind is :queue
    :pop_back => queue.get(queue.size - pushed(later, name).size - 1) == item
    :push_back | :pop_front => false
  }
}

// True if `after` is `before` without the transaction's changes, and differs in nothing else. What
// it took from a queue is back at the front, and what it added is gone from the back.
pub spec fn is_undone(transaction: Text, before: Database, after: Database) -> Bool {
  undos = before.undos(transaction)
  ends_only(transaction, before, after)
    and every name: Text { after.kind_of(name) == before.kind_of(name) }
    and every name: Text {
      every item: Text {
        after.copies(name, item) == before.copies(name, item) + copies_undone(undos, name, item)
      }
    }
    and every name: Text {
      if are_of_operations(undos) {
        after.queued(name) + pushed(undos, name) == taken(undos, name) + before.queued(name)
      }
    }
}

pub spec fn Database.has_room_for(self, name: Text, runs: [Run]) -> Bool {
  kind = @kind_of(name) else return false
  kind is not :set or every item: Text { @copies(name, item) + copies_in(runs, item) <= 1 }
}

// True if `after` is `before` with the runs added to one collection.
pub spec fn is_filled(name: Text, runs: [Run], before: Database, after: Database) -> Bool {
  identical(after.unfinished, before.unfinished)
    and every other: Text {
      is_queued = other == name and before.kind_of(name) == :queue
      after.kind_of(other) == before.kind_of(other)
        and after.queued(other)
          == before.queued(other) + if is_queued { items_in(runs) } else { [] }
    }
    and every other: Text {
      every item: Text {
        after.copies(other, item)
          == before.copies(other, item) + if other == name { copies_in(runs, item) } else { 0 }
      }
    }
}

// True if `after` is `before` with one more collection, which is empty.
pub spec fn is_created(name: Text, kind: Kind, before: Database, after: Database) -> Bool {
  identical(after.unfinished, before.unfinished)
    and every other: Text {
      after.kind_of(other) == (if other == name { kind } else { before.kind_of(other) })
        and after.queued(other) == before.queued(other)
    }
    and every other: Text {
      every item: Text { after.copies(other, item) == before.copies(other, item) }
    }
}

// True if `before` is `after` with one more collection, which is empty.
pub spec fn is_dropped(name: Text, kind: Kind, before: Database, after: Database) -> Bool {
  after.kind_of(name) is none and is_created(name, kind, after, before)
}
