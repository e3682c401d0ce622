// The collections, and the inverses that would undo each unfinished transaction. Every change
// arrives as a Record, so replaying a log goes through the same code as running a transaction.
part database_terms

import ./change { Action, Change, gain }
import ./collection { Collection, Run, copies_in, items_in, repeated }
import ./operation { Kind }

pub data Undo { collection: Text, inverse: Change }

pub type Record =
  | created(collection: Text, kind: Kind)
  | changed(transaction: Text, collection: Text, change: Change, inverse: Change)
  | committed(transaction: Text)
  | aborted(transaction: Text)
  // A checkpoint has these two in place of the changes that led to it.
  | holds(collection: Text, runs: List<Run>)
  | unfinished(transaction: Text, undos: List<Undo>)
  // A checkpoint never has this one.
  | dropped(collection: Text, kind: Kind)

// A record that can't follow the ones before it. Only a damaged log has one.
pub data Inconsistent {}

pub type Database {
  pub readonly collections: Map<Text, Collection> = Map(),
  // By transaction, oldest change first. One that hasn't changed anything isn't here.
  pub readonly unfinished: Map<Text, List<Undo>> = Map(),
  next_serial: Int = 0,
}

pub fn Database.new() -> Database { Database {} }

pub fn Database.apply(edit self, record: Record) {
  // An abort takes back all of its transaction's changes, and nobody else's.
  claim if succeeds and record is :aborted(transaction) { is_undone(transaction, old self, self) }

  // It's only refused if one of its inverses has nothing to work on.
  claim if record is :aborted(transaction) and (old @unfinished).get(transaction) is some(undos) {
    if (old self).can_undo(undos) { succeeds }
  }

  // A change's inverse is kept for its own transaction, and a commit forgets just that one's.
  claim every other: Text {
    before = (old self).undos(other)
    if succeeds and record is :changed(transaction, name, _, inverse) {
      @undos(other)
        == if other == transaction { before + [Undo { collection: name, inverse }] } else { before }
    }
  }

  claim if succeeds and record is :committed(transaction) {
    identical(@collections, old @collections) and ends_only(transaction, old self, self)
  }

  // A drop removes just its own collection, and loses no item.
  claim if record is :dropped(name, kind) {
    is_empty = every item: Text { (old self).copies(name, item) == 0 }
    succeeds == ((old self).kind_of(name) == kind and is_empty)
      and if succeeds { is_dropped(name, kind, old self, self) }
  }

  // The records of a checkpoint.
  claim if record is :created(name, kind) {
    succeeds == ((old self).kind_of(name) is none)
      and if succeeds { is_created(name, kind, old self, self) }
  }

  claim if record is :holds(name, runs) and (old self).has_room_for(name, runs) {
    succeeds and is_filled(name, runs, old self, self)
  }

  claim if record is :unfinished(transaction, undos) {
    succeeds and identical(@collections, old @collections) and every other: Text {
      @unfinished.get(other)
        == if other == transaction { undos } else { (old @unfinished).get(other) }
    }
  }

  // What's committed changes only at a commit, and then by just that transaction's changes.
  claim every name: Text {
    every item: Text {
      if succeeds {
        gained = @committed_copies(name, item) - (old self).committed_copies(name, item)
        match record {
          :created(_, _) | :dropped(_, _) | :aborted(_) => gained == 0
          :changed(_, _, change, inverse) => gained == 0 or inverse != change.inverse()
          :committed(transaction) =>
            gained == -copies_undone((old self).undos(transaction), name, item)
          :holds(_, _) | :unfinished(_, _) => true
        }
      }
    }
  }

  match record {
    :created(name, kind) => {
      if @collections.has(name) { fail Inconsistent {} }
      @collections[name] = Collection(kind, @next_serial)
      @next_serial += 1
    }
    :dropped(name, kind) => {
      target = @collections.get(name) else fail Inconsistent {}
      if target.kind != kind or not target.is_empty() { fail Inconsistent {} }
      @collections.swap_remove(name)
    }
    :changed(transaction, name, change, inverse) => {
      @change(name, change)
      @unfinished.get_or_insert(transaction, []).push(Undo { collection: name, inverse })
    }
    :committed(transaction) => _ = @finish(transaction)
    :aborted(transaction) => @undo(@finish(transaction))
    :holds(name, runs) => @fill(name, runs)
    :unfinished(transaction, undos) => @unfinished[transaction] = undos
  }
}

fn Database.fill(edit self, name: Str, runs: [Run]) {
  claim if (old self).has_room_for(name, runs) { succeeds }
  claim if succeeds { is_filled(name, runs, old self, self) }

  is_queue = @collections.get(name)?.kind == :queue
  for at, run in runs {
    invariant is_filled(name, runs[..at], old self, self)

    spec before = self
    change = Change { action: if is_queue { :push_back } else { :add }, item: run.item }
    prove copies_in(runs[..at], run.item) + run.copies <= copies_in(runs, run.item)
    for copies in 0..run.copies {
      invariant identical(@unfinished, before.unfinished)
      invariant every other: Text {
        @kind_of(other) == before.kind_of(other)
          and @queued(other)
            == before.queued(other)
              + if other == name and is_queue { repeated(run.item, copies) } else { [] }
      }

      invariant every other: Text {
        every item: Text {
          @copies(other, item)
            == before.copies(other, item)
              + if other == name and item == run.item { copies } else { 0 }
        }
      }

      @change(name, change)
    }
  }
}

fn Database.undo(edit self, undos: [Undo]) {
  claim if (old self).can_undo(undos) { succeeds }
  claim identical(@unfinished, old @unfinished)
  claim every name: Text { @kind_of(name) == (old self).kind_of(name) }
  claim every name: Text {
    every item: Text {
      if succeeds {
        @copies(name, item) == (old self).copies(name, item) + copies_undone(undos, name, item)
      }
    }
  }

  claim every name: Text {
    if succeeds and are_of_operations(undos) {
      @queued(name) + pushed(undos, name) == taken(undos, name) + (old self).queued(name)
    }
  }

  for at, undo in reverse undos {
    invariant every name: Text { @kind_of(name) == (old self).kind_of(name) }
    invariant every name: Text {
      every item: Text {
        @copies(name, item)
          == (old self).copies(name, item) + copies_undone(undos[at..], name, item)
      }
    }

    invariant every name: Text {
      if are_of_operations(undos) {
        @queued(name) + pushed(undos[at..], name)
          == taken(undos[at..], name) + (old self).queued(name)
      }
    }

    @change(undo.collection, undo.inverse)
  }
}

fn Database.change(edit self, name: Str, change: Change) {
  claim succeeds == ((old self).collections.get(name) is some(target) and target.allows(change))
  claim identical(@unfinished, old @unfinished)
  claim every other: Text { @kind_of(other) == (old self).kind_of(other) }
  claim every other: Text {
    every item: Text {
      @copies(other, item) - (old self).copies(other, item)
        == if succeeds and other == name and item == change.item { gain(change.action) } else { 0 }
    }
  }

  claim every other: Text {
    before = (old self).queued(other)
    if fails or other != name {
      @queued(other) == before
    } else {
      match change.action {
        :add | :remove => @queued(other) == before
        :push_back => @queued(other) == before + [change.item]
        :push_front => @queued(other) == [change.item] + before
        :pop_back => @queued(other) + [change.item] == before
        :pop_front => [change.item] + @queued(other) == before
      }
    }
  }

  edit target = @collections.get(name) else fail Inconsistent {}
  if not target.allows(change) { fail Inconsistent {} }
  target.apply(change)
}

fn Database.finish(edit self, transaction: Str) -> List<Undo> {
  @unfinished.swap_remove(transaction) else fail Inconsistent {}
}

// Returns the inverses that aborting this transaction would apply, in the order it would apply
// them.
pub fn Database.undo_plan(self, transaction: Str) -> List<Undo> {
  undos = @unfinished.get(transaction) else return []
  undos.reversed()
}

// Returns the collections' positions in the map, whose own order shows where one was dropped.
pub fn Database.oldest_first(self) -> List<Int> {
  claim result.size == @collections.size
  claim every position in result { 0 <= position < @collections.size }
  claim every position in 0..@collections.size { result.has(position) }
  claim every j in 0..result.size {
    every i in 0..j { result[i] != result[j] }
  }

  var positions = List.filled_by(@collections.size, position => position)
  positions.sort_by_int(position => @collections.value_at(position).serial)
  positions
}

// Returns records that rebuild the database. Unfinished changes are included, with their inverses,
// so a checkpoint never has to wait for a transaction.
pub fn Database.checkpoint(self) -> List<Record> {
  claim result.size == 2 * @collections.size + @unfinished.size
  claim every at, position in @oldest_first() {
    entry = @collections.entry_list()[position]
    result[2 * at] == :created(entry.key, entry.value.kind)
      and result[2 * at + 1] is :holds(name, runs)
      and name == entry.key
      and entry.value.is_listed_by(runs)
  }

  claim every at, entry in @unfinished.entry_list() {
    result[2 * @collections.size + at] == :unfinished(entry.key, entry.value)
  }

  var records = List<Record>()
  for position in @oldest_first() {
    name = @collections.key_at(position)
    collection = @collections.value_at(position)
    records.push(:created(name, collection.kind))
    records.push(:holds(name, collection.runs()))
  }

  for transaction, undos in @unfinished { records.push(:unfinished(transaction, undos)) }
  records
}

pub data Rollback { transaction: Text, undone: List<Undo> }

// Aborts the transactions that a crash left unfinished. Any order will do, since the locks only let
// changes overlap if they commute.
pub fn Database.recover(edit self) -> List<Rollback> {
  // Nothing is left of them, and all that was committed is.
  claim if succeeds { @unfinished.is_empty() }
  claim every name: Text {
    every item: Text {
      if succeeds {
        @copies(name, item) == (old self).committed_copies(name, item)
      }
    }
  }

  var rollbacks = List<Rollback>()
  transactions = @unfinished.keys().sorted()
  for at, transaction in transactions {
    invariant every left, _ in @unfinished { transactions[at..].has(left) }
    invariant every name: Text {
      every item: Text {
        @committed_copies(name, item) == (old self).committed_copies(name, item)
      }
    }

    rollbacks.push(Rollback { transaction, undone: @undo_plan(transaction) })
    @apply(:aborted(transaction))
  }

  rollbacks
}
