// The collections, and the inverses that would undo each unfinished transaction. Every change
// arrives as a Record, so replaying a log goes through the same code as running a transaction.
import ./change { Change }
import ./collection { Collection, Run }
import ./operation { Kind }

pub data Undo { collection: Text, inverse: Change }

pub type Record =
  | created(collection: Text, kind: Kind)
  | changed(transaction: Text, collection: Text, change: Change, inverse: Change)
  | committed(transaction: Text)
  | aborted(transaction: Text)
  // A checkpoint has these two in place of the changes that led to it.
  | holds(collection: Text, runs: List<Run>)
  | unfinished(transaction: Text, undos: List<Undo>)

// A record that can't follow the ones before it. Only a damaged log has one.
pub data Inconsistent {}

pub type Database {
  pub readonly collections: Map<Text, Collection> = Map(),
  // By transaction, oldest change first. One that hasn't changed anything isn't here.
  pub readonly unfinished: Map<Text, List<Undo>> = Map(),
}

pub fn Database.new() -> Database { Database {} }

pub fn Database.apply(edit self, record: Record) {
  match record {
    :created(name, kind) => {
      if @collections.has(name) { fail Inconsistent {} }
      @collections[name] = Collection(kind)
    }
    :changed(transaction, name, change, inverse) => {
      @change(name, change)
      @unfinished.get_or_insert(transaction, []).push(Undo { collection: name, inverse })
    }
    :committed(transaction) => _ = @finish(transaction)
    :aborted(transaction) => for undo in reverse @finish(transaction) {
      @change(undo.collection, undo.inverse)
    }
    :holds(name, runs) => for run in runs {
      is_queue = @collections.get(name)?.kind == :queue
      change = Change { action: if is_queue { :push_back } else { :add }, item: run.item }
      for _ in 0..run.copies { @change(name, change) }
    }
    :unfinished(transaction, undos) => @unfinished[transaction] = undos
  }
}

fn Database.change(edit self, name: Str, change: Change) {
  edit target = @collections.get(name) else fail Inconsistent {}
  if not target.allows(change) { fail Inconsistent {} }
  target.apply(change)
}

fn Database.finish(edit self, transaction: Str) -> List<Undo> {
  @unfinished.swap_remove(transaction) else fail Inconsistent {}
}

// Returns the inverses that aborting this transaction would apply, in the order it would apply
// them.
pub fn Database.undo_plan(self, transaction: Str) -> List<Undo> {
  undos = @unfinished.get(transaction) else return []
  undos.reversed()
}

// Returns records that rebuild the database. Unfinished changes are included, with their inverses,
// so a checkpoint never has to wait for a transaction.
pub fn Database.checkpoint(self) -> List<Record> {
  var records = List<Record>()
  for name, collection in @collections {
    records.push(:created(name, collection.kind))
    records.push(:holds(name, collection.runs()))
  }

  for transaction, undos in @unfinished { records.push(:unfinished(transaction, undos)) }
  records
}

pub data Rollback { transaction: Text, undone: List<Undo> }

// Aborts the transactions that a crash left unfinished. Any order will do, since the locks only let
// changes overlap if they commute.
pub fn Database.recover(edit self) -> List<Rollback> {
  var rollbacks = List<Rollback>()
  for transaction in @unfinished.keys().sorted() {
    rollbacks.push(Rollback { transaction, undone: @undo_plan(transaction) })
    @apply(:aborted(transaction))
  }

  rollbacks
}
