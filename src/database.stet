// The collections, and the inverses that would undo each unfinished transaction. Every change
// arrives as a Record, so replaying a log goes through the same code as running a transaction.
import ./change { Change }
import ./collection { Collection }
import ./operation { Kind }

pub data Undo { collection: Text, inverse: Change }

pub type Record =
  | created(collection: Text, kind: Kind)
  | changed(transaction: Text, collection: Text, change: Change, inverse: Change)
  | committed(transaction: Text)
  | aborted(transaction: Text)

// A record that can't follow the ones before it. Only a damaged log has one.
pub data Inconsistent {}

pub type Database {
  pub readonly collections: Map<Text, Collection> = Map(),
  // By transaction, oldest change first. One that hasn't changed anything isn't here.
  pub readonly unfinished: Map<Text, List<Undo>> = Map(),
}

pub fn Database.new() -> Database { Database {} }

pub fn Database.apply(edit self, record: Record) {
  match record {
    :created(name, kind) => {
      if @collections.has(name) { fail Inconsistent {} }
      @collections[name] = Collection(kind)
    }
    :changed(transaction, name, change, inverse) => {
      @change(name, change)
      @unfinished.get_or_insert(transaction, []).push(Undo { collection: name, inverse })
    }
    :committed(transaction) => _ = @finish(transaction)
    :aborted(transaction) => for undo in reverse @finish(transaction) {
      @change(undo.collection, undo.inverse)
    }
  }
}

fn Database.change(edit self, name: Str, change: Change) {
  edit target = @collections.get(name) else fail Inconsistent {}
  if not target.allows(change) { fail Inconsistent {} }
  target.apply(change)
}

fn Database.finish(edit self, transaction: Str) -> List<Undo> {
  @unfinished.swap_remove(transaction) else fail Inconsistent {}
}

// Returns the inverses that aborting this transaction would apply, in the order it would apply
// them.
pub fn Database.undo_plan(self, transaction: Str) -> List<Undo> {
  undos = @unfinished.get(transaction) else return []
  undos.reversed()
}
