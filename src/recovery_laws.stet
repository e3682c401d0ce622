// The proofs that recovery can rest on. Nothing here runs.
import ./database { Database, are_of_operations, is_undone, pushed, taken }

// True if no operation or abort could tell the two apart.
spec fn are_alike(a: Database, b: Database) -> Bool {
  every name: Text {
    a.kind_of(name) == b.kind_of(name)
      and a.queued(name) == b.queued(name)
      and every item: Text { a.copies(name, item) == b.copies(name, item) }
  }
    and every transaction: Text {
      a.unfinished.get(transaction) == b.unfinished.get(transaction)
    }
}

// The locks let two transactions take from one queue only if all that they take is equal.
spec fn takes_agree(start: Database, ann: Text, bob: Text) -> Bool {
  every name: Text {
    every hers in taken(start.undos(ann), name) {
      every his in taken(start.undos(bob), name) { hers == his }
    }
  }
}

// Two transactions can be undone in either order, and leave the same database.
pub fn either_order(start: Database, ann: Text, bob: Text) -> ProofOnly<Bool> {
  proved require ann != bob and takes_agree(start, ann, bob)
  proved require are_of_operations(start.undos(ann)) and are_of_operations(start.undos(bob))
  claim if succeeds { result }

  var ann_first = copy start, bob_first = copy start
  ann_first.apply(:aborted(ann))
  ann_first.apply(:aborted(bob))
  bob_first.apply(:aborted(bob))
  bob_first.apply(:aborted(ann))
  prove every name: Text { ann_first.queued(name) == bob_first.queued(name) } by {
    spec hers = taken(start.undos(ann), name)
    spec his = taken(start.undos(bob), name)
    spec hers_pushed = pushed(start.undos(ann), name)
    spec his_pushed = pushed(start.undos(bob), name)
    equal_items_commute(hers, his)
    prove ann_first.queued(name) + his_pushed + hers_pushed == his + hers + start.queued(name)
    prove bob_first.queued(name) + hers_pushed + his_pushed == hers + his + start.queued(name)
  }

  proof_only(are_alike(ann_first, bob_first))
}

proof fn equal_items_commute(a: [Text], b: [Text]) {
  require every x in a {
    every y in b { x == y }
  }

  claim a + b == b + a
}

// A checkpoint's records are never refused, and rebuild the database that they were taken from.
pub fn checkpoint_rebuilds(original: Database) -> ProofOnly<Bool> {
  claim succeeds and result

  records = original.checkpoint()
  order = original.oldest_first()
  spec collections = order.map(position => original.collections.entry_list()[position])
  spec unfinished = original.unfinished.entry_list()
  var rebuilt = Database()
  for at, record in records {
    invariant every name: Text {
      if original.kind_of(name) is none { rebuilt.kind_of(name) is none }
    }

    invariant every i, entry in collections {
      rebuilt.kind_of(entry.key) == if 2 * i < at { entry.value.kind } else { none }
    }

    invariant every i, entry in collections {
      rebuilt.queued(entry.key) == if 2 * i + 1 < at { original.queued(entry.key) } else { [] }
    }

    invariant every i, entry in collections {
      every item: Text {
        rebuilt.copies(entry.key, item)
          == if 2 * i + 1 < at { original.copies(entry.key, item) } else { 0 }
      }
    }

    invariant every transaction, _ in rebuilt.unfinished { original.unfinished.has(transaction) }
    invariant every i, entry in unfinished {
      if 2 * collections.size + i < at { rebuilt.unfinished.get(entry.key) == entry.value }
    }

    prove if at < 2 * collections.size {
      entry = collections[at / 2]
      if at % 2 == 0 {
        record == :created(entry.key, entry.value.kind)
      } else {
        record is :holds(name, runs) and name == entry.key and entry.value.is_listed_by(runs)
      }
    } else {
      entry = unfinished[at - 2 * collections.size]
      record == :unfinished(entry.key, entry.value)
    }

    rebuilt.apply(record)
  }

  prove every position, entry in original.collections.entry_list() {
    order.find(position) is some(i) and collections[i].key == entry.key
  }

  proof_only(are_alike(rebuilt, original))
}
