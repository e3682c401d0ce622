// The proofs that the lock table never lets a transaction rely on a copy that could vanish, and
// that no wait is skipped. Nothing here runs.
import ./collection { Collection }
import ./conflict { Access, access_of, clash, may_affect }
import ./escrow {
  Outcome, covered_whatever_happens, finds_copies, gain_of, known_is_exact, needs_copy, Share,
}
import ./laws { perform }
import ./locks { Locks, risk_in, risk_without, stakes_are_histories }
import ./operation { Operation, supports }
import ./stake { Lock, is_in_force, modes_of }

// True if every transaction is covered, when there are this many copies of the item.
spec fn is_safe(table: Locks, item: Text, copies: Int) -> Bool {
  copies >= table.at_risk(item) and every holder: Text {
    copies - (table.at_risk(item) - max(table.added(holder, item), 0)) >= table.known(holder, item)
  }
}

// Whichever of the others abort, a holder that ran after the rest would find every copy it needs.
pub proof fn copies_are_found(
  table: Locks,
  item: Text,
  copies: Int,
  holder: Text,
  undone: Set<Text>,
) {
  require is_safe(table, item, copies)

  claim finds_copies(
    modes_of(table.history(holder, item)),
    copies
      - table.added(holder, item)
      - table.stakes(item)
        .filter(stake => stake.holder != holder)
        .sum(stake => if undone.has(stake.holder) { stake.share.added } else { 0 }),
  )

  others = table.stakes(item).filter(stake => stake.holder != holder)
  stakes_are_histories(table, item)
  risk_without(table.stakes(item), holder, table.added(holder, item))

  // The table's shares and sums are the ones that escrow.stet's argument asks for.
  outcomes =
    others.map(stake => Outcome { share: stake.share, is_undone: undone.has(stake.holder) })
  own = if table.stakes(item).find_where(stake => stake.holder == holder) is some(at) {
    table.stakes(item)[at].share
  } else {
    Share {}
  }

  covered_whatever_happens(own, outcomes, copies, table.at_risk(item))
  known_is_exact(
    modes_of(table.history(holder, item)),
    copies
      - table.added(holder, item)
      - others.sum(stake => if undone.has(stake.holder) { stake.share.added } else { 0 }),
  )
}

pub fn new_table_is_safe(start: Collection, item: Text) -> ProofOnly<Bool> {
  claim result

  table = Locks()
  proof_only(is_safe(table, item, start.tally.count(item)))
}

// An operation that has no blockers leaves everyone covered, on its own item and on any other.
pub fn running_keeps_it_safe(
  table: Locks,
  start: Collection,
  asker: Text,
  operation: Operation,
  step: Size,
  item: Text,
) -> ProofOnly<Bool> {
  require supports(start.kind, operation.verb)
  proved require is_safe(table, item, start.tally.count(item))
  claim result

  var changed = copy start, granted = copy table
  access = access_of(start.kind, operation, perform(edit changed, operation))
  if not table.judge_all(asker, access, start).is_empty() { return proof_only(true) }

  granted.acquire(asker, access, step)
  spec gain = if item == access.item { gain_of(access.mode) } else { 0 }
  prove changed.tally.count(item) == start.tally.count(item) + gain
  prove if needs_copy(access.mode) { start.tally.count(access.item) > 0 }
  prove every holder: Text { not table.must_wait(asker, holder, access, start) }
  prove every holder: Text {
    holder == asker or not table.conflicts_on_item(asker, holder, access, start)
  }

  prove if item == access.item { not table.would_be_short(asker, asker, access, start) } by {
    stakes_are_histories(table, item)
    risk_without(table.stakes(item), asker, table.added(asker, item))
    if needs_copy(access.mode) and table.would_be_short(asker, asker, access, start) {
      prove every stake in table.stakes(item) { stake.holder == asker or stake.share.added <= 0 }
      prove risk_in(table.stakes(item).filter(stake => stake.holder != asker)) == 0
    }
  }

  prove granted.added(asker, item) == table.added(asker, item) + gain
  prove granted.known(asker, item)
    == if item == access.item {
      max(table.known(asker, item), Int(needs_copy(access.mode))) + gain
    } else {
      table.known(asker, item)
    }

  prove every holder: Text {
    holder == asker
      or (granted.added(holder, item) == table.added(holder, item)
        and granted.known(holder, item) == table.known(holder, item))
  }

  proof_only(is_safe(granted, item, changed.tally.count(item)))
}

// So does a commit, which keeps the holder's copies, and an abort, which takes them back.
pub fn ending_keeps_it_safe(
  table: Locks,
  holder: Text,
  item: Text,
  copies: Int,
) -> ProofOnly<Bool> {
  proved require is_safe(table, item, copies)
  claim result

  var released = copy table
  released.release(holder)
  proof_only(
    is_safe(released, item, copies) and is_safe(released, item, copies - table.added(holder, item))
  )
}

// A waiter that `may_affect` skips would make the same access if it were judged again, and would
// have to wait for just the same transactions.
pub fn skipped_waiter_is_unaffected(
  table: Locks,
  start: Collection,
  runner: Text,
  done: Operation,
  step: Size,
  waiter: Text,
  waiting: Operation,
  holder: Text,
) -> ProofOnly<Bool> {
  require supports(start.kind, done.verb), supports(start.kind, waiting.verb)
  claim result

  asked = access_of(start.kind, waiting, start.answer(waiting))
  var changed = copy start, granted = copy table
  access = access_of(start.kind, done, perform(edit changed, done))
  if may_affect(access, asked) { return proof_only(true) }

  granted.acquire(runner, access, step)
  asked_again = access_of(start.kind, waiting, changed.answer(waiting))
  prove asked_again == asked

  prove granted.conflicts_elsewhere(holder, asked) == table.conflicts_elsewhere(holder, asked)
  proof_only(
    asked_again == asked
      and granted.must_wait(waiter, holder, asked, changed)
        == table.must_wait(waiter, holder, asked, start)
  )
}

// Whether a waiter has to wait for a holder only changes with that holder's locks or the outlook.
pub proof fn unmoved_holder_is_unaffected(
  before: Locks,
  start: Collection,
  after: Locks,
  changed: Collection,
  waiter: Text,
  access: Access,
  holder: Text,
) {
  require every item: Text { before.history(holder, item) == after.history(holder, item) }

  claim if before.outlook(waiter, access, start) == after.outlook(waiter, access, changed) {
    before.must_wait(waiter, holder, access, start)
      == after.must_wait(waiter, holder, access, changed)
  }
}

// No summary hides a lock that clashes outright. So a take has to wait for anyone else's take of
// another item, which is what recovery_laws.stet needs.
pub proof fn outright_clash_always_waits(
  table: Locks,
  asker: Text,
  access: Access,
  target: Collection,
  holder: Text,
  item: Text,
  lock: Lock,
) {
  require holder != asker and any held in table.history(holder, item) { held == lock }
  require clash(lock.mode, access.mode, item == access.item)
    is some(:size | :presence | :copies | :order | :front | :emptiness)

  claim if table.judge_all(asker, access, target) returns blockers { not blockers.is_empty() }

  prove is_in_force(table.history(holder, item), lock.mode)
    or (lock.mode is :saw_first and is_in_force(table.history(holder, item), :took))
}
