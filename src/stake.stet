// What one transaction holds on one item: a summary of its operations, of a fixed size.
import ./conflict { Mode }
import ./escrow { Share, added_by, gain_of, known_by, needs_copy }

pub data Lock { mode: Mode, step: Size }

pub type Stake {
  pub readonly holder: ProofOnly<Text>,
  pub readonly locks: List<Lock> = [],  // its latest in each mode, oldest first
  pub readonly share: Share = Share {},
  pub readonly witness: Lock? = none,  // the operation since which it has known of a copy
  pub readonly history: ProofOnly<List<Lock>> = proof_only([]),  // every lock that was added
}
  // The locks that are kept are real, and there's one in each mode that's in force.
  claim every lock in @locks { @history.has(lock) and is_in_force(@history, lock.mode) }
  claim every mode: Mode {
    if is_in_force(@history, mode) {
      any lock in @locks { lock.mode == mode }
    }
  }
  // The share is what all of the operations come to.
  claim @share.added == added_by(modes_of(@history))
    and @share.known == known_by(modes_of(@history))
  claim if @share.added > 0 {
    any lock in @locks { gain_of(lock.mode) > 0 }
  }
  claim match @witness {
    none => @share.known == 0
    some(witness) => @share.known > 0 and @history.has(witness)
  }

pub spec fn modes_of(history: [Lock]) -> [Mode] { history.map(lock => lock.mode) }

// Every lock stays in force, except that a take ends an earlier look at the front of the queue.
pub spec fn is_in_force(history: [Lock], mode: Mode) -> Bool {
  claim if mode is not :saw_first {
    result == any lock in history { lock.mode == mode }
  }

  claim if result {
    any lock in history { lock.mode == mode }
  }

  claim if not result and any lock in history { lock.mode == mode } {
    any lock in history { lock.mode is :took }
  }

  last = history.last() else return false
  if mode is :saw_first and last.mode is :took { return false }
  last.mode == mode or is_in_force(history[..history.size - 1], mode)
}

pub fn Stake.new(holder: Str) -> Stake { Stake { holder: proof_only(holder) } }

pub fn Stake.add(edit self, lock: Lock) {
  claim @holder == old @holder and @history == old @history + [lock]

  @history = proof_only(@history + [lock])
  @share = @share.after(lock.mode)
  @witness = if @share.known == 0 { none } else { @witness else lock }

  // Once the holder has taken the item that it saw first, it doesn't matter what comes next.
  if lock.mode is :took { @locks.retain(held => held.mode is not :saw_first) }
  @locks.retain(held => held.mode != lock.mode)
  @locks.push(lock)
}
