// The locks that unfinished transactions hold on one collection. They're indexed so that the cost
// of judging an operation doesn't grow with the number of items that are locked.
part locks_terms

import ./collection { Collection }
import ./conflict { Access, Clash, Mode, clash }
import ./escrow { added_by, gain_of, known_by, needs_copy }
import ./outlook { Outlook }
import ./stake { Lock, Stake, is_in_force, modes_of }
import ./stakes { Stakes }

// An unfinished operation that another has to wait for. `step` is its place in its transaction.
pub data Blocker { holder: Text, step: Size, clash: Clash }

data Held { holder: Text, item: Text, lock: Lock }

data Sample { item: Text, step: Size }

pub type Locks {
  stakes_by_item: Map<Text, Stakes> = Map(),
  items_by_holder: Map<Text, List<Text>> = Map(),
  // For clashes between different items, the first two items that each holder locked in each mode.
  // Two are enough to find one that differs from any given item.
  samples: Map<Mode, Map<Text, List<Sample>>> = Map(),
  // If a queue's adds, or its takes, have all been of one item since there were none, that item.
  sole_items: Map<Mode, Text> = Map(),
  held: ProofOnly<List<Held>> = proof_only([]),  // every lock, which the fields above sum up
}
  // Each holder of locks on an item has one stake in it, which is made of just those locks.
  claim every holder: Text {
    every item: Text {
      staked_in(@stakes_by_item, holder, item) == @history(holder, item)
    }
  }
  // Each stake can be found from its holder.
  claim every holder: Text {
    every item: Text {
      if has_stake(@stakes_by_item, holder, item) {
        @items_by_holder.get(holder) is some(items) and items.has(item)
      }
    }
  }
  // Samples are of real locks, and an item is only left out if two others are in.
  claim every holder: Text {
    every mode: Mode {
      samples = @samples_of(holder, mode)
      (samples.size < 2 or samples[0].item != samples[1].item) and every sample in samples {
        any lock in @history(holder, sample.item) { lock.mode == mode and lock.step == sample.step }
      }
    }
  }
  claim every holder: Text {
    every item: Text {
      every lock in @history(holder, item) {
        samples = @samples_of(holder, lock.mode)
        samples.size >= 2 or (samples.size == 1 and samples[0].item == item)
      }
    }
  }
  claim every mode, item in @sole_items {
    every holder: Text {
      every sample in @samples_of(holder, mode) { sample.item == item }
    }
  }

pub fn Locks.new() -> Locks {
  claim every holder: Text {
    every item: Text { result.history(holder, item).is_empty() }
  }

  Locks {}
}

pub fn Locks.acquire(edit self, holder: Str, access: Access, step: Size) {
  // It adds this lock, and changes no other.
  claim every other: Text {
    every item: Text {
      before = (old self).history(other, item)
      @history(other, item)
        == if other == holder and item == access.item {
          before + [Lock { mode: access.mode, step }]
        } else {
          before
        }
    }
  }

  claim every item: Text {
    added = (old self).added(holder, item)
    gain = if item == access.item { gain_of(access.mode) } else { 0 }
    @at_risk(item) == (old self).at_risk(item) - max(added, 0) + max(added + gain, 0)
  }

  proof history_after_acquire(@held, Held {
    holder,
    item: access.item,
    lock: Lock { mode: access.mode, step },
  })

  @held =
    proof_only(@held + [Held { holder, item: access.item, lock: Lock { mode: access.mode, step } }])

  edit stakes = @stakes_by_item.get_or_insert(access.item, Stakes())
  if not stakes.by_holder.has(holder) {
    @items_by_holder.get_or_insert(holder, []).push(access.item)
  }

  stakes.add(holder, Lock { mode: access.mode, step })

  edit holders = @samples.get_or_insert(access.mode, Map())
  if holders.is_empty() and access.mode is :pushed | :took {
    @sole_items[access.mode] = access.item
  } else if @sole_items.get(access.mode) is some(sole) and sole != access.item {
    @sole_items.swap_remove(access.mode)
  }

  edit samples = holders.get_or_insert(holder, [])
  if samples.size < 2 and samples.all(sample => sample.item != access.item) {
    samples.push(Sample { item: access.item, step })
  }
}

pub fn Locks.release(edit self, holder: Str) {
  // It drops all of this holder's locks, and nobody else's.
  claim every other: Text {
    every item: Text {
      @history(other, item) == if other == holder { [] } else { (old self).history(other, item) }
    }
  }

  claim every item: Text {
    @at_risk(item) == (old self).at_risk(item) - max((old self).added(holder, item), 0)
  }

  items = @items_by_holder.swap_remove(holder) else return
  proof history_after_release(@held, holder)
  @held = proof_only(@held.filter(held => held.holder != holder))
  for at, item in items {
    invariant every other: Text {
      every name: Text {
        is_gone = name == holder and items[..at].has(other)
        has_stake(@stakes_by_item, name, other)
            == (not is_gone and has_stake(old @stakes_by_item, name, other))
          and staked_in(@stakes_by_item, name, other)
            == if is_gone { [] } else { staked_in(old @stakes_by_item, name, other) }
      }
    }

    invariant every other: Text {
      risk_in(stakes_in(@stakes_by_item, other))
        == (old self).at_risk(other)
          - if items[..at].has(other) { max((old self).added(holder, other), 0) } else { 0 }
    }

    edit stakes = @stakes_by_item[item]
    stakes.remove(holder)
    if stakes.by_holder.is_empty() { @stakes_by_item.swap_remove(item) }
  }

  for _, edit holders in @samples { holders.swap_remove(holder) }
}

pub fn Locks.any_holder(self) -> Text? {
  // No holder of a lock is overlooked.
  claim every holder: Text {
    every item: Text {
      if result is none { @history(holder, item).is_empty() }
    }
  }

  if @items_by_holder.is_empty() { none } else { @items_by_holder.key_at(0) }
}

// Returns one blocker for each transaction that `asker` has to wait for, and prefers one on the
// same item. `target` is the collection as it is before the access.
pub fn Locks.judge_all(self, asker: Str, access: Access, target: Collection) -> List<Blocker> {
  // Each blocker is an unfinished operation that clashes in the way that it says, and whose holder
  // has to be waited for.
  claim every blocker in result {
    @is_real(blocker, access) and @must_wait(asker, blocker.holder, access, target)
  }

  // Nobody who has to be waited for is left out, unless the wait is for the front of a queue.
  claim every holder: Text {
    if @must_wait(asker, holder, access, target) {
      any blocker in result { blocker.holder == holder or blocker.clash is :front }
    }
  }

  // Such a wait names everyone who took another item.
  claim every holder: Text {
    if holder != asker and @is_ahead_of(holder, access) {
      any blocker in result { blocker.holder == holder and blocker.clash is :front }
    }
  }

  elsewhere = @judge_all_elsewhere(asker, access)

  // While the front of a queue is in doubt, the access may turn out to be of another item.
  at_front = elsewhere.filter(blocker => blocker.clash is :front)
  if not at_front.is_empty() { return at_front }

  one_for_each_holder(@judge_all_on_item(asker, access, target) + elsewhere)
}

// Judges one holder as `judge_all` does, whether or not others are at the front of a queue.
pub fn Locks.judge_one(
  self,
  asker: Str,
  holder: Str,
  access: Access,
  target: Collection,
) -> Blocker? {
  claim (result is not none) == @must_wait(asker, holder, access, target)
  claim if result is some(blocker) { blocker.holder == holder and @is_real(blocker, access) }

  if holder == asker { return none }

  elsewhere = @judge_one_elsewhere(holder, access)
  if elsewhere?.clash == :front { return elsewhere }

  stakes = @stakes_by_item.get(access.item) else return elsewhere
  stake = stakes.by_holder.get(holder) else return elsewhere
  judge_stake(holder, stake, access, @outlook(asker, access, target)) else elsewhere
}

fn Locks.judge_one_elsewhere(self, holder: Str, access: Access) -> Blocker? {
  claim (result is not none) == @conflicts_elsewhere(holder, access)
  claim if result is some(blocker) { blocker.holder == holder and @is_real(blocker, access) }

  var elsewhere: Blocker? = none
  for mode, holders in @samples {
    invariant if elsewhere is some(blocker) {
      blocker.holder == holder
        and @is_real(blocker, access)
        and @conflicts_elsewhere(holder, access)
    }

    invariant every done: Mode {
      if not _rest.has(done)
          and clash(done, access.mode, false) is not none
          and any sample in @samples_of(holder, done) { sample.item != access.item } {
        elsewhere is not none
      }
    }

    found = clash(mode, access.mode, is_same_item: false) else continue
    samples = holders.get(holder) else continue
    in_mode = judge_samples(holder, samples, access.item, found) else continue
    if elsewhere is none or found is :front { elsewhere = in_mode }
  }

  elsewhere
}

// Where a holder that has taken from the queue comes, among the blockers of a wait for its front.
pub fn Locks.place_at_front(self, holder: Str) -> Int {
  @samples[:took].position(holder) else panic("a holder at the front has taken nothing")
}

fn one_for_each_holder(take blockers: List<Blocker>) -> List<Blocker> {
  claim every kept in result {
    any blocker in old blockers { blocker == kept }
  }

  claim every blocker in old blockers {
    any kept in result { kept.holder == blocker.holder }
  }

  blockers.sort_by(blocker => blocker.holder[..])
  blockers.dedup_by(blocker => blocker.holder[..])
  blockers
}

pub fn Locks.outlook(self, asker: Str, access: Access, target: Collection) -> Outlook {
  claim result.is_asker_short == @would_be_short(asker, asker, access, target)
  claim every holder: Text {
    if holder != asker and @known(holder, access.item) > 0 {
      @would_be_short(holder, asker, access, target)
        == (result.scarce_copies is some(copies)
          and copies + max(@added(holder, access.item), 0) < @known(holder, access.item))
    }
  }

  prove every holder: Text {
    if @known(holder, access.item) > 0 {
      @stakes_by_item.get(access.item) is some(stakes)
        and stakes.by_holder.get(holder) is some(stake)
        and stake.history == @history(holder, access.item)
        and @known(holder, access.item) - max(@added(holder, access.item), 0) <= stakes.most_needed
    }
  }

  match @stakes_by_item.get(access.item) {
    some(stakes) => Outlook(stakes, asker, access, target)
    none => Outlook(Stakes(), asker, access, target)
  }
}

fn Locks.judge_all_on_item(self, asker: Str, access: Access, target: Collection) -> List<Blocker> {
  claim every blocker in result {
    blocker.holder != asker
      and @is_real(blocker, access)
      and @conflicts_on_item(asker, blocker.holder, access, target)
  }

  claim every holder: Text {
    if holder != asker and @conflicts_on_item(asker, holder, access, target) {
      any blocker in result { blocker.holder == holder }
    }
  }

  stakes = @stakes_by_item.get(access.item) else return []

  outlook = @outlook(asker, access, target)
  prove every holder: Text { stakes.history(holder) == @history(holder, access.item) }
  if not may_block(stakes, access.mode, outlook) { return [] }

  var blockers = List<Blocker>()
  for holder, stake in stakes.by_holder {
    invariant every blocker in blockers {
      blocker.holder != asker
        and @is_real(blocker, access)
        and @conflicts_on_item(asker, blocker.holder, access, target)
    }

    invariant every done: Text {
      if not _rest.has(done) and done != asker and @conflicts_on_item(asker, done, access, target) {
        any blocker in blockers { blocker.holder == done }
      }
    }

    if holder == asker { continue }
    found = judge_stake(holder, stake, access, outlook)
    prove stake.holder == holder and stake.history == @history(holder, access.item)
    prove (found is not none) == @conflicts_on_item(asker, holder, access, target)
    if found is some(blocker) { blockers.push(blocker) }
  }

  blockers
}

// Returns false if the totals alone show that none of the stakes is in the way.
fn may_block(stakes: Stakes, asked: Mode, outlook: Outlook) -> Bool {
  claim every holder: Text {
    if has_binding_lock(
      stakes.history(holder),
      asked,
      outlook.is_asker_short,
      outlook.is_next_the_same,
    ) {
      result
    }
  }

  outlook.scarce_copies is not none or Mode.all.any(mode => {
    stakes.has_lock(mode) and outlook.binding_clash(mode, asked, has_added: true) is not none
  })
}

// Judges a holder's locks on the access's own item.
fn judge_stake(holder: Str, stake: Stake, access: Access, outlook: Outlook) -> Blocker? {
  claim (result is not none)
    == ((stake.share.known > 0 and not outlook.covers(stake.share))
      or has_binding_lock(
        stake.history, access.mode, outlook.is_asker_short, outlook.is_next_the_same,
      ))
  claim if result is some(blocker) {
    blocker.holder == holder and is_among(blocker, stake.history, access.mode, true)
  }

  if stake.witness is some(witness) and not outlook.covers(stake.share) {
    found = clash(witness.mode, access.mode, is_same_item: true)
      else panic("only a removal can leave another transaction short")
    return Blocker { holder, step: witness.step, clash: found }
  }

  for lock in reverse stake.locks {
    if outlook.binding_clash(lock.mode, access.mode, has_added: stake.share.added > 0)
        is some(found) {
      return Blocker { holder, step: lock.step, clash: found }
    }
  }

  none
}

// Judges a holder's locks in one mode, which clash in the way that was found unless they're on
// `item`.
fn judge_samples(holder: Str, samples: [Sample], item: Str, found: Clash) -> Blocker? {
  other = try samples.first_where(sample => sample.item != item)
  Blocker { holder, step: other.step, clash: found }
}

fn Locks.judge_all_elsewhere(self, asker: Str, access: Access) -> List<Blocker> {
  claim every blocker in result {
    blocker.holder != asker
      and @is_real(blocker, access)
      and @conflicts_elsewhere(blocker.holder, access)
  }

  claim every holder: Text {
    if holder != asker and @conflicts_elsewhere(holder, access) {
      any blocker in result { blocker.holder == holder }
    }
  }

  claim every holder: Text {
    if holder != asker and @is_ahead_of(holder, access) {
      any blocker in result { blocker.holder == holder and blocker.clash is :front }
    }
  }

  var blockers = List<Blocker>()
  for mode, holders in @samples {
    invariant every holder: Text {
      every done: Mode {
        if holder != asker
            and not _rest.has(done)
            and clash(done, access.mode, false) is some(way)
            and any sample in @samples_of(holder, done) { sample.item != access.item } {
          any blocker in blockers { blocker.holder == holder and blocker.clash == way }
        }
      }
    }

    found = clash(mode, access.mode, is_same_item: false) else continue
    if @sole_items.get(mode) == access.item { continue }
    blockers.append(judge_all_in_mode(holders, asker, access.item, found))
  }

  blockers
}

fn judge_all_in_mode(
  holders: Map<Text, List<Sample>>,
  asker: Str,
  item: Str,
  found: Clash,
) -> List<Blocker> {
  claim every blocker in result {
    blocker.holder != asker
      and blocker.clash == found
      and holders.get(blocker.holder) is some(samples)
      and any sample in samples { sample.item != item and sample.step == blocker.step }
  }

  claim every holder, samples in holders {
    if holder != asker and any sample in samples { sample.item != item } {
      any blocker in result { blocker.holder == holder }
    }
  }

  var blockers = List<Blocker>()
  for holder, samples in holders {
    if holder == asker { continue }
    in_mode = judge_samples(holder, samples, item, found) else continue
    blockers.push(in_mode)
  }

  blockers
}
