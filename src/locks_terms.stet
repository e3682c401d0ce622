// The terms in which claims about Locks are stated.
part of locks

// Every lock that a holder has acquired on an item, oldest first.
pub spec fn Locks.history(self, holder: Text, item: Text) -> [Lock] {
  history_in(@held, holder, item)
}

spec fn history_in(all: [Held], holder: Text, item: Text) -> [Lock] {
  opaque
  all.flat_map(held => if held.holder == holder and held.item == item { [held.lock] } else { [] })
}

proof fn history_after_acquire(all: [Held], new: Held) {
  claim every holder: Text {
    every item: Text {
      before = history_in(all, holder, item)
      history_in(all + [new], holder, item)
        == if holder == new.holder and item == new.item { before + [new.lock] } else { before }
    }
  }
}

proof fn history_after_release(all: [Held], gone: Text) {
  claim every holder: Text {
    every item: Text {
      history_in(all.filter(held => held.holder != gone), holder, item)
        == if holder == gone { [] } else { history_in(all, holder, item) }
    }
  }
}

pub spec fn Locks.stakes(self, item: Text) -> [Stake] { stakes_in(@stakes_by_item, item) }

spec fn stakes_in(stakes_by_item: Map<Text, Stakes>, item: Text) -> [Stake] {
  if stakes_by_item.get(item) is some(stakes) { stakes.by_holder.values() } else { [] }
}

spec fn has_stake(stakes_by_item: Map<Text, Stakes>, holder: Text, item: Text) -> Bool {
  stakes_by_item.get(item) is some(stakes) and stakes.by_holder.has(holder)
}

spec fn staked_in(stakes_by_item: Map<Text, Stakes>, holder: Text, item: Text) -> [Lock] {
  if stakes_by_item.get(item) is some(stakes) { stakes.history(holder) } else { [] }
}

spec fn Locks.samples_of(self, holder: Text, mode: Mode) -> [Sample] {
  holders = @samples.get(mode) else return []
  if holders.get(holder) is some(samples) { samples } else { [] }
}

pub spec fn have_one_each(stakes: [Stake]) -> Bool {
  every j in 0..stakes.size {
    every i in 0..j { stakes[i].holder != stakes[j].holder }
  }
}

// Each holder of locks on an item has one stake in it, which is made of just those locks.
pub proof fn stakes_are_histories(table: Locks, item: Text) {
  claim have_one_each(table.stakes(item))
  claim every stake in table.stakes(item) { stake.history == table.history(stake.holder, item) }
  claim every holder: Text {
    if not table.history(holder, item).is_empty() {
      any stake in table.stakes(item) { stake.holder == holder }
    }
  }
}

pub spec fn Locks.added(self, holder: Text, item: Text) -> Int {
  added_by(modes_of(@history(holder, item)))
}

pub spec fn Locks.known(self, holder: Text, item: Text) -> Int {
  known_by(modes_of(@history(holder, item)))
}

// The most copies of an item that aborts could take away.
pub spec fn Locks.at_risk(self, item: Text) -> Int { risk_in(@stakes(item)) }

pub spec fn risk_in(stakes: [Stake]) -> Int { stakes.sum(stake => max(stake.share.added, 0)) }

pub proof fn risk_without(stakes: [Stake], holder: Text, added: Int) {
  require have_one_each(stakes)
  require every stake in stakes { stake.holder != holder or stake.share.added == added }
  require added == 0 or any stake in stakes { stake.holder == holder }
  claim risk_in(stakes.filter(stake => stake.holder != holder)) == risk_in(stakes) - max(added, 0)

  if stakes.last() is some(last) {
    risk_without(stakes[..stakes.size - 1], holder, if last.holder == holder { 0 } else { added })
  }
}

// Who has to wait for whom, judged from every lock that's held, and not from the summaries.
pub spec fn Locks.must_wait(
  self,
  asker: Text,
  holder: Text,
  access: Access,
  target: Collection,
) -> Bool {
  holder != asker
    and (@conflicts_elsewhere(holder, access) or @conflicts_on_item(asker, holder, access, target))
}

pub spec fn Locks.conflicts_elsewhere(self, holder: Text, access: Access) -> Bool {
  any item: Text {
    item != access.item
      and any lock in @history(holder, item) { clash(lock.mode, access.mode, false) is not none }
  }
}

// True if the access is to the front of a queue, from which the holder took another item.
pub spec fn Locks.is_ahead_of(self, holder: Text, access: Access) -> Bool {
  access.mode is :took | :saw_first and any item: Text {
    item != access.item and any lock in @history(holder, item) { lock.mode is :took }
  }
}

pub spec fn Locks.conflicts_on_item(
  self,
  asker: Text,
  holder: Text,
  access: Access,
  target: Collection,
) -> Bool {
  is_asker_short = @would_be_short(asker, asker, access, target)
  is_next_the_same = target.order.items().get(1) == access.item
  (@known(holder, access.item) > 0 and @would_be_short(holder, asker, access, target))
    or has_binding_lock(
      @history(holder, access.item),
      access.mode,
      is_asker_short,
      is_next_the_same,
    )
}

// True if one of a holder's locks on an item clashes with the access, and no spare copy helps.
pub spec fn has_binding_lock(
  history: [Lock],
  asked: Mode,
  is_asker_short: Bool,
  is_next_the_same: Bool,
) -> Bool {
  any mode: Mode {
    is_in_force(history, mode) and match clash(mode, asked, true) {
      none | some(:seen_copy) => false
      some(:added_copy) => is_asker_short and added_by(modes_of(history)) > 0
      some(:seen_front) => not is_next_the_same
      some(_) => true
    }
  }
}

// True if, once the asker had made its access, aborts could leave `holder` without a copy that it
// needs. The two may be the same.
pub spec fn Locks.would_be_short(
  self,
  holder: Text,
  asker: Text,
  access: Access,
  target: Collection,
) -> Bool {
  item = access.item
  gain = gain_of(access.mode)
  copies = target.tally.count(item) + gain
  at_risk = @at_risk(item) - max(@added(asker, item), 0)
  if holder == asker {
    return copies - at_risk < max(@known(asker, item), Int(needs_copy(access.mode))) + gain
  }

  others_at_risk = at_risk + max(@added(asker, item) + gain, 0) - max(@added(holder, item), 0)
  copies - others_at_risk < @known(holder, item)
}

// True if the blocker names a lock that's held, and the way in which that clashes with the access.
pub spec fn Locks.is_real(self, blocker: Blocker, access: Access) -> Bool {
  any item: Text {
    is_among(blocker, @history(blocker.holder, item), access.mode, item == access.item)
  }
}

spec fn is_among(blocker: Blocker, history: [Lock], mode: Mode, is_same_item: Bool) -> Bool {
  any lock in history {
    lock.step == blocker.step and clash(lock.mode, mode, is_same_item) == blocker.clash
  }
}
