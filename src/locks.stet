// The locks that unfinished transactions hold on one collection. They're indexed so that the cost
// of judging an operation doesn't grow with the number of items that are locked.
part locks_judging, locks_judge_all, locks_judge_one, locks_terms

import ./collection { Collection }
import ./conflict { Access, Clash, Mode, clash }
import ./escrow { added_by, gain_of, known_by, needs_copy }
import ./outlook { Outlook }
import ./stake { Lock, Stake, is_in_force, modes_of }
import ./stakes { Stakes }

data Held { holder: Text, item: Text, lock: Lock }

data Sample { item: Text, step: Size }

pub type Locks {
  stakes_by_item: Map<Text, Stakes> = Map(),
  items_by_holder: Map<Text, List<Text>> = Map(),
  // For clashes between different items, the first two items that each holder locked in each mode.
  // Two are enough to find one that differs from any given item.
  samples: Map<Mode, Map<Text, List<Sample>>> = Map(),
  // If a queue's adds, or its takes, have all been of one item since there were none, that item.
  sole_items: Map<Mode, Text> = Map(),
  held: ProofOnly<List<Held>> = proof_only([]),  // every lock, which the fields above sum up
}
  // Each holder of locks on an item has one stake in it, which is made of just those locks.
  claim every holder: Text {
    every item: Text {
      staked_in(@stakes_by_item, holder, item) == @history(holder, item)
    }
  }
  // Each stake can be found from its holder.
  claim every holder: Text {
    every item: Text {
      if has_stake(@stakes_by_item, holder, item) {
        @items_by_holder.get(holder) is some(items) and items.has(item)
      }
    }
  }
  // Samples are of real locks, and an item is only left out if two others are in.
  claim every holder: Text {
    every mode: Mode {
      samples = @samples_of(holder, mode)
      (samples.size < 2 or samples[0].item != samples[1].item) and every sample in samples {
        any lock in @history(holder, sample.item) { lock.mode == mode and lock.step == sample.step }
      }
    }
  }
  claim every holder: Text {
    every item: Text {
      every lock in @history(holder, item) {
        samples = @samples_of(holder, lock.mode)
        samples.size >= 2 or (samples.size == 1 and samples[0].item == item)
      }
    }
  }
  claim every mode, item in @sole_items {
    every holder: Text {
      every sample in @samples_of(holder, mode) { sample.item == item }
    }
  }

pub fn Locks.new() -> Locks {
  claim every holder: Text {
    every item: Text { result.history(holder, item).is_empty() }
  }

  Locks {}
}

pub fn Locks.acquire(edit self, holder: Str, access: Access, step: Size) {
  // It adds this lock, and changes no other.
  claim every other: Text {
    every item: Text {
      before = (old self).history(other, item)
      @history(other, item)
        == if other == holder and item == access.item {
          before + [Lock { mode: access.mode, step }]
        } else {
          before
        }
    }
  }

  claim every item: Text {
    added = (old self).added(holder, item)
    gain = if item == access.item { gain_of(access.mode) } else { 0 }
    @at_risk(item) == (old self).at_risk(item) - max(added, 0) + max(added + gain, 0)
  }

  proof history_after_acquire(@held, Held {
    holder,
    item: access.item,
    lock: Lock { mode: access.mode, step },
  })

  @held =
    proof_only(@held + [Held { holder, item: access.item, lock: Lock { mode: access.mode, step } }])

  edit stakes = @stakes_by_item.get_or_insert(access.item, Stakes())
  if not stakes.by_holder.has(holder) {
    @items_by_holder.get_or_insert(holder, []).push(access.item)
  }

  stakes.add(holder, Lock { mode: access.mode, step })

  edit holders = @samples.get_or_insert(access.mode, Map())
  if holders.is_empty() and access.mode is :pushed | :took {
    @sole_items[access.mode] = access.item
  } else if @sole_items.get(access.mode) is some(sole) and sole != access.item {
    @sole_items.swap_remove(access.mode)
  }

  edit samples = holders.get_or_insert(holder, [])
  if samples.size < 2 and samples.all(sample => sample.item != access.item) {
    samples.push(Sample { item: access.item, step })
  }
}

pub fn Locks.release(edit self, holder: Str) {
  // It drops all of this holder's locks, and nobody else's.
  claim every other: Text {
    every item: Text {
      @history(other, item) == if other == holder { [] } else { (old self).history(other, item) }
    }
  }

  claim every item: Text {
    @at_risk(item) == (old self).at_risk(item) - max((old self).added(holder, item), 0)
  }

  items = @items_by_holder.swap_remove(holder) else return
  proof history_after_release(@held, holder)
  @held = proof_only(@held.filter(held => held.holder != holder))
  for at, item in items {
    invariant every other: Text {
      every name: Text {
        is_gone = name == holder and items[..at].has(other)
        has_stake(@stakes_by_item, name, other)
            == (not is_gone and has_stake(old @stakes_by_item, name, other))
          and staked_in(@stakes_by_item, name, other)
            == if is_gone { [] } else { staked_in(old @stakes_by_item, name, other) }
      }
    }

    invariant every other: Text {
      risk_in(stakes_in(@stakes_by_item, other))
        == (old self).at_risk(other)
          - if items[..at].has(other) { max((old self).added(holder, other), 0) } else { 0 }
    }

    edit stakes = @stakes_by_item[item]
    stakes.remove(holder)
    if stakes.by_holder.is_empty() { @stakes_by_item.swap_remove(item) }
  }

  for _, edit holders in @samples { holders.swap_remove(holder) }
}

pub fn Locks.any_holder(self) -> Text? {
  // No holder of a lock is overlooked.
  claim every holder: Text {
    every item: Text {
      if result is none { @history(holder, item).is_empty() }
    }
  }

  if @items_by_holder.is_empty() { none } else { @items_by_holder.key_at(0) }
}
