// All the stakes in one item, with totals that spare most operations from looking at each of them.
import ./conflict { Mode }
import ./escrow { added_by, gain_of }
import ./stake { Lock, Stake, is_in_force, modes_of }

const mode_count = Mode.all.size

pub type Stakes {
  pub readonly by_holder: Map<Text, Stake> = Map(),
  pub readonly at_risk: Int = 0,
  // The most safe copies that any holder has needed, even one that has since ended.
  pub readonly most_needed: Int = 0,
  lock_counts: [u32; mode_count] = [0; mode_count],  // by mode
}
  claim every holder, stake in @by_holder { stake.holder == holder }
  claim @at_risk == @by_holder.values().sum(stake => max(stake.share.added, 0))
  claim every _, stake in @by_holder {
    stake.share.known - max(stake.share.added, 0) <= @most_needed
  }
  claim every mode: Mode {
    @lock_counts[Int(mode)] == @by_holder.values().sum(stake => locks_in(stake.locks, mode))
  }

pub fn Stakes.new() -> Stakes { Stakes {} }

pub fn Stakes.has_lock(self, mode: Mode) -> Bool {
  claim every holder: Text {
    if is_in_force(@history(holder), mode) { result }
  }

  @lock_counts[Int(mode)] > 0
}

pub spec fn Stakes.history(self, holder: Text) -> [Lock] {
  if @by_holder.get(holder) is some(stake) { stake.history } else { [] }
}

spec fn Stakes.added(self, holder: Text) -> Int { added_by(modes_of(@history(holder))) }

pub fn Stakes.add(edit self, holder: Str, lock: Lock) {
  claim every other: Text {
    before = (old self).history(other)
    @by_holder.has(other) == (other == holder or (old @by_holder).has(other))
      and @history(other) == if other == holder { before + [lock] } else { before }
  }

  claim {
    added = (old self).added(holder)
    @at_risk == old @at_risk - max(added, 0) + max(added + gain_of(lock.mode), 0)
  }

  edit stake = @by_holder.get_or_insert_by(holder, () => Stake(holder))
  @at_risk -= stake.share.at_risk()
  count_locks(edit @lock_counts, stake, -1)

  stake.add(lock)
  @at_risk += stake.share.at_risk()
  count_locks(edit @lock_counts, stake, 1)
  @most_needed = max(@most_needed, stake.share.safe_copies_needed())
}

pub fn Stakes.remove(edit self, holder: Str) {
  claim every other: Text {
    @by_holder.has(other) == (other != holder and (old @by_holder).has(other))
      and @history(other) == if other == holder { [] } else { (old self).history(other) }
  }

  claim @at_risk == old @at_risk - max((old self).added(holder), 0)

  stake = @by_holder.swap_remove(holder) else return
  @at_risk -= stake.share.at_risk()
  count_locks(edit @lock_counts, stake, -1)
}

fn count_locks(edit counts: [u32; mode_count], stake: Stake, change: Int) {
  claim every mode: Mode {
    counts[Int(mode)] == (old counts)[Int(mode)] + change * locks_in(stake.locks, mode)
  }

  for lock in stake.locks {
    counts[Int(lock.mode)] = u32(Int(counts[Int(lock.mode)]) + change)
  }
}

spec fn locks_in(locks: [Lock], mode: Mode) -> Int { locks.count(lock => lock.mode == mode) }
