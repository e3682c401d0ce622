// All the stakes in one item, with totals that spare most operations from looking at each of them.
import ./conflict { Mode }
import ./stake { Lock, Stake }

const mode_count = Mode.all.size

pub type Stakes {
  pub readonly by_holder: Map<Text, Stake> = Map(),
  pub readonly at_risk: Int = 0,
  // The most safe copies that any holder has needed, even one that has since ended.
  pub readonly most_needed: Int = 0,
  holder_counts: [u32; mode_count] = [0; mode_count],  // by mode
}
  claim every holder, stake in @by_holder { stake.holder == holder }
  claim @at_risk == @by_holder.values().sum(stake => max(stake.share.added, 0))
  claim every _, stake in @by_holder {
    stake.share.known - max(stake.share.added, 0) <= @most_needed
  }
  claim every mode: Mode {
    @holder_counts[Int(mode)] == @by_holder.values().count(stake => stake.has_lock(mode))
  }

pub fn Stakes.new() -> Stakes { Stakes {} }

pub fn Stakes.has_lock(self, mode: Mode) -> Bool {
  claim every _, stake in @by_holder {
    if stake.has_lock(mode) { result }
  }

  @holder_counts[Int(mode)] > 0
}

pub fn Stakes.add(edit self, holder: Str, lock: Lock) {
  edit stake = @by_holder.get_or_insert_by(holder, () => Stake(holder))
  @at_risk -= stake.share.at_risk()
  for held in stake.locks { @holder_counts[Int(held.mode)] -= 1 }

  stake.add(lock)
  @at_risk += stake.share.at_risk()
  for held in stake.locks { @holder_counts[Int(held.mode)] += 1 }
  @most_needed = max(@most_needed, stake.share.known - stake.share.at_risk())
}

pub fn Stakes.remove(edit self, holder: Str) {
  stake = @by_holder.swap_remove(holder) else return
  @at_risk -= stake.share.at_risk()
  for held in stake.locks { @holder_counts[Int(held.mode)] -= 1 }
}
