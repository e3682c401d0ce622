// Judges an access against one holder, for a waiter that knows that the others haven't moved.
part of locks

// Judges one holder as `judge_all` does, whether or not others are at the front of a queue.
pub fn Locks.judge_one(
  self,
  asker: Str,
  holder: Str,
  access: Access,
  target: Collection,
) -> Blocker? {
  claim (result is not none) == @must_wait(asker, holder, access, target)
  claim if result is some(blocker) { blocker.holder == holder and @is_real(blocker, access) }

  if holder == asker { return none }

  elsewhere = @judge_one_elsewhere(holder, access)
  if elsewhere?.clash == :front { return elsewhere }

  stakes = @stakes_by_item.get(access.item) else return elsewhere
  stake = stakes.by_holder.get(holder) else return elsewhere
  judge_stake(holder, stake, access, @outlook(asker, access, target)) else elsewhere
}

fn Locks.judge_one_elsewhere(self, holder: Str, access: Access) -> Blocker? {
  claim (result is not none) == @conflicts_elsewhere(holder, access)
  claim if result is some(blocker) { blocker.holder == holder and @is_real(blocker, access) }

  var elsewhere: Blocker? = none
  for mode, holders in @samples {
    invariant if elsewhere is some(blocker) {
      blocker.holder == holder
        and @is_real(blocker, access)
        and @conflicts_elsewhere(holder, access)
    }

    invariant every done: Mode {
      if not _rest.has(done)
          and clash(done, access.mode, false) is not none
          and any sample in @samples_of(holder, done) { sample.item != access.item } {
        elsewhere is not none
      }
    }

    found = clash(mode, access.mode, is_same_item: false) else continue
    samples = holders.get(holder) else continue
    in_mode = judge_samples(holder, samples, access.item, found) else continue
    if elsewhere is none or found is :front { elsewhere = in_mode }
  }

  elsewhere
}
