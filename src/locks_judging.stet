// What `judge_all` and `judge_one` have in common. Both judge a holder's locks on the access's own
// item by its stake, and its locks elsewhere by its samples.
part of locks

// An unfinished operation that another has to wait for. `step` is its place in its transaction.
pub data Blocker { holder: Text, step: Size, clash: Clash }

pub fn Locks.outlook(self, asker: Str, access: Access, target: Collection) -> Outlook {
  claim result.is_asker_short == @would_be_short(asker, asker, access, target)
  claim every holder: Text {
    if holder != asker and @known(holder, access.item) > 0 {
      @would_be_short(holder, asker, access, target)
        == (result.scarce_copies is some(copies)
          and copies + max(@added(holder, access.item), 0) < @known(holder, access.item))
    }
  }

  prove every holder: Text {
    if @known(holder, access.item) > 0 {
      @stakes_by_item.get(access.item) is some(stakes)
        and stakes.by_holder.get(holder) is some(stake)
        and stake.history == @history(holder, access.item)
        and @known(holder, access.item) - max(@added(holder, access.item), 0) <= stakes.most_needed
    }
  }

  match @stakes_by_item.get(access.item) {
    some(stakes) => Outlook(stakes, asker, access, target)
    none => Outlook(Stakes(), asker, access, target)
  }
}

// Judges a holder's locks on the access's own item.
fn judge_stake(holder: Str, stake: Stake, access: Access, outlook: Outlook) -> Blocker? {
  claim (result is not none)
    == ((stake.share.known > 0 and not outlook.covers(stake.share))
      or has_binding_lock(
        stake.history, access.mode, outlook.is_asker_short, outlook.is_next_the_same,
      ))
  claim if result is some(blocker) {
    blocker.holder == holder and is_among(blocker, stake.history, access.mode, true)
  }

  if stake.witness is some(witness) and not outlook.covers(stake.share) {
    found = clash(witness.mode, access.mode, is_same_item: true)
      else panic("only a removal can leave another transaction short")
    return Blocker { holder, step: witness.step, clash: found }
  }

  for lock in reverse stake.locks {
    if outlook.binding_clash(lock.mode, access.mode, has_added: stake.share.added > 0)
        is some(found) {
      return Blocker { holder, step: lock.step, clash: found }
    }
  }

  none
}

// Judges a holder's locks in one mode, which clash in the way that was found unless they're on
// `item`.
fn judge_samples(holder: Str, samples: [Sample], item: Str, found: Clash) -> Blocker? {
  other = try samples.first_where(sample => sample.item != item)
  Blocker { holder, step: other.step, clash: found }
}
