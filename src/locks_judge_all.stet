// Judges an access against all the holders, and passes over those that the indexes rule out.
part of locks

// Returns one blocker for each transaction that `asker` has to wait for, and prefers one on the
// same item. `target` is the collection as it is before the access.
pub fn Locks.judge_all(self, asker: Str, access: Access, target: Collection) -> List<Blocker> {
  // Each blocker is an unfinished operation that clashes in the way that it says, and whose holder
  // has to be waited for.
  claim every blocker in result {
    @is_real(blocker, access) and @must_wait(asker, blocker.holder, access, target)
  }

  // Nobody who has to be waited for is left out, unless the wait is for the front of a queue.
  claim every holder: Text {
    if @must_wait(asker, holder, access, target) {
      any blocker in result { blocker.holder == holder or blocker.clash is :front }
    }
  }

  // Such a wait names everyone who took another item.
  claim every holder: Text {
    if holder != asker and @is_ahead_of(holder, access) {
      any blocker in result { blocker.holder == holder and blocker.clash is :front }
    }
  }

  elsewhere = @judge_all_elsewhere(asker, access)

  // While the front of a queue is in doubt, the access may turn out to be of another item.
  at_front = elsewhere.filter(blocker => blocker.clash is :front)
  if not at_front.is_empty() { return at_front }

  one_for_each_holder(@judge_all_on_item(asker, access, target) + elsewhere)
}

fn Locks.judge_all_on_item(self, asker: Str, access: Access, target: Collection) -> List<Blocker> {
  claim every blocker in result {
    blocker.holder != asker
      and @is_real(blocker, access)
      and @conflicts_on_item(asker, blocker.holder, access, target)
  }

  claim every holder: Text {
    if holder != asker and @conflicts_on_item(asker, holder, access, target) {
      any blocker in result { blocker.holder == holder }
    }
  }

  stakes = @stakes_by_item.get(access.item) else return []

  outlook = @outlook(asker, access, target)
  prove every holder: Text { stakes.history(holder) == @history(holder, access.item) }
  if not may_block(stakes, access.mode, outlook) { return [] }

  var blockers = List<Blocker>()
  for holder, stake in stakes.by_holder {
    invariant every blocker in blockers {
      blocker.holder != asker
        and @is_real(blocker, access)
        and @conflicts_on_item(asker, blocker.holder, access, target)
    }

    invariant every done: Text {
      if not _rest.has(done) and done != asker and @conflicts_on_item(asker, done, access, target) {
        any blocker in blockers { blocker.holder == done }
      }
    }

    if holder == asker { continue }
    found = judge_stake(holder, stake, access, outlook)
    prove stake.holder == holder and stake.history == @history(holder, access.item)
    prove (found is not none) == @conflicts_on_item(asker, holder, access, target)
    if found is some(blocker) { blockers.push(blocker) }
  }

  blockers
}

// Returns false if the totals alone show that none of the stakes is in the way.
fn may_block(stakes: Stakes, asked: Mode, outlook: Outlook) -> Bool {
  claim every holder: Text {
    if has_binding_lock(
      stakes.history(holder),
      asked,
      outlook.is_asker_short,
      outlook.is_next_the_same,
    ) {
      result
    }
  }

  outlook.scarce_copies is not none or Mode.all.any(mode => {
    stakes.has_lock(mode) and outlook.binding_clash(mode, asked, has_added: true) is not none
  })
}

fn Locks.judge_all_elsewhere(self, asker: Str, access: Access) -> List<Blocker> {
  claim every blocker in result {
    blocker.holder != asker
      and @is_real(blocker, access)
      and @conflicts_elsewhere(blocker.holder, access)
  }

  claim every holder: Text {
    if holder != asker and @conflicts_elsewhere(holder, access) {
      any blocker in result { blocker.holder == holder }
    }
  }

  claim every holder: Text {
    if holder != asker and @is_ahead_of(holder, access) {
      any blocker in result { blocker.holder == holder and blocker.clash is :front }
    }
  }

  var blockers = List<Blocker>()
  for mode, holders in @samples {
    invariant every holder: Text {
      every done: Mode {
        if holder != asker
            and not _rest.has(done)
            and clash(done, access.mode, false) is some(way)
            and any sample in @samples_of(holder, done) { sample.item != access.item } {
          any blocker in blockers { blocker.holder == holder and blocker.clash == way }
        }
      }
    }

    found = clash(mode, access.mode, is_same_item: false) else continue
    if @sole_items.get(mode) == access.item { continue }
    blockers.append(judge_all_in_mode(holders, asker, access.item, found))
  }

  blockers
}

fn judge_all_in_mode(
  holders: Map<Text, List<Sample>>,
  asker: Str,
  item: Str,
  found: Clash,
) -> List<Blocker> {
  claim every blocker in result {
    blocker.holder != asker
      and blocker.clash == found
      and holders.get(blocker.holder) is some(samples)
      and any sample in samples { sample.item != item and sample.step == blocker.step }
  }

  claim every holder, samples in holders {
    if holder != asker and any sample in samples { sample.item != item } {
      any blocker in result { blocker.holder == holder }
    }
  }

  var blockers = List<Blocker>()
  for holder, samples in holders {
    if holder == asker { continue }
    in_mode = judge_samples(holder, samples, item, found) else continue
    blockers.push(in_mode)
  }

  blockers
}

fn one_for_each_holder(take blockers: List<Blocker>) -> List<Blocker> {
  claim every kept in result {
    any blocker in old blockers { blocker == kept }
  }

  claim every blocker in old blockers {
    any kept in result { kept.holder == blocker.holder }
  }

  blockers.sort_by(blocker => blocker.holder[..])
  blockers.dedup_by(blocker => blocker.holder[..])
  blockers
}

// Where a holder that has taken from the queue comes, among the blockers of a wait for its front.
pub fn Locks.place_at_front(self, holder: Str) -> Int {
  @samples[:took].position(holder) else panic("a holder at the front has taken nothing")
}
