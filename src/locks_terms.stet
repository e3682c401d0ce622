// The terms in which claims about Locks are stated.
part of locks

// Every lock that a holder has acquired on an item, oldest first.
pub spec fn Locks.history(self, holder: Text, item: Text) -> [Lock] {
  history_in(@held, holder, item)
}

spec fn history_in(all: [Held], holder: Text, item: Text) -> [Lock] {
  opaque
  all.flat_map(held => if held.holder == holder and held.item == item { [held.lock] } else { [] })
}

proof fn history_after_acquire(all: [Held], new: Held) {
  claim every holder: Text {
    every item: Text {
      before = history_in(all, holder, item)
      history_in(all + [new], holder, item)
        == if holder == new.holder and item == new.item { before + [new.lock] } else { before }
    }
  }
}

proof fn history_after_release(all: [Held], gone: Text) {
  claim every holder: Text {
    every item: Text {
      history_in(all.filter(held => held.holder != gone), holder, item)
        == if holder == gone { [] } else { history_in(all, holder, item) }
    }
  }
}

pub spec fn Locks.stakes(self, item: Text) -> [Stake] { stakes_in(@stakes_by_item, item) }

spec fn stakes_in(stakes_by_item: Map<Text, List<Stake>>, item: Text) -> [Stake] {
  if stakes_by_item.get(item) is some(stakes) { stakes } else { [] }
}

spec fn Locks.samples_of(self, holder: Text, mode: Mode) -> [Sample] {
  holders = @samples.get(mode) else return []
  if holders.get(holder) is some(samples) { samples } else { [] }
}

pub spec fn have_one_each(stakes: [Stake]) -> Bool {
  every j in 0..stakes.size {
    every i in 0..j { stakes[i].holder != stakes[j].holder }
  }
}
