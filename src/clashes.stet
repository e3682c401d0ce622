// Whom one waiter waits for, and in what way it clashes with each of them.
import ./conflict { Clash }
import ./locks { Blocker }

pub type Clashes { by_holder: Map<Text, Clash> = Map() }

pub fn Clashes.new(blockers: [Blocker]) -> Clashes {
  var clashes = Clashes {}
  clashes.amend([], blockers)
  clashes
}

// Of the holders that were judged, keeps just those with a blocker. The rest stay as they were.
pub fn Clashes.amend(edit self, judged: [Text], blockers: [Blocker]) {
  for holder in judged { @by_holder.swap_remove(holder) }
  @by_holder.reserve(blockers.size)
  for blocker in blockers { @by_holder[blocker.holder] = blocker.clash }
}

pub fn Clashes.holders(self) -> List<Text> { @by_holder.keys() }

pub fn Clashes.holder_count(self) -> Size { @by_holder.size }

pub fn Clashes.has_holder(self, holder: Str) -> Bool { @by_holder.has(holder) }

// Another operation of the same holder's is no news, if it clashes in the same way.
pub fn Clashes.is_news(self, blocker: Blocker) -> Bool {
  @by_holder.get(blocker.holder) != blocker.clash
}

// A wait for the front of a queue has no other reasons.
pub fn Clashes.are_for_front(self) -> Bool { @by_holder.value_at(0) is :front }
