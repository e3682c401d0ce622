// Whether a collection has a copy of an item to spare. This can't be judged a pair at a time: two
// unfinished adds would each count as the spare for the other, and then both could abort.
import ./conflict { Mode }

// What one unfinished transaction has to do with the copies of one item.
pub data Share {
  added: Int = 0,  // the copies that it added, less those that it removed
  known: Int = 0,  // the fewest copies that there can be now, if its answers are right
}

// The copies of its item that an operation added.
pub spec fn gain_of(mode: Mode) -> Int {
  if mode is :inserted | :added | :pushed {
    1
  } else if mode is :deleted | :removed | :took {
    -1
  } else {
    0
  }
}

pub spec fn needs_copy(mode: Mode) -> Bool {
  gain_of(mode) < 0 or mode is :saw_present | :saw_first
}

pub spec fn added_by(modes: [Mode]) -> Int { modes.sum(mode => gain_of(mode)) }

// True if a transaction that began with this many copies of an item, and ran alone, would find one
// for each operation that needs one.
pub spec fn finds_copies(modes: [Mode], start: Int) -> Bool {
  start >= 0 and every at, mode in modes {
    if needs_copy(mode) { start + added_by(modes[..at]) > 0 }
  }
}

// The fewest copies that those operations can leave.
pub spec fn known_by(modes: [Mode]) -> Int {
  claim result >= 0 and result >= added_by(modes)

  last = modes.last() else return 0
  max(known_by(modes[..modes.size - 1]), Int(needs_copy(last))) + gain_of(last)
}

pub proof fn known_is_exact(modes: [Mode], start: Int) {
  claim finds_copies(modes, start) == (start + added_by(modes) >= known_by(modes))

  if modes.size > 0 { known_is_exact(modes[..modes.size - 1], start) }
}

pub fn Share.after(self, mode: Mode) -> Share {
  claim result.added == @added + gain_of(mode)
  claim if @known >= 0 {
    result.known == max(@known, Int(needs_copy(mode))) + gain_of(mode)
  }

  match mode {
    :inserted | :added | :pushed => Share { added: @added + 1, known: @known + 1 }
    :deleted | :removed | :took => Share { added: @added - 1, known: max(@known - 1, 0) }
    :saw_present | :saw_first => Share { added: @added, known: max(@known, 1) }
    // What these clash with never depends on the number of copies.
    :saw_absent | :saw_count | :saw_size | :saw_empty => self
  }
}

// The copies that would vanish if the transaction aborted.
pub fn Share.at_risk(self) -> Int { max(@added, 0) }

// A copy is safe if it would be left whoever aborts. A transaction can count on those, and its own.
pub fn Share.safe_copies_needed(self) -> Int { @known - @at_risk() }

pub fn Share.is_covered(self, safe_copies: Int) -> Bool { safe_copies >= @safe_copies_needed() }

pub data Outcome { share: Share, is_undone: Bool }

// A covered transaction still has the copies that it knows of, whichever of the others are undone.
pub proof fn covered_whatever_happens(own: Share, others: [Outcome], copies: Int, at_risk: Int) {
  require at_risk == own.at_risk() + others.sum(other => other.share.at_risk())
  require own.is_covered(copies - at_risk)

  claim copies - others.sum(other => if other.is_undone { other.share.added } else { 0 })
    >= own.known
}
