// Whether a collection has a copy of an item to spare. This can't be judged a pair at a time: two
// unfinished adds would each count as the spare for the other, and then both could abort.
import ./conflict { Mode }

// What one unfinished transaction has to do with the copies of one item.
pub data Share {
  added: Int = 0,  // the copies that it added, less those that it removed
  known: Int = 0,  // the fewest copies that there can be now, if its answers are right
}

pub fn Share.after(self, mode: Mode) -> Share {
  match mode {
    :inserted | :added | :pushed => Share { added: @added + 1, known: @known + 1 }
    :deleted | :removed | :took => Share { added: @added - 1, known: max(@known - 1, 0) }
    :saw_present | :saw_first => Share { added: @added, known: max(@known, 1) }
    // What these clash with never depends on the number of copies.
    :saw_absent | :saw_count | :saw_size | :saw_empty => self
  }
}

// The copies that would vanish if the transaction aborted.
pub fn Share.at_risk(self) -> Int { max(@added, 0) }

// `copies` is how many there are now, and `at_risk` the total of `at_risk()` over every share.
pub fn Share.is_covered(self, copies: Int, at_risk: Int) -> Bool {
  copies - (at_risk - @at_risk()) >= @known
}

pub data Outcome { share: Share, is_undone: Bool }

// A covered transaction still has the copies that it knows of, whichever of the others are undone.
pub proof fn covered_whatever_happens(own: Share, others: [Outcome], copies: Int, at_risk: Int) {
  require at_risk == own.at_risk() + others.sum(other => other.share.at_risk())
  require own.is_covered(copies, at_risk)

  claim copies - others.sum(other => if other.is_undone { other.share.added } else { 0 })
    >= own.known
}
