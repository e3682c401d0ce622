// All that decides whether an access waits for a holder, apart from that holder's own locks.
import ./collection { Collection }
import ./conflict { Access, Clash, Mode, clash }
import ./escrow { Share }
import ./stakes { Stakes }

// How things would stand once the asker had made its access.
pub data Outlook {
  // The copies that would be left whoever aborts, or none if that's enough for every holder.
  scarce_copies: Int?,
  is_asker_short: Bool,
  is_next_the_same: Bool,  // in a queue
}

// `stakes` are those in the access's item, and `target` is as it is before the access.
pub fn Outlook.new(stakes: Stakes, asker: Str, access: Access, target: Collection) -> Outlook {
  share_before = stakes.by_holder.get(asker)?.share else Share {}
  share = share_before.after(access.mode)
  copies = target.tally.count(access.item) + share.added - share_before.added
  at_risk = stakes.at_risk + share.at_risk() - share_before.at_risk()
  safe_copies = copies - at_risk
  Outlook {
    scarce_copies: if safe_copies < stakes.most_needed { safe_copies } else { none },
    is_asker_short: not share.is_covered(safe_copies),
    is_next_the_same: target.order.get(1) == access.item,
  }
}

pub fn Outlook.covers(self, share: Share) -> Bool {
  safe_copies = @scarce_copies else return true
  share.is_covered(safe_copies)
}

// Returns how a covered holder's lock on the access's item clashes, unless a spare copy helps.
pub fn Outlook.binding_clash(self, held: Mode, asked: Mode, has_added: Bool) -> Clash? {
  found = try clash(held, asked, is_same_item: true)
  is_binding = match found {
    :size | :presence | :copies | :order | :front | :emptiness => true
    :added_copy => @is_asker_short and has_added
    :seen_copy => false
    :seen_front => not @is_next_the_same
  }

  if is_binding { found } else { none }
}
