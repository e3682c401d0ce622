// The proof that conflict.stet judges every pair of operations rightly, on every collection.
// Nothing here runs: each function makes the calls that its claim is about.
import ./collection { Collection, change_for, hold_the_same }
import ./conflict { access_of, clash }
import ./operation { Answer, Operation, sort_given_by, supports }

pub fn perform(edit target: Collection, operation: Operation) -> Answer {
  answer = target.answer(operation)
  if change_for(target.kind, operation, answer) is some(change) { target.apply(change) }
  answer
}

// So a condition is never refused for testing an answer that its operation could give.
pub proof fn answer_is_of_its_sort(target: Collection, operation: Operation) {
  require supports(target.kind, operation.verb)

  claim target.answer(operation).sort() == sort_given_by(target.kind, operation.verb)
}

// Two operations clash exactly when the other order gives different answers or a different state.
pub fn clash_is_exact(start: Collection, earlier: Operation, later: Operation) -> ProofOnly<Bool> {
  require supports(start.kind, earlier.verb), supports(start.kind, later.verb)
  claim result

  var in_order = copy start, swapped = copy start
  earlier_answer = perform(edit in_order, earlier)
  later_answer = perform(edit in_order, later)
  swapped_later_answer = perform(edit swapped, later)
  swapped_earlier_answer = perform(edit swapped, earlier)
  spec commute = earlier_answer == swapped_earlier_answer
    and later_answer == swapped_later_answer
    and hold_the_same(in_order, swapped)

  held = access_of(start.kind, earlier, earlier_answer)
  asked = access_of(start.kind, later, later_answer)
  verdict = clash(held.mode, asked.mode, held.item == asked.item)
  prove if verdict is none { commute }
  prove if verdict is some(:size | :presence | :copies | :front | :emptiness) { not commute }
  prove if verdict is some(:order) { not commute }
  prove if verdict is some(:added_copy) { commute == start.has(asked.item) }
  prove if verdict is some(:seen_copy) { commute == in_order.has(asked.item) }
  prove if verdict is some(:seen_front) { commute == (in_order.order.first() == asked.item) }
  proof_only(
    commute == match verdict {
      none => true
      some(:size | :presence | :copies | :order | :front | :emptiness) => false
      some(:added_copy) => start.has(asked.item)
      some(:seen_copy) => in_order.has(asked.item)
      some(:seen_front) => in_order.order.first() == asked.item
    }
  )
}

// If a later operation doesn't clash with an earlier one, or had a copy to spare, then applying the
// earlier one's inverse leaves the answer and the state that the later one would have had alone.
pub fn undo_spares_later_operation(
  start: Collection,
  earlier: Operation,
  later: Operation,
) -> ProofOnly<Bool> {
  require supports(start.kind, earlier.verb), supports(start.kind, later.verb)
  claim result

  var undone = copy start, alone = copy start
  earlier_answer = perform(edit undone, earlier)
  later_answer = perform(edit undone, later)
  answer_alone = perform(edit alone, later)

  held = access_of(start.kind, earlier, earlier_answer)
  asked = access_of(start.kind, later, later_answer)
  verdict = clash(held.mode, asked.mode, held.item == asked.item)
  may_overlap = verdict is none or (verdict is some(:added_copy) and start.has(asked.item))
  if not may_overlap { return proof_only(true) }

  if change_for(start.kind, earlier, earlier_answer) is some(change) {
    if not undone.allows(change.inverse()) { return proof_only(false) }
    undone.apply(change.inverse())
  }

  proof_only(later_answer == answer_alone and hold_the_same(undone, alone))
}
