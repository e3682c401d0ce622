// Scripts with deadlocks, whose victims are skipped or retried.
import ./session { Session }
import ./session_helpers { finished, size_of, transcript }
import ./workload { in_step }

test "a deadlock's victim is skipped to its end, and can then begin again" {
  text = """
    create queue jobs
    ann: begin
    bob: begin
    ann: first jobs
    bob: first jobs
    ann: add jobs a
    ann: commit
    bob: add jobs b
    bob: add jobs c
    bob: commit
    bob: begin
    bob: take-first jobs
    bob: commit
    """
  expect transcript(text) == """
    created queue jobs
    ann: first jobs -> empty
    bob: first jobs -> empty
    ann: add jobs a waits (it would answer ok)
      for bob: first jobs -> empty (line 5), as the order decides whether the queue is found empty
    bob: add jobs b waits (it would answer ok)
      for ann: first jobs -> empty (line 4), as the order decides whether the queue is found empty
    bob: aborted to end a deadlock (bob waits for ann waits for bob)
    ann: add jobs a -> ok
    ann: committed
    bob: add jobs c skipped
    bob: commit skipped
    bob: take-first jobs -> item a
    bob: committed
    """
}

test "a booking that's retried finds the last seat taken" {
  text = """
    create set seats
    t0: begin retries 9999
    t0: size seats as n
    t1: begin retries 9999
    t1: size seats as n
    t0: if n below 1 then add seats 0
    t1: if n below 1 then add seats 1
    t0: commit
    t1: commit
    """
  expect transcript(text) == """
    created set seats
    t0: size seats -> 0
    t1: size seats -> 0
    t0: add seats 0 waits (it would answer yes)
      for t1: size seats -> 0 (line 5), as the order decides what size is seen
    t1: add seats 1 waits (it would answer yes)
      for t0: size seats -> 0 (line 3), as the order decides what size is seen
    t1: aborted to end a deadlock (t1 waits for t0 waits for t1)
      will retry (1 of 9999) after t0
    t0: add seats 0 -> yes
    t0: committed
    t1: retrying
    t1: size seats -> 1
    t1: if n below 1 then add seats 1 skipped
    t1: committed
    """
}

test "a retry keeps its line numbers, and with none left the victim is skipped" {
  text = """
    create set a
    create set b
    ann: begin
    bob: begin retries 1
    cy: begin
    ann: size a
    bob: size a
    ann: add a x
    bob: add a y
    ann: commit
    cy: add b z
    cy: contains a y
    bob: size b
    bob: commit
    cy: commit
    """
  expect transcript(text) == """
    created set a
    created set b
    ann: size a -> 0
    bob: size a -> 0
    ann: add a x waits (it would answer yes)
      for bob: size a -> 0 (line 7), as the order decides what size is seen
    bob: add a y waits (it would answer yes)
      for ann: size a -> 0 (line 6), as the order decides what size is seen
    bob: aborted to end a deadlock (bob waits for ann waits for bob)
      will retry (1 of 1) after ann
    ann: add a x -> yes
    ann: committed
    bob: retrying
    bob: size a -> 1
    bob: add a y -> yes
    cy: add b z -> yes
    cy: contains a y waits (it would answer yes)
      for bob: add a y -> yes (line 9), as the order decides whether the item is found
    bob: size b waits (it would answer 1)
      for cy: add b z -> yes (line 11), as the order decides what size is seen
    bob: aborted to end a deadlock (bob waits for cy waits for bob)
      undo: remove a y
    cy: contains a y -> no
    bob: commit skipped
    cy: committed
    """
  expect finished(text).has_forced_abort
}

// Bob's first try names `seen`, and then loses to ann.
const bob_is_held = """
  create set s
  ann: begin
  bob: begin retries 2
  bob: add s b
  bob: contains s flag as flag
  bob: if flag is no then contains s z as seen
  ann: add s a
  ann: contains s b
  bob: contains s a
  bob: if seen is no then add s stale

  """

test "a retry forgets the answers of the try before" {
  expect transcript("{bob_is_held}ann: add s flag\nann: commit\nbob: commit").ends_with("""
    bob: contains s flag -> yes
    bob: if flag is no then contains s z as seen skipped
    bob: contains s a -> yes
    bob: if seen is no then add s stale skipped
    bob: committed
    """)
}

// If bob started over before ann's commit, he'd make her the next victim, and so on round.
test "a victim's abort frees its own victims, who let the winner go on first" {
  text = """
    create set s
    create queue q
    ann: begin retries 9
    bob: begin retries 099999999999999999999
    cy: begin retries 9
    cy: size s
    cy: add q cy
    bob: size s
    ann: size s
    cy: add s cy
    bob: add q bob
    bob: add s bob
    bob: commit
    ann: abort
    ann: begin retries 9
    ann: contains s z
    ann: add q ann
    ann: add s ann
    ann: commit
    cy: add s z
    cy: commit
    """
  output = transcript(text)
  expect output.contains("  will retry (1 of 99999999999999999999) after cy\n")
  expect output.cut_text("  will retry (1 of 9) after ann\n").1 == """
    ann: add q ann -> ok
    ann: add s ann -> yes
    ann: committed
    bob: retrying
    bob: size s -> 1
    bob: add q bob -> ok
    bob: add s bob -> yes
    bob: committed
    cy: retrying
    cy: size s -> 2
    cy: add q cy -> ok
    cy: add s cy -> yes
    cy: add s z -> yes
    cy: committed
    """
}

test "the end of a script aborts a victim that's held, and doesn't retry it" {
  text = """
    create set tags
    ann: begin
    bob: begin retries 5
    ann: add tags red
    bob: add tags blue
    ann: contains tags blue
    bob: contains tags red as seen
    bob: if seen is no then add tags green
    bob: commit
    """
  expect transcript(text) == """
    created set tags
    ann: add tags red -> yes
    bob: add tags blue -> yes
    ann: contains tags blue waits (it would answer yes)
      for bob: add tags blue -> yes (line 5), as the order decides whether the item is found
    bob: contains tags red waits (it would answer yes)
      for ann: add tags red -> yes (line 4), as the order decides whether the item is found
    bob: aborted to end a deadlock (bob waits for ann waits for bob)
      undo: remove tags blue
      will retry (1 of 5) after ann
    ann: contains tags blue -> no
    ann: aborted, as the script ended
      undo: remove tags red
    bob: aborted, as the script ended
    bob: if seen is no then add tags green skipped
    bob: commit skipped
    """
  expect finished(text).has_forced_abort
}

test "a held victim skips what no try has reached, and a waiting try skips all that it hasn't" {
  waiting =
    "{bob_is_held}cy: begin\ncy: add s flag\nann: commit\nbob: commit\nbob: begin retries 0\n"
  unreached = """
    bob: if seen is no then add s stale skipped
    bob: commit skipped
    bob: begin retries 0 skipped
    """
  expect transcript(waiting).ends_with("bob: contains s a skipped\n{unreached}")

  // Cy's wait comes first this time, as dan holds up bob's second try.
  held_again = """
    {bob_is_held}dan: begin
    dan: contains s b
    cy: begin
    cy: add s flag
    ann: commit
    cy: add s b
    dan: commit
    bob: commit
    bob: begin retries 0
    """
  expect transcript(held_again).cut_text("  will retry (2 of 2) after cy\n").1 == """
    cy: add s b -> yes
    bob: aborted, as the script ended
    cy: aborted, as the script ended
      undo: remove s b
      undo: remove s flag
    {unreached}
    """
}

// The victims start over before their commits have arrived, so each round of tries seats one more.
fn twenty_bookings(retries: Int) -> Session {
  booking = ["t#: size seats as n", "t#: if n below 12 then add seats t#", "t#: commit"]
  finished("create set seats\n{in_step(20, ["t#: begin retries {retries}"])}{in_step(20, booking)}")
}

test "twenty bookings fill twelve seats, given enough retries" {
  session = twenty_bookings(retries: 11)
  expect size_of(session, "seats") == 12 and session.output.count(": committed") == 20
  expect not session.has_forced_abort

  impatient = twenty_bookings(retries: 1)
  expect size_of(impatient, "seats") == 3 and impatient.has_forced_abort
}
