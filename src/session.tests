// Scripts that run through a Session.
import ./session_helpers { bob_waits, complaint, finished, size_of, transcript }
import ./workload { in_step }

test "a wait is explained, and holds back only the waiter's lines" {
  text = """
    create set tags
    ann: begin
    bob: begin
    ann: add tags red
    bob: add tags blue
    bob: size tags
    bob: commit
    bob: begin
    bob: contains tags blue
    bob: commit
    ann: add tags 'dark red'
    ann: abort
    """
  expect transcript(text) == """
    created set tags
    ann: add tags red -> yes
    bob: add tags blue -> yes
    bob: size tags waits (it would answer 2)
      for ann: add tags red -> yes (line 4), as the order decides what size is seen
    ann: add tags 'dark red' -> yes
    ann: aborted
      undo: remove tags 'dark red'
      undo: remove tags red
    bob: size tags -> 1
    bob: committed
    bob: contains tags blue -> yes
    bob: committed
    """
}

test "a take waits for the front of a queue, and an add for every add of another item" {
  text = """
    create queue jobs
    s: begin
    s: add jobs a
    s: add jobs b
    s: commit
    ann: begin
    bob: begin
    cy: begin
    ann: take-first jobs
    ann: add jobs c
    bob: add jobs c
    cy: add jobs d
    cy: commit
    bob: take-first jobs
    bob: commit
    ann: abort
    """
  expect transcript(text) == """
    created queue jobs
    s: add jobs a -> ok
    s: add jobs b -> ok
    s: committed
    ann: take-first jobs -> item a
    ann: add jobs c -> ok
    bob: add jobs c -> ok
    cy: add jobs d waits (it would answer ok)
      for ann: add jobs c -> ok (line 10), as the order decides which item is queued first
      for bob: add jobs c -> ok (line 11), as the order decides which item is queued first
    bob: take-first jobs waits (it would answer item b)
      for ann: take-first jobs -> item a (line 9), as the order decides which item is at the front
    ann: aborted
      undo: pop-back jobs c
      undo: push-front jobs a
    bob: take-first jobs -> item a
    bob: committed
    cy: add jobs d -> ok
    cy: committed
    """
}

test "a wait for a spare copy becomes a wait for the remove that took the last one" {
  text = """
    create bag stock
    s: begin
    s: add stock nut
    s: commit
    ann: begin
    bob: begin
    cy: begin
    ann: add stock nut
    bob: remove stock nut
    cy: remove stock nut
    cy: commit
    ann: abort
    bob: commit
    """
  expect transcript(text) == """
    created bag stock
    s: add stock nut -> ok
    s: committed
    ann: add stock nut -> ok
    bob: remove stock nut -> yes
    cy: remove stock nut waits (it would answer yes)
      for ann: add stock nut -> ok (line 8), as there may be no other copy
    ann: aborted
      undo: remove stock nut
    cy: remove stock nut waits (it would answer no)
      for bob: remove stock nut -> yes (line 9), as the order decides whether the item is found
    bob: committed
    cy: remove stock nut -> no
    cy: committed
    """
}

test "a deadlock's victim is skipped to its end, and can then begin again" {
  text = """
    create queue jobs
    ann: begin
    bob: begin
    ann: first jobs
    bob: first jobs
    ann: add jobs a
    ann: commit
    bob: add jobs b
    bob: add jobs c
    bob: commit
    bob: begin
    bob: take-first jobs
    bob: commit
    """
  expect transcript(text) == """
    created queue jobs
    ann: first jobs -> empty
    bob: first jobs -> empty
    ann: add jobs a waits (it would answer ok)
      for bob: first jobs -> empty (line 5), as the order decides whether the queue is found empty
    bob: add jobs b waits (it would answer ok)
      for ann: first jobs -> empty (line 4), as the order decides whether the queue is found empty
    bob: aborted to end a deadlock (bob waits for ann waits for bob)
    ann: add jobs a -> ok
    ann: committed
    bob: add jobs c skipped
    bob: commit skipped
    bob: take-first jobs -> item a
    bob: committed
    """
}

test "the end of a script aborts all that's unfinished, and commits nothing" {
  text = "create bag b\nann: begin\nann: add b x\nbob: begin\nbob: remove b x\nbob: commit"
  expect transcript(text) == """
    created bag b
    ann: add b x -> ok
    bob: remove b x waits (it would answer yes)
      for ann: add b x -> ok (line 3), as there may be no other copy
    ann: aborted, as the script ended
      undo: remove b x
    bob: aborted, as the script ended
    bob: commit skipped
    """
}

test "a statement that makes no sense is refused" {
  expect complaint("create set s").ends_with("set s exists")
  expect complaint("create bag s") == "s is a set"
  expect complaint("ann: size s") == "ann hasn't begun"
  expect complaint("ann: begin\nann: abort\nann: commit") == "ann hasn't begun"
  expect complaint("ann: begin\nann: begin") == "ann has already begun"
  expect complaint("ann: begin\nann: size t") == "there's no collection t"
  expect complaint("ann: begin\nann: take-first s") == "a set has no take-first"
  expect complaint("ann: begin\nann: remove q x") == "a queue has no remove"
}

test "a retry keeps its line numbers, and with none left the victim is skipped" {
  text = """
    create set a
    create set b
    ann: begin
    bob: begin retries 1
    cy: begin
    ann: size a
    bob: size a
    ann: add a x
    bob: add a y
    ann: commit
    cy: add b z
    cy: contains a y
    bob: size b
    bob: commit
    cy: commit
    """
  expect transcript(text) == """
    created set a
    created set b
    ann: size a -> 0
    bob: size a -> 0
    ann: add a x waits (it would answer yes)
      for bob: size a -> 0 (line 7), as the order decides what size is seen
    bob: add a y waits (it would answer yes)
      for ann: size a -> 0 (line 6), as the order decides what size is seen
    bob: aborted to end a deadlock (bob waits for ann waits for bob)
      will retry (1 of 1) after ann
    ann: add a x -> yes
    ann: committed
    bob: retrying
    bob: size a -> 1
    bob: add a y -> yes
    cy: add b z -> yes
    cy: contains a y waits (it would answer yes)
      for bob: add a y -> yes (line 9), as the order decides whether the item is found
    bob: size b waits (it would answer 1)
      for cy: add b z -> yes (line 11), as the order decides what size is seen
    bob: aborted to end a deadlock (bob waits for cy waits for bob)
      undo: remove a y
    cy: contains a y -> no
    bob: commit skipped
    cy: committed
    """
  expect finished(text).has_forced_abort
}

test "the end of a script aborts a victim that's held, and doesn't retry it" {
  text = """
    create set tags
    ann: begin
    bob: begin retries 5
    ann: add tags red
    bob: add tags blue
    ann: contains tags blue
    bob: contains tags red as seen
    bob: if seen is no then add tags green
    bob: commit
    """
  expect transcript(text) == """
    created set tags
    ann: add tags red -> yes
    bob: add tags blue -> yes
    ann: contains tags blue waits (it would answer yes)
      for bob: add tags blue -> yes (line 5), as the order decides whether the item is found
    bob: contains tags red waits (it would answer yes)
      for ann: add tags red -> yes (line 4), as the order decides whether the item is found
    bob: aborted to end a deadlock (bob waits for ann waits for bob)
      undo: remove tags blue
      will retry (1 of 5) after ann
    ann: contains tags blue -> no
    ann: aborted, as the script ended
      undo: remove tags red
    bob: aborted, as the script ended
    bob: if seen is no then add tags green skipped
    bob: commit skipped
    """
  expect finished(text).has_forced_abort
}

// The victims start over before their commits have arrived, so each round of tries seats one more.
fn twenty_bookings(retries: Int) -> Session {
  booking = ["t#: size seats as n", "t#: if n below 12 then add seats t#", "t#: commit"]
  finished("create set seats\n{in_step(20, ["t#: begin retries {retries}"])}{in_step(20, booking)}")
}

test "twenty bookings fill twelve seats, given enough retries" {
  session = twenty_bookings(retries: 11)
  expect size_of(session, "seats") == 12 and session.output.count(": committed") == 20
  expect not session.has_forced_abort

  impatient = twenty_bookings(retries: 1)
  expect size_of(impatient, "seats") == 3 and impatient.has_forced_abort
}

// If bob started over before ann's commit, he'd make her the next victim, and so on round.
test "a victim's abort frees its own victims, who let the winner go on first" {
  text = """
    create set s
    create queue q
    ann: begin retries 9
    bob: begin retries 099999999999999999999
    cy: begin retries 9
    cy: size s
    cy: add q cy
    bob: size s
    ann: size s
    cy: add s cy
    bob: add q bob
    bob: add s bob
    bob: commit
    ann: abort
    ann: begin retries 9
    ann: contains s z
    ann: add q ann
    ann: add s ann
    ann: commit
    cy: add s z
    cy: commit
    """
  output = transcript(text)
  expect output.contains("  will retry (1 of 99999999999999999999) after cy\n")
  expect output.cut_text("  will retry (1 of 9) after ann\n").1 == """
    ann: add q ann -> ok
    ann: add s ann -> yes
    ann: committed
    bob: retrying
    bob: size s -> 1
    bob: add q bob -> ok
    bob: add s bob -> yes
    bob: committed
    cy: retrying
    cy: size s -> 2
    cy: add q cy -> ok
    cy: add s cy -> yes
    cy: add s z -> yes
    cy: committed
    """
}

// Bob's first try names `seen`, and then loses to ann.
const bob_is_held = """
  create set s
  ann: begin
  bob: begin retries 2
  bob: add s b
  bob: contains s flag as flag
  bob: if flag is no then contains s z as seen
  ann: add s a
  ann: contains s b
  bob: contains s a
  bob: if seen is no then add s stale

  """

test "a retry forgets the answers of the try before" {
  expect transcript("{bob_is_held}ann: add s flag\nann: commit\nbob: commit").ends_with("""
    bob: contains s flag -> yes
    bob: if flag is no then contains s z as seen skipped
    bob: contains s a -> yes
    bob: if seen is no then add s stale skipped
    bob: committed
    """)
}

test "a held victim skips what no try has reached, and a waiting try skips all that it hasn't" {
  waiting =
    "{bob_is_held}cy: begin\ncy: add s flag\nann: commit\nbob: commit\nbob: begin retries 0\n"
  unreached = """
    bob: if seen is no then add s stale skipped
    bob: commit skipped
    bob: begin retries 0 skipped
    """
  expect transcript(waiting).ends_with("bob: contains s a skipped\n{unreached}")

  // Cy's wait comes first this time, as dan holds up bob's second try.
  held_again = """
    {bob_is_held}dan: begin
    dan: contains s b
    cy: begin
    cy: add s flag
    ann: commit
    cy: add s b
    dan: commit
    bob: commit
    bob: begin retries 0
    """
  expect transcript(held_again).cut_text("  will retry (2 of 2) after cy\n").1 == """
    cy: add s b -> yes
    bob: aborted, as the script ended
    cy: aborted, as the script ended
      undo: remove s b
      undo: remove s flag
    {unreached}
    """
}

// Returns what the script's drops print, when it starts with the set s and the queue q.
fn drops(text: Str) -> List<Text> {
  transcript("create set s\ncreate queue q\n{text}")
    .lines()
    .filter(line => line.cut(' ').0 is "dropped" | "kept" | "no")
    .map(line => Text(line))
}

const dropped = "dropped queue q"
const kept_for_bob = "kept queue q, as bob may still use it"

test "a queue that an unfinished transaction has drained is kept, so that it can be undone" {
  drained = "t: begin\nt: add q x\ndrop q\nt: commit\n'a b:' begin\n'a b:' take-first q\ndrop q"
  (not_empty, in_use) = ("kept queue q, as it isn't empty", "kept queue q, as 'a b' is using it")
  expect drops("{drained}\n'a b:' abort\ndrop q") == [not_empty, in_use, not_empty]
  expect drops("{drained}\n'a b:' commit\ndrop q") == [not_empty, in_use, dropped]
}

test "a collection is kept for a transaction that has only looked at it, and for no other" {
  expect drops("ann: begin\nann: size s\ndrop s\ndrop q\nann: commit\ndrop s")
    == ["kept set s, as ann is using it", dropped, "dropped set s"]
}

test "a collection is kept for a line that's held back, even in a later transaction" {
  lines = each("bob: first q", "bob: commit\nbob: begin\nbob: first q")
  expect drops("{bob_waits}{lines}\nbob: commit\ndrop q\nann: commit\ndrop q")
    == [kept_for_bob, dropped]
  expect drops("{bob_waits}bob: if n is 9 then first q\ndrop q\nann: commit\ndrop q")
    == [kept_for_bob, dropped]
  expect drops("{bob_waits}bob: add s q\ndrop q") == [dropped]
}

// After bob's `size s`, this makes him a victim.
const bob_loses = "ann: begin\nann: size s\nann: add s a\nbob: add s b\n"

test "a collection is kept for a victim that will retry, though it holds no locks" {
  rest = "bob: size s\nbob: add q x\n{bob_loses}bob: commit\ndrop q\nann: commit\ndrop q"
  expect drops("bob: begin retries 1\n{rest}") == [kept_for_bob, "kept queue q, as it isn't empty"]
  expect drops("bob: begin retries 0\n{rest}") == [dropped, "no collection q to drop"]
}

test "a skipped line keeps its collection only while a retry could run it" {
  rest = """
    bob: size s as n
    bob: if n is 9 then first q
    drop q
    {bob_loses}drop q
    ann: commit
    drop q
    """
  expect drops("bob: begin retries 2\n{rest}") == [kept_for_bob, kept_for_bob, kept_for_bob]
  expect drops("bob: begin retries 1\n{rest}") == [kept_for_bob, kept_for_bob, dropped]
  expect drops("bob: {each("begin", "begin retries 0")}\n{rest}")[0] == dropped
}

test "a drop says who is in its way, and goes through once they have ended" {
  text = """
    create set s
    create queue q
    create bag b
    ann: begin
    ann: size b
    ann: add s x
    bob: begin
    bob: count s x
    bob: first q
    bob: commit
    drop b
    drop q
    ann: commit
    drop b
    drop q
    create set s
    """
  expect transcript(text) == """
    created set s
    created queue q
    created bag b
    ann: size b -> 0
    ann: add s x -> yes
    bob: count s x waits (it would answer 1)
      for ann: add s x -> yes (line 6), as the order decides whether the item is found
    kept bag b, as ann is using it
    kept queue q, as bob may still use it
    ann: committed
    bob: count s x -> 1
    bob: first q -> empty
    bob: committed
    dropped bag b
    dropped queue q
    set s exists
    """
}

test "of several who could retry a line, a drop names the first to begin, and not to reach it" {
  text = """
    bob: begin retries 1
    cy: begin retries 1
    cy: size s as n
    cy: if n is 9 then first q
    bob: size s as n
    bob: if n is 9 then first q
    drop q
    bob: commit
    drop q
    """
  expect drops(text) == [kept_for_bob, "kept queue q, as cy may still use it"]
}

type Client = ann | bob | cy

table Action | text: Str {
  add_a      | "add q a"
  add_b      | "add q b"
  take_first | "take-first q"
  size       | "size q"
  commit     | "commit"
  abort      | "abort"
}

test "a script that ends its transactions gets one outcome for each line" (
  lines: List<(Client, Action)>,
) {
  var text = "create queue q"
  for client in Client.all { text.add("\n{client.name}: begin") }
  for (client, action) in lines {
    text.add("\n{client.name}: {action.text}")
    if action is :commit | :abort { text.add("\n{client.name}: begin") }
  }

  for client in Client.all { text.add("\n{client.name}: commit") }

  output = transcript(text)
  expect not output.contains("as the script ended")
  for client in Client.all {
    outcomes = output.lines()
      .count(line => line.starts_with("{client.name}:") and not line.contains("would answer"))
    expect outcomes == lines.count(line => line.0 == client) + 1
  }
}

test "a booking that's retried finds the last seat taken" {
  text = """
    create set seats
    t0: begin retries 9999
    t0: size seats as n
    t1: begin retries 9999
    t1: size seats as n
    t0: if n below 1 then add seats 0
    t1: if n below 1 then add seats 1
    t0: commit
    t1: commit
    """
  expect transcript(text) == """
    created set seats
    t0: size seats -> 0
    t1: size seats -> 0
    t0: add seats 0 waits (it would answer yes)
      for t1: size seats -> 0 (line 5), as the order decides what size is seen
    t1: add seats 1 waits (it would answer yes)
      for t0: size seats -> 0 (line 3), as the order decides what size is seen
    t1: aborted to end a deadlock (t1 waits for t0 waits for t1)
      will retry (1 of 9999) after t0
    t0: add seats 0 -> yes
    t0: committed
    t1: retrying
    t1: size seats -> 1
    t1: if n below 1 then add seats 1 skipped
    t1: committed
    """
}

test "readers that one commit frees all run before any of them commits" {
  text = """
    create set s
    w: begin
    w: add s x
    t0: begin
    t0: contains s x
    t0: commit
    t1: begin
    t1: contains s x
    t1: commit
    t2: begin
    t2: contains s x
    t2: commit
    w: commit
    """
  expect transcript(text) == """
    created set s
    w: add s x -> yes
    t0: contains s x waits (it would answer yes)
      for w: add s x -> yes (line 3), as the order decides whether the item is found
    t1: contains s x waits (it would answer yes)
      for w: add s x -> yes (line 3), as the order decides whether the item is found
    t2: contains s x waits (it would answer yes)
      for w: add s x -> yes (line 3), as the order decides whether the item is found
    w: committed
    t0: contains s x -> yes
    t1: contains s x -> yes
    t2: contains s x -> yes
    t0: committed
    t1: committed
    t2: committed
    """
}

test "a writer in a line of readers waits for those before it, and those after it" {
  text = """
    create set s
    w: begin
    w: add s x
    a: begin
    a: contains s x
    a: commit
    b: begin
    b: remove s x
    c: begin
    c: contains s x
    c: commit
    w: commit
    b: commit
    """
  expect transcript(text) == """
    created set s
    w: add s x -> yes
    a: contains s x waits (it would answer yes)
      for w: add s x -> yes (line 3), as the order decides whether the item is found
    b: remove s x waits (it would answer yes)
      for w: add s x -> yes (line 3), as the order decides whether the item is found
    c: contains s x waits (it would answer yes)
      for w: add s x -> yes (line 3), as the order decides whether the item is found
    w: committed
    a: contains s x -> yes
    b: remove s x waits (it would answer yes)
      for a: contains s x -> yes (line 5), as the order decides whether the item is found
    c: contains s x -> yes
    b: remove s x waits (it would answer yes)
      for c: contains s x -> yes (line 10), as the order decides whether the item is found
    a: committed
    c: committed
    b: remove s x -> yes
    b: committed
    """
}

test "adds of different items all go ahead once a size has ended" {
  text = """
    create set s
    w: begin
    w: size s
    t0: begin
    t0: add s 0
    t0: commit
    t1: begin
    t1: add s 1
    t1: commit
    t2: begin
    t2: add s 2
    t2: commit
    w: commit
    """
  expect transcript(text) == """
    created set s
    w: size s -> 0
    t0: add s 0 waits (it would answer yes)
      for w: size s -> 0 (line 3), as the order decides what size is seen
    t1: add s 1 waits (it would answer yes)
      for w: size s -> 0 (line 3), as the order decides what size is seen
    t2: add s 2 waits (it would answer yes)
      for w: size s -> 0 (line 3), as the order decides what size is seen
    w: committed
    t0: add s 0 -> yes
    t1: add s 1 -> yes
    t2: add s 2 -> yes
    t0: committed
    t1: committed
    t2: committed
    """
}

test "a size waits for the last of its writers, and isn't explained again as each ends" {
  text = """
    create set s
    t0: begin
    t0: add s 0
    t1: begin
    t1: add s 1
    t2: begin
    t2: add s 2
    r: begin
    r: size s
    r: commit
    t0: commit
    t1: abort
    t2: commit
    """
  expect transcript(text) == """
    created set s
    t0: add s 0 -> yes
    t1: add s 1 -> yes
    t2: add s 2 -> yes
    r: size s waits (it would answer 3)
      for t0: add s 0 -> yes (line 3), as the order decides what size is seen
      for t1: add s 1 -> yes (line 5), as the order decides what size is seen
      for t2: add s 2 -> yes (line 7), as the order decides what size is seen
    t0: committed
    t1: aborted
      undo: remove s 1
    t2: committed
    r: size s -> 2
    r: committed
    """
}
