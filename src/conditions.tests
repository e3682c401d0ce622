// Scripts that name their answers, and act on them.
import ./session_helpers { bob_waits, complaint, finished, size_of, transcript }
import ./workload { in_step }

test "a named item is the one that was answered after the wait, and an empty one skips its lines" {
  text = """
    create queue jobs
    create set done
    ann: begin
    ann: add jobs 'a job'
    ann: add jobs other
    bob: begin
    bob: take-first jobs as job
    bob: add done the job as new
    bob: take-first jobs as "the next"
    bob: add done the "the next" as second
    ann: take-first jobs as job
    ann: commit
    cy: begin
    cy: size done as n
    bob: commit
    cy: commit
    """
  expect transcript(text) == """
    created queue jobs
    created set done
    ann: add jobs 'a job' -> ok
    ann: add jobs other -> ok
    bob: take-first jobs waits (it would answer item 'a job')
      for ann: add jobs 'a job' -> ok (line 4), as there may be no other copy
    ann: take-first jobs -> item 'a job'
    bob: take-first jobs waits (it would answer item other)
      for ann: take-first jobs -> item 'a job' (line 11), as the order decides which item is at the front
    ann: committed
    bob: take-first jobs -> item other
    bob: add done other -> yes
    bob: take-first jobs -> empty
    bob: add done the 'the next' as second skipped
    cy: size done waits (it would answer 1)
      for bob: add done other -> yes (line 8), as the order decides what size is seen
    bob: committed
    cy: size done -> 1
    cy: committed
    """
}

test "a mistake in a name is found when its line is read" {
  for name in ["job", "mine"] {
    expect complaint("{bob_waits}bob: add q the {name} as job")
      == "no earlier line of this transaction names {name}"
  }

  expect complaint("{bob_waits}bob: first q as job\nbob: commit\nbob: begin\nbob: add s the job")
    == "no earlier line of this transaction names job"
  expect complaint("{bob_waits}bob: first q as n") == "n already names an answer"
  expect complaint("{bob_waits}bob: add s the n")
    == "n doesn't name the answer of a first or a take-first"
}

test "a condition is judged on the answer after the wait, and not on what it would have been" {
  text = """
    create bag stock
    create queue orders
    create queue backorders
    shop: begin
    shop: add stock widget
    shop: commit
    ann: begin
    ann: remove stock widget as got
    bob: begin
    bob: remove stock widget as got
    bob: if got is yes then add orders bob
    bob: if got is no then add backorders bob
    bob: commit
    ann: abort
    """
  expect transcript(text) == """
    created bag stock
    created queue orders
    created queue backorders
    shop: add stock widget -> ok
    shop: committed
    ann: remove stock widget -> yes
    bob: remove stock widget waits (it would answer no)
      for ann: remove stock widget -> yes (line 8), as the order decides whether the item is found
    ann: aborted
      undo: add stock widget
    bob: remove stock widget -> yes
    bob: add orders bob -> ok
    bob: if got is no then add backorders bob skipped
    bob: committed
    """
  expect not finished(text).has_forced_abort
}

test "a line that uses a skipped line's name is skipped, and one that runs appears as plain" {
  text = """
    create queue jobs
    create set done
    ann: begin
    ann: add jobs "a job"
    ann: add done the as added
    ann: commit
    bob: begin
    bob: take-first jobs as job
    bob: if job is item "a job" then add done the job as new
    bob: take-first jobs as next
    bob: add done the next as second
    bob: if second is-not yes then add done "not this"
    cy: begin
    cy: contains done 'a job'
    cy: commit
    bob: commit
    """
  expect transcript(text) == """
    created queue jobs
    created set done
    ann: add jobs 'a job' -> ok
    ann: add done the -> yes
    ann: committed
    bob: take-first jobs -> item 'a job'
    bob: add done 'a job' -> yes
    bob: take-first jobs -> empty
    bob: add done the next as second skipped
    bob: if second is-not yes then add done 'not this' skipped
    cy: contains done 'a job' waits (it would answer yes)
      for bob: add done 'a job' -> yes (line 9), as the order decides whether the item is found
    bob: committed
    cy: contains done 'a job' -> yes
    cy: committed
    """
  expect not finished(text).has_forced_abort
}

// Returns whether the test passes on the operation's answer, when s holds x and q holds x and y.
fn passes(operation: Str, test: Str) -> Bool {
  transcript("""
    create set s
    create queue q
    t: begin
    t: add s x as new
    t: add q x
    t: add q y
    t: {operation} as it
    t: if it {test} then abort
    t: commit
    """)
    .ends_with("t: commit skipped")
}

test passes {
  "add q z", "is ok"                        => true
  "add q z", "is-not ok"                    => false
  "add s x", "is no"                        => true
  "remove s x", "is no"                     => false
  "contains q y", "is-not no"               => true
  "count s x", "is 2"                       => false
  "size q", "is 2"                          => true
  "size q", "at-least 2"                    => true
  "size q", "at-least 3"                    => false
  "size q", "below 2"                       => false
  "size q", "below 3"                       => true
  "size q", "below 99999999999999999999"    => true
  "size q", "is 18446744073709551618"       => false
  "first q", "is item x"                    => true
  "first q", "is item y"                    => false
  "take-first q", "is-not empty"            => true
  "if new is yes then size q", "at-least 0" => true
  "if new is no then size q", "at-least 0"  => false
  "if new is no then size q", "is-not 7"    => false
}

test "a test for the wrong sort of answer is a mistake, even if it's held back" {
  command = each("abort", "size q")
  for (operation, test, message) in [
    ("add s y", "is ok", "it is yes or no, and never ok"),
    ("add q y", "is-not yes", "it is ok, and never yes or no"),
    ("contains s y", "below 1", "it is yes or no, and never a number"),
    ("size q", "is empty", "it is a number, and never an item or empty"),
    ("first q", "is 0", "it is an item or empty, and never a number"),
  ] {
    expect complaint("{bob_waits}bob: {operation} as it\nbob: if it {test} then {command}")
      == message
  }
}

test "a conditional abort counts as asked for, and skips the lines up to the next begin" {
  text = """
    create bag stock
    ann: begin retries 3
    ann: add stock bolt
    ann: count stock bolt as n
    ann: if n at-least 2 then abort
    ann: if n below 2 then abort
    ann: add stock nut
    ann: commit
    ann: begin
    ann: size stock as n
    ann: if n is 0 then add stock washer
    ann: commit
    """
  expect transcript(text) == """
    created bag stock
    ann: add stock bolt -> ok
    ann: count stock bolt -> 1
    ann: if n at-least 2 then abort skipped
    ann: aborted
      undo: remove stock bolt
    ann: add stock nut skipped
    ann: commit skipped
    ann: size stock -> 0
    ann: add stock washer -> ok
    ann: committed
    """
  expect not finished(text).has_forced_abort
}

test "a conditional abort doesn't end the transaction as it's written" {
  aborted = "t: begin\nt: size s as n\nt: if n is 0 then abort\n"
  expect complaint(aborted).ends_with("t: aborted")
  expect complaint("{aborted}t: begin") == "t has already begun"
  expect complaint("{aborted}t: size q as n") == "n already names an answer"
  expect complaint("{aborted}t: if m is 0 then size q as m")
    == "no earlier line of this transaction names m"
  expect complaint("{aborted}t: if n below \"007\" then size q as m\nt: abort")
    .ends_with("t: if n below 007 then size q as m skipped\nt: abort skipped")
}

test "of twenty orders for ten widgets, ten commit" {
  stock =
    "create bag stock\ncreate set orders\ns: begin\n{"s: add stock w\n".repeat(10)}s: commit\n"
  order = [
    "t#: begin",
    "t#: remove stock w as got",
    "t#: if got is no then abort",
    "t#: add orders t#",
    "t#: commit",
  ]
  session = finished(stock + in_step(20, order))
  expect size_of(session, "orders") == 10 and size_of(session, "stock") == 0
  expect not session.has_forced_abort
}
