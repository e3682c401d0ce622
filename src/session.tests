fn transcript(text: Str) -> Text {
  var session = Session(Database())
  for index, line in text.lines() {
    match script.parse(line) {
      some(:create(collection, kind)) => session.create(collection, kind)
      some(:in_transaction(name, command)) => session.submit(index + 1, name, command)
      else => panic("not a line for a session")
    }
  }

  session.finish()
  session.take_output().trim_end()
}

test "a wait is explained, and holds back only the waiter's lines" {
  text = """
    create set tags
    ann: begin
    bob: begin
    ann: add tags red
    bob: add tags blue
    bob: size tags
    bob: commit
    bob: begin
    bob: contains tags blue
    bob: commit
    ann: add tags 'dark red'
    ann: abort
    """
  expect transcript(text) == """
    created set tags
    ann: add tags red -> yes
    bob: add tags blue -> yes
    bob: size tags waits (it would answer 2)
      for ann: add tags red -> yes (line 4), as the order decides what size is seen
    ann: add tags 'dark red' -> yes
    ann: aborted
      undo: remove tags 'dark red'
      undo: remove tags red
    bob: size tags -> 1
    bob: committed
    bob: contains tags blue -> yes
    bob: committed
    """
}

test "a deadlock's victim is skipped to its end, and can then begin again" {
  text = """
    create queue jobs
    ann: begin
    bob: begin
    ann: first jobs
    bob: first jobs
    ann: add jobs a
    ann: commit
    bob: add jobs b
    bob: add jobs c
    bob: commit
    bob: begin
    bob: take-first jobs
    bob: commit
    """
  expect transcript(text) == """
    created queue jobs
    ann: first jobs -> empty
    bob: first jobs -> empty
    ann: add jobs a waits (it would answer ok)
      for bob: first jobs -> empty (line 5), as the order decides whether the queue is found empty
    bob: add jobs b waits (it would answer ok)
      for ann: first jobs -> empty (line 4), as the order decides whether the queue is found empty
    bob: aborted to end a deadlock (bob waits for ann waits for bob)
    ann: add jobs a -> ok
    ann: committed
    bob: add jobs c skipped
    bob: commit skipped
    bob: take-first jobs -> item a
    bob: committed
    """
}

test "the end of a script aborts all that's unfinished, and commits nothing" {
  text = "create bag b\nann: begin\nann: add b x\nbob: begin\nbob: remove b x\nbob: commit"
  expect transcript(text) == """
    created bag b
    ann: add b x -> ok
    bob: remove b x waits (it would answer yes)
      for ann: add b x -> ok (line 3), as there may be no other copy
    ann: aborted, as the script ended
      undo: remove b x
    bob: aborted, as the script ended
    bob: commit skipped
    """
}

fn complaint(text: Str) -> Text {
  transcript("create set s\ncreate queue q\n{text}") catch e { e.message }
}

test "a statement that makes no sense is refused" {
  expect complaint("create set s").ends_with("set s exists")
  expect complaint("create bag s") == "s is a set"
  expect complaint("ann: size s") == "ann hasn't begun"
  expect complaint("ann: begin\nann: abort\nann: commit") == "ann hasn't begun"
  expect complaint("ann: begin\nann: begin") == "ann has already begun"
  expect complaint("ann: begin\nann: size t") == "there's no collection t"
  expect complaint("ann: begin\nann: take-first s") == "a set has no take-first"
  expect complaint("ann: begin\nann: remove q x") == "a queue has no remove"
}

test "a named item is the one that was answered after the wait, and an empty one skips its lines" {
  text = """
    create queue jobs
    create set done
    ann: begin
    ann: add jobs 'a job'
    ann: add jobs other
    bob: begin
    bob: take-first jobs as job
    bob: add done the job as new
    bob: take-first jobs as "the next"
    bob: add done the "the next" as second
    ann: take-first jobs as job
    ann: commit
    cy: begin
    cy: size done as n
    bob: commit
    cy: commit
    """
  expect transcript(text) == """
    created queue jobs
    created set done
    ann: add jobs 'a job' -> ok
    ann: add jobs other -> ok
    bob: take-first jobs waits (it would answer item 'a job')
      for ann: add jobs 'a job' -> ok (line 4), as there may be no other copy
    ann: take-first jobs -> item 'a job'
    bob: take-first jobs waits (it would answer item other)
      for ann: take-first jobs -> item 'a job' (line 11), as the order decides which item is at the front
    ann: committed
    bob: take-first jobs -> item other
    bob: add done other -> yes
    bob: take-first jobs -> empty
    bob: add done the 'the next' as second skipped
    cy: size done waits (it would answer 1)
      for bob: add done other -> yes (line 8), as the order decides what size is seen
    bob: committed
    cy: size done -> 1
    cy: committed
    """
}

// Bob's later lines are held back.
const bob_waits = "ann: begin\nann: add s x as mine\nbob: begin\nbob: size s as n\n"

test "a mistake in a name is found when its line is read" {
  for name in ["job", "mine"] {
    expect complaint("{bob_waits}bob: add q the {name} as job")
      == "no earlier line of this transaction names {name}"
  }

  expect complaint("{bob_waits}bob: first q as job\nbob: commit\nbob: begin\nbob: add s the job")
    == "no earlier line of this transaction names job"
  expect complaint("{bob_waits}bob: first q as n") == "n already names an answer"
  expect complaint("{bob_waits}bob: add s the n")
    == "n doesn't name the answer of a first or a take-first"
}

type Client = ann | bob | cy

table Action | text: Str {
  add_a      | "add q a"
  add_b      | "add q b"
  take_first | "take-first q"
  size       | "size q"
  commit     | "commit"
  abort      | "abort"
}

test "a script that ends its transactions gets one outcome for each line" (
  lines: List<(Client, Action)>,
) {
  var text = "create queue q"
  for client in Client.all { text.add("\n{client.name}: begin") }
  for (client, action) in lines {
    text.add("\n{client.name}: {action.text}")
    if action is :commit | :abort { text.add("\n{client.name}: begin") }
  }

  for client in Client.all { text.add("\n{client.name}: commit") }

  output = transcript(text)
  expect not output.contains("as the script ended")
  for client in Client.all {
    outcomes = output.lines()
      .count(line => line.starts_with("{client.name}:") and not line.contains("would answer"))
    expect outcomes == lines.count(line => line.0 == client) + 1
  }
}
