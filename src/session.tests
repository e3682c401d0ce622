// Scripts that wait: how that's explained, the order in which lines then run, and how they end.
import ./session_helpers { complaint, transcript }

test "a wait is explained, and holds back only the waiter's lines" {
  text = """
    create set tags
    ann: begin
    bob: begin
    ann: add tags red
    bob: add tags blue
    bob: size tags
    bob: commit
    bob: begin
    bob: contains tags blue
    bob: commit
    ann: add tags 'dark red'
    ann: abort
    """
  expect transcript(text) == """
    created set tags
    ann: add tags red -> yes
    bob: add tags blue -> yes
    bob: size tags waits (it would answer 2)
      for ann: add tags red -> yes (line 4), as the order decides what size is seen
    ann: add tags 'dark red' -> yes
    ann: aborted
      undo: remove tags 'dark red'
      undo: remove tags red
    bob: size tags -> 1
    bob: committed
    bob: contains tags blue -> yes
    bob: committed
    """
}

test "a take waits for the front of a queue, and an add for every add of another item" {
  text = """
    create queue jobs
    s: begin
    s: add jobs a
    s: add jobs b
    s: commit
    ann: begin
    bob: begin
    cy: begin
    ann: take-first jobs
    ann: add jobs c
    bob: add jobs c
    cy: add jobs d
    cy: commit
    bob: take-first jobs
    bob: commit
    ann: abort
    """
  expect transcript(text) == """
    created queue jobs
    s: add jobs a -> ok
    s: add jobs b -> ok
    s: committed
    ann: take-first jobs -> item a
    ann: add jobs c -> ok
    bob: add jobs c -> ok
    cy: add jobs d waits (it would answer ok)
      for ann: add jobs c -> ok (line 10), as the order decides which item is queued first
      for bob: add jobs c -> ok (line 11), as the order decides which item is queued first
    bob: take-first jobs waits (it would answer item b)
      for ann: take-first jobs -> item a (line 9), as the order decides which item is at the front
    ann: aborted
      undo: pop-back jobs c
      undo: push-front jobs a
    bob: take-first jobs -> item a
    bob: committed
    cy: add jobs d -> ok
    cy: committed
    """
}

test "a wait for a spare copy becomes a wait for the remove that took the last one" {
  text = """
    create bag stock
    s: begin
    s: add stock nut
    s: commit
    ann: begin
    bob: begin
    cy: begin
    ann: add stock nut
    bob: remove stock nut
    cy: remove stock nut
    cy: commit
    ann: abort
    bob: commit
    """
  expect transcript(text) == """
    created bag stock
    s: add stock nut -> ok
    s: committed
    ann: add stock nut -> ok
    bob: remove stock nut -> yes
    cy: remove stock nut waits (it would answer yes)
      for ann: add stock nut -> ok (line 8), as there may be no other copy
    ann: aborted
      undo: remove stock nut
    cy: remove stock nut waits (it would answer no)
      for bob: remove stock nut -> yes (line 9), as the order decides whether the item is found
    bob: committed
    cy: remove stock nut -> no
    cy: committed
    """
}

test "readers that one commit frees all run before any of them commits" {
  text = """
    create set s
    w: begin
    w: add s x
    t0: begin
    t0: contains s x
    t0: commit
    t1: begin
    t1: contains s x
    t1: commit
    t2: begin
    t2: contains s x
    t2: commit
    w: commit
    """
  expect transcript(text) == """
    created set s
    w: add s x -> yes
    t0: contains s x waits (it would answer yes)
      for w: add s x -> yes (line 3), as the order decides whether the item is found
    t1: contains s x waits (it would answer yes)
      for w: add s x -> yes (line 3), as the order decides whether the item is found
    t2: contains s x waits (it would answer yes)
      for w: add s x -> yes (line 3), as the order decides whether the item is found
    w: committed
    t0: contains s x -> yes
    t1: contains s x -> yes
    t2: contains s x -> yes
    t0: committed
    t1: committed
    t2: committed
    """
}

test "a writer in a line of readers waits for those before it, and those after it" {
  text = """
    create set s
    w: begin
    w: add s x
    a: begin
    a: contains s x
    a: commit
    b: begin
    b: remove s x
    c: begin
    c: contains s x
    c: commit
    w: commit
    b: commit
    """
  expect transcript(text) == """
    created set s
    w: add s x -> yes
    a: contains s x waits (it would answer yes)
      for w: add s x -> yes (line 3), as the order decides whether the item is found
    b: remove s x waits (it would answer yes)
      for w: add s x -> yes (line 3), as the order decides whether the item is found
    c: contains s x waits (it would answer yes)
      for w: add s x -> yes (line 3), as the order decides whether the item is found
    w: committed
    a: contains s x -> yes
    b: remove s x waits (it would answer yes)
      for a: contains s x -> yes (line 5), as the order decides whether the item is found
    c: contains s x -> yes
    b: remove s x waits (it would answer yes)
      for c: contains s x -> yes (line 10), as the order decides whether the item is found
    a: committed
    c: committed
    b: remove s x -> yes
    b: committed
    """
}

test "adds of different items all go ahead once a size has ended" {
  text = """
    create set s
    w: begin
    w: size s
    t0: begin
    t0: add s 0
    t0: commit
    t1: begin
    t1: add s 1
    t1: commit
    t2: begin
    t2: add s 2
    t2: commit
    w: commit
    """
  expect transcript(text) == """
    created set s
    w: size s -> 0
    t0: add s 0 waits (it would answer yes)
      for w: size s -> 0 (line 3), as the order decides what size is seen
    t1: add s 1 waits (it would answer yes)
      for w: size s -> 0 (line 3), as the order decides what size is seen
    t2: add s 2 waits (it would answer yes)
      for w: size s -> 0 (line 3), as the order decides what size is seen
    w: committed
    t0: add s 0 -> yes
    t1: add s 1 -> yes
    t2: add s 2 -> yes
    t0: committed
    t1: committed
    t2: committed
    """
}

test "a size waits for the last of its writers, and isn't explained again as each ends" {
  text = """
    create set s
    t0: begin
    t0: add s 0
    t1: begin
    t1: add s 1
    t2: begin
    t2: add s 2
    r: begin
    r: size s
    r: commit
    t0: commit
    t1: abort
    t2: commit
    """
  expect transcript(text) == """
    created set s
    t0: add s 0 -> yes
    t1: add s 1 -> yes
    t2: add s 2 -> yes
    r: size s waits (it would answer 3)
      for t0: add s 0 -> yes (line 3), as the order decides what size is seen
      for t1: add s 1 -> yes (line 5), as the order decides what size is seen
      for t2: add s 2 -> yes (line 7), as the order decides what size is seen
    t0: committed
    t1: aborted
      undo: remove s 1
    t2: committed
    r: size s -> 2
    r: committed
    """
}

test "the end of a script aborts all that's unfinished, and commits nothing" {
  text = "create bag b\nann: begin\nann: add b x\nbob: begin\nbob: remove b x\nbob: commit"
  expect transcript(text) == """
    created bag b
    ann: add b x -> ok
    bob: remove b x waits (it would answer yes)
      for ann: add b x -> ok (line 3), as there may be no other copy
    ann: aborted, as the script ended
      undo: remove b x
    bob: aborted, as the script ended
    bob: commit skipped
    """
}

test "a statement that makes no sense is refused" {
  expect complaint("create set s").ends_with("set s exists")
  expect complaint("create bag s") == "s is a set"
  expect complaint("ann: size s") == "ann hasn't begun"
  expect complaint("ann: begin\nann: abort\nann: commit") == "ann hasn't begun"
  expect complaint("ann: begin\nann: begin") == "ann has already begun"
  expect complaint("ann: begin\nann: size t") == "there's no collection t"
  expect complaint("ann: begin\nann: take-first s") == "a set has no take-first"
  expect complaint("ann: begin\nann: remove q x") == "a queue has no remove"
}

type Client = ann | bob | cy

table Action | text: Str {
  add_a      | "add q a"
  add_b      | "add q b"
  take_first | "take-first q"
  size       | "size q"
  commit     | "commit"
  abort      | "abort"
}

test "a script that ends its transactions gets one outcome for each line" (
  lines: List<(Client, Action)>,
) {
  var text = "create queue q"
  for client in Client.all { text.add("\n{client.name}: begin") }
  for (client, action) in lines {
    text.add("\n{client.name}: {action.text}")
    if action is :commit | :abort { text.add("\n{client.name}: begin") }
  }

  for client in Client.all { text.add("\n{client.name}: commit") }

  output = transcript(text)
  expect not output.contains("as the script ended")
  for client in Client.all {
    outcomes = output.lines()
      .count(line => line.starts_with("{client.name}:") and not line.contains("would answer"))
    expect outcomes == lines.count(line => line.0 == client) + 1
  }
}
