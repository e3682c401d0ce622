// When a drop is refused, and for whom.
import ./session_helpers { bob_waits, transcript }

// Returns what the script's drops print, when it starts with the set s and the queue q.
fn drops(text: Str) -> List<Text> {
  transcript("create set s\ncreate queue q\n{text}")
    .lines()
    .filter(line => line.cut(' ').0 is "dropped" | "kept" | "no")
    .map(line => Text(line))
}

const dropped = "dropped queue q"
const kept_for_bob = "kept queue q, as bob may still use it"

test "a drop says who is in its way, and goes through once they have ended" {
  text = """
    create set s
    create queue q
    create bag b
    ann: begin
    ann: size b
    ann: add s x
    bob: begin
    bob: count s x
    bob: first q
    bob: commit
    drop b
    drop q
    ann: commit
    drop b
    drop q
    create set s
    """
  expect transcript(text) == """
    created set s
    created queue q
    created bag b
    ann: size b -> 0
    ann: add s x -> yes
    bob: count s x waits (it would answer 1)
      for ann: add s x -> yes (line 6), as the order decides whether the item is found
    kept bag b, as ann is using it
    kept queue q, as bob may still use it
    ann: committed
    bob: count s x -> 1
    bob: first q -> empty
    bob: committed
    dropped bag b
    dropped queue q
    set s exists
    """
}

test "a queue that an unfinished transaction has drained is kept, so that it can be undone" {
  drained = "t: begin\nt: add q x\ndrop q\nt: commit\n'a b:' begin\n'a b:' take-first q\ndrop q"
  (not_empty, in_use) = ("kept queue q, as it isn't empty", "kept queue q, as 'a b' is using it")
  expect drops("{drained}\n'a b:' abort\ndrop q") == [not_empty, in_use, not_empty]
  expect drops("{drained}\n'a b:' commit\ndrop q") == [not_empty, in_use, dropped]
}

test "a collection is kept for a transaction that has only looked at it, and for no other" {
  expect drops("ann: begin\nann: size s\ndrop s\ndrop q\nann: commit\ndrop s")
    == ["kept set s, as ann is using it", dropped, "dropped set s"]
}

test "a collection is kept for a line that's held back, even in a later transaction" {
  lines = each("bob: first q", "bob: commit\nbob: begin\nbob: first q")
  expect drops("{bob_waits}{lines}\nbob: commit\ndrop q\nann: commit\ndrop q")
    == [kept_for_bob, dropped]
  expect drops("{bob_waits}bob: if n is 9 then first q\ndrop q\nann: commit\ndrop q")
    == [kept_for_bob, dropped]
  expect drops("{bob_waits}bob: add s q\ndrop q") == [dropped]
}

// After bob's `size s`, this makes him a victim.
const bob_loses = "ann: begin\nann: size s\nann: add s a\nbob: add s b\n"

test "a collection is kept for a victim that will retry, though it holds no locks" {
  rest = "bob: size s\nbob: add q x\n{bob_loses}bob: commit\ndrop q\nann: commit\ndrop q"
  expect drops("bob: begin retries 1\n{rest}") == [kept_for_bob, "kept queue q, as it isn't empty"]
  expect drops("bob: begin retries 0\n{rest}") == [dropped, "no collection q to drop"]
}

test "a skipped line keeps its collection only while a retry could run it" {
  rest = """
    bob: size s as n
    bob: if n is 9 then first q
    drop q
    {bob_loses}drop q
    ann: commit
    drop q
    """
  expect drops("bob: begin retries 2\n{rest}") == [kept_for_bob, kept_for_bob, kept_for_bob]
  expect drops("bob: begin retries 1\n{rest}") == [kept_for_bob, kept_for_bob, dropped]
  expect drops("bob: {each("begin", "begin retries 0")}\n{rest}")[0] == dropped
}

test "of several who could retry a line, a drop names the first to begin, and not to reach it" {
  text = """
    bob: begin retries 1
    cy: begin retries 1
    cy: size s as n
    cy: if n is 9 then first q
    bob: size s as n
    bob: if n is 9 then first q
    drop q
    bob: commit
    drop q
    """
  expect drops(text) == [kept_for_bob, "kept queue q, as cy may still use it"]
}
