fn adding(item: Str) -> Statement {
  :in_transaction("ann", :perform(Call {
    collection: "c",
    operation: Operation { verb: :add, item },
  }))
}

expect parse("  # only a comment") is none
expect parse("create bag stock") == :create("stock", :bag)
expect parse("drop 'batch 1'") == :drop("batch 1")
expect parse("drop: begin") == :in_transaction("drop", :begin(none))
expect parse("ann: begin  # why") == :in_transaction("ann", :begin(none))
expect parse("ann: add c 'two words'") == adding("two words")

expect parse("ann: take-first c") == :in_transaction("ann", :perform(Call {
  collection: "c",
  operation: Operation { verb: :take_first },
}))

fn complaint(line: [u8]) -> Text {
  _ = parse(line) catch e { return e.message }
  "none"
}

test "a line that's wrong says what was expected" {
  expect complaint("create list c") == "expected create set|bag|queue COLLECTION"
  expect complaint(each("drop", "drop a b", "drop set a")) == "expected drop COLLECTION"
  expect complaint("ann: add c") == "expected add COLLECTION ITEM"
  expect complaint(each("ann: size", "ann: size c x")) == "expected size COLLECTION"
  expect complaint("ann: commit now") == "expected nothing after commit"
  expect complaint("ann: pop c").starts_with("expected one of begin, commit, abort, add,")
  expect complaint(each("ann begin", "ann:", ": begin")).ends_with("or NAME: and a command")
  expect complaint("ann: add c 'open") == "a quote or an escape is unfinished or invalid"
  expect complaint([0xff]) == "the line isn't UTF-8"
}

// Returns the item, the name that stands in for it and the answer's name, with - for a missing
// name.
fn parts(command: Str) -> Text {
  some(:in_transaction(_, :perform(call))) = parse("ann: {command}") else panic("not an operation")
  "{call.operation.item},{call.item_name?.value else "-"},{call.answer_name?.value else "-"}"
}

test parts {
  "add c x as n"       => "x,-,n"
  "add c the job"      => ",job,-"
  "add c the job as n" => ",job,n"
  "add c the"          => "the,-,-"
  "add c as"           => "as,-,-"
  "add as n"           => "n,-,-"
  "add the the"        => "the,-,-"
  "add c the as n"     => "the,-,n"
  "add c as as as"     => "as,-,as"
  "add c the as"       => ",as,-"
  "add c the as as n"  => ",as,n"
  "size as"            => ",-,-"
  "size c as the"      => ",-,the"
}

test "a malformed name says what was expected" {
  expect complaint(each("ann: add c as n", "ann: add c x as", "ann: add c x as n m"))
    == "expected add COLLECTION ITEM [as NAME]"
  expect complaint("ann: add c the a b") == "expected add COLLECTION ITEM|the NAME"
  expect complaint("ann: size c the n") == "expected size COLLECTION"
  expect complaint("ann: size as n") == "expected size COLLECTION [as NAME]"
  expect complaint("ann: commit as n") == "expected nothing after commit"
}

fn test_in(words: Str) -> Test {
  some(:in_transaction(_, :abort_if(condition))) =
    parse("ann: if then {words} then abort") else panic("not a conditional abort")
  condition.test
}

test test_in {
  "is ok"             => :equals(:ok)
  "is yes"            => :equals(:yes)
  "is-not no"         => :differs(:no)
  "is 3"              => :equals(:number(3))
  "is empty"          => :equals(:empty)
  "is item empty"     => :equals(:item("empty"))
  "is item then"      => :equals(:item("then"))
  "is-not item 'a b'" => :differs(:item("a b"))
  "at-least 0"        => :at_least(0)
  "below 010"         => :below(10)
}

test "a malformed condition says what was expected" {
  for words in [
    "",
    "n is 1",
    "n is 1 then",
    "n is 1 abort",
    "n is item then abort",
    "n is 1 2 then abort",
  ] {
    expect complaint("ann: if {words}") == "expected if NAME TEST then COMMAND"
  }

  for words in [
    "above 1", "is maybe", "is -1", "below +1", "below ''", "at-least 1.5", "below item 1",
  ] {
    expect complaint("ann: if n {words} then abort")
      == "expected is ANSWER, is-not ANSWER, at-least N or below N"
  }

  for words in ["commit", "begin", "abort as m", "if n is 1 then abort"] {
    expect complaint("ann: if n is 1 then {words}")
      == "expected an operation, or just abort, after then"
  }

  expect complaint("ann: if n is 1 then add c") == "expected add COLLECTION ITEM"
}

test "retries are a whole number from 0" {
  expect parse("ann: begin retries 0")
    == :in_transaction("ann", :begin(RetryLimit { count: 0, digits: "0" }))
  expect complaint("ann: begin retries {each("", "-1", "+1", "x", "1 2")}")
    == "expected begin retries N"
}

fn check_quoting(item: Str) {
  if item.bytes.has(0) {
    expect complaint("ann: add c {item}") == "the line has a NUL byte"
  } else {
    expect parse("ann: add c {quote(item)}") == adding(item)
  }

  expect not quote(item).chars.any(c => c.is_unsafe_to_print())
}

test "a quoted item reads back, and is safe to print" (item: Text) { check_quoting(item) }

test "awkward items" {
  check_quoting(each("", "#", "it's", "a\nb", "\u{1b}[0m", "\\\t'f", "\u{202e}é", "\0"))
}
