fn adding(item: Str) -> Statement {
  :in_transaction("ann", :perform("c", Operation { verb: :add, item }))
}

expect parse("  # only a comment") is none
expect parse("create bag stock") == :create("stock", :bag)
expect parse("ann: begin  # why") == :in_transaction("ann", :begin)
expect parse("ann: add c 'two words'") == adding("two words")

expect parse("ann: take-first c")
  == :in_transaction("ann", :perform("c", Operation { verb: :take_first }))

fn complaint(line: [u8]) -> Text {
  _ = parse(line) catch e { return e.message }
  "none"
}

test "a line that's wrong says what was expected" {
  expect complaint("create list c") == "expected create set|bag|queue COLLECTION"
  expect complaint("ann: add c") == "expected add COLLECTION ITEM"
  expect complaint("ann: size c x") == "expected size COLLECTION"
  expect complaint("ann: commit now") == "expected nothing after commit"
  expect complaint("ann: pop c").starts_with("expected one of begin, commit, abort, add,")
  expect complaint(each("ann begin", "ann:", ": begin")).ends_with("or NAME: and a command")
  expect complaint("ann: add c 'open") == "a quote or an escape is unfinished or invalid"
  expect complaint([0xff]) == "the line isn't UTF-8"
}

fn check_quoting(item: Str) {
  if item.bytes.has(0) {
    expect complaint("ann: add c {item}") == "the line has a NUL byte"
  } else {
    expect parse("ann: add c {quote(item)}") == adding(item)
  }

  expect not quote(item).chars.any(c => c.is_unsafe_to_print())
}

test "a quoted item reads back, and is safe to print" (item: Text) { check_quoting(item) }

test "awkward items" {
  check_quoting(each("", "#", "it's", "a\nb", "\u{1b}[0m", "\\\t'f", "\u{202e}é", "\0"))
}
