// Reads the lines of a script. Words are split and quoted as in a shell, and # begins a comment.
import shlex
import ./operation { Answer, Kind, Operation, Verb }

pub type Test = equals(Answer) | differs(Answer) | at_least(Int) | below(Int)

// `wording` is the test as it's written, for printing.
pub data Condition { name: Text, test: Test, wording: Text }

// An operation as it's written. The optional parts are boxed, so that plain lines stay small while
// they're held back.
pub data Call {
  collection: Text,
  operation: Operation,
  item_name: Box<Text>? = none,    // from `the NAME`, which stands in for the operation's item
  answer_name: Box<Text>? = none,  // from `as NAME`
  condition: Box<Condition>? = none,
}

// `digits` is the count as it's written, for printing.
pub data RetryLimit { count: Int, digits: Text }

pub type Command = begin(RetryLimit?) | perform(Call) | abort_if(Condition) | commit | abort

pub data Line { number: Int, command: Command }

pub type Statement =
  | create(collection: Text, kind: Kind)
  | drop(collection: Text)
  | in_transaction(name: Text, command: Command)
  | checkpoint
  | crash

pub data ScriptError { message: Text }

// Returns none for a line that's blank or only a comment.
pub fn parse(line: [u8]) -> Statement? {
  // A shell word can't hold one, so `quote` would have no way to write it.
  if line.has(0) { fail ScriptError { message: "the line has a NUL byte" } }

  text = line.utf8() else fail ScriptError { message: "the line isn't UTF-8" }
  words = shlex.split(text, skip_comments: true)
    else fail ScriptError { message: "a quote or an escape is unfinished or invalid" }

  match words {
    [] => none
    ["checkpoint"] => :checkpoint
    ["crash"] => :crash
    ["create", kind, name] if Kind.from_name(kind) is some(known) => :create(name, known)
    ["create", ..] => fail expected("create set|bag|queue COLLECTION")
    ["drop", name] => :drop(name)
    ["drop", ..] => fail expected("drop COLLECTION")
    [label, _, ..] if label.strip_suffix(":") is some(name) and not name.is_empty() => {
      :in_transaction(name, parse_command(words[1], words[2..]))
    }
    else => fail expected("create, drop, checkpoint, crash, or NAME: and a command")
  }
}

fn parse_command(word: Str, arguments: [Text]) -> Command {
  if word == "begin" and arguments is ["retries", ..] {
    return :begin(parse_limit(arguments[1..]) else fail expected("begin retries N"))
  }

  if boundary(word) is some(command) {
    if not arguments.is_empty() { fail expected("nothing after {word}") }
    return command
  }

  if word == "if" { return parse_conditional(arguments) }

  verb = verb_for(word) else fail expected(
    "one of begin, commit, abort, {Verb.all.map(verb => verb.word).join(", ")}, if"
  )

  :perform(parse_call(verb, arguments))
}

fn verb_for(word: Str) -> Verb? { Verb.all.first_where(verb => verb.word == word) }

// Each of a verb's forms has its own number of words, so `the` and `as` can still be items.
fn parse_call(verb: Verb, arguments: [Text]) -> Call {
  collection = arguments.first() else fail expected_call(verb, arguments)
  var call = Call { collection, operation: Operation { verb } }, rest = arguments[1..]
  if verb.takes_item {
    if rest is ["the", _] | ["the", _, _, _] {
      call.item_name = Box.of(rest[1])
      rest = rest[2..]
    } else {
      call.operation.item = rest.first() else fail expected_call(verb, arguments)
      rest = rest[1..]
    }
  }

  match rest {
    [] => {}
    ["as", name] => call.answer_name = Box.of(name)
    else => fail expected_call(verb, arguments)
  }

  call
}

// Names are only brought up if the line seems to use one.
fn expected_call(verb: Verb, arguments: [Text]) -> ScriptError {
  var form = "{verb.word} COLLECTION"
  if verb.takes_item {
    form.add(if arguments.has("the") { " ITEM|the NAME" } else { " ITEM" })
  }

  if arguments.has("as") { form.add(" [as NAME]") }
  expected(form)
}

// Takes the words after `if`. `then` is found by its place, since it can also be a name or an item.
fn parse_conditional(words: [Text]) -> Command {
  then_at = if words is [_, _, "item", ..] { 4 } else { 3 }
  if words.size < then_at + 2 or words[then_at] != "then" {
    fail expected("if NAME TEST then COMMAND")
  }

  condition = Condition {
    name: words[0],
    test: parse_test(words[1..then_at])
      else fail expected("is ANSWER, is-not ANSWER, at-least N or below N"),
    wording: words[1..then_at].map(word => quote(word)).join(" "),
  }

  command = words[then_at + 1..]
  if command is ["abort"] { return :abort_if(condition) }
  verb = verb_for(command[0]) else fail expected("an operation, or just abort, after then")
  :perform(Call { ..parse_call(verb, command[1..]), condition: Box.of(condition) })
}

fn parse_test(words: [Text]) -> Test? {
  match words {
    ["is", ..] => :equals(try parse_answer(words[1..]))
    ["is-not", ..] => :differs(try parse_answer(words[1..]))
    ["at-least", digits] => :at_least(try parse_number(digits))
    ["below", digits] => :below(try parse_number(digits))
    else => none
  }
}

fn parse_answer(words: [Text]) -> Answer? {
  match words {
    ["ok"] => :ok
    ["yes"] => :yes
    ["no"] => :no
    ["empty"] => :empty
    ["item", item] => :item(item)
    [digits] => :number(try parse_number(digits))
    else => none
  }
}

fn parse_limit(words: [Text]) -> RetryLimit? {
  [digits] = words else return none
  RetryLimit { count: try parse_number(digits), digits }
}

// Nothing is ever counted up to the largest Int, so any larger number acts just as that one does.
fn parse_number(digits: Str) -> Int? {
  if digits.is_empty() or not digits.bytes.all(byte => byte.is_digit()) { return none }
  digits.parse_digits(10) else Int.max_value()
}

table boundary(word: Str) -> Command? {
  "begin"  => :begin(none)
  "commit" => :commit
  "abort"  => :abort
  else     => none
}

fn expected(form: Str) -> ScriptError { ScriptError { message: "expected {form}" } }

// Writes a name or an item as one word that a script would read back, and that's safe to print.
pub fn quote(word: Str) -> Text {
  if not word.chars.any(c => c.is_unsafe_to_print()) { return shlex.quote(word) }

  var quoted = "$'"
  for c in word.chars {
    if c.is_unsafe_to_print() or c is '\'' | '\\' {
      for byte in "{c}".bytes { quoted.add("\\x{byte.hex(2)}") }
    } else {
      quoted.push_char(c)
    }
  }

  quoted + "'"
}
