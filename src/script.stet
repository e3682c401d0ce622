// Reads the lines of a script. Words are split and quoted as in a shell, and # begins a comment.
import shlex
import ./operation { Kind, Operation, Verb }

// An operation as it's written.
pub data Call {
  collection: Text,
  operation: Operation,
  item_name: Text? = none,    // from `the NAME`, which stands in for the operation's item
  answer_name: Text? = none,  // from `as NAME`
}

pub type Command = begin | perform(Call) | commit | abort

pub type Statement =
  | create(collection: Text, kind: Kind)
  | in_transaction(name: Text, command: Command)
  | checkpoint
  | crash

pub data ScriptError { message: Text }

// Returns none for a line that's blank or only a comment.
pub fn parse(line: [u8]) -> Statement? {
  // A shell word can't hold one, so `quote` would have no way to write it.
  if line.has(0) { fail ScriptError { message: "the line has a NUL byte" } }

  text = line.utf8() else fail ScriptError { message: "the line isn't UTF-8" }
  words = shlex.split(text, skip_comments: true)
    else fail ScriptError { message: "a quote or an escape is unfinished or invalid" }

  match words {
    [] => none
    ["checkpoint"] => :checkpoint
    ["crash"] => :crash
    ["create", kind, name] if Kind.from_name(kind) is some(known) => :create(name, known)
    ["create", ..] => fail expected("create set|bag|queue COLLECTION")
    [label, _, ..] if label.strip_suffix(":") is some(name) and not name.is_empty() => {
      :in_transaction(name, parse_command(words[1], words[2..]))
    }
    else => fail expected("create, checkpoint, crash, or NAME: and a command")
  }
}

fn parse_command(word: Str, arguments: [Text]) -> Command {
  if boundary(word) is some(command) {
    if not arguments.is_empty() { fail expected("nothing after {word}") }
    return command
  }

  verb = Verb.all.first_where(verb => verb.word == word)
    else fail expected("one of begin, commit, abort, {Verb.all.map(verb => verb.word).join(", ")}")

  :perform(parse_call(verb, arguments) else fail expected(call_form(verb, arguments)))
}

// Each of a verb's forms has its own number of words, so `the` and `as` can still be items.
fn parse_call(verb: Verb, arguments: [Text]) -> Call? {
  var call = Call { collection: try arguments.first(), operation: Operation { verb } }
  var rest = arguments[1..]
  if verb.takes_item {
    if rest is ["the", _] | ["the", _, _, _] {
      call.item_name = rest[1]
      rest = rest[2..]
    } else {
      call.operation.item = try rest.first()
      rest = rest[1..]
    }
  }

  match rest {
    [] => {}
    ["as", name] => call.answer_name = name
    else => return none
  }

  call
}

// Names are only brought up if the line seems to use one.
fn call_form(verb: Verb, arguments: [Text]) -> Text {
  var form = "{verb.word} COLLECTION"
  if verb.takes_item {
    form.add(if arguments.has("the") { " ITEM|the NAME" } else { " ITEM" })
  }

  if arguments.has("as") { form.add(" [as NAME]") }
  form
}

table boundary(word: Str) -> Command? {
  "begin"  => :begin
  "commit" => :commit
  "abort"  => :abort
  else     => none
}

fn expected(form: Str) -> ScriptError { ScriptError { message: "expected {form}" } }

// Writes a name or an item as one word that a script would read back, and that's safe to print.
pub fn quote(word: Str) -> Text {
  if not word.chars.any(c => c.is_unsafe_to_print()) { return shlex.quote(word) }

  var quoted = "$'"
  for c in word.chars {
    if c.is_unsafe_to_print() or c is '\'' | '\\' {
      for byte in "{c}".bytes { quoted.add("\\x{byte.hex(2)}") }
    } else {
      quoted.push_char(c)
    }
  }

  quoted + "'"
}
