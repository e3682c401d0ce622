// The words in which events and stores are printed.
import ./change { Action, Change }
import ./collection { Run }
import ./conflict { Clash }
import ./database { Database, Record, Undo }
import ./engine { AbortCause, Event, Request }
import ./log_format { Contents }
import ./operation { Answer, Kind, Operation }
import ./retries { Retry }
import ./script { Call, Command, Condition, quote }
import ./store { Recovery }

pub fn add_event(edit output: Text, event: Event) {
  match event {
    :answered(name, step) => {
      output.add("{quote(name)}: {request_text(step.request)} -> {answer_text(step.answer)}\n")
    }
    :waiting(name, step, reasons) => {
      output.add("{quote(name)}: {request_text(step.request)} waits")
      output.add(" (it would answer {answer_text(step.answer)})\n")
      for reason in reasons {
        held = reason.step
        output.add("  for {quote(reason.holder)}: {request_text(held.request)}")
        output.add(" -> {answer_text(held.answer)} (line {held.request.line}),")
        output.add(" as {clash_text(reason.clash)}\n")
      }
    }
    :committed(name) => output.add("{quote(name)}: committed\n")
    :aborted(name, cause, undone) => {
      output.add("{quote(name)}: {abort_text(cause)}\n")
      for undo in undone { output.add("{undo_line(undo)}\n") }
    }
  }
}

pub fn add_skipped(edit output: Text, name: Str, command: Command) {
  output.add("{quote(name)}: {command_text(command)} skipped\n")
}

pub fn add_will_retry(edit output: Text, retry: Retry, other: Str) {
  digits = retry.limit.digits
  limit = digits[digits.skip(0, "0")..]
  output.add("  will retry ({retry.number} of {limit}) after {quote(other)}\n")
}

pub fn add_retrying(edit output: Text, name: Str) { output.add("{quote(name)}: retrying\n") }

pub fn add_created(edit output: Text, collection: Str, kind: Kind) {
  output.add("created {kind.name} {quote(collection)}\n")
}

pub fn add_existing(edit output: Text, collection: Str, kind: Kind) {
  output.add("{kind.name} {quote(collection)} exists\n")
}

pub fn add_dropped(edit output: Text, collection: Str, kind: Kind) {
  output.add("dropped {kind.name} {quote(collection)}\n")
}

pub fn add_nothing_to_drop(edit output: Text, collection: Str) {
  output.add("no collection {quote(collection)} to drop\n")
}

// Why a drop is refused.
pub type KeepReason = not_empty | used_by(transaction: Text) | needed_by(client: Text)

pub fn add_kept(edit output: Text, collection: Str, kind: Kind, reason: KeepReason) {
  output.add("kept {kind.name} {quote(collection)}, as {keep_text(reason)}\n")
}

fn keep_text(reason: KeepReason) -> Text {
  match reason {
    :not_empty => "it isn't empty"
    :used_by(name) => "{quote(name)} is using it"
    :needed_by(name) => "{quote(name)} may still use it"
  }
}

table clash_text(clash: Clash) -> Str {
  :size       => "the order decides what size is seen"
  :presence   => "the order decides whether the item is found"
  :copies     => "the order decides how many copies are counted"
  :order      => "the order decides which item is queued first"
  :front      => "the order decides which item is at the front"
  :emptiness  => "the order decides whether the queue is found empty"
  :added_copy => "there may be no other copy"
  :seen_copy  => "this may be the last copy"
  :seen_front => "another item may come to the front"
}

fn abort_text(cause: AbortCause) -> Text {
  match cause {
    :requested => "aborted"
    :left_unfinished => "aborted, as the script ended"
    :deadlock(cycle) =>
      "aborted to end a deadlock ({cycle.map(name => quote(name)).join(" waits for ")})"
  }
}

fn answer_text(answer: Answer) -> Text {
  match answer {
    :ok => "ok"
    :yes => "yes"
    :no => "no"
    :number(number) => "{number}"
    :item(item) => "item {quote(item)}"
    :empty => "empty"
  }
}

fn request_text(request: Request) -> Text { operation_text(request.collection, request.operation) }

fn operation_text(collection: Str, operation: Operation) -> Text {
  if not operation.verb.takes_item { return "{operation.verb.word} {quote(collection)}" }
  "{operation.verb.word} {quote(collection)} {quote(operation.item)}"
}

fn condition_text(condition: Condition) -> Text {
  "if {quote(condition.name)} {condition.wording} then"
}

fn call_text(call: Call) -> Text {
  var text = match call.item_name {
    some(name) => "{call.operation.verb.word} {quote(call.collection)} the {quote(name)}"
    none => operation_text(call.collection, call.operation)
  }

  if call.answer_name is some(name) { text.add(" as {quote(name)}") }
  if call.condition is some(condition) { "{condition_text(condition)} {text}" } else { text }
}

// Returns all of a command's words, as they're written.
fn command_text(command: Command) -> Text {
  match command {
    :begin(none) => "begin"
    :begin(some(limit)) => "begin retries {limit.digits}"
    :perform(call) => call_text(call)
    :abort_if(condition) => "{condition_text(condition)} abort"
    :commit => "commit"
    :abort => "abort"
  }
}

table action_word(action: Action) -> Str {
  :add        => "add"
  :remove     => "remove"
  :push_back  => "push-back"
  :pop_back   => "pop-back"
  :push_front => "push-front"
  :pop_front  => "pop-front"
}

fn change_text(collection: Str, change: Change) -> Text {
  "{action_word(change.action)} {quote(collection)} {quote(change.item)}"
}

fn undo_line(undo: Undo) -> Text { "  undo: {change_text(undo.collection, undo.inverse)}" }

pub fn recovery_lines(recovery: Recovery) -> List<Text> {
  var lines = List<Text>()
  if recovery.torn_end is some(torn_end) {
    lines.push("recovery: dropped {torn_text(torn_end.size)}")
    lines.push("recovery: kept the old log as {torn_end.kept_as}")
  }

  for rollback in recovery.rollbacks {
    lines.push("recovery: aborted {quote(rollback.transaction)}")
    lines.append(rollback.undone.map(undo_line))
  }

  lines
}

// Returns a line for each collection, by name. A queue's items are in order, and others' are
// sorted.
pub fn database_text(database: Database) -> Text {
  var text = ""
  for name in database.collections.keys().sorted() {
    collection = database.collections[name]
    var runs = collection.runs()
    if collection.kind is not :queue { runs.sort_by(run => run.item[..]) }
    text.add("{collection.kind.name} {quote(name)}:{items_text(runs)}\n")
  }

  text
}

fn items_text(runs: [Run]) -> Text {
  runs.map(run => " {quote(run.item)}".repeat(run.copies)).join("")
}

pub fn log_text(contents: Contents) -> Text {
  var text = ""
  for record in contents.records { text.add("{record_text(record)}\n") }
  if contents.torn_size > 0 { text.add("({torn_text(contents.torn_size)})\n") }
  text
}

fn torn_text(size: Int) -> Text { "an unfinished write of {size.with_noun("byte", "bytes")}" }

fn record_text(record: Record) -> Text {
  match record {
    :created(collection, kind) => "created {kind.name} {quote(collection)}"
    :dropped(collection, kind) => "dropped {kind.name} {quote(collection)}"
    :holds(collection, runs) => "{quote(collection)} holds:{items_text(runs)}"
    :changed(name, collection, change, inverse) => {
      "{quote(name)}: {change_text(collection, change)}\n{undo_line(Undo { collection, inverse })}"
    }
    :committed(name) => "{quote(name)}: committed"
    :aborted(name) => "{quote(name)}: aborted"
    :unfinished(name, undos) =>
      "{quote(name)}: unfinished\n{undos.reversed().map(undo_line).join("\n")}"
  }
}
