// Reads what a run printed, as its user would, and checks it against the script and the model.
import ./engine { Request }
import ./model { Listing, Model }
import ./operation { Answer, Kind, Operation }
import ./script { Call, Command, Condition, Statement }

// The only word in a workload that needs quotes is the empty one.
fn word(item: Str) -> Text {
  if item.is_empty() { "''" } else { item }
}

fn call_text(call: Call) -> Text {
  var text =
    call.condition.map(condition => "if {condition.name} {condition.wording} then ") else ""
  text.add("{call.operation.verb.word} {call.collection}")
  if call.item_name is some(name) {
    text.add(" the {name}")
  } else if call.operation.verb.takes_item {
    text.add(" {word(call.operation.item)}")
  }

  if call.answer_name is some(name) { text.add(" as {name}") }
  text
}

fn command_text(command: Command) -> Text {
  match command {
    :begin(none) => "begin"
    :begin(some(limit)) => "begin retries {limit.count}"
    :perform(call) => call_text(call)
    :abort_if(condition) => "if {condition.name} {condition.wording} then abort"
    :commit => "commit"
    :abort => "abort"
  }
}

fn statement_text(statement: Statement) -> Text {
  match statement {
    :create(collection, kind) => "create {kind.name} {collection}"
    :in_transaction(name, command) => "{name}: {command_text(command)}"
    :drop(collection) => "drop {collection}"
    :checkpoint => "checkpoint"
    :crash => "crash"
  }
}

pub fn script_text(statements: [Statement]) -> Text {
  statements.map(statement => "{statement_text(statement)}\n").join("")
}

pub fn answer_text(answer: Answer) -> Text {
  match answer {
    :number(number) => "{number}"
    :item(item) => "item {word(item)}"
    else => "{answer}"
  }
}

// What `show` has to print.
pub fn shown(model: Model) -> Text {
  var text = ""
  for name in model.collections.keys().sorted() {
    listing = model.collections[name]
    text.add("{listing.kind.name} {name}:{listing.items.map(item => " {word(item)}").join("")}\n")
  }

  text
}

data Line { number: Int, command: Command }
data Answered { request: Request, answer: Text }

// A run through a transaction's lines. Answers are kept as they're printed.
data Try {
  lines: List<Line> = [],  // those that it has reached
  answered: List<Answered> = [],
  named: Map<Text, Text> = Map(),
}

fn Try.passes(self, condition: Condition) -> Bool {
  answer = @named.get(condition.name) else return false
  (relation, some(operand)) = condition.wording.cut(' ') else panic("a test has two words")
  if relation == "is" { return answer == operand }
  if relation == "is-not" { return answer != operand }

  (some(number), some(bound)) = (answer.to_int(), operand.to_int()) else panic("not numbers")
  if relation == "below" { number < bound } else { number >= bound }
}

// Returns the plain command that a line comes to, or none if it's skipped.
fn Try.plain(self, command: Command) -> Command? {
  if command is :abort_if(condition) {
    return if @passes(condition) { :abort } else { none }
  }

  :perform(call) = command else return command
  if call.condition is some(condition) and not @passes(condition) { return none }

  var item = copy call.operation.item
  if call.item_name is some(name) {
    item = (try @named.get(name)?.strip_prefix("item ")).replace("''", "")
  }

  :perform(Call { collection: call.collection, operation: Operation { ..call.operation, item } })
}

fn Try.note(edit self, line: Line, plain: Call, answer: Str) {
  @answered.push(Answered { request: request_for(line, plain), answer })
  if line.command is :perform(Call { answer_name: some(name), .. }) { @named[name] = answer }
}

fn request_for(line: Line, plain: Call) -> Request {
  Request { line: line.number, collection: plain.collection, operation: plain.operation }
}

// Runs a committed transaction's lines once, alone, and returns what they're told.
fn run_alone(edit state: Model, lines: [Line]) -> List<Answered> {
  var alone = Try {}
  for line in lines {
    command = alone.plain(line.command)
    expect command != :abort
    if command is some(:perform(call)) {
      alone.note(line, call, answer_text(state.run(request_for(line, call))))
    }
  }

  alone.answered
}

type Phase = between | running | waiting | held | aborted_early | cut_off

data Client {
  lines: Deque<Line> = Deque(),  // those that have had no outcome yet
  phase: Phase = :between,
  present: Try = Try {},
  retries_allowed: Int = 0,
  retries_used: Int = 0,
  reached: Set<Int> = Set(),  // the numbers of the lines that any try has reached
}

pub data Transcript {
  statements: List<Statement>,
  states: List<Model>,  // at the start, and after each reported creation, drop or commit
  unanswered: Deque<Int> = Deque(),  // the places of the creates and drops with no outcome yet
  clients: Map<Text, Client> = Map(),
  // each victim and whom it's held for, in the order of their aborts
  held: List<(Text, Text)> = [],
  freed: Deque<Text> = Deque(),
  promise: Text? = none,  // the line that has to follow a victim's undo lines
  has_forced_abort: Bool = false,
}

// Expects that each client's lines had one outcome in each try, in order, and that each committed
// transaction was told what it would have been told alone. `crash` can only be the last statement.
pub fn check(start: Model, statements: [Statement], output: Str) -> Transcript {
  var transcript = Transcript { statements, states: [start] }
  for index, statement in statements {
    if statement is :create(_, _) | :drop(_) { transcript.unanswered.push_back(index) }
    if statement is :in_transaction(name, command) {
      transcript.clients.get_or_insert(name, Client {}).lines
        .push_back(Line { number: index + 1, command })
    }
  }

  for line in output.lines() { transcript.follow(line) }

  expect transcript.unanswered.is_empty()
  expect transcript.freed.is_empty() and transcript.promise is none

  // Only a crash leaves anything unfinished, and only a wait or a deadlock holds lines back.
  for _, edit client in transcript.clients {
    client.begin_if_next()
    expect client.lines.is_empty() or client.phase is :waiting | :held
    expect statements.last() == :crash or client.phase is not :running | :waiting | :held
  }

  transcript
}

pub fn Transcript.committed(self) -> Model { @states[@states.size - 1] }

pub fn Transcript.exit_code(self) -> Int {
  if @statements.last() == :crash { 4 } else { Int(@has_forced_abort) }
}

fn Transcript.follow(edit self, line: Str) {
  if line.starts_with("  undo: ") { return }
  if @promise.take() is some(promise) {
    expect line == promise
    return
  }

  if line.strip_prefix("  for ") is some(reason) { return @check_reason(reason) }
  if line.cut_text(": ") is (name, some(outcome)) { return @follow_client(name, outcome) }

  at = @unanswered.pop_front() else panic("nothing in the script explains: {line}")
  match @statements[at] {
    :create(name, kind) => @follow_create(name, kind, line)
    :drop(name) => @follow_drop(name, at + 1, line)
    else => panic("neither a create nor a drop")
  }
}

fn Transcript.follow_create(edit self, name: Str, kind: Kind, line: Str) {
  var state = @committed()
  if state.collections.has(name) {
    expect line == "{kind.name} {name} exists"
    return
  }

  expect line == "created {kind.name} {name}"
  state.collections[name] = Listing { kind }
  @states.push(state)
}

// A drop goes through just when the collection is empty and nobody needs it. Any reason is true.
fn Transcript.follow_drop(edit self, name: Str, line_number: Int, line: Str) {
  var state = @committed()
  kind = state.collections.get(name)?.kind else {
    expect line == "no collection {name} to drop"
    return
  }

  var present = copy state, reasons = List<Text>()
  for who, client in @clients {
    for held in client.present.answered {
      _ = present.run(held.request)
      if held.request.collection == name { reasons.push("{who} is using it") }
    }

    if client.may_come_to(name, line_number) { reasons.push("{who} may still use it") }
  }

  if not present.collections[name].items.is_empty() { reasons = ["it isn't empty"] }
  if not reasons.is_empty() {
    expect reasons.any(reason => line == "kept {kind.name} {name}, as {reason}")
    return
  }

  expect line == "dropped {kind.name} {name}"
  state.collections.swap_remove(name)
  @states.push(state)
}

// A reason quotes an answer that an unfinished transaction was given, and the line that asked.
fn Transcript.check_reason(self, reason: Str) {
  holder = reason.cut(':').0
  expect @clients[holder].present.answered.any(held => {
    asked =
      call_text(Call { collection: held.request.collection, operation: held.request.operation })
    reason.starts_with("{holder}: {asked} -> {held.answer} (line {held.request.line}), as ")
  })
}

fn Transcript.follow_client(edit self, name: Str, outcome: Str) {
  edit client = @clients[name]
  client.begin_if_next()
  if outcome.strip_suffix(" skipped") is some(skipped) { return client.skip(skipped) }

  if outcome == "retrying" {
    expect client.phase is :held and @freed.pop_front() == name
    client.phase = :running
    return
  }

  if outcome == "aborted, as the script ended" {
    expect @freed.is_empty()
    @has_forced_abort = true
    return client.cut_off()
  }

  if outcome.strip_prefix("aborted to end a deadlock ") is some(cycle) {
    return @follow_deadlock(name, other: cycle.split_text(" waits for ").list()[1])
  }

  expect client.phase is :running | :waiting
  command = client.present.plain(client.lines[0].command) else panic("not skipped: {outcome}")
  if outcome.starts_with("{command_text(command)} waits (it would answer ") {
    client.phase = :waiting
    return
  }

  line = client.next_line()
  if command is :perform(call) {
    (asked, answer) = outcome.cut_text(" -> ")
    expect asked == call_text(call)
    client.present.note(line, call, answer else "")
    client.phase = :running
    return
  }

  expect outcome == if command is :commit { "committed" } else { "aborted" }
  client.phase = if line.command is :abort_if(_) { :aborted_early } else { :between }
  ended = replace(edit client.present, Try {})
  @free_victims_of(name)
  if command is :commit {
    var state = @committed()
    expect run_alone(edit state, ended.lines) == ended.answered
    @states.push(state)
  }
}

fn Transcript.follow_deadlock(edit self, name: Str, other: Str) {
  @free_victims_of(name)
  edit client = @clients[name]
  expect client.phase is :waiting
  _ = client.next_line()
  lost = replace(edit client.present, Try {})
  if client.retries_used == client.retries_allowed {
    @has_forced_abort = true
    client.phase = :aborted_early
    return
  }

  client.retries_used += 1
  client.phase = :held
  for line in reverse lost.lines { client.lines.push_front(line) }
  @held.push((name, other))
  @promise = "  will retry ({client.retries_used} of {client.retries_allowed}) after {other}"
}

fn Transcript.free_victims_of(edit self, name: Str) {
  for (victim, other) in @held {
    if other == name { @freed.push_back(victim) }
  }

  @held.retain(((_, other)) => other != name)
}

fn Client.next_line(edit self) -> Line {
  line = @lines.pop_front() else panic("a line had two outcomes")
  @present.lines.push(line)
  @reached.add(line.number)
  line
}

// True if a line before this one names the collection, and is still to be run or could be again.
fn Client.may_come_to(self, collection: Str, line_number: Int) -> Bool {
  var lines = @lines.filter_map(line => if line.number < line_number { copy line } else { none })
  if @phase is :running | :waiting and @retries_used < @retries_allowed { lines += @present.lines }
  lines.any(line => line.command is :perform(call) and call.collection == collection)
}

// A begin prints nothing.
fn Client.begin_if_next(edit self) {
  if @phase is :between and @lines.first()?.command is some(:begin(limit)) {
    @lines.pop_front()
    @phase = :running
    @present = Try {}
    @retries_allowed = limit?.count else 0
    @retries_used = 0
  }
}

fn Client.cut_off(edit self) {
  match @phase {
    :waiting => @lines.pop_front()
    :held => @lines.retain(line => not @reached.has(line.number))
    else => { expect @phase is :running and @lines.is_empty() }
  }

  @phase = :cut_off
  @present = Try {}
}

fn Client.skip(edit self, skipped: Str) {
  line = @next_line()
  expect skipped == command_text(line.command)
  expect @phase is :aborted_early | :cut_off
    or (@phase is :running and @present.plain(line.command) is none)
  if @phase is :aborted_early and line.command is :commit | :abort { @phase = :between }
}
