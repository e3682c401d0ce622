// Reads what a run printed, as its user would, and checks it against the script and the model.
import ./engine { Request }
import ./model { Listing, Model }
import ./operation { Answer }
import ./script { Call, Command, Statement }

// The only word in a workload that needs quotes is the empty one.
fn word(item: Str) -> Text {
  if item.is_empty() { "''" } else { item }
}

fn command_text(command: Command) -> Text {
  match command {
    :begin => "begin"
    :perform(Call { collection, operation, .. }) if operation.verb.takes_item =>
      "{operation.verb.word} {collection} {word(operation.item)}"
    :perform(Call { collection, operation, .. }) => "{operation.verb.word} {collection}"
    :abort_if(condition) => "if {condition.name} {condition.wording} then abort"
    :commit => "commit"
    :abort => "abort"
  }
}

fn statement_text(statement: Statement) -> Text {
  match statement {
    :create(collection, kind) => "create {kind.name} {collection}"
    :in_transaction(name, command) => "{name}: {command_text(command)}"
    :checkpoint => "checkpoint"
    :crash => "crash"
  }
}

pub fn script_text(statements: [Statement]) -> Text {
  statements.map(statement => "{statement_text(statement)}\n").join("")
}

fn answer_text(answer: Answer) -> Text {
  match answer {
    :number(number) => "{number}"
    :item(item) => "item {word(item)}"
    else => "{answer}"
  }
}

// What `show` has to print.
pub fn shown(model: Model) -> Text {
  var text = ""
  for name in model.collections.keys().sorted() {
    listing = model.collections[name]
    text.add("{listing.kind.name} {name}:{listing.items.map(item => " {word(item)}").join("")}\n")
  }

  text
}

data Line { number: Int, command: Command }
data Answered { request: Request, answer: Text }

type Phase = between | running | waiting | deadlocked | cut_off

data Client {
  lines: Deque<Line> = Deque(),  // those that have had no outcome yet
  phase: Phase = :between,
  answered: List<Answered> = [],
}

pub data Transcript {
  statements: List<Statement>,
  states: List<Model>,  // at the start, and after each reported creation or commit
  clients: Map<Text, Client> = Map(),
  has_forced_abort: Bool = false,
}

// Expects that each client's lines had one outcome each, in order, and that each committed
// transaction was told what it would have been told alone. `crash` can only be the last statement.
pub fn check(start: Model, statements: [Statement], output: Str) -> Transcript {
  var transcript = Transcript { statements, states: [start] }
  for index, statement in statements {
    if statement is :in_transaction(name, command) {
      transcript.clients.get_or_insert(name, Client {}).lines
        .push_back(Line { number: index + 1, command })
    }
  }

  for line in output.lines() { transcript.follow(line) }

  for statement in statements {
    if statement is :create(name, _) { expect transcript.committed().collections.has(name) }
  }

  // Only a crash leaves anything unfinished, and only a wait holds lines back.
  for _, edit client in transcript.clients {
    client.begin_if_next()
    expect client.lines.is_empty() or client.phase is :waiting
    expect statements.last() == :crash or client.phase is not :running | :waiting
  }

  transcript
}

pub fn Transcript.committed(self) -> Model { @states[@states.size - 1] }

pub fn Transcript.exit_code(self) -> Int {
  if @statements.last() == :crash { 4 } else { Int(@has_forced_abort) }
}

fn Transcript.follow(edit self, line: Str) {
  if line.starts_with("  undo: ") { return }
  if line.strip_prefix("  for ") is some(reason) { return @check_reason(reason) }
  if line.cut_text(": ") is (name, some(outcome)) { return @follow_client(name, outcome) }

  for statement in @statements {
    :create(name, kind) = statement else continue
    var state = @committed()
    if state.collections.has(name) {
      if line == "{kind.name} {name} exists" { return }
    } else if line == "created {kind.name} {name}" {
      state.collections[name] = Listing { kind }
      return @states.push(state)
    }
  }

  panic("nothing in the script explains: {line}")
}

// A reason quotes an answer that an unfinished transaction was given, and the line that asked.
fn Transcript.check_reason(self, reason: Str) {
  holder = reason.cut(':').0
  expect @clients[holder].answered.any(held => {
    asked = statement_text(@statements[held.request.line - 1])
    reason.starts_with("{asked} -> {held.answer} (line {held.request.line}), as ")
  })
}

fn Transcript.follow_client(edit self, name: Str, outcome: Str) {
  edit client = @clients[name]
  client.begin_if_next()
  if outcome.strip_suffix(" skipped") is some(skipped) { return client.skip(skipped) }

  expect client.phase is :running | :waiting
  if outcome.starts_with("aborted to end a deadlock") or outcome == "aborted, as the script ended" {
    @has_forced_abort = true
    return client.force_abort(is_deadlock: outcome.contains("deadlock"))
  }

  line = client.lines[0]
  if outcome.starts_with("{command_text(line.command)} waits (it would answer ") {
    client.phase = :waiting
    return
  }

  client.lines.pop_front()
  if line.command is :perform(Call { collection, operation, .. }) {
    (asked, answer) = outcome.cut_text(" -> ")
    expect asked == command_text(line.command)
    request = Request { line: line.number, collection, operation }
    client.answered.push(Answered { request, answer: answer else "" })
    client.phase = :running
    return
  }

  expect outcome == if line.command is :commit { "committed" } else { "aborted" }
  client.phase = :between
  answered = replace(edit client.answered, [])
  if line.command is :commit {
    var state = @committed()
    for step in answered { expect answer_text(state.run(step.request)) == step.answer }
    @states.push(state)
  }
}

// A begin prints nothing.
fn Client.begin_if_next(edit self) {
  if @phase is :between and @lines.first()?.command == :begin {
    @lines.pop_front()
    @phase = :running
  }
}

fn Client.force_abort(edit self, is_deadlock: Bool) {
  if @phase is :waiting { @lines.pop_front() } else { expect not is_deadlock and @lines.is_empty() }
  @phase = if is_deadlock { :deadlocked } else { :cut_off }
  @answered = []
}

fn Client.skip(edit self, skipped: Str) {
  line = @lines.pop_front() else panic("a line was skipped twice")
  expect @phase is :deadlocked | :cut_off and skipped == command_text(line.command)
  if @phase is :deadlocked and line.command is :commit | :abort { @phase = :between }
}
