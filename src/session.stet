// Feeds a script to the engine. Each name in a script acts as a client of its own: while it waits,
// its later lines are held back, and everyone else's go ahead.
import ./answers { Answers }
import ./database { Database, Record }
import ./engine { Engine, Request }
import ./names { Names }
import ./operation { Kind, supports }
import ./report
import ./script { Call, Command, ScriptError, quote }

data Line { number: Int, command: Command }

pub type Session {
  pub readonly engine: Engine,
  // True once a transaction has been aborted without asking to be.
  pub readonly has_forced_abort: Bool = false,
  // The clients that are between a begin and an end as the script is written. That doesn't depend
  // on who waits, so a mistake is found as soon as its line is read.
  begun: Map<Text, Names> = Map(),
  answers: Map<Text, Answers> = Map(),  // of each transaction that's unfinished in the engine
  backlogs: Map<Text, Deque<Line>> = Map(),
  ready: Deque<Text> = Deque(),  // clients that may be able to go on with their backlogs
  pub readonly output: Text = "",
}

pub fn Session.new(take database: Database) -> Session { Session { engine: Engine(database) } }

pub fn Session.take_records(edit self) -> List<Record> { @engine.take_records() }
pub fn Session.take_output(edit self) -> Text { replace(edit @output, "") }

pub fn Session.create(edit self, collection: Str, kind: Kind) {
  match @engine.database.collections.get(collection)?.kind {
    none => {
      @engine.create(collection, kind)
      @output.add("created {kind.name} {quote(collection)}\n")
    }
    some(existing) if existing == kind => @output.add("{kind.name} {quote(collection)} exists\n")
    some(existing) => fail ScriptError { message: "{quote(collection)} is a {existing.name}" }
  }
}

// Fails with a ScriptError, and does nothing, if the command makes no sense here.
pub fn Session.submit(edit self, line_number: Int, name: Str, take command: Command) {
  @admit(name, command)
  @backlogs.get_or_insert(name, Deque()).push_back(Line { number: line_number, command })
  @ready.push_back(name)
  while @ready.pop_front() is some(client) { @work_off_backlog(client) }
}

// Ends the script, which aborts whatever it left unfinished.
pub fn Session.finish(edit self) {
  @engine.abort_all()
  @report_events()
  for name, backlog in replace(edit @backlogs, Map()) {
    for line in backlog { @skip(name, line.command) }
  }
}

fn Session.admit(edit self, name: Str, command: Command) {
  if command is not :begin and not @begun.has(name) {
    fail ScriptError { message: "{quote(name)} hasn't begun" }
  }

  match command {
    :begin => {
      if @begun.has(name) {
        fail ScriptError { message: "{quote(name)} has already begun" }
      }

      @begun[name] = Names()
    }
    :commit | :abort => @begun.swap_remove(name)
    :abort_if(condition) => @begun[name].check(condition)
    :perform(call) => {
      kind = @engine.database.collections.get(call.collection)?.kind
        else fail ScriptError { message: "there's no collection {quote(call.collection)}" }
      if not supports(kind, call.operation.verb) {
        fail ScriptError { message: "a {kind.name} has no {call.operation.verb.word}" }
      }

      @begun[name].admit(call, kind)
    }
  }
}

fn Session.work_off_backlog(edit self, name: Str) {
  while not @engine.is_waiting(name) {
    edit backlog = @backlogs.get(name) else return
    line = backlog.pop_front() else panic("an empty backlog was kept")
    if backlog.is_empty() { @backlogs.swap_remove(name) }

    @run(name, line)
    @report_events()
  }
}

fn Session.run(edit self, name: Str, line: Line) {
  match line.command {
    :begin => @begin(name)
    // The rest of an aborted transaction mustn't run, or half of it could commit.
    _ if not @engine.is_unfinished(name) => @skip(name, line.command)
    :perform(call) => @perform(name, line.number, call)
    :abort_if(condition) => if @answers[name].meet(condition) {
      @engine.abort(name)
    } else {
      @skip(name, line.command)
    }
    :commit => @engine.commit(name)
    :abort => @engine.abort(name)
  }
}

fn Session.begin(edit self, name: Str) {
  @engine.begin(name)
  @answers[name] = Answers()
}

fn Session.perform(edit self, name: Str, line_number: Int, call: Call) {
  edit answers = @answers[name]
  operation = answers.resolve(call) else return @skip(name, :perform(call))
  if call.answer_name is some(answer_name) { answers.name_next(answer_name) }
  @engine.perform(name, Request { line: line_number, collection: call.collection, operation })
}

fn Session.skip(edit self, name: Str, command: Command) {
  @output.add("{quote(name)}: {report.command_text(command)} skipped\n")
}

fn Session.report_events(edit self) {
  for event in @engine.take_events() {
    report.add_event(edit @output, event)
    if event is :answered(name, step) { @answers[name].receive(step.answer) }
    if event is :committed(name) | :aborted(name, _, _) { @answers.swap_remove(name) }
    if event is :aborted(_, :deadlock(_) | :left_unfinished, _) { @has_forced_abort = true }
    if event is :answered(name, _) | :aborted(name, _, _) and @backlogs.has(name) {
      @ready.push_back(name)
    }
  }
}
