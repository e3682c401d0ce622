// Feeds a script to the engine. Each name in a script acts as a client of its own: while it waits,
// its later lines are held back, and everyone else's go ahead.
import ./answers { Answers }
import ./database { Database, Record }
import ./engine { AbortCause, Engine, Request }
import ./kept_lines { KeptLines }
import ./names { Names }
import ./operation { Kind, supports }
import ./report { KeepReason }
import ./retries { Retries }
import ./script { Call, Command, Line, ScriptError, quote }

pub type Session {
  pub readonly engine: Engine,
  // True once a transaction has been aborted without asking to be, and won't be retried.
  pub readonly has_forced_abort: Bool = false,
  // The clients that are between a begin and an end as the script is written. That doesn't depend
  // on who waits, so a mistake is found as soon as its line is read.
  begun: Map<Text, Names> = Map(),
  answers: Map<Text, Answers> = Map(),  // of each unfinished try that has named any
  retries: Retries = Retries(),
  backlogs: KeptLines<()> = KeptLines(),  // the lines that are held back
  ready: Deque<Text> = Deque(),           // clients that may be able to go on with their backlogs
  pub readonly output: Text = "",
}

pub fn Session.new(take database: Database) -> Session { Session { engine: Engine(database) } }

pub fn Session.take_records(edit self) -> List<Record> { @engine.take_records() }
pub fn Session.take_output(edit self) -> Text { replace(edit @output, "") }

pub fn Session.create(edit self, collection: Str, kind: Kind) {
  match @engine.database.collections.get(collection)?.kind {
    none => {
      @engine.create(collection, kind)
      report.add_created(edit @output, collection, kind)
    }
    some(existing) if existing == kind => report.add_existing(edit @output, collection, kind)
    some(existing) => fail ScriptError { message: "{quote(collection)} is a {existing.name}" }
  }
}

pub fn Session.drop_collection(edit self, collection: Str) {
  // Unless a drop is logged, nothing changes.
  claim identical(@engine, old @engine)
    or ((old @engine).database.kind_of(collection) is some(kind)
      and @engine.records == (old @engine).records + [:dropped(collection, kind)])

  kind = @engine.database.collections.get(collection)?.kind
    else return report.add_nothing_to_drop(edit @output, collection)
  if @reason_to_keep(collection) is some(reason) {
    return report.add_kept(edit @output, collection, kind, reason)
  }

  @engine.drop_collection(collection)
  report.add_dropped(edit @output, collection, kind)
}

fn Session.reason_to_keep(edit self, collection: Str) -> KeepReason? {
  if not @engine.database.collections[collection].is_empty() { return :not_empty }
  if @engine.user_of(collection) is some(name) { return :used_by(name) }

  :needed_by(try (@backlogs.user_of(collection) else @retries.user_of(collection)))
}

// Fails with a ScriptError, and does nothing, if the command makes no sense here. Otherwise the
// caller has to `advance` as far as it goes, before the script's next line.
pub fn Session.submit(edit self, line_number: Int, name: Str, take command: Command) {
  @admit(name, command)
  line = Line { number: line_number, command }

  // Between lines, only a client that's stopped has a backlog.
  if @is_stopped(name) { @backlogs.push_back(name, line) } else { @run(name, line) }
}

// Does the next piece of what a submitted line has set off, which runs one line at most. Returns
// false if there's none left.
pub fn Session.advance(edit self) -> Bool {
  if @ready.pop_front() is some(name) {
    if not @is_stopped(name) and @backlogs.pop_front(name) is some(line) {
      @run(name, line)
      @ready.push_front(name)  // It goes as far as it can before the next client does.
    }

    return true
  }

  // Victims go last. One that started over in the way of a transaction which could have ended
  // might make that the next victim, and so on round, with nobody committing.
  (victim, lines) = @retries.start_next() else return false
  @start_over(victim, lines)
  true
}

// Ends the script, which aborts whatever it left unfinished.
pub fn Session.finish(edit self) {
  var backlogs = @backlogs.take_all()
  for name, edit backlog in backlogs {
    if @retries.is_held(name) {
      backlog.lines.retain(line => not @retries.has_reached(name, line))
    }
  }

  @engine.abort_all()
  @report_events()
  for name, backlog in backlogs {
    for line in backlog.lines { @skip(name, line.command) }
  }
}

fn Session.admit(edit self, name: Str, command: Command) {
  edit names = @begun.get(name) else {
    if command is not :begin(_) { fail ScriptError { message: "{quote(name)} hasn't begun" } }
    @begun[name] = Names()
    return
  }

  match command {
    :begin(_) => fail ScriptError { message: "{quote(name)} has already begun" }
    :commit | :abort => @begun.swap_remove(name)
    :abort_if(condition) => names.check(condition)
    :perform(call) => {
      kind = @engine.database.collections.get(call.collection)?.kind
        else fail ScriptError { message: "there's no collection {quote(call.collection)}" }
      if not supports(kind, call.operation.verb) {
        fail ScriptError { message: "a {kind.name} has no {call.operation.verb.word}" }
      }

      names.admit(call, kind)
    }
  }
}

fn Session.is_stopped(self, name: Str) -> Bool {
  @engine.is_waiting(name) or @retries.is_held(name)
}

fn Session.run(edit self, name: Str, take line: Line) {
  @retries.reach(name, line)
  match line.command {
    :begin(limit) => {
      @engine.begin(name)
      if limit is some(given) { @retries.allow(name, given) }
    }
    // The rest of an aborted transaction mustn't run, or half of it could commit.
    _ if not @engine.is_unfinished(name) => @skip(name, line.command)
    :perform(call) => @perform(name, line.number, call)
    // It has answers, since the first line that gives a name can't be skipped.
    :abort_if(condition) => if @answers[name].meet(condition) {
      @engine.abort(name)
    } else {
      @skip(name, line.command)
    }
    :commit => @engine.commit(name)
    :abort => @engine.abort(name)
  }

  @report_events()
}

fn Session.start_over(edit self, name: Str, take lines: Deque<Line>) {
  report.add_retrying(edit @output, name)
  @backlogs.prepend(name, lines)
  @ready.push_back(name)
}

fn Session.perform(edit self, name: Str, line_number: Int, take call: Call) {
  resolved = match @answers.get(name) {
    some(answers) => answers.resolve(call)
    none => Answers().resolve(call)
  }

  operation = resolved else return @skip(name, :perform(call))
  if call.answer_name is some(answer_name) {
    @answers.get_or_insert(name, Answers()).name_next(answer_name)
  }

  @engine.perform(name, Request { line: line_number, collection: call.collection, operation })
}

fn Session.skip(edit self, name: Str, command: Command) {
  report.add_skipped(edit @output, name, command)
}

fn Session.report_events(edit self) {
  for event in @engine.take_events() {
    report.add_event(edit @output, event)
    match event {
      :answered(name, step) => if edit @answers.get(name) is some(answers) {
        answers.receive(step.answer)
      }
      :waiting(_, _, _) => {}
      :committed(name) => {
        @end_try(name)
        @retries.forget(name)
      }
      :aborted(name, cause, _) => {
        @end_try(name)
        @retry_or_give_up(name, cause)
      }
    }

    if event is :answered(name, _) | :aborted(name, _, _) and @backlogs.has(name) {
      @ready.push_back(name)
    }
  }
}

fn Session.end_try(edit self, name: Str) {
  @answers.swap_remove(name)
  @retries.free_victims_of(name)
}

fn Session.retry_or_give_up(edit self, name: Str, cause: AbortCause) {
  if cause is :deadlock(cycle) and @retries.hold(name, cycle[1]) is some(retry) {
    report.add_will_retry(edit @output, retry, cycle[1])

    // The next try is begun at once, with no locks, so that the end of the script aborts it too.
    return @engine.begin(name)
  }

  @retries.forget(name)
  if cause is not :requested { @has_forced_abort = true }
}
