// Interleaves transactions on the engine, and checks the rules in NOTES.md against the model after
// every move.
import random
import ./conflict { Access, access_of, clash }
import ./database { Database, Undo }
import ./engine { Engine, Reason, Request, Step }
import ./locks { Locks }
import ./model { Listing, Model }
import ./operation { Kind, Operation, Verb, supports }
import ./workload { Workload }

type Move = perform(collection: Text, Operation) | commit | abort

// The latest reason to wait for one holder, and the first and last reports that named that holder.
data Told { reason: Reason, first_report: Int, last_report: Int }

// `reasons` has each holder that was reported, until that holder ends.
data Waiter { request: Request, reasons: Map<Text, Told> = Map() }

// The engine, and what its events have said so far.
data Referee {
  engine: Engine,
  committed: Model,
  steps: Map<Text, List<Step>> = Map(),  // of each unfinished transaction
  waiters: Map<Text, Waiter> = Map(),
  replayed: Database = Database(),  // from the records alone
  move_count: Int = 0,
  report_count: Int = 0,  // of waits
}

fn Referee.new(start: Map<Text, Listing>) -> Referee {
  var engine = Engine(Database())
  for name, listing in start { engine.create(name, listing.kind) }
  var referee = Referee { committed: Model.of(engine.database), engine }
  for name, listing in start {
    for item in listing.items {
      referee.play("setup", :perform(name, Operation { verb: :add, item }))
    }
  }

  referee.play("setup", :commit)
  referee
}

// A waiting transaction can only abort, so its other moves are dropped.
fn Referee.play(edit self, name: Str, move: Move) {
  if @waiters.has(name) and move is not :abort { return }
  if not @steps.has(name) {
    @engine.begin(name)
    @steps[name] = []
  }

  @move_count += 1
  match move {
    :perform(collection, operation) =>
      @engine.perform(name, Request { line: @move_count, collection, operation })
    :commit => @engine.commit(name)
    :abort => @engine.abort(name)
  }

  @follow_events()
  @check_recovery()
  @check_every_commit_order(@committed, @steps.keys())
  @check_waits()
}

fn Referee.follow_events(edit self) {
  for event in @engine.take_events() {
    match event {
      :answered(name, step) => {
        @waiters.swap_remove(name)
        @steps[name].push(step)
      }
      :waiting(name, step, reasons) => {
        for reason in reasons { @check_reason(name, step.request, reason) }
        edit waiter = @waiters.get_or_insert(name, Waiter { request: step.request })
        @report_count += 1
        for reason in reasons {
          first_report = waiter.reasons.get(reason.holder)?.first_report else @report_count
          waiter.reasons[reason.holder] = Told { reason, first_report, last_report: @report_count }
        }
      }
      :committed(name) => {
        @committed = @committed.after(@steps[name])
        @forget(name)
      }
      :aborted(name, cause, undone) => {
        if cause is :deadlock(cycle) { @check_cycle(name, cycle) }
        @check_undone(name, undone)
        @forget(name)
      }
    }
  }
}

fn Referee.forget(edit self, name: Str) {
  @steps.swap_remove(name)
  @waiters.swap_remove(name)
  for _, edit waiter in @waiters { waiter.reasons.swap_remove(name) }
}

// An abort reports one inverse for each step that changed something, the latest first.
fn Referee.check_undone(self, name: Str, undone: [Undo]) {
  var state = copy @committed, changed = List<(Text, Text)>()
  for step in @steps[name] {
    before = copy state
    item = if state.run(step.request) is :item(taken) { taken } else { step.request.operation.item }
    if state != before { changed.insert(0, (step.request.collection, item)) }
  }

  expect undone.map(undo => (copy undo.collection, copy undo.inverse.item)) == changed
}

// Whichever transactions go on to commit, in whatever order, their answers are right. And the
// engine holds just their changes, so an undo has left nothing behind and taken nothing else away.
fn Referee.check_every_commit_order(self, state: Model, remaining: [Text]) {
  if remaining.is_empty() { expect state == Model.of(@engine.database) }
  for next in remaining {
    @check_every_commit_order(state.after(@steps[next]), remaining.filter(name => name != next))
  }
}

// A crash at this point would leave just what has committed, with or without a recent checkpoint.
fn Referee.check_recovery(edit self) {
  for record in @engine.take_records() { @replayed.apply(record) }
  if @move_count % 7 == 0 {
    @replayed = Database()
    for record in @engine.database.checkpoint() { @replayed.apply(record) }
  }

  var recovered = copy @replayed
  _ = recovered.recover()
  expect Model.of(recovered) == @committed
}

fn Referee.check_reason(self, name: Str, request: Request, reason: Reason) {
  blamed = reason.step.request
  expect reason.holder != name and @steps[reason.holder].has(reason.step)
  expect @must_wait(
    name,
    request,
    reason.holder,
    held => held.collection == blamed.collection and held.operation == blamed.operation,
  )
}

// Every wait in a deadlock's cycle is one that still holds, and none began after the victim's.
fn Referee.check_cycle(self, victim: Str, cycle: [Text]) {
  expect cycle.size > 2 and cycle.first() == victim and cycle.last() == victim
  closing = @waiters[victim].reasons[cycle[1]]
  for at in 1..cycle.size {
    expect @holders_now(cycle[at - 1]).has(cycle[at])
    expect @waiters[cycle[at - 1]].reasons[cycle[at]].first_report <= closing.last_report
  }
}

// Nobody is left waiting who could go on, and no deadlock is left standing.
fn Referee.check_waits(self) {
  var stuck = Map.of(@waiters.keys(), name => (copy name, @holders_now(name)))
  expect stuck.all((_, holders) => not holders.is_empty())
  for _ in 0..@waiters.size {
    names = stuck.keys()
    stuck.retain((_, holders) => holders.any(holder => names.has(holder)))
  }

  expect stuck.is_empty()
}

// Returns those whom a waiter has to wait for now. Expects that it has been told of each, with a
// reason that still applies, and that the model agrees that the wait is needed.
fn Referee.holders_now(self, name: Str) -> List<Text> {
  waiter = @waiters[name]
  collection = waiter.request.collection

  // A new lock table can't depend on anything that the engine has remembered, skipped or kept.
  var state = copy @committed, locks = Locks()
  for holder, steps in @steps {
    state = state.after(steps)
    for at, held in @accesses(holder, collection) { locks.acquire(holder, held, at) }
  }

  target = state.collections[collection].collection()
  asked = access_of(target.kind, waiter.request.operation, state.run(waiter.request))
  holders = locks.judge_all(name, asked, target).map(blocker => copy blocker.holder)
  for holder in holders {
    expect waiter.reasons.get(holder) is some(told)
      and @accesses(holder, collection)
        .any(held => clash(held.mode, asked.mode, held.item == asked.item) == told.reason.clash)
    expect @must_wait(name, waiter.request, holder, _ => true)
  }

  holders
}

fn Referee.accesses(self, holder: Str, collection: Str) -> List<Access> {
  kind = @committed.collections[collection].kind
  @steps[holder]
    .filter(step => step.request.collection == collection)
    .map(step => access_of(kind, step.request.operation, step.answer))
}

// True if the request fails to commute with one of the holder's blamed operations, after some of
// the other transactions have committed.
fn Referee.must_wait(
  self,
  name: Str,
  request: Request,
  holder: Str,
  is_blamed: fn(Request) -> Bool,
) -> Bool {
  held = @steps.get(holder) else return false
  var outcomes: List<Model> = [@committed.after(@steps[name])]
  for other, steps in @steps {
    if other != name and other != holder {
      outcomes.append(outcomes.map(state => state.after(steps)))
    }
  }

  for at, step in held {
    if is_blamed(step.request)
        and outcomes.any(state => not state.after(held[..at]).commute(step.request, request)) {
      return true
    }
  }

  false
}

// Nobody waits forever: as long as any transactions are left, one of them can commit.
fn Referee.finish(edit self) {
  while not @steps.is_empty() {
    names = @steps.keys()
    ready = names.first_where(name => not @waiters.has(name)) else panic("all are waiting")
    @play(ready, :commit)
  }
}

fn operations_on(kind: Kind) -> List<Operation> {
  var operations = List<Operation>()
  for verb in Verb.all.filter(verb => supports(kind, verb)) {
    // The empty item is also the one that operations without an item are filed under.
    operations.push(Operation { verb })
    if verb.takes_item { operations.push(Operation { verb, item: "x" }) }
  }

  operations
}

test "every three operations by two transactions" {
  kind = each(Kind.all)
  items = ["x", "x", "", "x"][each(0..=4)..].map(item => Text(item))
  start = Referee(Map.of_pairs([("c", Listing { kind, items })]))
  for names in [["ann", "ann", "bob"], ["ann", "bob", "ann"], ["ann", "bob", "bob"]] {
    explore(start, kind, names)
  }
}

fn explore(referee: Referee, kind: Kind, names: [Str]) {
  if names.is_empty() {
    for loser in ["ann", "bob"] {
      var ending = copy referee
      ending.play(loser, :abort)
      ending.finish()
    }

    return
  }

  for operation in operations_on(kind) {
    var next = copy referee
    next.play(names[0], :perform("c", operation))
    explore(next, kind, names[1..])
  }
}

// Each schedule keeps to a few operations, since a mix of them all would mostly wait.
fn play_random_schedule(seed: Int) {
  var rng = random.new(seed)
  items = List.filled_by(rng.below(4), _ => Text(if rng.below(4) == 0 { "" } else { "x" }))
  var referee = Referee(Map.of(Kind.all, kind => ("{kind.name}", Listing { kind, items })))

  kinds = List.filled_by(1 + rng.below(2), _ => Kind.all[rng.below(3)])
  var moves: List<Move> = [:commit, :abort]
  for _ in 0..2 + rng.below(6) {
    kind = kinds[rng.below(kinds.size)]
    operations = operations_on(kind)
    moves.grow_by(2, :perform(kind.name, operations[rng.below(operations.size)]))
  }

  moves.push(:perform(kinds[0].name, Operation { verb: :add, item: "x" }))
  for _ in 0..40 {
    referee.play("t{rng.below(4)}", moves[rng.below(moves.size)])
  }

  referee.finish()
}

test "random schedules of four transactions" {
  batch = each(0..50)
  for seed in batch * 100..(batch + 1) * 100 { play_random_schedule(seed) }
}

// With more items than the lock table keeps samples of, and with collections of the same kind,
// whose locks and inverses could be mixed up.
fn play_wide_schedule(seed: Int) {
  var rng = random.new(seed)
  workload = Workload.draw(edit rng)
  var referee = Referee(workload.start)
  for _ in 0..50 {
    (collection, operation) = workload.pick(edit rng)
    referee.play("t{rng.below(4)}", match rng.below(12) {
      0 => :commit
      1 => :abort
      else => :perform(collection, operation)
    })
  }

  referee.finish()
}

test "random schedules on up to five items, and several collections of a kind" {
  batch = each(0..30)
  for seed in batch * 100..(batch + 1) * 100 { play_wide_schedule(seed) }
}
