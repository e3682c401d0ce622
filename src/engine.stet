// Runs overlapping transactions. An operation is applied in place as soon as it commutes with all
// the unfinished ones, and keeps its lock until its transaction ends. The engine does no input or
// output: its caller has to store the records that it makes before reporting its events.
part engine_waits

import ./clashes { Clashes }
import ./collection { change_for }
import ./conflict { Access, Clash, access_of }
import ./database { Database, Record, Undo }
import ./deadlock { cycle_through }
import ./locks { Blocker, Locks }
import ./operation { Answer, Kind, Operation, supports }
import ./outlook { Outlook }
import ./waiters { Ticket, Waiters, Woken }

// `line` only serves to name the request in explanations.
pub data Request { line: Int, collection: Text, operation: Operation }
pub data Step { request: Request, answer: Answer }

// An unfinished operation that a waiting one doesn't commute with.
pub data Reason { holder: Text, step: Step, clash: Clash }

pub type AbortCause =
  | requested
  | left_unfinished
  // from this transaction, through those it waits for, back to itself
  | deadlock(cycle: List<Text>)

pub type Event =
  | answered(transaction: Text, step: Step)
  // The step has the answer that it would get now. A wait is reported again if it gets new reasons.
  | waiting(transaction: Text, step: Step, reasons: List<Reason>)
  | committed(transaction: Text)
  | aborted(transaction: Text, cause: AbortCause, undone: List<Undo>)

data Transaction {
  steps: List<Step> = [],
  collections: Set<Text> = Set(),
  wait: Wait? = none,
  was_awaited: Bool = false,  // It can't be in a deadlock until it has been.
}

// What a request would come to if it ran now.
data Judgment { answer: Answer, access: Access, blockers: List<Blocker> }

pub type Engine {
  pub readonly database: Database,
  transactions: Map<Text, Transaction> = Map(),
  locks: Map<Text, Locks> = Map(),      // by collection
  waiters: Map<Text, Waiters> = Map(),  // by collection
  last_ticket: Ticket = 0,
  unsettled: Deque<Text> = Deque(),         // collections with waiters that are awake
  suspects: List<Suspect> = [],             // oldest first
  pub readonly records: List<Record> = [],  // those that haven't been taken yet
  events: List<Event> = [],
  // The database as it was when records were last taken.
  pub readonly taken: ProofOnly<Database>,
}
  // The records are all that has happened to the database since then.
  claim replayed(@taken, @records) is some(database) and identical(database, @database)
  claim every method except [take_records] {
    identical(@taken, old @taken) and (old @records).is_prefix_of(@records)
  }

pub spec fn replayed(start: Database, records: [Record]) -> Database? {
  last = records.last() else return start
  applied(try replayed(start, records[..records.size - 1]), last)
}

fn applied(start: Database, record: Record) -> Database? {
  var database = copy start
  database.apply(record) catch _ { return none }
  database
}

pub fn Engine.new(take database: Database) -> Engine {
  require database.unfinished.is_empty()

  Engine { taken: proof_only(database), database }
}

pub fn Engine.take_records(edit self) -> List<Record> {
  claim result == old @records and @records.is_empty() and identical(@database, old @database)

  @taken = proof_only(@database)
  replace(edit @records, [])
}

pub fn Engine.take_events(edit self) -> List<Event> { replace(edit @events, []) }

pub fn Engine.is_unfinished(self, name: Str) -> Bool { @transactions.has(name) }

pub fn Engine.is_waiting(self, name: Str) -> Bool {
  @transactions.get(name) is some(transaction) and transaction.wait is not none
}

// Creating a collection is no part of any transaction.
pub fn Engine.create(edit self, collection: Str, kind: Kind) {
  require not @database.collections.has(collection)

  @log(:created(collection, kind))
}

// Returns one of the unfinished transactions that have had an answer from the collection.
pub fn Engine.user_of(self, collection: Str) -> Text? { @locks.get(collection)?.any_holder() }

// A user may have to undo a change to the collection, or commit on what it saw there. And with no
// user, there's no waiter.
pub fn Engine.drop_collection(edit self, collection: Str) {
  require @database.collections.get(collection) is some(target) and target.is_empty()
  require @user_of(collection) is none

  // It's logged, and leaves no lock table for a later collection of that name.
  claim @records
    == old @records + [:dropped(collection, (old @database).collections[collection].kind)]
  claim not @locks.has(collection)

  @log(:dropped(collection, @database.collections[collection].kind))

  // Even a table with no locks remembers which modes came first, and that decides what's blamed.
  @locks.swap_remove(collection)
}

pub fn Engine.begin(edit self, name: Str) {
  require not @is_unfinished(name)

  @transactions[name] = Transaction {}
}

// Answers the request, or leaves the transaction waiting until some later call lets it through.
pub fn Engine.perform(edit self, name: Str, take request: Request) {
  require @is_unfinished(name), not @is_waiting(name)
  require @database.collections.get(request.collection) is some(target)
    and supports(target.kind, request.operation.verb)

  collection = copy request.collection
  @run_or_wait(name, request)
  @unsettle(collection)
  @settle()
}

pub fn Engine.commit(edit self, name: Str) {
  require @is_unfinished(name), not @is_waiting(name)

  // A commit of any changes is logged, ahead of whatever it lets through.
  claim if (old @database).unfinished.has(name) {
    @records.get(old @records.size) == :committed(name)
  }

  if @database.unfinished.has(name) { @log(:committed(name)) }
  @events.push(:committed(name))
  @release(name)
  @settle()
}

pub fn Engine.abort(edit self, name: Str) {
  require @is_unfinished(name)

  @roll_back(name, :requested)
  @settle()
}

// No waiting operation gets to run in between.
pub fn Engine.abort_all(edit self) {
  for name in @transactions.keys().sorted() { @roll_back(name, :left_unfinished) }
}

fn Engine.log(edit self, take record: Record) {
  claim @records == old @records + [old record] and @events == old @events

  @database.apply(record) catch _ {
    panic("the locks let a change or its inverse become impossible")
  }

  @records.push(record)
}

fn Engine.run_or_wait(edit self, name: Str, take request: Request) {
  Judgment { answer, access, blockers } = @judge(name, request)
  step = Step { request, answer }
  if blockers.is_empty() { @run(name, step, access) } else { @wait(name, step, access, blockers) }
}

fn Engine.judge(self, name: Str, request: Request) -> Judgment {
  target = @database.collections[request.collection]
  answer = target.answer(request.operation)
  access = access_of(target.kind, request.operation, answer)
  blockers = @locks.get(request.collection)?.judge_all(name, access, target) else []
  Judgment { answer, access, blockers }
}

fn Engine.run(edit self, name: Str, take step: Step, access: Access) {
  // An answer is reported together with the record of its change, which has the right inverse.
  claim @events == old @events + [:answered(name, old step)]
  claim {
    request = (old step).request
    kind = (old @database).collections[request.collection].kind
    match change_for(kind, request.operation, (old step).answer) {
      some(change) =>
        @records == old @records + [:changed(name, request.collection, change, change.inverse())]
      none => @records == old @records
    }
  }

  @stop_waiting(name)

  collection = step.request.collection
  kind = @database.collections[collection].kind
  if change_for(kind, step.request.operation, step.answer) is some(change) {
    @log(:changed(name, collection, change, change.inverse()))
  }

  // Even with no lock released, a waiter may now get another answer, and so have other reasons.
  if edit @waiters.get(collection) is some(waiters) { waiters.wake(name, access) }

  edit transaction = @transactions[name]
  @locks.get_or_insert_by(collection, () => Locks()).acquire(name, access, transaction.steps.size)
  transaction.collections.add(collection)
  transaction.steps.push(step)
  @events.push(:answered(name, step))
}

fn Engine.roll_back(edit self, name: Str, take cause: AbortCause) {
  @stop_waiting(name)
  undone = @database.undo_plan(name)
  if not undone.is_empty() { @log(:aborted(name)) }
  @events.push(:aborted(name, cause, undone))
  @release(name)
}

fn Engine.release(edit self, name: Str) {
  transaction = @transactions.swap_remove(name) else panic("a transaction ended twice")
  for step in transaction.steps {
    edit waiters = @waiters.get(step.request.collection) else continue
    kind = @database.collections[step.request.collection].kind
    waiters.wake(name, access_of(kind, step.request.operation, step.answer))
  }

  for collection in transaction.collections {
    @locks[collection].release(name)
    @unsettle(collection)
  }
}
