// Runs overlapping transactions. An operation is applied in place as soon as it commutes with all
// the unfinished ones, and keeps its lock until its transaction ends. The engine does no input or
// output: its caller has to store the records that it makes before reporting its events.
import ./clashes { Clashes }
import ./collection { change_for }
import ./conflict { Access, Clash, access_of }
import ./database { Database, Record, Undo }
import ./deadlock { cycle_through }
import ./locks { Blocker, Locks, Outlook }
import ./operation { Answer, Kind, Operation, supports }
import ./waiters { Ticket, Waiters, Woken }

// `line` only serves to name the request in explanations.
pub data Request { line: Int, collection: Text, operation: Operation }
pub data Step { request: Request, answer: Answer }

// An unfinished operation that a waiting one doesn't commute with.
pub data Reason { holder: Text, step: Step, clash: Clash }

pub type AbortCause =
  | requested
  | left_unfinished
  // from this transaction, through those it waits for, back to itself
  | deadlock(cycle: List<Text>)

pub type Event =
  | answered(transaction: Text, step: Step)
  // The step has the answer that it would get now. A wait is reported again if it gets new reasons.
  | waiting(transaction: Text, step: Step, reasons: List<Reason>)
  | committed(transaction: Text)
  | aborted(transaction: Text, cause: AbortCause, undone: List<Undo>)

// The access, the outlook and the clashes are as they were when it was last judged.
data Wait { request: Request, ticket: Ticket, access: Access, outlook: Outlook, clashes: Clashes }

data Transaction {
  steps: List<Step> = [],
  collections: Set<Text> = Set(),
  wait: Wait? = none,
  was_awaited: Bool = false,  // It can't be in a deadlock until it has been.
}

// A waiter that may have closed a cycle, by beginning to wait for these holders.
data Suspect { name: Text, holders: List<Text> }

// What a request would come to if it ran now.
data Judgment { answer: Answer, access: Access, blockers: List<Blocker> }

// What has changed in a wait that goes on: its answer, and which of the movers are in its way.
data Amendment { answer: Answer, movers: List<Text>, blockers: List<Blocker> }

pub type Engine {
  pub readonly database: Database,
  transactions: Map<Text, Transaction> = Map(),
  locks: Map<Text, Locks> = Map(),      // by collection
  waiters: Map<Text, Waiters> = Map(),  // by collection
  last_ticket: Ticket = 0,
  unsettled: Deque<Text> = Deque(),         // collections with waiters that are awake
  suspects: List<Suspect> = [],             // oldest first
  pub readonly records: List<Record> = [],  // those that haven't been taken yet
  events: List<Event> = [],
  // The database as it was when records were last taken.
  pub readonly taken: ProofOnly<Database>,
}
  // The records are all that has happened to the database since then.
  claim replayed(@taken, @records) is some(database) and identical(database, @database)
  claim every method except [take_records] {
    identical(@taken, old @taken) and (old @records).is_prefix_of(@records)
  }

pub spec fn replayed(start: Database, records: [Record]) -> Database? {
  last = records.last() else return start
  applied(try replayed(start, records[..records.size - 1]), last)
}

fn applied(start: Database, record: Record) -> Database? {
  var database = copy start
  database.apply(record) catch _ { return none }
  database
}

pub fn Engine.new(take database: Database) -> Engine {
  require database.unfinished.is_empty()

  Engine { taken: proof_only(database), database }
}

pub fn Engine.take_records(edit self) -> List<Record> {
  claim result == old @records and @records.is_empty() and identical(@database, old @database)

  @taken = proof_only(@database)
  replace(edit @records, [])
}

pub fn Engine.take_events(edit self) -> List<Event> { replace(edit @events, []) }

pub fn Engine.is_unfinished(self, name: Str) -> Bool { @transactions.has(name) }

pub fn Engine.is_waiting(self, name: Str) -> Bool {
  @transactions.get(name) is some(transaction) and transaction.wait is not none
}

// Creating a collection is no part of any transaction.
pub fn Engine.create(edit self, collection: Str, kind: Kind) {
  require not @database.collections.has(collection)

  @log(:created(collection, kind))
}

// Returns one of the unfinished transactions that have had an answer from the collection.
pub fn Engine.user_of(self, collection: Str) -> Text? { @locks.get(collection)?.any_holder() }

// A user may have to undo a change to the collection, or commit on what it saw there. And with no
// user, there's no waiter.
pub fn Engine.drop_collection(edit self, collection: Str) {
  require @database.collections.get(collection) is some(target) and target.is_empty()
  require @user_of(collection) is none

  // It's logged, and leaves no lock table for a later collection of that name.
  claim @records
    == old @records + [:dropped(collection, (old @database).collections[collection].kind)]
  claim not @locks.has(collection)

  @log(:dropped(collection, @database.collections[collection].kind))

  // Even a table with no locks remembers which modes came first, and that decides what's blamed.
  @locks.swap_remove(collection)
}

pub fn Engine.begin(edit self, name: Str) {
  require not @is_unfinished(name)

  @transactions[name] = Transaction {}
}

// Answers the request, or leaves the transaction waiting until some later call lets it through.
pub fn Engine.perform(edit self, name: Str, request: Request) {
  require @is_unfinished(name), not @is_waiting(name)
  require @database.collections.get(request.collection) is some(target)
    and supports(target.kind, request.operation.verb)

  @run_or_wait(name, request)
  @unsettle(request.collection)
  @settle()
}

pub fn Engine.commit(edit self, name: Str) {
  require @is_unfinished(name), not @is_waiting(name)

  // A commit of any changes is logged, ahead of whatever it lets through.
  claim if (old @database).unfinished.has(name) {
    @records.get(old @records.size) == :committed(name)
  }

  if @database.unfinished.has(name) { @log(:committed(name)) }
  @events.push(:committed(name))
  @release(name)
  @settle()
}

pub fn Engine.abort(edit self, name: Str) {
  require @is_unfinished(name)

  @roll_back(name, :requested)
  @settle()
}

// No waiting operation gets to run in between.
pub fn Engine.abort_all(edit self) {
  for name in @transactions.keys().sorted() { @roll_back(name, :left_unfinished) }
}

fn Engine.log(edit self, take record: Record) {
  claim @records == old @records + [old record] and @events == old @events

  @database.apply(record) catch _ {
    panic("the locks let a change or its inverse become impossible")
  }

  @records.push(record)
}

fn Engine.run_or_wait(edit self, name: Str, take request: Request) {
  Judgment { answer, access, blockers } = @judge(name, request)
  step = Step { request, answer }
  if blockers.is_empty() { @run(name, step, access) } else { @wait(name, step, access, blockers) }
}

fn Engine.judge(self, name: Str, request: Request) -> Judgment {
  target = @database.collections[request.collection]
  answer = target.answer(request.operation)
  access = access_of(target.kind, request.operation, answer)
  blockers = @locks.get(request.collection)?.blockers(name, access, target) else []
  Judgment { answer, access, blockers }
}

fn Engine.run(edit self, name: Str, take step: Step, access: Access) {
  // An answer is reported together with the record of its change, which has the right inverse.
  claim @events == old @events + [:answered(name, old step)]
  claim {
    request = (old step).request
    kind = (old @database).collections[request.collection].kind
    match change_for(kind, request.operation, (old step).answer) {
      some(change) =>
        @records == old @records + [:changed(name, request.collection, change, change.inverse())]
      none => @records == old @records
    }
  }

  @stop_waiting(name)

  collection = step.request.collection
  kind = @database.collections[collection].kind
  if change_for(kind, step.request.operation, step.answer) is some(change) {
    @log(:changed(name, collection, change, change.inverse()))
  }

  // Even with no lock released, a waiter may now get another answer, and so have other reasons.
  if edit @waiters.get(collection) is some(waiters) { waiters.wake(name, access) }

  edit transaction = @transactions[name]
  @locks.get_or_insert_by(collection, () => Locks()).acquire(name, access, transaction.steps.size)
  transaction.collections.add(collection)
  transaction.steps.push(step)
  @events.push(:answered(name, step))
}

// Begins a wait for just these blockers. If it replaces an earlier one, it keeps its place in line.
fn Engine.wait(edit self, name: Str, take step: Step, take access: Access, blockers: [Blocker]) {
  (ticket, reported) = match take @transactions[name].wait.take() {
    some(earlier) => (earlier.ticket, take earlier.clashes)
    none => (@issue_ticket(), Clashes([]))
  }

  @announce(name, step, blockers, reported)

  collection = step.request.collection
  outlook = @locks[collection].outlook(name, access, @database.collections[collection])
  clashes = Clashes(blockers)
  @put_to_sleep(name, Wait { request: step.request, ticket, access, outlook, clashes })
}

fn Engine.amend_wait(edit self, name: Str, amendment: Amendment) {
  var wait = @transactions[name].wait.take() else panic("there's no wait to amend")
  step = Step { request: wait.request, answer: amendment.answer }
  @announce(name, step, amendment.blockers, wait.clashes)
  wait.clashes.amend(amendment.movers, amendment.blockers)
  @put_to_sleep(name, wait)
}

fn Engine.issue_ticket(edit self) -> Ticket {
  @last_ticket += 1
  @last_ticket
}

fn Engine.put_to_sleep(edit self, name: Str, take wait: Wait) {
  @waiters.get_or_insert(wait.request.collection, Waiters()).sleep(wait.ticket, name, wait.access)
  @transactions[name].wait = wait
}

// Tells the waiter, and the search for deadlocks, of any blockers that are news.
fn Engine.announce(edit self, name: Str, step: Step, blockers: [Blocker], reported: Clashes) {
  news = blockers.filter(blocker => reported.is_news(blocker))
  if news.is_empty() { return }

  @events.push(:waiting(name, step, news.map(blocker => @explain(blocker))))
  @note_suspect(name, news, reported)
}

fn Engine.note_suspect(edit self, name: Str, news: [Blocker], reported: Clashes) {
  for blocker in news { @transactions[blocker.holder].was_awaited = true }
  if not @transactions[name].was_awaited { return }

  // A new reason to wait for the same holder closes no cycle.
  var holders = news.map(blocker => copy blocker.holder)
  holders.retain(holder => not reported.has_holder(holder))
  @suspects.push(Suspect { name, holders })
}

fn Engine.explain(self, blocker: Blocker) -> Reason {
  step = @transactions[blocker.holder].steps[blocker.step]
  Reason { holder: blocker.holder, step, clash: blocker.clash }
}

fn Engine.stop_waiting(edit self, name: Str) {
  wait = @transactions[name].wait.take() else return
  edit waiters = @waiters[wait.request.collection]
  waiters.remove(wait.ticket, wait.access)
  if waiters.is_empty() { @waiters.swap_remove(wait.request.collection) }
}

fn Engine.roll_back(edit self, name: Str, take cause: AbortCause) {
  @stop_waiting(name)
  undone = @database.undo_plan(name)
  if not undone.is_empty() { @log(:aborted(name)) }
  @events.push(:aborted(name, cause, undone))
  @release(name)
}

fn Engine.release(edit self, name: Str) {
  transaction = @transactions.swap_remove(name) else panic("a transaction ended twice")
  for step in transaction.steps {
    edit waiters = @waiters.get(step.request.collection) else continue
    kind = @database.collections[step.request.collection].kind
    waiters.wake(name, access_of(kind, step.request.operation, step.answer))
  }

  for collection in transaction.collections {
    @locks[collection].release(name)
    @unsettle(collection)
  }
}

fn Engine.unsettle(edit self, collection: Str) {
  if @waiters.get(collection) is some(waiters) and waiters.is_any_awake() {
    @unsettled.push_back(collection)
  }
}

// Judges waiters again, until all that are left have a reason to wait and none is in a deadlock.
// Cycles are only looked for when every wait is up to date, so none is missed or imagined.
fn Engine.settle(edit self) {
  loop {
    while @unsettled.pop_front() is some(collection) { @judge_awake_waiters(collection) }

    // A cycle is closed by the newest of its waits.
    suspect = @suspects.pop() else return
    if @cycle_closed_by(suspect) is some(cycle) { @roll_back(suspect.name, :deadlock(cycle)) }
  }
}

fn Engine.cycle_closed_by(self, suspect: Suspect) -> List<Text>? {
  cycle_through(suspect.name, name => @waits_for(name, suspect))
}

// Goes once down the line. Any who are woken after their turn are left for another round.
fn Engine.judge_awake_waiters(edit self, collection: Str) {
  var turn: Ticket = 0
  while @waiters.get(collection)?.next_awake(after: turn) is some((ticket, woken)) {
    turn = ticket
    wait = @transactions[woken.name].wait else panic("a listed waiter isn't waiting")
    request = copy wait.request
    match @judge_movers(woken, wait) {
      some(amendment) => @amend_wait(woken.name, amendment)
      none => @run_or_wait(woken.name, request)
    }
  }

  @unsettle(collection)
}

// A shortcut for a waiter behind a crowd, which judges only those who have moved since it was
// woken. Returns none unless it has to go on waiting for the rest, just as it did.
fn Engine.judge_movers(self, woken: Woken, wait: Wait) -> Amendment? {
  request = wait.request
  moves = @waiters[request.collection].movers_since(woken)
  if moves.size >= wait.clashes.holder_count() { return none }

  target = @database.collections[request.collection]
  locks = @locks[request.collection]
  answer = target.answer(request.operation)
  access = access_of(target.kind, request.operation, answer)
  if access != wait.access or locks.outlook(woken.name, access, target) != wait.outlook {
    return none
  }

  var movers = moves.sorted()
  movers.dedup()
  blockers = movers.filter_map(mover => locks.blocker(woken.name, mover, access, target))

  // A blocker at the front of a queue hides any other.
  if blockers.any(blocker => blocker.clash is :front or wait.clashes.are_for_front()) {
    return none
  }

  Amendment { answer, movers, blockers }
}

// Of the suspect's holders, only the new ones count. They come in the order in which a judgment
// lists them, which decides between cycles of one length.
fn Engine.waits_for(self, name: Str, suspect: Suspect) -> List<Text> {
  transaction = @transactions.get(name) else return []
  wait = transaction.wait else return []
  var holders = if name == suspect.name {
    suspect.holders.filter(holder => wait.clashes.has_holder(holder))
  } else {
    wait.clashes.holders()
  }

  if wait.clashes.are_for_front() {
    holders.sort_by(holder => @locks[wait.request.collection].place_at_front(holder))
  } else {
    holders.sort()
  }

  holders
}
