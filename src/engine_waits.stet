// How a transaction waits. It's put to sleep in its collection's line, and woken by a mover: one
// that takes or releases a lock that may affect it. `settle` then judges it again, and ends any
// deadlock that the new waits have made.
part of engine

// The access, the outlook and the clashes are as they were when it was last judged.
data Wait { request: Request, ticket: Ticket, access: Access, outlook: Outlook, clashes: Clashes }

// What has changed in a wait that goes on: its answer, and which of the movers are in its way.
data Amendment { answer: Answer, movers: List<Text>, blockers: List<Blocker> }

// A waiter that may have closed a cycle, by beginning to wait for these holders.
data Suspect { name: Text, holders: List<Text> }

// Begins a wait for just these blockers. If it replaces an earlier one, it keeps its place in line.
fn Engine.wait(
  edit self,
  name: Str,
  take step: Step,
  take access: Access,
  take blockers: List<Blocker>,
) {
  (ticket, reported) = match take @transactions[name].wait.take() {
    some(earlier) => (earlier.ticket, take earlier.clashes)
    none => (@issue_ticket(), Clashes([]))
  }

  clashes = Clashes(blockers)
  @announce(name, step, blockers, reported)

  collection = step.request.collection
  outlook = @locks[collection].outlook(name, access, @database.collections[collection])
  @put_to_sleep(name, Wait { request: step.request, ticket, access, outlook, clashes })
}

fn Engine.amend_wait(edit self, name: Str, amendment: Amendment) {
  var wait = @transactions[name].wait.take() else panic("there's no wait to amend")
  step = Step { request: wait.request, answer: amendment.answer }
  @announce(name, step, amendment.blockers, wait.clashes)
  wait.clashes.amend(amendment.movers, amendment.blockers)
  @put_to_sleep(name, wait)
}

fn Engine.issue_ticket(edit self) -> Ticket {
  @last_ticket += 1
  @last_ticket
}

fn Engine.put_to_sleep(edit self, name: Str, take wait: Wait) {
  @waiters.get_or_insert(wait.request.collection, Waiters()).sleep(wait.ticket, name, wait.access)
  @transactions[name].wait = wait
}

// Tells the waiter, and the search for deadlocks, of any blockers that are news.
fn Engine.announce(
  edit self,
  name: Str,
  step: Step,
  take blockers: List<Blocker>,
  reported: Clashes,
) {
  var news = blockers
  news.retain(blocker => reported.is_news(blocker))
  if news.is_empty() { return }

  @events.push(:waiting(name, step, news.map(blocker => @explain(blocker))))
  @note_suspect(name, news, reported)
}

fn Engine.explain(self, blocker: Blocker) -> Reason {
  step = @transactions[blocker.holder].steps[blocker.step]
  Reason { holder: blocker.holder, step, clash: blocker.clash }
}

fn Engine.stop_waiting(edit self, name: Str) {
  wait = @transactions[name].wait.take() else return
  edit waiters = @waiters[wait.request.collection]
  waiters.remove(wait.ticket, wait.access)
  if waiters.is_empty() { @waiters.swap_remove(wait.request.collection) }
}

fn Engine.unsettle(edit self, collection: Str) {
  if @waiters.get(collection) is some(waiters) and waiters.is_any_awake() {
    @unsettled.push_back(collection)
  }
}

// Judges waiters again, until all that are left have a reason to wait and none is in a deadlock.
// Cycles are only looked for when every wait is up to date, so none is missed or imagined.
fn Engine.settle(edit self) {
  loop {
    while @unsettled.pop_front() is some(collection) { @judge_awake_waiters(collection) }

    // A cycle is closed by the newest of its waits.
    suspect = @suspects.pop() else return
    if @cycle_closed_by(suspect) is some(cycle) { @roll_back(suspect.name, :deadlock(cycle)) }
  }
}

// Goes once down the line. Any who are woken after their turn are left for another round.
fn Engine.judge_awake_waiters(edit self, collection: Str) {
  var turn: Ticket = 0
  while @waiters.get(collection)?.next_awake(after: turn) is some((ticket, woken)) {
    turn = ticket
    wait = @transactions[woken.name].wait else panic("a listed waiter isn't waiting")
    request = copy wait.request
    match @judge_movers(woken, wait) {
      some(amendment) => @amend_wait(woken.name, amendment)
      none => @run_or_wait(woken.name, request)
    }
  }

  @unsettle(collection)
}

// A shortcut for a waiter behind a crowd, which judges only those who have moved since it was
// woken. Returns none unless it has to go on waiting for the rest, just as it did.
fn Engine.judge_movers(self, woken: Woken, wait: Wait) -> Amendment? {
  request = wait.request
  moves = @waiters[request.collection].movers_since(woken)
  if moves.size >= wait.clashes.holder_count() { return none }

  target = @database.collections[request.collection]
  locks = @locks[request.collection]
  answer = target.answer(request.operation)
  access = access_of(target.kind, request.operation, answer)
  if access != wait.access or locks.outlook(woken.name, access, target) != wait.outlook {
    return none
  }

  var movers = moves.sorted()
  movers.dedup()
  blockers = movers.filter_map(mover => locks.judge_one(woken.name, mover, access, target))

  // A blocker at the front of a queue hides any other.
  if blockers.any(blocker => blocker.clash is :front or wait.clashes.are_for_front()) {
    return none
  }

  Amendment { answer, movers, blockers }
}

fn Engine.note_suspect(edit self, name: Str, take news: List<Blocker>, reported: Clashes) {
  for blocker in news { @transactions[blocker.holder].was_awaited = true }
  if not @transactions[name].was_awaited { return }

  // A new reason to wait for the same holder closes no cycle.
  var holders = List<Text>()
  for blocker in take news {
    if not reported.has_holder(blocker.holder) { holders.push(blocker.holder) }
  }

  @suspects.push(Suspect { name, holders })
}

fn Engine.cycle_closed_by(self, suspect: Suspect) -> List<Text>? {
  cycle_through(suspect.name, name => @waits_for(name, suspect))
}

// Of the suspect's holders, only the new ones count. They come in the order in which a judgment
// lists them, which decides between cycles of one length.
fn Engine.waits_for(self, name: Str, suspect: Suspect) -> List<Text> {
  transaction = @transactions.get(name) else return []
  wait = transaction.wait else return []
  var holders = if name == suspect.name {
    suspect.holders.filter(holder => wait.clashes.has_holder(holder))
  } else {
    wait.clashes.holders()
  }

  if wait.clashes.are_for_front() {
    holders.sort_by(holder => @locks[wait.request.collection].place_at_front(holder))
  } else {
    holders.sort()
  }

  holders
}
