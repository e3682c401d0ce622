// Compares the engine with a slow one that skips nothing: after every move, it judges every waiter
// against every lock. So this fixes the order of answers, explanations and deadlocks.
import random
import ./collection { change_for }
import ./conflict { access_of }
import ./database { Database }
import ./deadlock { cycle_through }
import ./engine { AbortCause, Engine, Event, Reason, Request, Step }
import ./locks { Blocker, Locks }
import ./workload { Workload }

data Waiter { request: Request, blockers: List<Blocker> }

data Eager {
  database: Database,
  locks: Map<Text, Locks> = Map(),
  steps: Map<Text, List<Step>> = Map(),
  waiters: Map<Text, Waiter> = Map(),  // longest wait first
  awaited: Set<Text> = Set(),
  new_waits: List<(Text, List<Text>)> = [],
  events: List<Event> = [],
}

// Returns true if the request ran.
fn Eager.attempt(edit self, name: Str, request: Request) -> Bool {
  target = copy @database.collections[request.collection]
  step = Step { request, answer: target.answer(request.operation) }
  access = access_of(target.kind, request.operation, step.answer)
  blockers = @locks.get_or_insert(request.collection, Locks()).judge_all(name, access, target)
  if not blockers.is_empty() {
    @wait(name, step, blockers)
    return false
  }

  if change_for(target.kind, request.operation, step.answer) is some(change) {
    @database.apply(:changed(name, request.collection, change, change.inverse()))
  }

  @waiters.retain((waiter, _) => waiter != name)
  @locks[request.collection].acquire(name, access, @steps[name].size)
  @steps[name].push(step)
  @events.push(:answered(name, step))
  true
}

fn Eager.wait(edit self, name: Str, step: Step, blockers: [Blocker]) {
  told = @waiters.put(name, Waiter { request: step.request, blockers })?.blockers else []
  reasons = blockers
    .filter(now => not told.any(was => was.holder == now.holder and was.clash == now.clash))
    .map(now => Reason { holder: now.holder, step: @steps[now.holder][now.step], clash: now.clash })
  if reasons.is_empty() { return }

  holders = reasons.map(reason => copy reason.holder)
  @events.push(:waiting(name, step, reasons))
  @awaited.extend(holders)
  if @awaited.has(name) {
    @new_waits.push((name, holders.filter(holder => not told.any(was => was.holder == holder))))
  }
}

// Commits if there's no cause. Returns the collections that the transaction used.
fn Eager.end(edit self, name: Str, cause: AbortCause?) -> List<Text> {
  undone = @database.undo_plan(name)
  if not undone.is_empty() {
    @database.apply(if cause is none { :committed(name) } else { :aborted(name) })
  }

  @events.push(if cause is some(why) { :aborted(name, why, undone) } else { :committed(name) })
  @waiters.retain((waiter, _) => waiter != name)
  @awaited.swap_remove(name)
  for _, edit locks in @locks { locks.release(name) }
  Set.of((@steps.swap_remove(name) else []).map(step => copy step.request.collection)).keys()
}

fn Eager.settle(edit self, take collections: List<Text>) {
  while not collections.is_empty() {
    collection = collections.remove(0)
    for name, waiter in copy @waiters {
      if waiter.request.collection == collection and @attempt(name, waiter.request) {
        collections.push_unique(collection)
      }
    }
  }

  (suspect, new_holders) = @new_waits.pop() else return
  found = cycle_through(suspect, name => {
    waiter = @waiters.get(name) else return []
    holders = waiter.blockers.map(blocker => copy blocker.holder)
    holders.filter(holder => name != suspect or new_holders.has(holder))
  })

  @settle(if found is some(cycle) { @end(suspect, :deadlock(cycle)) } else { [] })
}

fn compare_random_schedule(seed: Int) {
  var rng = random.new(seed), database = Database()
  workload = Workload.draw(edit rng)
  for name, listing in workload.start {
    var start = copy listing
    if start.kind is :set { start.items = Set.of(start.items).keys() }
    database.apply(:created(name, start.kind))
    database.apply(:holds(name, start.collection().runs()))
  }

  var engine = Engine(database), eager = Eager { database }
  client_count = 3 + rng.below(10)
  for line in 0..100 {
    name = "t{rng.below(client_count)}"
    if not eager.steps.has(name) {
      engine.begin(name)
      eager.steps[name] = []
    }

    (collection, operation) = workload.pick(edit rng)
    request = Request { line, collection, operation }
    match rng.below(20) {
      0 => {
        engine.abort(name)
        eager.settle(eager.end(name, :requested))
      }
      _ if eager.waiters.has(name) => {}
      1..=3 => {
        engine.commit(name)
        eager.settle(eager.end(name, none))
      }
      else => {
        engine.perform(name, request)
        _ = eager.attempt(name, request)
        eager.settle([collection])
      }
    }

    expect engine.take_events() == replace(edit eager.events, [])
  }
}

test "random schedules of up to twelve transactions have the slow engine's events, in its order" {
  batch = each(0..50)
  for seed in batch * 200..(batch + 1) * 200 { compare_random_schedule(seed) }
}
