// What a deadlock's victim needs to start over: its lines, its retries, and whom it's held for.
import ./kept_lines { KeptLines }
import ./script { Line, RetryLimit }

// Retry `number` of at most `limit`.
pub data Retry { number: Int, limit: RetryLimit }

data Plan {
  limit: RetryLimit,
  used: Int = 0,
  furthest_line: Int = 0,  // the number of the last that any try has reached
  is_held: Bool = false,   // from a deadlock until the next try starts
}

pub type Retries {
  // Of the unfinished transactions that began with retries. Each has the lines that its latest try
  // has reached, if another may follow it.
  plans: KeptLines<Plan> = KeptLines(),
  victims_by_other: Map<Text, List<Text>> = Map(),  // in the order of their aborts
  freed: Deque<Text> = Deque(),                     // victims that only await their turn
}

pub fn Retries.new() -> Retries { Retries {} }

pub fn Retries.allow(edit self, name: Str, take limit: RetryLimit) {
  @plans.begin(name, Plan { limit })
}

pub fn Retries.forget(edit self, name: Str) { @plans.forget(name) }

// Returns one of the transactions whose retry would come to a line that names the collection.
pub fn Retries.user_of(edit self, collection: Str) -> Text? { @plans.user_of(collection) }

pub fn Retries.is_held(self, name: Str) -> Bool { @plans.note(name) is some(plan) and plan.is_held }

pub fn Retries.has_reached(self, name: Str, line: Line) -> Bool {
  plan = @plans.note(name) else panic("a victim has no plan")
  line.number <= plan.furthest_line
}

pub fn Retries.reach(edit self, name: Str, line: Line) {
  edit plan = @plans.note(name) else return
  plan.furthest_line = max(plan.furthest_line, line.number)
  if plan.used < plan.limit.count { @plans.push_back(name, line) }
}

// Holds a victim until the other's present try ends, or returns none if it has no retries left.
pub fn Retries.hold(edit self, victim: Str, other: Str) -> Retry? {
  // A victim is retried just when it has a retry left, and that uses one up.
  claim (result is not none)
    == ((old @plans).note(victim) is some(plan) and plan.used < plan.limit.count)
  claim match result {
    some(retry) => (old @plans).note(victim) is some(plan)
      and retry.number == plan.used + 1
      and @plans.note(victim)?.used == retry.number
      and @is_held(victim)
      and @victims_by_other.get(other)?.last() == victim
    none => identical(self, old self)
  }

  edit plan = @plans.note(victim) else return none
  if plan.used >= plan.limit.count { return none }

  plan.used += 1
  plan.is_held = true
  @victims_by_other.get_or_insert(other, []).push(victim)
  Retry { number: plan.used, limit: plan.limit }
}

pub fn Retries.free_victims_of(edit self, other: Str) {
  victims = @victims_by_other.swap_remove(other) else return
  for victim in take victims { @freed.push_back(victim) }
}

// Returns the next victim to start over, and the lines that it has to run again.
pub fn Retries.start_next(edit self) -> (Text, Deque<Line>)? {
  victim = try @freed.pop_front()
  edit plan = @plans.note(victim) else panic("a victim has no plan")
  plan.is_held = false
  lines = @plans.take_lines(victim)
  (victim, lines)
}
