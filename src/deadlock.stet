// Finding transactions that wait for each other.

// Returns a shortest cycle of waits, with `start` at both ends, or none if it isn't on one.
pub fn cycle_through(start: Str, waits_for: fn(Str) -> List<Text>) -> List<Text>? {
  // No deadlock is imagined, and none is missed.
  claim if result is some(cycle) { is_cycle(cycle, start, waits_for) }
  claim every cycle: List<Text> {
    if is_cycle(cycle, start, waits_for) { result is not none }
  }

  var reached_from = Map<Text, Text>(), frontier = Deque<Text>()
  frontier.push_back(start)
  while not reached_from.has(start) {
    invariant every name: Text {
      if name == start or reached_from.has(name) {
        frontier.items().has(name) or every holder in waits_for(name) { reached_from.has(holder) }
      }
    }

    prove every cycle: List<Text> {
      if frontier.is_empty() and is_cycle(cycle, start, waits_for) {
        every at in 1..cycle.size { reached_from.has(cycle[at]) }
      }
    }

    waiter = try frontier.pop_front()
    holders = waits_for(waiter)
    for at, holder in holders {
      invariant every done in holders[..at] { reached_from.has(done) }
      invariant every reached, from in reached_from { waits_for(from).has(reached) }
      invariant every name: Text {
        if name != waiter and (name == start or reached_from.has(name)) {
          frontier.items().has(name) or every next in waits_for(name) { reached_from.has(next) }
        }
      }

      if reached_from.has(holder) { continue }
      reached_from[holder] = waiter
      frontier.push_back(holder)
    }
  }

  var cycle: List<Text> = [start], name = start
  loop {
    invariant cycle.first() == start and cycle.last() == name
    invariant every at in 1..cycle.size { waits_for(cycle[at]).has(cycle[at - 1]) }

    name = reached_from[name]
    cycle.push(name)
    if name == start { return cycle.reversed() }
  }
}

spec fn is_cycle(cycle: [Text], start: Text, waits_for: fn(Str) -> List<Text>) -> Bool {
  cycle.size >= 2
    and cycle[0] == start
    and cycle[cycle.size - 1] == start
    and every at in 1..cycle.size { waits_for(cycle[at - 1]).has(cycle[at]) }
}
