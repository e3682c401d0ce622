// Finding transactions that wait for each other.

// Returns a shortest cycle of waits, with `start` at both ends, or none if it isn't on one.
pub fn cycle_through(start: Str, waits_for: fn(Str) -> List<Text>) -> List<Text>? {
  var reached_from = Map<Text, Text>(), frontier = Deque<Text>()
  frontier.push_back(start)
  while not reached_from.has(start) {
    waiter = try frontier.pop_front()
    for holder in waits_for(waiter) {
      if reached_from.has(holder) { continue }
      reached_from[holder] = waiter
      frontier.push_back(holder)
    }
  }

  var cycle: List<Text> = [start], name = start
  loop {
    name = reached_from[name]
    cycle.push(name)
    if name == start { return cycle.reversed() }
  }
}
