// The transactions that wait on one collection. Each sleeps until something happens that may affect
// it, and is then awake until it has been judged again. So the rest cost nothing meanwhile.
import sorted { SortedMap }
import ./conflict { Access, Mode, may_affect, may_affect_other_items }

// A waiter's place in line. One that began to wait later has a higher ticket.
pub type Ticket = Int

// `since` is the position, among the movers, of the one that woke it.
pub data Woken { name: Text, since: Int }

pub type Waiters {
  asleep: Map<Mode, Map<Text, Map<Ticket, Text>>> = Map(),  // by their accesses' modes and items
  awake: SortedMap<Ticket, Woken> = SortedMap(),
  movers: List<Text> = [],  // those who have taken or released locks since all were last asleep
}

pub fn Waiters.new() -> Waiters { Waiters {} }

pub fn Waiters.is_empty(self) -> Bool {
  @awake.is_empty() and @asleep.all((_, by_item) => by_item.is_empty())
}

pub fn Waiters.is_any_awake(self) -> Bool { not @awake.is_empty() }

pub fn Waiters.next_awake(self, after: Ticket) -> (Ticket, Woken)? {
  for entry in @awake.iter().greater_than(after) { return (entry.key, entry.value) }
  none
}

pub fn Waiters.movers_since(self, woken: Woken) -> [Text] { @movers[woken.since..] }

pub fn Waiters.sleep(edit self, ticket: Ticket, name: Str, access: Access) {
  _ = @awake.remove(ticket)
  @asleep.get_or_insert(access.mode, Map()).get_or_insert(access.item, Map())[ticket] = name
}

// `access` is the one with which the waiter last went to sleep.
pub fn Waiters.remove(edit self, ticket: Ticket, access: Access) {
  if @awake.remove(ticket) is not none { return }

  edit by_item = @asleep[access.mode]
  by_item[access.item].swap_remove(ticket)
  if by_item[access.item].is_empty() { by_item.swap_remove(access.item) }
}

// Wakes those who may be affected by the mover's taking or releasing a lock for this access.
pub fn Waiters.wake(edit self, mover: Str, done: Access) {
  claim every mode, by_item in @asleep {
    every item, _ in by_item { not may_affect(done, Access { mode, item }) }
  }

  if @awake.is_empty() { @movers.clear() }
  if @movers.last() != mover { @movers.push(mover) }
  since = @movers.size - 1
  for mode, edit by_item in @asleep {
    if may_affect_other_items(done.mode, mode) {
      for _, group in replace(edit by_item, Map()) { add_all(edit @awake, group, since) }
    } else if by_item.swap_remove(done.item) is some(group) {
      add_all(edit @awake, group, since)
    }
  }
}

fn add_all(edit awake: SortedMap<Ticket, Woken>, group: Map<Ticket, Text>, since: Int) {
  for ticket, name in group { _ = awake.put(ticket, Woken { name, since }) }
}
