// Work for tests to run: random collections with random operations on them, and crowds of clients.
import random { Rng }
import ./model { Listing }
import ./operation { Kind, Operation, Verb, supports }
import ./script { Call, Statement }

// The empty item is also the one that operations without an item are filed under.
const all_items: List<Text> = ["x", "", "y", "z", "w"]

// A workload keeps to a few verbs, since a mix of them all would mostly wait.
pub data Workload { start: Map<Text, Listing>, verbs: List<Verb>, item_count: Int }

pub fn Workload.draw(edit rng: Rng) -> Workload {
  item_count = 2 + rng.below(all_items.size - 1)
  usual_kind = Kind.all[rng.below(3)]
  var start = Map<Text, Listing>()
  for number in 0..1 + rng.below(3) {
    kind = if rng.below(4) == 0 { Kind.all[rng.below(3)] } else { usual_kind }
    items = List.filled_by(rng.below(7), _ => draw_item(edit rng, item_count))
    start["c{number}"] = Listing { kind, items }
  }

  var verbs: List<Verb> = [:add, :remove, :take_first]
  for _ in 0..rng.below(5) { verbs.push(Verb.all[rng.below(Verb.all.size)]) }
  Workload { start, verbs, item_count }
}

// Its collections start empty, and often are again.
pub fn Workload.draw_sparse(edit rng: Rng) -> Workload {
  var start = Map<Text, Listing>()
  for number in 0..2 + rng.below(3) {
    start["c{number}"] = Listing { kind: Kind.all[rng.below(3)] }
  }

  Workload { start, verbs: [:add, :remove, :take_first, :size], item_count: 1 }
}

// The first items come up most often, so that there are copies to spare.
fn draw_item(edit rng: Rng, item_count: Int) -> Text {
  all_items[rng.below(1 + rng.below(item_count))]
}

// Returns a collection's name, and an operation that it supports.
pub fn Workload.pick(self, edit rng: Rng) -> (Text, Operation) {
  collection = @start.keys()[rng.below(@start.size)]
  verbs = @verbs.filter(verb => supports(@start[collection].kind, verb))
  verb = verbs[rng.below(verbs.size)]
  item = if verb.takes_item { draw_item(edit rng, @item_count) } else { "" }
  (collection, Operation { verb, item })
}

// Returns a script that creates the collections, and commits what they start with.
pub fn Workload.setup(self) -> List<Statement> {
  var statements: List<Statement> = [:in_transaction("setup", :begin(none))]
  for name, listing in @start {
    statements.push(:create(name, listing.kind))
    for item in listing.items {
      call = Call { collection: name, operation: Operation { verb: :add, item } }
      statements.push(:in_transaction("setup", :perform(call)))
    }
  }

  statements + [:in_transaction("setup", :commit)]
}

// Returns the script with drops among its lines. Each of the workload's own collections is created
// again at once, so that no later line is a mistake, whether or not the drop was refused.
pub fn Workload.with_drops(self, edit rng: Rng, statements: [Statement]) -> List<Statement> {
  var mixed = List<Statement>()
  for statement in statements {
    mixed.push(statement)
    collection = @start.keys()[rng.below(@start.size)]
    match rng.below(12) {
      0 => mixed.push(:drop("extra{rng.below(2)}"))
      1..=3 => mixed += [:drop(collection), :create(collection, @start[collection].kind)]
      else => {}
    }
  }

  mixed
}

// Returns a script for four clients, which may leave some of them unfinished.
pub fn Workload.script(self, edit rng: Rng, length: Int) -> List<Statement> {
  var statements = List<Statement>(), begun = Set<Text>()
  while statements.size < length {
    name = "t{rng.below(4)}"
    if begun.add(name) { statements.push(:in_transaction(name, :begin(none))) }
    (collection, operation) = @pick(edit rng)
    statement: Statement = match rng.below(24) {
      0 => :checkpoint
      1 => :create("extra{rng.below(2)}", :bag)
      2 | 3 => :in_transaction(name, :abort)
      4..=9 => :in_transaction(name, :commit)
      else => :in_transaction(name, :perform(Call { collection, operation }))
    }

    if statement is :in_transaction(_, :commit | :abort) { begun.swap_remove(name) }
    statements.push(statement)
  }

  statements
}

// Returns a script in which all the clients take each turn, with their own numbers in place of #.
pub fn in_step(client_count: Int, turns: [Str]) -> Text {
  var text = ""
  for turn in turns {
    for client in 0..client_count { text.add("{turn.replace("#", "{client}")}\n") }
  }

  text
}
