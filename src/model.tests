// A slow and obvious store with no transactions, written from the spec. It shares only the
// engine's types.
import ./change { Change }
import ./collection { Collection }
import ./database { Database }
import ./engine { Request, Step }
import ./operation { Answer, Kind }

// Sets and bags are kept sorted, so that == compares them.
pub data Listing { kind: Kind, items: List<Text> = [] }

pub fn Listing.collection(self) -> Collection {
  var target = Collection(@kind)
  for item in @items {
    target.apply(Change { action: if @kind is :queue { :push_back } else { :add }, item })
  }

  target
}

pub data Model { collections: Map<Text, Listing> = Map() }

pub fn Model.of(database: Database) -> Model {
  var model = Model {}
  for name, collection in database.collections {
    var all = List<Text>()
    for item, copies in collection.tally.counts {
      for _ in 0..copies { all.push(item) }
    }

    items = if collection.kind is :queue { collection.order.into_list() } else { all.sorted() }
    model.collections[name] = Listing { kind: collection.kind, items }
  }

  model
}

pub fn Model.run(edit self, request: Request) -> Answer {
  kind = @collections[request.collection].kind
  edit items = @collections[request.collection].items
  item = request.operation.item
  match request.operation.verb {
    :add => {
      if kind is :set and items.has(item) { return :no }
      items.push(item)
      if kind is not :queue { items.sort() }
      if kind is :set { :yes } else { :ok }
    }
    :remove => {
      at = items.find(item) else return :no
      items.remove(at)
      :yes
    }
    :contains => if items.has(item) { :yes } else { :no }
    :count => :number(items.count(other => other == item))
    :size => :number(items.size)
    :first => if items.is_empty() { :empty } else { :item(items[0]) }
    :take_first => if items.is_empty() { :empty } else { :item(items.remove(0)) }
  }
}

// Runs the steps alone, and expects the answers that the engine gave.
pub fn Model.after(self, steps: [Step]) -> Model {
  var model = copy self
  for step in steps { expect model.run(step.request) == step.answer }
  model
}

pub fn Model.commute(self, a: Request, b: Request) -> Bool {
  var a_first = copy self, b_first = copy self
  answers = [a_first.run(a), a_first.run(b)]
  swapped = [b_first.run(b), b_first.run(a)]
  answers[0] == swapped[1] and answers[1] == swapped[0] and a_first == b_first
}
