// Random collections, and random operations on them.
import random { Rng }
import ./model { Listing }
import ./operation { Kind, Operation, Verb, supports }

// The empty item is also the one that operations without an item are filed under.
const all_items: List<Text> = ["x", "", "y", "z", "w"]

// A workload keeps to a few verbs, since a mix of them all would mostly wait.
pub data Workload { start: Map<Text, Listing>, verbs: List<Verb>, item_count: Int }

pub fn Workload.draw(edit rng: Rng) -> Workload {
  item_count = 2 + rng.below(all_items.size - 1)
  usual_kind = Kind.all[rng.below(3)]
  var start = Map<Text, Listing>()
  for number in 0..1 + rng.below(3) {
    kind = if rng.below(4) == 0 { Kind.all[rng.below(3)] } else { usual_kind }
    items = List.filled_by(rng.below(7), _ => draw_item(edit rng, item_count))
    start["c{number}"] = Listing { kind, items }
  }

  var verbs: List<Verb> = [:add, :remove, :take_first]
  for _ in 0..rng.below(5) { verbs.push(Verb.all[rng.below(Verb.all.size)]) }
  Workload { start, verbs, item_count }
}

// The first items come up most often, so that there are copies to spare.
fn draw_item(edit rng: Rng, item_count: Int) -> Text {
  all_items[rng.below(1 + rng.below(item_count))]
}

// Returns a collection's name, and an operation that it supports.
pub fn Workload.pick(self, edit rng: Rng) -> (Text, Operation) {
  collection = @start.keys()[rng.below(@start.size)]
  verbs = @verbs.filter(verb => supports(@start[collection].kind, verb))
  verb = verbs[rng.below(verbs.size)]
  item = if verb.takes_item { draw_item(edit rng, @item_count) } else { "" }
  (collection, Operation { verb, item })
}
