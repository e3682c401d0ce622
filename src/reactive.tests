// Random scripts that act on their answers, and retry.
import random { Rng }
import ./engine { Request }
import ./model { Model }
import ./operation { Answer }
import ./script { Call, Condition, RetryLimit, Statement, Test }
import ./transcript { answer_text }
import ./workload { Workload }

// `likely` is what the line would answer on the store that the workload starts with.
data Named { name: Text, likely: Answer }

pub fn draw_script(workload: Workload, edit rng: Rng, length: Int) -> List<Statement> {
  var statements = workload.script(edit rng, length), names = Map<Text, List<Named>>()
  for edit statement in statements {
    if edit statement is :in_transaction(client, command) {
      if command is :begin(_) {
        names[client] = []
        count = rng.below(5)
        if count < 4 { command = :begin(RetryLimit { count, digits: "{count}" }) }
      }

      :perform(plain) = command else continue
      edit named = names[client]
      command = if not named.is_empty() and rng.below(8) == 0 {
        :abort_if(draw_condition(edit rng, named))
      } else {
        :perform(with_names(plain, workload, edit rng, edit named))
      }
    }
  }

  statements
}

// Every transaction uses the same names, so that they could be mixed up.
fn with_names(take call: Call, workload: Workload, edit rng: Rng, edit named: List<Named>) -> Call {
  var model = Model { collections: workload.start }
  likely = model.run(Request { line: 0, collection: call.collection, operation: call.operation })

  if not named.is_empty() and rng.below(2) == 0 {
    call.condition = Box.of(draw_condition(edit rng, named))
  }

  items = named.filter(earlier => earlier.likely is :item(_) | :empty)
  if call.operation.verb.takes_item and rng.choice(items) is some(source) and rng.below(3) > 0 {
    call.item_name = Box.of(source.name)
    call.operation.item = ""
  }

  if rng.below(4) > 0 {
    name = "n{named.size}"
    call.answer_name = Box.of(name)
    named.push(Named { name, likely })
  }

  call
}

fn draw_condition(edit rng: Rng, named: [Named]) -> Condition {
  tested = named[rng.below(named.size)]
  (word, test) = match (rng.below(4), tested.likely) {
    (0, :number(number)) => ("at-least", Test.at_least(number))
    (1, :number(number)) => ("below", Test.below(number))
    (0 | 2, _) => ("is", Test.equals(tested.likely))
    else => ("is-not", Test.differs(tested.likely))
  }

  Condition { name: tested.name, test, wording: "{word} {answer_text(tested.likely)}" }
}
