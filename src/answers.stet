// The named answers that one try of a transaction has been given, and what its lines come to.
import ./operation { Answer, Operation }
import ./script { Call }

pub type Answers {
  given: Map<Text, Answer> = Map(),  // A name whose line was skipped isn't here.
  awaited: Text? = none,             // the name for the answer to the operation that's under way
}

pub fn Answers.new() -> Answers { Answers {} }

pub fn Answers.name_next(edit self, name: Str) { @awaited = name }

pub fn Answers.receive(edit self, answer: Answer) {
  if @awaited.take() is some(name) { @given[name] = answer }
}

// Returns the operation with its real item, or none if the line is skipped.
pub fn Answers.resolve(self, call: Call) -> Operation? {
  name = call.item_name else return call.operation
  some(:item(item)) = @given.get(name) else return none
  Operation { verb: call.operation.verb, item }
}
