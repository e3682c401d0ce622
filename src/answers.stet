// The named answers that one try of a transaction has been given, and what its lines come to.
import ./operation { Answer, Operation }
import ./script { Call, Condition, Test }

pub type Answers {
  given: Map<Text, Answer> = Map(),  // A name whose line was skipped isn't here.
  awaited: Text? = none,             // the name for the answer to the operation that's under way
}

pub fn Answers.new() -> Answers { Answers {} }

pub fn Answers.name_next(edit self, name: Str) { @awaited = name }

pub fn Answers.receive(edit self, answer: Answer) {
  if @awaited.take() is some(name) { @given[name] = answer }
}

fn passes(answer: Answer, test: Test) -> Bool {
  match test {
    :equals(wanted) => answer == wanted
    :differs(unwanted) => answer != unwanted
    :at_least(bound) => answer is :number(number) and number >= bound
    :below(bound) => answer is :number(number) and number < bound
  }
}

pub fn Answers.meet(self, condition: Condition) -> Bool {
  @given.get(condition.name) is some(answer) and passes(answer, condition.test)
}

// Returns the operation with its real item, or none if the line is skipped.
pub fn Answers.resolve(self, call: Call) -> Operation? {
  if call.condition is some(condition) and not @meet(condition) { return none }
  name = call.item_name else return call.operation
  some(:item(item)) = @given.get(name) else return none
  Operation { verb: call.operation.verb, item }
}
