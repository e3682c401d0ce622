// The named answers that one try of a transaction has been given, and what its lines come to.
import ./operation { Answer, Operation }
import ./script { Call, Condition, Test }

pub type Answers {
  given: Map<Text, Answer> = Map(),  // A name whose line was skipped isn't here.
  awaited: Text? = none,             // the name for the answer to the operation that's under way
}

pub fn Answers.new() -> Answers {
  claim result.given.is_empty() and result.awaited is none

  Answers {}
}

pub fn Answers.name_next(edit self, name: Str) { @awaited = name }

pub fn Answers.receive(edit self, answer: Answer) {
  // An answer gets the name that its own line asked for, and changes no other.
  claim every name: Text {
    if old @awaited == name {
      @given.get(name) == answer
    } else {
      @given.get(name) == (old @given).get(name)
    }
  }

  claim @awaited is none

  if @awaited.take() is some(name) { @given[name] = answer }
}

fn passes(answer: Answer, test: Test) -> Bool {
  match test {
    :equals(wanted) => answer == wanted
    :differs(unwanted) => answer != unwanted
    :at_least(bound) => answer is :number(number) and number >= bound
    :below(bound) => answer is :number(number) and number < bound
  }
}

pub fn Answers.meet(self, condition: Condition) -> Bool {
  // A skipped line's name passes no test, not even an is-not.
  claim if result { @given.has(condition.name) }
  claim if @given.get(condition.name) is some(answer) {
    match condition.test {
      :equals(other) => result == (answer == other)
      :differs(other) => result != (answer == other)
      :at_least(bound) => if answer is :number(number) { result == (bound <= number) }
      :below(bound) => if answer is :number(number) { result != (bound <= number) }
    }
  }

  @given.get(condition.name) is some(answer) and passes(answer, condition.test)
}

// Returns the operation with its real item, or none if the line is skipped.
pub fn Answers.resolve(self, call: Call) -> Operation? {
  claim (result is none)
    == ((call.condition is some(condition) and not @meet(condition))
      or (call.item_name is some(name) and @given.get(name) is not some(:item(_))))

  // No line acts on any item but the one that it spells out, or that its name was given.
  claim if result is some(operation) {
    operation.verb == call.operation.verb and match call.item_name {
      some(name) => @given.get(name) == :item(operation.item)
      none => operation.item == call.operation.item
    }
  }

  if call.condition is some(condition) and not @meet(condition) { return none }
  name = call.item_name else return call.operation
  some(:item(item)) = @given.get(name) else return none
  Operation { verb: call.operation.verb, item }
}
