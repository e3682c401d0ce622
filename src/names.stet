// The names that a transaction gives to its answers, as the script is written. They don't depend on
// which lines run, so a mistake in using one is found as soon as its line is read.
import ./operation { Kind, Sort, sort_given_by }
import ./script { Call, Condition, ScriptError, quote }

pub type Names { sorts: Map<Text, Sort> = Map() }

pub fn Names.new() -> Names { Names {} }

// Checks the names that a call on this kind of collection uses, and adds the one that it gives.
pub fn Names.admit(edit self, call: Call, kind: Kind) {
  if call.condition is some(condition) { @check(condition) }
  if call.item_name is some(name) and @sort_of(name) is not :item {
    fail ScriptError { message: "{quote(name)} doesn't name the answer of a first or a take-first" }
  }

  name = call.answer_name else return
  if @sorts.has(name) {
    fail ScriptError { message: "{quote(name)} already names an answer" }
  }

  @sorts[name] = sort_given_by(kind, call.operation.verb)
}

pub fn Names.check(self, condition: Condition) {
  tested: Sort = match condition.test {
    :equals(answer) | :differs(answer) => answer.sort()
    :at_least(_) | :below(_) => :number
  }

  given = @sort_of(condition.name)
  if given != tested {
    fail ScriptError { message: "{quote(condition.name)} is {given.text}, and never {tested.text}" }
  }
}

fn Names.sort_of(self, name: Str) -> Sort {
  @sorts.get(name)
    else fail ScriptError { message: "no earlier line of this transaction names {quote(name)}" }
}
