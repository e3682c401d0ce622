// What a transaction can ask of a collection, and what it's told.

pub type Kind = set | bag | queue

pub table Verb | word: Str    | takes_item: Bool {
  add          | "add"        | true
  remove       | "remove"     | true
  contains     | "contains"   | true
  count        | "count"      | true
  size         | "size"       | false
  first        | "first"      | false
  take_first   | "take-first" | false
}

pub table supports(kind: Kind, verb: Verb) -> Bool {
  :queue       | :remove               => false
  :set or :bag | :first or :take_first => false
  _            | _                     => true
}

// `item` is ignored unless the verb takes one.
pub data Operation { verb: Verb, item: Text = "" }

pub type Answer = ok | yes | no | number(Int) | item(Text) | empty

pub table Sort | text: Str {
  ok           | "ok"
  yes_or_no    | "yes or no"
  number       | "a number"
  item         | "an item or empty"
}

pub fn Answer.sort(self) -> Sort {
  match self {
    :ok => :ok
    :yes | :no => :yes_or_no
    :number(_) => :number
    :item(_) | :empty => :item
  }
}

pub table sort_given_by(kind: Kind, verb: Verb) -> Sort {
  :bag or :queue | :add                         => :ok
  _              | :add or :remove or :contains => :yes_or_no
  _              | :count or :size              => :number
  _              | :first or :take_first        => :item
}
