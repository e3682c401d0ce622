// The changes that can be made to a collection. They name an item and never a position or an
// earlier state, so an inverse is still right after other transactions have changed the collection.

pub type Action = add | remove | push_back | pop_back | push_front | pop_front

pub data Change { action: Action, item: Text }

table opposite(action: Action) -> Action {
  :add        => :remove
  :remove     => :add
  :push_back  => :pop_back
  :pop_back   => :push_back
  :push_front => :pop_front
  :pop_front  => :push_front
}

// The copies of its item that an action adds.
pub spec fn gain(action: Action) -> Int {
  if action is :add | :push_back | :push_front { 1 } else { -1 }
}

pub fn Change.inverse(self) -> Change { Change { action: opposite(@action), item: @item } }
