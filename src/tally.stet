// How many copies there are of each item.

pub type Tally { pub readonly counts: Map<Text, Int>, pub readonly size: Int }
  claim every _, copies in @counts { copies > 0 }
  claim @size == @counts.values().sum()

pub fn Tally.new() -> Tally { Tally { counts: Map(), size: 0 } }

pub fn Tally.count(self, item: Str) -> Int { @counts.get(item) else 0 }

pub fn Tally.add(edit self, item: Str) {
  claim @size == old @size + 1
  claim every other: Text {
    @count(other) == (old self).count(other) + Int(other == item)
  }

  @counts.increment(item)
  @size += 1
}

pub fn Tally.remove(edit self, item: Str) {
  require @count(item) > 0

  claim @size == old @size - 1
  claim every other: Text {
    @count(other) == (old self).count(other) - Int(other == item)
  }

  if @counts[item] == 1 { @counts.swap_remove(item) } else { @counts[item] -= 1 }
  @size -= 1
}
