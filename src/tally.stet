// A tally is a set of named amounts that can only grow. Writers, the permanent total and reports
// all keep their figures in one.
import json { Json }

// An input holds at most 2^63, so it would take 2^64 of them to outgrow this.
pub type Amount = i128 where it >= 0

// Says which figure an amount belongs to.
pub data Key { step: Text, label: Text }

pub type Tally { pub readonly amounts: Map<Key, Amount> = Map() }

pub Tally is Json

pub fn Tally.new() -> Tally {
  claim every key: Key { result.get(key) == 0 }

  Tally {}
}

pub fn Tally.get(self, key: Key) -> Amount { @amounts.get(key) else 0 }

pub fn Tally.is_empty(self) -> Bool { @amounts.is_empty() }

pub fn Tally.add(edit self, key: Key, amount: Amount) {
  claim @get(key) == (old self).get(key) + amount
  claim every other: Key { other == key or @get(other) == (old self).get(other) }

  @amounts[key] = @get(key) + amount
}

pub fn Tally.add_all(edit self, other: Tally) {
  claim every key: Key { @get(key) == (old self).get(key) + other.get(key) }

  for key, amount in other.amounts { @add(key, amount) }
}
