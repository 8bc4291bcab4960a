// A tally is a set of named amounts that can only grow. Writers, the permanent total and reports
// all keep their figures in one.
import json { Json }

// An input holds at most 2^63, so it would take 2^64 of them to outgrow this.
pub type Amount = i128 where it >= 0

pub type Label = named(Text) | overflow

// Says which figure an amount belongs to.
pub data Key { step: Text, label: Label }

pub type Tally { pub readonly amounts: Map<Key, Amount> = Map() }

pub Tally is Json

pub fn Tally.new() -> Tally {
  claim every key: Key { result.get(key) == 0 }
  claim every step: Text { result.step_total(step) == 0 }

  Tally {}
}

pub fn Tally.get(self, key: Key) -> Amount { @amounts.get(key) else 0 }

// The sum over all of a step's labels, and its overflow group.
pub spec fn Tally.step_total(self, step: Text) -> Int {
  @amounts.entry_list().sum(entry => if entry.key.step == step { entry.value } else { 0 })
}

pub fn Tally.add(edit self, key: Key, amount: Amount) {
  claim @get(key) == (old self).get(key) + amount
  claim every other: Key { other == key or @get(other) == (old self).get(other) }
  claim every step: Text {
    @step_total(step) == (old self).step_total(step) + if key.step == step { amount } else { 0 }
  }

  @amounts[key] = @get(key) + amount
}

pub fn Tally.add_all(edit self, other: Tally) {
  claim every key: Key { @get(key) == (old self).get(key) + other.get(key) }

  for key, amount in other.amounts { @add(key, amount) }
}
