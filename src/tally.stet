// A tally is a set of named amounts that can only grow. Writers, the permanent total and reports
// all keep their figures in one.
import json { Json }
import time { Date }
import ./ranges { Range }

// An input holds at most 2^63, so it would take 2^64 of them to outgrow this.
pub type Amount = i128 where it >= 0

pub type Label = named(Text) | overflow

// What's counted: a script's increments, or its durations that lie in one range.
pub type Measure = count | took(Range)

// Says which figure an amount belongs to. Operations have no day, and nor does what older versions
// recorded. Those versions refuse a key that has one, so they can't strip it.
pub data Key { step: Text, label: Label, measure: Measure = :count, day: Date? = none }

pub type Tally { pub readonly amounts: Map<Key, Amount> = Map() }

pub Tally is Json

pub fn Tally.new() -> Tally {
  claim every key: Key { result.get(key) == 0 }
  claim every step: Text, measure: Measure, day: Date? {
    result.step_total(step, measure, day) == 0
  }

  Tally {}
}

pub fn Tally.get(self, key: Key) -> Amount { @amounts.get(key) else 0 }

// The sum over all of a step's labels, and its overflow group.
pub spec fn Tally.step_total(self, step: Text, measure: Measure, day: Date?) -> Int {
  total_of(@amounts.entry_list(), step, measure, day)
}

pub spec fn total_of(
  entries: [MapEntry<Key, Amount>],
  step: Text,
  measure: Measure,
  day: Date?,
) -> Int {
  entries.sum(entry => if entry.key.adds_to(step, measure, day) { entry.value } else { 0 })
}

spec fn Key.adds_to(self, step: Text, measure: Measure, day: Date?) -> Bool {
  @step == step and @measure == measure and @day == day
}

pub fn Tally.add(edit self, key: Key, amount: Amount) {
  claim @get(key) == (old self).get(key) + amount
  claim every other: Key { other == key or @get(other) == (old self).get(other) }
  claim every step: Text, measure: Measure, day: Date? {
    @step_total(step, measure, day)
      == (old self).step_total(step, measure, day)
        + if key.adds_to(step, measure, day) { amount } else { 0 }
  }

  @amounts.get_or_insert(key, 0) += amount
}

pub fn Tally.add_all(edit self, other: Tally) {
  claim every key: Key { @get(key) == (old self).get(key) + other.get(key) }

  for key, amount in other.amounts { @add(key, amount) }
}

// Returns how far each amount is above the other tally's, for just the keys where it is.
pub fn Tally.excess_over(self, other: Tally) -> Tally {
  claim every key: Key { result.get(key) == max(@get(key) - other.get(key), 0) }

  var excess = Tally()
  for key, amount in @amounts {
    if amount > other.get(key) { excess.add(key, amount - other.get(key)) }
  }

  excess
}
