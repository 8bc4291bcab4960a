// Puts each `end` in the group that its `begin` went to. That may not be its label's group any
// more, since a label in overflow can get a place once the limit is raised.
import time { Date }
import ./recorder { Recorder }
import ./tally { Amount, Key, Measure, Tally, total_of }

// How many operations a writer's file has under way for each label that it names. The writer's
// other operations began in overflow. They aren't kept here, since they may have any number of
// labels.
pub type Operations { named: Map<Key, Amount> = Map() }

pub fn Operations.new() -> Operations { Operations {} }

pub fn Operations.get(self, key: Key) -> Amount { @named.get(key) else 0 }

// Takes note of a batch's begins, in the groups that they're written under.
pub fn Operations.begin(edit self, grouped: Tally) {
  claim every key: Key {
    @get(key) == (old self).get(key) + if key.label is :named(_) { grouped.get(key) } else { 0 }
  }

  for key, amount in grouped.amounts {
    if key.label is :named(_) { @named.get_or_insert(key, 0) += amount }
  }
}

// Returns the groups to write that batch's ends under. `recorder` has applied the whole batch.
pub fn Operations.end(edit self, ended: Tally, recorder: Recorder) -> Tally {
  // Every end is written, in its own step.
  claim every step: Text, measure: Measure, day: Date? {
    result.step_total(step, measure, day) == ended.step_total(step, measure, day)
  }

  // An end goes under a label's name only to close an operation that began under it.
  claim every key: Key {
    if key.label is :named(_) { @get(key) == (old self).get(key) - result.get(key) }
  }

  // A label that had an end keeps as many as it can, but no more than its script has open.
  claim every key: Key {
    had = (old self).get(key)
    @get(key) == if ended.amounts.has(key) { min(had, recorder.open_count(key)) } else { had }
  }

  var grouped = Tally()
  entries = ended.amounts.entry_list()
  for at, entry in entries {
    invariant every step: Text, measure: Measure, day: Date? {
      grouped.step_total(step, measure, day) == total_of(entries[..at], step, measure, day)
    }

    invariant every key: Key {
      if key.label is :named(_) { @get(key) == (old self).get(key) - grouped.get(key) }
    }

    invariant every key: Key {
      is_done = ended.amounts.position(key) is some(position) and position < at
      @get(key)
        == if is_done {
          min((old self).get(key), recorder.open_count(key))
        } else {
          (old self).get(key)
        }
    }

    (key, amount) = (entry.key, entry.value)

    // The oldest end first. No label loses its place, so those are the ones in overflow, and a
    // named one has ended only if the script has fewer open than are named.
    own = max(@get(key) - recorder.open_count(key), 0)
    if own > 0 {
      @named[key] = @get(key) - own
      grouped.add(key, own)
    }

    if amount != own { grouped.add(Key { ..key, label: :overflow }, amount - own) }
  }

  grouped
}
