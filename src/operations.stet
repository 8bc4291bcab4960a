// Puts each `end` in the group that its `begin` went to. That may not be its label's group any
// more, since a label in overflow can get a place once the limit is raised.
import ./recorder { Recorder }
import ./tally { Amount, Key, Tally }

// How many operations a writer's file has under way for each label that it names. The writer's
// other operations began in overflow. They aren't kept here, since they may have any number of
// labels.
pub type Operations { named: Map<Key, Amount> = Map() }

pub fn Operations.new() -> Operations { Operations {} }

pub fn Operations.get(self, key: Key) -> Amount { @named.get(key) else 0 }

// Takes note of a batch's begins, in the groups that they're written under.
pub fn Operations.begin(edit self, grouped: Tally) {
  for key, amount in grouped.amounts {
    if key.label is :named(_) { @named.get_or_insert(key, 0) += amount }
  }
}

// Returns the groups to write that batch's ends under. `recorder` has applied the whole batch.
pub fn Operations.end(edit self, ended: Tally, recorder: Recorder) -> Tally {
  var grouped = Tally()
  for key, amount in ended.amounts {
    // The oldest end first. No label loses its place, so those are the ones in overflow, and a
    // named one has ended only if the script has fewer open than are named.
    own = max(@get(key) - recorder.open_count(key), 0)
    if own > 0 {
      @named[key] = @get(key) - own
      grouped.add(key, own)
    }

    if amount != own { grouped.add(Key { ..key, label: :overflow }, amount - own) }
  }

  grouped
}
