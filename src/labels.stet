// The labels that each step shows by name. A label gets its place before anything is written under
// it, and keeps it for good. If reports chose instead, a label could lose its place to a newer one,
// and its figure would fall.
import json { Json }
import time { Date }
import ./tally { Key, Measure, Tally, total_of }

pub type Limit = Int where it >= 0, "can't be negative"

pub type Labels { pub readonly limit: Limit, pub readonly by_step: Map<Text, Set<Text>> = Map() }
  claim every _, names in @by_step { names.size <= @limit }

pub Labels is Json { is_saved = true }

pub type LimitTooLow { step: Text, places: Int }

pub LimitTooLow is Shown {
  fn text(self) -> LogLine {
    "the limit can't be below {@places}, since the step {@step} already has that many labels"
  }
}

pub fn Labels.new(limit: Limit) -> Labels { Labels { limit } }

pub fn Labels.has(self, step: Str, name: Str) -> Bool {
  @by_step.get(step) is some(names) and names.has(name)
}

pub fn Labels.has_places(self) -> Bool { @by_step.any((_, names) => not names.is_empty()) }

// Fails if a step already has more places. Taking one away would make its label's figures fall.
pub fn Labels.with_limit(self, limit: Limit) -> Labels {
  claim succeeds == every _, names in @by_step { names.size <= limit }
  claim if succeeds {
    result.limit == limit and identical(result.by_step, @by_step)
  }

  if @by_step.keys().max_by(step => @by_step[step].size) is some(fullest) {
    places = @by_step[fullest].size
    if places > limit { fail LimitTooLow { step: fullest, places } }
  }

  Labels { ..self, limit }
}

// The overflow group needs no place.
pub spec fn Labels.shows(self, key: Key) -> Bool {
  if key.label is :named(name) { @has(key.step, name) }
}

pub spec fn Labels.is_full(self, step: Text) -> Bool { (@by_step.get(step)?.size else 0) == @limit }

pub spec fn Labels.keeps_places_of(self, earlier: Labels) -> Bool {
  @limit == earlier.limit and every step: Text, name: Text {
    if earlier.has(step, name) { @has(step, name) }
  }
}

pub fn Labels.lacks_place_for(self, key: Key) -> Bool {
  claim result == not @shows(key)

  key.label is :named(name) and not @has(key.step, name)
}

// Returns true if the key's label has no place yet, but could get one.
pub fn Labels.has_room_for(self, key: Key) -> Bool {
  claim result == (not @shows(key) and not @is_full(key.step))

  @lacks_place_for(key) and (@by_step.get(key.step)?.size else 0) < @limit
}

pub fn Labels.has_room_for_any(self, keys: [Key]) -> Bool { keys.any(key => @has_room_for(key)) }

// Gives the key's label a place, if there's room.
fn Labels.admit(edit self, key: Key) {
  claim @limit == old @limit
  claim every step: Text {
    if (old self).is_full(step) { @is_full(step) }
  }

  claim every step: Text, name: Text {
    @has(step, name)
      == ((old self).has(step, name)
        or (key.step == step and key.label == :named(name) and (old self).has_room_for(key)))
  }

  :named(name) = key.label else return
  if @has_room_for(key) { @by_step.get_or_insert(key.step, Set()).add(name) }
}

// Returns the labels after these keys have arrived, in this order.
pub fn Labels.admitting(self, keys: [Key]) -> Labels {
  claim result.keeps_places_of(self)

  // A label is left out only if its step is full.
  claim every key in keys { result.shows(key) or result.is_full(key.step) }

  // A new place goes only to a label that arrived.
  claim every step: Text, name: Text {
    if result.has(step, name) { @has(step, name) or has_arrived(keys, step, name) }
  }

  // No label gets a place ahead of an earlier one that's left out.
  claim every at, key in keys {
    every name: Text {
      if not result.shows(key) and result.has(key.step, name) {
        @has(key.step, name) or has_arrived(keys[..at], key.step, name)
      }
    }
  }

  var labels = copy self
  for key in keys { labels.admit(key) }

  labels
}

spec fn has_arrived(keys: [Key], step: Text, name: Text) -> Bool {
  any key in keys { key.step == step and key.label == :named(name) }
}

pub spec fn Labels.is_grouping(self, tally: Tally, grouped: Tally) -> Bool {
  // No step's total changes on any day, whether of its counts or in any timing range.
  keeps_totals = every step: Text, measure: Measure, day: Date? {
    grouped.step_total(step, measure, day) == tally.step_total(step, measure, day)
  }

  // A label that has a place keeps exactly its own amount, and no other label is named.
  keeps_totals and every key: Key {
    if key.label is :named(name) {
      grouped.get(key) == if @has(key.step, name) { tally.get(key) } else { 0 }
    }
  }
}

// Moves the amounts of the labels that have no place into their steps' overflow groups.
pub fn Labels.regroup(self, tally: Tally) -> Tally {
  claim @is_grouping(tally, result)

  var grouped = Tally()
  entries = tally.amounts.entry_list()
  for at, entry in entries {
    invariant every step: Text, measure: Measure, day: Date? {
      grouped.step_total(step, measure, day) == total_of(entries[..at], step, measure, day)
    }

    invariant every key: Key {
      if key.label is :named(name) {
        is_done = tally.amounts.position(key) is some(position) and position < at
        grouped.get(key) == if is_done and @has(key.step, name) { tally.get(key) } else { 0 }
      }
    }

    (key, amount) = (entry.key, entry.value)
    grouped.add(if @lacks_place_for(key) { Key { ..key, label: :overflow } } else { key }, amount)
  }

  grouped
}
