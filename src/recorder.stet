// Turns a script's events into batches for its writer's file.
import ./events { Action, Event }
import ./ranges { Ranges }
import ./tally { Key, Tally }

type Positive = Int where it > 0

// What has happened since the last batch, under the labels that the script gave. `arrivals` has a
// key for each step and label that was counted, timed or begun, in the order that they first came.
pub data RawBatch { arrivals: List<Key>, added: Tally, begun: Tally, ended: Tally }

// `open` has the operations that have begun and not ended. It goes by the script's own labels, so
// that an end can't close the operation of another label that shares the overflow group.
pub type Recorder {
  pub readonly ranges: Ranges,
  added: Tally = Tally(),
  begun: Tally = Tally(),
  ended: Tally = Tally(),
  open: Map<Key, Positive> = Map(),
  arrivals: Set<Key> = Set(),
  // For the claims: all the events that it has accepted, and those of them since the last batch.
  pub readonly history: ProofOnly<List<Event>> = proof_only([]),
  pub readonly pending: ProofOnly<List<Event>> = proof_only([]),
}
  claim every key: Key {
    @added.get(key) == @pending.sum(event => amount_of(event, key, @ranges))
  }
  claim every key: Key { @begun.get(key) == times_done(@pending, key, :begin) }
  claim every key: Key { @ended.get(key) == times_done(@pending, key, :end) }
  claim every key: Key { (@open.get(key) else 0) == begins_less_ends(@history, key) }
  claim @arrivals.keys() == first_arrivals(@pending)

spec fn is_about(event: Event, key: Key) -> Bool {
  key.step == event.step and key.label == :named(event.label)
}

// What an event adds to one figure. On its day, a count adds its N, and a duration adds 1 to its
// range.
pub spec fn amount_of(event: Event, key: Key, ranges: Ranges) -> Int {
  if not is_about(event, key) or key.day != event.day { return 0 }
  match (event.action, key.measure) {
    (:count(increment), :count) => increment
    (:time(elapsed), :took(range)) if ranges.has(range) and range.holds(elapsed.micros()) => 1
    else => 0
  }
}

pub spec fn times_done(history: [Event], key: Key, action: Action) -> Int {
  if key.measure is not :count or key.day is not none { return 0 }
  history.count(event => is_about(event, key) and event.action == action)
}

pub spec fn begins_less_ends(history: [Event], key: Key) -> Int {
  times_done(history, key, :begin) - times_done(history, key, :end)
}

pub spec fn first_arrivals(pending: [Event]) -> [Key] {
  event = pending.last() else return []
  earlier = first_arrivals(pending[..pending.size - 1])
  key = Key { step: event.step, label: :named(event.label) }
  if event.action is :end or earlier.has(key) { earlier } else { earlier + [key] }
}

pub fn Recorder.new(take ranges: Ranges) -> Recorder {
  claim result.ranges == old ranges and result.history == [] and result.pending == []

  Recorder { ranges }
}

pub fn Recorder.open_count(self, key: Key) -> Int { @open.get(key) else 0 }

pub fn Recorder.apply(edit self, event: Event) {
  // Only an end is ever refused, and only if it has no begin.
  claim fails
    == (event.action is :end
      and begins_less_ends(old @history, Key { step: event.step, label: :named(event.label) }) == 0)
  claim if fails { identical(self, old self) }
  claim if succeeds {
    @history == old @history + [event] and @pending == old @pending + [event]
  }

  claim @ranges == old @ranges

  key = Key { step: event.step, label: :named(event.label) }
  if event.action is not :end { @arrivals.add(key) }
  match event.action {
    :count(increment) => @added.add(Key { ..key, day: event.day }, increment)
    :time(elapsed) => {
      @added.add(Key { ..key, measure: :took(@ranges.range_of(elapsed)), day: event.day }, 1)
    }
    :begin => {
      @open[key] = (@open.get(key) else 0) + 1
      @begun.add(key, 1)
    }
    :end => {
      open = @open.get(key) else fail events.Problem.not_begun
      if open == 1 { @open.swap_remove(key) } else { @open[key] = open - 1 }
      @ended.add(key, 1)
    }
  }

  @history = proof_only(@history + [event])
  @pending = proof_only(@pending + [event])
}

pub fn Recorder.take_batch(edit self) -> RawBatch {
  claim every key: Key {
    result.added.get(key) == (old @pending).sum(event => amount_of(event, key, @ranges))
  }

  claim every key: Key {
    result.begun.get(key) == times_done(old @pending, key, :begin)
  }

  claim every key: Key { result.ended.get(key) == times_done(old @pending, key, :end) }
  claim result.arrivals == first_arrivals(old @pending)

  // No event adds to a second batch.
  claim @pending == [] and @history == old @history and @ranges == old @ranges

  @pending = proof_only([])
  RawBatch {
    arrivals: replace(edit @arrivals, Set()).into_list(),
    added: replace(edit @added, Tally()),
    begun: replace(edit @begun, Tally()),
    ended: replace(edit @ended, Tally()),
  }
}
