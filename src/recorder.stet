// Turns a script's events into batches for its writer's file.
import ./events { Event }
import ./ranges { Ranges }
import ./tally { Key, Tally }

type Positive = Int where it > 0

// What has happened since the last batch, under the labels that the script gave. `arrivals` has a
// key for each step and label that was counted, timed or begun, in the order that they first came.
// The tallies can't tell that order, and an operation that has already ended is in neither.
pub data RawBatch { arrivals: List<Key>, added: Tally, under_way: Tally }

// `open` has the operations that have begun and not ended. It goes by the script's own labels, so
// that an end can't close the operation of another label that shares the overflow group.
pub type Recorder {
  ranges: Ranges,
  added: Tally = Tally(),
  open: Map<Key, Positive> = Map(),
  arrivals: Set<Key> = Set(),
}

pub fn Recorder.new(take ranges: Ranges) -> Recorder { Recorder { ranges } }

pub fn Recorder.apply(edit self, event: Event) {
  key = Key { step: event.step, label: :named(event.label) }
  if event.action is not :end { @arrivals.add(key) }
  match event.action {
    :count(increment) => @added.add(key, increment)
    :time(elapsed) => @added.add(Key { ..key, measure: :took(@ranges.range_of(elapsed)) }, 1)
    :begin => @open[key] = (@open.get(key) else 0) + 1
    :end => {
      begun = @open.get(key) else fail events.Problem.not_begun
      if begun == 1 { @open.swap_remove(key) } else { @open[key] = begun - 1 }
    }
  }
}

pub fn Recorder.take_batch(edit self) -> RawBatch {
  var under_way = Tally()
  for key, begun in @open { under_way.add(key, begun) }
  arrivals = replace(edit @arrivals, Set()).into_list()
  RawBatch { arrivals, added: replace(edit @added, Tally()), under_way }
}
