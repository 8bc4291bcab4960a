// Turns a script's events into batches for its writer's file.
import ./events { Event }
import ./ranges { Ranges }
import ./tally { Key, Tally }
import ./writer_files { Batch }

type Positive = Int where it > 0

// `open` has the operations that have begun and not ended. It goes by the script's own labels, so
// that an end can't close the operation of another label that shares the overflow group.
pub type Recorder { ranges: Ranges, added: Tally = Tally(), open: Map<Key, Positive> = Map() }

pub fn Recorder.new(take ranges: Ranges) -> Recorder { Recorder { ranges } }

pub fn Recorder.apply(edit self, event: Event) {
  key = Key { step: event.step, label: :named(event.label) }
  match event.action {
    :count(increment) => @added.add(key, increment)
    :time(elapsed) => @added.add(Key { ..key, measure: :took(@ranges.range_of(elapsed)) }, 1)
    :begin => @open[key] = (@open.get(key) else 0) + 1
    :end => {
      begun = @open.get(key) else fail events.Problem.not_begun
      if begun == 1 { @open.swap_remove(key) } else { @open[key] = begun - 1 }
    }
  }
}

// Returns what has happened since the last batch, under the labels that the script gave.
pub fn Recorder.take_batch(edit self) -> Batch {
  var under_way = Tally()
  for key, begun in @open { under_way.add(key, begun) }
  Batch { added: replace(edit @added, Tally()), under_way }
}
