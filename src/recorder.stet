// Turns a script's events into batches for its writer's file.
import ./events { Event }
import ./ranges { Ranges }
import ./tally { Key, Tally }
import ./writer_files { Batch }

pub type Recorder { ranges: Ranges, added: Tally = Tally() }

pub fn Recorder.new(take ranges: Ranges) -> Recorder { Recorder { ranges } }

pub fn Recorder.apply(edit self, event: Event) {
  key = Key { step: event.step, label: :named(event.label) }
  match event.action {
    :count(increment) => @added.add(key, increment)
    :time(elapsed) => @added.add(Key { ..key, measure: :took(@ranges.range_of(elapsed)) }, 1)
  }
}

// Returns what has happened since the last batch, under the labels that the script gave.
pub fn Recorder.take_batch(edit self) -> Batch { Batch { added: replace(edit @added, Tally()) } }
