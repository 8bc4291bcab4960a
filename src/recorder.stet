// Turns a script's events into batches for its writer's file.
import ./events { Event }
import ./tally { Key, Tally }
import ./writer_files { Batch }

pub type Recorder { added: Tally = Tally() }

pub fn Recorder.new() -> Recorder { Recorder {} }

pub fn Recorder.apply(edit self, event: Event) {
  key = Key { step: event.step, label: :named(event.label) }
  match event.action {
    :count(increment) => @added.add(key, increment)
  }
}

// Returns what has happened since the last batch, under the labels that the script gave.
pub fn Recorder.take_batch(edit self) -> Batch { Batch { added: replace(edit @added, Tally()) } }
