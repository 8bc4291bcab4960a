// A writer's file has a checksummed line for each batch of events. Its writer only ever appends to
// it, and holds an exclusive flock on it for life. The kernel drops that lock however the process
// ends, so a file whose lock is free will never change again.
import io
import json { Json }
import uuid
import ./checksums
import ./tally { Tally }

const draft_suffix = ".new"
const log_suffix = ".log"

pub data Batch { added: Tally }

pub Batch is Json { is_saved = true }

pub type Writer { name: Text, file: io.File }

// The file gets its real name only once it's locked, or it would look like a dead writer's.
pub fn Writer.start(folder: io.Folder) -> Writer {
  id = uuid.v4(Random.bytes(16))
  (draft, name) = ("{id}{draft_suffix}", "{id}{log_suffix}")
  file = folder.create_new(draft, replacing: none)
  file.lock()
  folder.rename_new(draft, name)
  Writer { name, file }
}

// Once this returns, the batch outlasts a kill. After a failure the file may end in part of a line,
// so drop the Writer.
pub fn Writer.append(self, batch: Batch) {
  @file.add("{checksums.seal(@name, json.encode(batch))}\n")
}

// Makes every batch outlast a power cut too.
pub fn Writer.finish(take self) { @file.sync() }
