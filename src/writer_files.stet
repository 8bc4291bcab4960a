// A writer's file has a checksummed line for each batch of events. Its writer only ever appends to
// it, and holds an exclusive flock on it for life. The kernel drops that lock however the process
// ends, so a file whose lock is free will never change again.
import io
import json { Json }
import streams
import system
import uuid
import ./checksums
import ./permissions { Permissions }
import ./stored_files
import ./tally { Tally }
import ./total { WriterFile }

const draft_suffix = ".new"
const log_suffix = ".log"

// What has happened since the last batch. `begun` and `ended` count operations.
pub data Batch { added: Tally, begun: Tally = Tally(), ended: Tally = Tally() }

pub Batch is Json {
  is_saved = true
  removed = ["under_way"]
}

pub type Writer { name: Text, file: io.File }

// The file gets its real name only once it's locked, or it would look like a dead writer's.
pub fn Writer.start(folder: io.Folder, permissions: Permissions) -> Writer {
  claim before io.Folder.rename_new {
    last io.File.lock(_, _, is_shared) returned _ and not is_shared
  }

  // Readers never find a file whose permissions were left to its writer's umask, user or group.
  claim before io.Folder.rename_new {
    Permissions.give_to.calls.size == io.Folder.create_new.calls.size
      and last Permissions.give_to(given, _) returned _
      and given == permissions
  }

  loop {
    id = uuid.v4(Random.bytes(16))
    (draft, name) = ("{id}{draft_suffix}", "{id}{log_suffix}")

    // Starting from this mode keeps a loose umask from letting others open the draft. A strict one
    // takes bits away, which have to be back before readers look for the file.
    file = folder.create_new(draft, replacing: none, mode: permissions.mode)
    permissions.give_to(file)

    // Until it's locked, a fold may take the draft for abandoned, and remove it.
    file.lock(wait: 0s) catch io.Error { reason: :busy, .. } { continue }
    folder.rename_new(draft, name) catch io.Error { reason: :missing, .. } { continue }
    return Writer { name, file: io.File.of(file.into_handle(), folder.name_of(name)) }
  }
}

// Once this returns, the batch outlasts a kill. After a failure the file may end in part of a line,
// so drop the Writer.
pub fn Writer.append(self, batch: Batch) {
  @file.add("{checksums.seal(@name, json.encode(batch))}\n")
}

// Fails if readers can no longer find this file. Appending would go on succeeding all the same.
pub fn Writer.check_is_in(self, folder: io.Folder) {
  named = folder.stat(@name) else fail @file.error(:missing)
  if not named.is_same_file(@file.stat()) { fail @file.error(:changed) }
}

// Makes every batch outlast a power cut too.
pub fn Writer.sync(self) { @file.sync() }

// `damaged` has the path of each file in which a line failed its checksum, or was cut short for
// good.
pub data Scan { files: List<WriterFile> = [], damaged: List<Text> = [] }

// Reads every writer's file, without holding any writer up.
pub fn scan(folder: io.Folder) -> Scan {
  claim if succeeds and checksums.unseal returned none { not result.damaged.is_empty() }

  // No file's damage is forgotten on the way to the next.
  claim if succeeds {
    every Scan.read_log(so_far, _, _, _) returned _ {
      every path in so_far.damaged { result.damaged.has(path) }
    }
  }

  var found = Scan {}
  for name in list_logs(folder) {
    file = open_unless_removed(folder, name) else continue
    found.read_log(folder, name, file)
  }

  found
}

fn Scan.read_log(edit self, folder: io.Folder, name: Str, file: io.File) {
  // The lock is tried first, so that a writer that's found dead has nothing left to write.
  claim before io.File.reader(_, _, _) { is_locked(_) returned _ }

  claim if succeeds {
    last is_locked returned is_alive
      and @files.last() is some(added)
      and added.name == name
      and added.is_alive == is_alive
  }

  // Otherwise a power cut could take back what the caller is about to show.
  claim if succeeds { io.File.sync(_) returned _ }

  // A line that fails its checksum is never left out silently.
  claim if checksums.unseal returned none { @damaged.has(file.name) }
  claim every path in old @damaged { @damaged.has(path) }

  var found = WriterFile { name, is_alive: is_locked(file), tally: Tally() }
  var begun = Tally(), ended = Tally()
  var reader = file.reader(), lines = streams.LineReader.new(system.no_limit)
  while lines.next(() => reader.next()) {
    line = lines.line_with_ending().strip_suffix("\n") else {
      // A living writer may still be writing this line, but a dead one's has lost its end.
      if not found.is_alive { @damaged.push_unique(file.name) }
      break
    }

    body = checksums.unseal(name, line) else {
      @damaged.push_unique(file.name)
      continue
    }

    batch = stored_files.decode<Batch>(folder, name, body)
    found.tally.add_all(batch.added)
    begun.add_all(batch.begun)
    ended.add_all(batch.ended)
  }

  // The ends outnumber the begins only if a damaged line was left out.
  found.under_way = begun.excess_over(ended)
  file.sync()
  @files.push(found)
}

pub fn warn_of_damage(damaged: [Text]) {
  claim Log.line.calls.size == damaged.size

  for path in damaged { Log.line("counters: left out the damaged lines of {path}") }
}

// Removes the empty files of writers that died as they started.
pub fn remove_abandoned_drafts(folder: io.Folder) {
  claim before io.Folder.remove(_, name, _) {
    name.ends_with(".new") and last is_locked returned false
  }

  for name in folder.list_names() {
    if not is_named(name, draft_suffix) { continue }

    // Another user's draft may not have its permissions or its owner yet. It has no figures, so it
    // can wait for a fold that may open and remove it.
    file = folder.open(name) catch io.Error { reason: :missing | :denied, .. } { continue }
    if is_locked(file) { continue }
    folder.remove(name, durable: false) catch io.Error { reason: :denied, .. } {}
  }
}

fn open_unless_removed(folder: io.Folder, name: Str) -> io.File? {
  // A file that's there but can't be opened is a failure, or its figures would fall.
  claim if succeeds and result is none { io.Folder.open failed io.Error { reason: :missing, .. } }

  folder.open(name) catch io.Error { reason: :missing, .. } { return none }
}

pub fn list_logs(folder: io.Folder) -> List<Text> {
  folder.list_names().filter(name => is_named(name, log_suffix))
}

// Whatever else is in the folder isn't ours to read or remove.
fn is_named(name: Str, suffix: Str) -> Bool {
  name.strip_suffix(suffix) is some(id) and uuid.parse(id) is not none
}

// This asks for a shared lock, so that two readers can't take each other for the writer.
fn is_locked(file: io.File) -> Bool {
  // A writer is taken for dead only if its lock was really free, and never because of an error.
  claim if succeeds and not result { io.File.lock returned _ }
  claim if succeeds and result { io.File.lock failed io.Error { reason: :busy, .. } }

  file.lock(wait: 0s, shared: true) catch io.Error { reason: :busy, .. } { return true }
  false
}
